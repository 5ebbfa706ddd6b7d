// Scenes about what a standing alert reaches.

import server/scenarios
import ./plant {
  alert_on, is_refused, make, try_release, try_release_anyway, viewer, wash, with_cookies,
}

with scenarios

test "a covered run and its batch show their alerts, oldest first, and otherwise stay as recorded" {
  with_cookies(() => {
    (vanilla, dough) = (make("vanilla"), make("dough"))
    recorded = viewer().get("/runs/{dough}")
    (cookie, _, milk) = (alert_on("cookie"), alert_on("pecan"), alert_on("milk"))
    for kind in ["runs", "batches"] {
      expect plant.alerts_of("/{kind}/{dough}") == [cookie, milk]
      expect viewer().get("/{kind}/{dough}").json_at("contains_nuts") == "false"
      expect plant.alerts_of("/{kind}/{vanilla}") == [milk]
    }

    expect viewer().get("/runs/{dough}").json_at("ingredients") == recorded.json_at("ingredients")
    expect not recorded.contains("alerts")
  })
}

test "a covered batch is held, and a release that came first stands" {
  with_cookies(() => {
    (shipped, waiting) = (make("dough"), plant.begin_run("dough"))
    expect try_release(shipped).status() == 200
    _ = alert_on("cookie")
    plant.finish_run(waiting)
    expect plant.is_held_by_alert(waiting)
    expect viewer().get("/batches/{shipped}").text_at("status") == "released"
    expect is_refused(try_release_anyway(shipped), 409, "already_released")

    expect plant.try_reject(waiting).status() == 200
    expect is_refused(try_release(waiting), 409, "already_rejected")
  })
}

test "case 4: edits before or after an alert don't change what it covers" {
  with_cookies(() => {
    (dough, _, _) = (make("dough"), wash(), make("vanilla"))
    plant.write_recipe("dough", ["milk"])
    plant.write_recipe("vanilla", ["milk", "cookie"])
    raised = plant.try_alert("cookie")
    expect raised.int_at("run_count") == 1
    expect plant.alerts_of("/runs/{dough}") == [raised.text_at("id")]

    plant.declare("cookie", false)
    expect plant.is_held_by_alert(dough)
    later = make("vanilla")
    expect not viewer().get("/batches/{later}").contains("alerts")
    expect try_release(later).status() == 200
  })
}
