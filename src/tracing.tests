// Scenes about what a standing alert reaches.

import server/scenarios { kill, start, wait }
import ./plant {
  alert_on, is_refused, make, needs_washdown, plan, try_start, try_release, try_release_anyway,
  viewer, wash, with_cookies,
}

with scenarios

test "a covered run and its batch show their alerts, oldest first, and otherwise stay as recorded" {
  with_cookies(() => {
    (vanilla, dough) = (make("vanilla"), make("dough"))
    recorded = viewer().get("/runs/{dough}")
    (cookie, _, milk) = (alert_on("cookie"), alert_on("pecan"), alert_on("milk"))
    for kind in ["runs", "batches"] {
      expect plant.alerts_of("/{kind}/{dough}") == [cookie, milk]
      expect viewer().get("/{kind}/{dough}").json_at("contains_nuts") == "false"
      expect plant.alerts_of("/{kind}/{vanilla}") == [milk]
    }

    expect viewer().get("/runs/{dough}").json_at("ingredients") == recorded.json_at("ingredients")
    expect not recorded.contains("alerts")
  })
}

test "a covered batch is held, and a release that came first stands" {
  with_cookies(() => {
    (shipped, waiting) = (make("dough"), plant.begin_run("dough"))
    expect try_release(shipped).status() == 200
    _ = alert_on("cookie")
    plant.finish_run(waiting)
    expect plant.is_held_by_alert(waiting)
    expect viewer().get("/batches/{shipped}").text_at("status") == "released"
    expect is_refused(try_release_anyway(shipped), 409, "already_released")

    expect plant.try_reject(waiting).status() == 200
    expect is_refused(try_release(waiting), 409, "already_rejected")
  })
}

test "edits before or after an alert don't change what it covers" {
  with_cookies(() => {
    (dough, _, _) = (make("dough"), wash(), make("vanilla"))
    plant.write_recipe("dough", ["milk"])
    plant.write_recipe("vanilla", ["milk", "cookie"])
    raised = plant.try_alert("cookie")
    expect raised.int_at("run_count") == 1
    expect plant.alerts_of("/runs/{dough}") == [raised.text_at("id")]

    plant.declare("cookie", false)
    expect plant.is_held_by_alert(dough)
    later = make("vanilla")
    expect not viewer().get("/batches/{later}").contains("alerts")
    expect try_release(later).status() == 200
  })
}

test "an alert with `since` leaves out earlier runs, and covers one that's going" {
  with_cookies(() => {
    first = make("dough")
    wait(1s)
    (second, going) = (make("dough"), plant.begin_run("dough", "f2"))
    raised = plant.try_alert("cookie", viewer().get("/runs/{second}").text_at("started.at"))
    expect raised.int_at("run_count") == 2
    expect try_release(first).status() == 200
    expect plant.alerts_of("/batches/{second}") == [raised.text_at("id")]
    expect not viewer().get("/batches/{second}").contains("exposed_to")
    expect needs_washdown("f2")
    expect viewer().get("/runs/{going}").text_at("status") == "running"

    expect plant.operator().post("/runs/{going}/abandon", plant.why).status() == 200
    expect is_refused(try_start(plan("vanilla", "f2")), 409, "needs_washdown")
    expect plant.ids_at("/batches?alert={raised.text_at("id")}") == [second]
  })
}

// Returns the code of each of a queued run's blockers, and any run that it names.
fn causes(run: Str) -> List<(Text, Text?)> {
  plant.blockers_of(run).map(blocker => (blocker.code, blocker.run))
}

test "an alert holds its batch, exposes the next and blocks the queue, even after a restart" {
  with_cookies(() => {
    (dough, vanilla) = (make("dough"), make("vanilla"))
    (next_vanilla, next_dough) = (plan("vanilla"), plan("dough"))
    raised = plant.try_alert("cookie")
    expect raised.status() == 201 and raised.int_at("run_count") == 1
    for _ in 0..2 {
      expect viewer().get("/recipes/dough").json_at("ingredients.1.contains_nuts") == "true"
      expect viewer().get("/batches/{dough}").json_at("contains_nuts") == "false"
      expect plant.alerts_of("/batches/{dough}") == [raised.text_at("id")]
      expect plant.is_held_by_alert(dough)
      expect viewer().get("/batches/{vanilla}").text_at("exposed_to") == dough
      expect is_refused(try_release(vanilla), 409, "exposed_to_nuts")
      expect viewer().get("/freezers/f1").json_at("queue.0.wash_before") == "true"
      expect causes(next_vanilla) == [("needs_washdown", dough)]
      expect causes(next_dough)
        == [("nuts_changed", none), ("planned_before_alert", none), ("not_next", next_vanilla)]
      kill()
      start([])
    }

    expect try_release_anyway(vanilla).status() == 200
    _ = wash()
    expect try_start(next_vanilla).status() == 200
  })
}

test "a covered run that's going makes its freezer dirty, and is named once it has ended" {
  with_cookies(() => {
    (first, going, next) = (make("dough"), plant.begin_run("dough"), plan("vanilla"))
    (alone, after_it) = (plant.begin_run("dough", "f2"), plan("vanilla", "f2"))
    _ = alert_on("cookie")
    expect needs_washdown("f2")
    expect viewer().get("/freezers/f2").json_at("queue.0.wash_before") == "true"
    expect causes(after_it) == [("run_in_progress", alone)]
    expect causes(next) == [("run_in_progress", going), ("needs_washdown", first)]
    expect viewer().get("/runs/{going}").text_at("exposed_to") == first

    plant.finish_run(going)
    expect causes(next) == [("needs_washdown", going)]
  })
}

test "the last run is the one that counts, whether it had nuts or is covered" {
  with_cookies(() => {
    (_, washdown, dough) = (make("praline"), wash(), make("dough"))
    (_, praline) = (make("dough", "f2"), make("praline", "f2"))
    _ = alert_on("cookie")
    expect causes(plan("vanilla", "f2")) == [("needs_washdown", praline)]
    next = plan("vanilla")
    expect causes(next) == [("needs_washdown", dough)]
    plant.void_washdown(washdown)
    expect causes(next) == [("needs_washdown", dough)]
  })
}

test "runs count in the order that they started, and not that in which they were planned" {
  with_cookies(() => {
    (vanilla, second, first) = (plan("vanilla"), plan("dough"), plan("dough"))
    expect plant.reorder([first, second, vanilla]).status() == 200
    for run in [first, second, vanilla] {
      expect try_start(run).status() == 200
      plant.finish_run(run)
    }

    _ = alert_on("cookie")
    expect not viewer().get("/runs/{first}").contains("exposed_to")
    expect viewer().get("/runs/{second}").text_at("exposed_to") == first
    expect viewer().get("/runs/{vanilla}").text_at("exposed_to") == second
  })
}

test "a refusal says that an alert is the cause, and names each ingredient once" {
  with_cookies(() => {
    plant.declare("berry", false)
    plant.write_recipe("sorbet", ["berry"])
    (_, exposed) = (make("dough"), make("sorbet"))
    _ = (alert_on("cookie"), alert_on("milk"), alert_on("cookie"))
    expect try_start(plan("sorbet"))
      .text_at("message")
      .ends_with("after a run of dough, which had undeclared nuts (cookie, milk).")
    expect try_release(exposed).text_at("message").contains("followed a run that an alert covers")
  })
}
