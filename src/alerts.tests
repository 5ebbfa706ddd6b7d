import time
import server/scenarios { move_clock, wait }
import ./plant {
  alert_on, begin_run, ids_at, is_refused, lead, make, operator, plan, planner, try_alert,
  try_withdraw, viewer, why, with_cookies,
}

with scenarios

fn run_count(alert: Str) -> Int { viewer().get("/alerts/{alert}").int_at("run_count") }

fn started_at(run: Str) -> Text { viewer().get("/runs/{run}").text_at("started.at") }

// It's the first ingredient by name.
fn cookie_has_nuts() -> Bool {
  viewer().get("/ingredients").json_at("items.0.contains_nuts") == "true"
}

test "an alert is on record, and declares its ingredient in the lead's name" {
  with_cookies(() => {
    raised = plant.person("quade").post("/alerts", `{"ingredient":"cookie","reason":"A call."}`)
    expect raised.status() == 201 and raised.text_at("status") == "standing"
    expect raised.text_at("ingredient") == "cookie" and raised.text_at("reason") == "A call."
    expect raised.text_at("raised.by") == "quade" and not raised.contains("since")
    expect viewer().get("/alerts/{raised.text_at("id")}").body == raised.body

    expect cookie_has_nuts()
    expect viewer().get("/ingredients").json_at("items.0.edited") == raised.json_at("raised")
    expect viewer().get("/alerts/nothing").status() == 404
  })
}

test "alerts are listed newest first, in pages" {
  with_cookies(() => {
    (a, b, c) = (alert_on("cookie"), alert_on("milk"), alert_on("cookie"))
    expect ids_at("/alerts?limit=2") == [c, b]
    expect ids_at("/alerts?from={viewer().get("/alerts?limit=2").text_at("next")}") == [a]
  })
}

test "an alert covers the nut-free runs that have started with its ingredient, on any freezer" {
  with_cookies(() => {
    _ = (make("dough"), make("vanilla"), make("praline"))
    expect operator().post("/runs/{begin_run("dough", "f2")}/abandon", why).status() == 200
    expect planner().post("/runs/{plan("dough")}/cancel", "").status() == 200
    _ = (begin_run("dough", "f2"), plan("dough"))
    expect ["cookie", "milk", "pecan"].map(name => run_count(alert_on(name))) == [3, 4, 0]
  })
}

test "`since` takes in a run that started at that very time, and trusts the clock" {
  with_cookies(() => {
    _ = make("dough")
    wait(1s)
    since = started_at(make("dough"))
    move_clock(-1h)
    _ = make("dough")
    move_clock(2h)
    raised = try_alert("cookie", since)
    expect raised.int_at("run_count") == 1 and raised.text_at("since") == since
  })
}

test "`since` can have any offset, and is shown in UTC" {
  with_cookies(() => {
    _ = make("dough")
    raised = try_alert("cookie", "2000-01-01T02:00:00+02:00")
    expect raised.text_at("since") == "2000-01-01T00:00:00.000Z" and raised.int_at("run_count") == 1
  })
}

test "an alert or a rejection that's refused changes nothing" {
  with_cookies(() => {
    dough = make("dough")
    expect planner().post("/alerts", `{"ingredient":"cookie","reason":"A call."}`).status() == 403
    expect operator().post("/batches/{dough}/reject", why).status() == 403
    for name in ["walnut", "Cookie", "", "x".repeat(60_000)] {
      expect is_refused(try_alert(name), 400, "unknown_ingredient")
    }

    expect lead().post("/alerts", `{"ingredient":"cookie","reason":" \u200b"}`).status() == 400
    expect lead().post("/alerts", `{"ingredient":"cookie"}`).status() == 400
    tomorrow = "{(time.parse(started_at(dough)) else panic("`at` is a time")) + 24h}"
    for since in [tomorrow, "", "yesterday", "2027-01-01", "2027-02-30T00:00:00Z"] {
      expect try_alert("cookie", since).status() == 400
    }

    expect ids_at("/alerts").is_empty() and not cookie_has_nuts()
  })
}

test "a withdrawn alert stays on record, with who withdrew it and why" {
  with_cookies(() => {
    (_, alert) = (make("dough"), alert_on("cookie"))
    expect is_refused(planner().post("/alerts/{alert}/withdraw", why), 403, "not_allowed")
    expect try_withdraw("nothing").status() == 404

    shown = plant.person("quade").post("/alerts/{alert}/withdraw", `{"reason":"Another lot."}`)
    expect shown.status() == 200 and shown.text_at("status") == "withdrawn"
    expect shown.text_at("withdrawn.by") == "quade" and shown.text_at("raised.by") == "quinn"
    expect shown.text_at("withdrawal_reason") == "Another lot."
    expect shown.text_at("reason") == "The supplier called." and shown.int_at("run_count") == 1
    expect viewer().get("/alerts").json_at("items.0") == shown.body
  })
}

test "a withdrawal leaves other alerts, rejections and the declaration as they are" {
  with_cookies(() => {
    (first, second) = (make("dough"), make("dough"))
    (older, newer) = (alert_on("cookie"), alert_on("cookie"))
    expect run_count(older) == 2 and run_count(newer) == 2
    expect plant.alerts_of("/batches/{second}") == [older, newer]
    expect viewer().get("/batches/{second}").text_at("exposed_to") == first
    expect plant.try_reject(first).text_at("status") == "rejected"

    expect try_withdraw(older).status() == 200
    expect ids_at("/batches?alert={older}").is_empty() and plant.is_held_by_alert(second)

    expect try_withdraw(newer).status() == 200
    expect not plant.needs_washdown() and cookie_has_nuts()
    shown = viewer().get("/batches/{second}")
    expect not shown.contains("alerts") and not shown.contains("exposed_to")
    expect plant.try_release(second).status() == 200
    expect is_refused(plant.try_release(first), 409, "already_rejected")
    for alert in [older, newer] {
      expect is_refused(try_withdraw(alert), 409, "already_withdrawn")
    }
  })
}
