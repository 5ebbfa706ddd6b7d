// Scenes in which several people act at once, or the machine fails partway. `simulate` runs each
// many times, with other orders of the server's tasks, or with a fault at each write in turn.

import tasks
import server/scenarios { Reply, power_loss, start }
import ./plant {
  cleaner, is_refused, lead, make, operator, plan, planner, try_start, viewer, why, with_plant,
}

with scenarios

fn succeeded(reply: Reply) -> Bool { reply.end is :status(200) | :status(201) }

test "of two starts, a reshuffle and a washdown at once, only one gets the freezer" {
  with_plant(() => {
    (praline, vanilla) = (plan("praline"), plan("vanilla"))
    replies = simulate(only: [], () => tasks.map_index(4, i => match i {
      0 => try_start(praline)
      1 => try_start(vanilla)
      2 => cleaner().post("/freezers/f1/washdowns", "")
      else => plant.reorder([vanilla, praline])
    }))

    expect replies[..3].count(succeeded) == 1
    expect replies.all(reply => succeeded(reply) or reply.status() == 409)
  })
}

test "a reshuffle that races with a start, a cancel and a new run loses and repeats nothing" {
  with_plant(() => {
    (a, b, c) = (plan("vanilla"), plan("vanilla"), plan("vanilla"))
    replies = simulate(only: [], () => tasks.map_index(4, i => match i {
      0 => plant.reorder([c, b, a])
      1 => try_start(a)
      2 => planner().post("/runs/{b}/cancel", "")
      else => planner().post("/freezers/f1/runs", `{"recipe":"vanilla"}`)
    }))

    // The reshuffle only succeeds if it comes first, and then `a` is no longer at the front.
    expect succeeded(replies[2]) and succeeded(replies[3])
    added = replies[3].text_at("id")
    if succeeded(replies[0]) {
      expect is_refused(replies[1], 409, "not_next") and plant.queue() == [c, a, added]
    } else {
      expect is_refused(replies[0], 409, "queue_differs") and succeeded(replies[1])
      expect plant.queue() == [c, added]
    }
  })
}

test "a nut-free run can't slip in as a nut run finishes" {
  with_plant(() => {
    (praline, vanilla) = (plant.begin_run("praline"), plan("vanilla"))
    (_, started) =
      simulate(only: [], () => tasks.all(() => plant.finish_run(praline), () => try_start(vanilla)))
    expect started.status() == 409
  })
}

test "if a washdown is voided as a run starts, the run is refused or flagged" {
  with_plant(() => {
    (praline, washdown, vanilla) = (make("praline"), plant.wash(), plan("vanilla"))
    (_, started) = simulate(
      only: [],
      () => tasks.all(() => plant.void_washdown(washdown), () => try_start(vanilla)),
    )
    expect is_refused(started, 409, "needs_washdown")
      or viewer().get("/runs/{vanilla}").text_at("exposed_to") == praline
  })
}

test "if nuts are added to a recipe as its run starts, the run is refused or starts without them" {
  with_plant(() => {
    run = plan("vanilla")
    (_, started) = simulate(
      only: [],
      () => tasks.all(() => plant.write_recipe("vanilla", ["pecan"]), () => try_start(run)),
    )
    if succeeded(started) {
      expect started.json_at("contains_nuts") == "false"
      plant.finish_run(run)
    } else {
      expect is_refused(started, 409, "nuts_changed") and plant.queue() == [run]
    }

    expect viewer().get("/freezers/f1").json_at("needs_washdown") == "false"
  })
}

test "if a recipe is edited as its run is planned, the run is kept to what the planner was shown" {
  with_plant(() => {
    (_, planned) = simulate(
      only: [],
      () => tasks.all(
        () => plant.write_recipe("vanilla", ["pecan"]),
        () => planner().post("/freezers/f1/runs", `{"recipe":"vanilla"}`),
      ),
    )

    started = try_start(planned.text_at("id"))
    if planned.json_at("contains_nuts") == "true" {
      expect succeeded(started)
    } else {
      expect is_refused(started, 409, "nuts_changed")
    }
  })
}

test "if an alert is raised as a run with its ingredient starts, the run is refused or covered" {
  plant.with_cookies(() => {
    dough = plan("dough")
    (alert, started) =
      simulate(only: [], () => tasks.all(() => plant.alert_on("cookie"), () => try_start(dough)))
    if succeeded(started) {
      expect plant.alerts_of("/runs/{dough}") == [alert] and plant.needs_washdown()
    } else {
      expect is_refused(started, 409, "nuts_changed") and not plant.needs_washdown()
    }
  })
}

test "if a run is planned as an alert is raised and its recipe edited, it goes by what came first" {
  plant.with_cookies(() => {
    (planned, raised, edited) = simulate(
      only: [],
      () => tasks.all(
        () => planner().post("/freezers/f1/runs", `{"recipe":"dough"}`),
        () => plant.try_alert("cookie"),
        () => plant.person("quade").put("/recipes/dough", `{"ingredients":["milk"]}`),
      ),
    )

    step = planned.int_at("planned.step")
    started = try_start(planned.text_at("id"))
    if edited.int_at("edited.step") < step {
      expect succeeded(started)
    } else if step < raised.int_at("raised.step") {
      expect is_refused(started, 409, "planned_before_alert")
    } else {
      expect is_refused(started, 409, "nuts_changed") and started.int_at("blocked_by.size") == 1
    }
  })
}

test "when two leads release a batch at once, the record shows the one who succeeded" {
  with_plant(() => {
    (batch, names) = (make("vanilla"), ["quinn", "quade"])
    replies = simulate(
      only: [],
      () => tasks.map_index(2, i => plant.person(names[i]).post("/batches/{batch}/release", "")),
    )
    expect replies.count(succeeded) == 1
    expect viewer().get("/batches/{batch}").text_at("released.by")
      == names[if succeeded(replies[0]) { 0 } else { 1 }]
  })
}

test "if an alert is raised as a batch is released and a run starts, each is refused or traced" {
  plant.with_cookies(() => {
    (dough, vanilla) = (make("dough"), plan("vanilla"))
    (raised, released, started) = simulate(
      only: [],
      () => tasks.all(
        () => plant.try_alert("cookie"),
        () => plant.try_release(dough),
        () => try_start(vanilla),
      ),
    )

    step = raised.int_at("raised.step")
    expect plant.ids_at("/batches?alert={raised.text_at("id")}") == [dough]
    if succeeded(released) {
      expect released.int_at("released.step") < step
    } else {
      expect is_refused(released, 409, "undeclared_nuts")
    }

    if succeeded(started) {
      expect started.int_at("started.step") < step
      expect viewer().get("/runs/{vanilla}").text_at("exposed_to") == dough
    } else {
      expect is_refused(started, 409, "needs_washdown")
    }
  })
}

test "if a batch is rejected twice as it's released, it's rejected once, and never released after" {
  with_plant(() => {
    batch = make("vanilla")
    replies = simulate(only: [], () => tasks.map_index(3, i => if i == 0 {
      plant.try_release(batch)
    } else {
      plant.try_reject(batch)
    }))

    expect replies[1..].count(succeeded) == 1
    expect replies.all(reply => succeeded(reply) or is_refused(reply, 409, "already_rejected"))
    shown = viewer().get("/batches/{batch}")
    if succeeded(replies[0]) {
      expect shown.text_at("status") == "recalled"
      expect shown.int_at("released.step") < shown.int_at("rejected.step")
    } else {
      expect shown.text_at("status") == "rejected"
    }
  })
}

test "when leads release through and singly at once, each batch is in just one lead's reply" {
  with_plant(() => {
    (a, b, c) = (make("vanilla"), make("vanilla"), make("vanilla"))
    (by_quinn, by_quade, singly) = simulate(
      only: [],
      () => tasks.all(
        () => plant.try_release_through(b),
        () => plant.person("quade").post("/batches/{c}/release-through", ""),
        () => plant.try_release(a),
      ),
    )

    var quinns = plant.released_in(by_quinn)
    if succeeded(singly) { quinns.push(a) }
    expect (quinns + plant.released_in(by_quade)).sorted() == [a, b, c] and not quinns.has(c)
    for id in [a, b, c] {
      expect viewer().get("/batches/{id}").text_at("released.by")
        == if quinns.has(id) { "quinn" } else { "quade" }
    }
  })
}

test "if batches are held or rejected as they're released through, the reply goes by what came first" {
  plant.with_cookies(() => {
    (_, washdown, vanilla) = (make("praline"), plant.wash(), make("vanilla"))
    (_, scrapped, dough) = (plant.wash(), make("vanilla"), make("dough"))
    replies = simulate(only: [], () => tasks.map_index(4, i => match i {
      0 => plant.try_release_through(dough)
      1 => lead().post("/washdowns/{washdown}/void", why)
      2 => plant.try_reject(scrapped)
      else => plant.try_alert("cookie")
    }))

    // Nothing can hold the praline, so it's always first.
    released = plant.released_in(replies[0])
    step = viewer().get("/batches/{released[0]}").int_at("released.step")
    expect released.has(vanilla) == (step < replies[1].int_at("voided.step"))
    expect released.has(scrapped) == (step < replies[2].int_at("rejected.step"))
    expect released.has(dough) == (step < replies[3].int_at("raised.step"))
  })
}

test "whatever fails, a nut run that started is remembered, and one that finished has a batch" {
  with_plant(() => {
    (praline, vanilla) = (plan("praline"), plan("vanilla"))
    (started, finished) =
      simulate(() => (try_start(praline), operator().post("/runs/{praline}/finish", "")))

    status = viewer().get("/runs/{praline}").text_at("status")
    if succeeded(started) { expect status != "queued" }
    if succeeded(finished) { expect status == "finished" }
    expect viewer().get("/batches").int_at("items.size") == if status == "finished" { 1 } else { 0 }
    expect viewer().get("/freezers/f1").json_at("needs_washdown") == "{status != "queued"}"
    expect try_start(vanilla).status() == 409
  })
}

test "whatever fails, a voiding and a release that are retried are each done once, and kept" {
  with_plant(() => {
    (batch, washdown) = (make("praline"), plant.wash())
    _ = simulate(() => void_and_release(washdown, batch))
    expect void_and_release(washdown, batch).all(succeeded)

    power_loss()
    start([])
    expect viewer().get("/batches/{batch}").text_at("released.by") == "quinn"
    expect is_refused(try_start(plan("vanilla")), 409, "needs_washdown")
  })
}

fn void_and_release(washdown: Str, batch: Str) -> List<Reply> {
  [
    lead().with_header("idempotency-key", "void").post("/washdowns/{washdown}/void", why),
    lead().with_header("idempotency-key", "release").post("/batches/{batch}/release", ""),
  ]
}

test "whatever fails, an alert is saved whole or not at all, and a retry raises it once" {
  plant.with_cookies(() => {
    (dough, retrier) = (make("dough"), lead().with_header("idempotency-key", "alert"))
    body = `{"ingredient":"cookie","reason":"The supplier called."}`
    first = simulate(() => retrier.post("/alerts", body))
    is_saved = not plant.ids_at("/alerts").is_empty()
    if succeeded(first) { expect is_saved }
    expect plant.needs_washdown() == is_saved
    expect viewer().get("/recipes/dough").json_at("contains_nuts") == "{is_saved}"

    alert = retrier.post("/alerts", body).text_at("id")
    power_loss()
    start([])
    expect plant.ids_at("/alerts") == [alert] and plant.is_held_by_alert(dough)
    expect is_refused(try_start(plan("vanilla")), 409, "needs_washdown")
  })
}

test "whatever fails, releasing through is saved whole or not at all, and a retry lists it all" {
  with_plant(() => {
    (a, b, c) = (make("vanilla"), make("vanilla"), make("vanilla"))
    retrier = lead().with_header("idempotency-key", "shift")
    first = simulate(() => retrier.post("/batches/{b}/release-through", ""))
    saved = plant.ids_at("/batches?status=released")
    expect saved == [b, a] or (saved.is_empty() and not succeeded(first))
    if first.end is :status(507) { expect saved.is_empty() }

    expect plant.released_in(retrier.post("/batches/{b}/release-through", "")) == [a, b]
    power_loss()
    start([])
    expect plant.ids_at("/batches?status=awaiting_release") == [c]
  })
}
