// Scenes about releasing through a batch.

import server/scenarios { kill, move_clock, start }
import ./plant {
  alert_on, begin_run, cleaner, finish_run, ids_at, is_refused, lead, make, operator, person, plan,
  planner, released_in, try_reject, try_release, try_release_through, try_start, viewer, why,
  with_cookies, with_plant,
}

with scenarios

// Releases through this batch, and returns the reply's `released` and `more`.
fn through(batch: Str) -> (List<Text>, Bool) {
  reply = try_release_through(batch)
  (released_in(reply), reply.json_at("more") == "true")
}

fn shown(batch: Str) -> Text { viewer().get("/batches/{batch}").body }

fn status_of(batch: Str) -> Text { viewer().get("/batches/{batch}").text_at("status") }

test "the batches up to the named one are released with one stamp, and stay so" {
  with_plant(() => {
    (a, b, _, c, d) =
      (make("vanilla"), make("praline"), plant.wash(), make("vanilla"), make("vanilla"))
    expect through(c) == ([a, b, c], false)
    stamp = viewer().get("/batches/{a}").json_at("released")
    for id in [a, b, c] {
      batch = viewer().get("/batches/{id}")
      expect batch.text_at("status") == "released" and batch.text_at("released.by") == "quinn"
      expect batch.json_at("released") == stamp and not batch.contains("reason")
    }

    expect status_of(d) == "awaiting_release"
    before = viewer().get("/batches").body
    kill()
    start([])
    expect try_release_through(c).body == `{"released":[],"more":false}`
    expect viewer().get("/batches").body == before
  })
}

test "batches are released in the order that they finished, and not by their plans or the clock" {
  with_plant(() => {
    (a, b, c) = (plan("vanilla"), plan("vanilla"), plan("vanilla"))
    expect plant.reorder([c, a, b]).status() == 200
    for run in [c, a, b] {
      expect try_start(run).status() == 200
      finish_run(run)
      move_clock(-1h)
    }

    expect through(a) == ([c, a], false)
    expect status_of(b) == "awaiting_release"
  })
}

test "other freezers, and batches that are already dealt with, stay as they are" {
  with_plant(() => {
    (s, a, b, c) = (make("vanilla", "f2"), make("vanilla"), make("vanilla"), make("vanilla"))
    expect operator().post("/runs/{begin_run("vanilla")}/abandon", why).status() == 200
    (recalled, d) = (make("vanilla"), make("vanilla"))
    for id in [a, recalled] { expect try_release(id).status() == 200 }
    for id in [b, recalled] { expect try_reject(id).status() == 200 }
    before = [s, a, b, recalled].map(id => shown(id))

    expect released_in(person("quade").post("/batches/{d}/release-through", "")) == [c, d]
    expect viewer().get("/batches/{c}").text_at("released.by") == "quade"
    expect [s, a, b, recalled].map(id => shown(id)) == before
  })
}

test "the named batch only marks where to stop" {
  with_plant(() => {
    (a, b, c, d) = (make("vanilla"), make("vanilla"), make("vanilla"), make("vanilla"))
    expect try_release(b).status() == 200 and try_reject(d).status() == 200
    expect through(b) == ([a], false)
    expect through(d) == ([c], false)
    expect status_of(d) == "rejected"
  })
}

test "one request releases 200 at most, and says whether there are more" {
  set_time_limit(5m)
  with_plant(() => {
    batches = List.filled_by(400, _ => make("vanilla"))
    expect through(batches[399]) == (copy batches[..200], true)
    expect status_of(batches[200]) == "awaiting_release"
    expect through(batches[399]) == (copy batches[200..], false)
  })
}

test "releasing through a batch takes a quality lead, and a batch that exists" {
  with_plant(() => {
    (a, going) = (make("vanilla"), begin_run("vanilla"))
    for other in [planner(), operator(), cleaner(), viewer()] {
      expect is_refused(other.post("/batches/{a}/release-through", ""), 403, "not_allowed")
    }

    for id in [going, "nothing", "x".repeat(4_000)] {
      expect try_release_through(id).status() == 404
    }

    expect status_of(a) == "awaiting_release"
  })
}

test "a batch that's exposed by a voided washdown is passed over, even if it's the named one" {
  with_plant(() => {
    (praline, mistaken, exposed) = (make("praline"), plant.wash(), make("vanilla"))
    (_, clean) = (plant.wash(), make("vanilla"))
    plant.void_washdown(mistaken)
    expect through(exposed) == ([praline], false)
    expect through(clean) == ([clean], false)
    expect plant.try_release_anyway(exposed).status() == 200
  })
}

test "a batch that an alert covers or exposes is passed over, until the alert is withdrawn" {
  with_cookies(() => {
    (first, covered, exposed) = (make("vanilla"), make("dough"), make("vanilla"))
    (_, last, alert) = (plant.wash(), make("vanilla"), alert_on("cookie"))
    expect through(last) == ([first, last], false)
    expect ids_at("/batches?status=awaiting_release") == [exposed, covered]

    expect plant.try_withdraw(alert).status() == 200
    expect through(last) == ([covered, exposed], false)
  })
}

test "a held batch doesn't count toward the 200, or as one more" {
  set_time_limit(5m)
  with_cookies(() => {
    _ = (make("dough"), make("vanilla"), plant.wash())
    count = each(200, 201)
    batches = List.filled_by(count, _ => make("vanilla"))
    (held, _) = (make("dough"), alert_on("cookie"))
    expect through(held) == (copy batches[..200], count == 201)
    expect through(held) == (copy batches[200..], false)
  })
}
