// Scenes about a single batch's release or rejection, and then about the lists for a recall.

import server/scenarios
import ./plant {
  alert_on, with_cookies, begin_run, cleaner, ids_at, is_refused, make, operator, person, planner,
  try_reject, try_release, viewer, why, with_plant,
}

with scenarios

test "only a quality lead can release a batch" {
  with_plant(() => {
    (first, second) = (make("vanilla"), make("praline"))
    for other in [planner(), operator(), cleaner(), viewer()] {
      expect is_refused(other.post("/batches/{first}/release", ""), 403, "not_allowed")
    }

    expect ids_at("/batches?status=awaiting_release") == [second, first]
    expect try_release(first).text_at("released.by") == "quinn"
    expect ids_at("/batches?status=awaiting_release") == [second]
    expect ids_at("/batches?status=released") == [first]
    expect ids_at("/batches") == [second, first]
  })
}

test "a batch shows what its run started with, after the recipe and the ingredient are edited" {
  with_plant(() => {
    batch = make("praline")
    plant.write_recipe("praline", ["milk"])
    plant.declare("pecan", false)
    for shown in [viewer().get("/batches/{batch}"), try_release(batch)] {
      expect shown.json_at("contains_nuts") == "true"
      expect shown.text_at("recipe") == "praline" and shown.text_at("freezer") == "f1"
    }
  })
}

test "there's no batch to release while a run is going, or once it's abandoned" {
  with_plant(() => {
    run = begin_run("vanilla")
    expect try_release(run).status() == 404
    expect operator().post("/runs/{run}/abandon", why).status() == 200
    expect try_release(run).status() == 404
  })
}

test "voiding a washdown flags each nut-free batch that relied on it, and no others" {
  with_plant(() => {
    (_, praline, mistaken) = (make("vanilla"), make("praline"), plant.wash())
    (shipped, waiting) = (make("vanilla"), make("vanilla"))
    _ = (plant.wash(), make("vanilla"), make("praline"), make("vanilla", "f2"))
    expect try_release(shipped).status() == 200
    expect ids_at("/batches?exposed=true").is_empty()

    plant.void_washdown(mistaken)
    expect ids_at("/batches?exposed=true") == [waiting, shipped]
    expect ids_at("/batches?exposed=true&status=released") == [shipped]
    expect ids_at("/batches?exposed=false").size == 5
    expect viewer().get("/batches/{shipped}").text_at("exposed_to") == praline
  })
}

test "an exposed batch is held until a quality lead says why it's safe" {
  with_plant(() => {
    (praline, mistaken, vanilla) = (make("praline"), plant.wash(), begin_run("vanilla"))
    plant.void_washdown(mistaken)
    expect viewer().get("/runs/{vanilla}").text_at("exposed_to") == praline
    plant.finish_run(vanilla)
    _ = plant.wash()
    expect is_refused(try_release(vanilla), 409, "exposed_to_nuts")

    tested = `{"reason":"The lab found no nuts."}`
    expect operator().post("/batches/{vanilla}/release-anyway", tested).status() == 403
    released = plant.lead().post("/batches/{vanilla}/release-anyway", tested)
    expect released.text_at("released.by") == "quinn"
    expect released.text_at("reason") == "The lab found no nuts."
    expect is_refused(
      plant.lead().post("/batches/{praline}/release-anyway", tested),
      409,
      "not_exposed",
    )
  })
}

test "a batch that's exposed to several nut runs shows the last of them" {
  with_plant(() => {
    (_, last, mistaken, vanilla) = (make("praline"), make("praline"), plant.wash(), make("vanilla"))
    _ = make("praline")
    plant.void_washdown(mistaken)
    expect viewer().get("/batches/{vanilla}").text_at("exposed_to") == last
  })
}

test "a waiting batch is rejected, and a released one is recalled and still shows its release" {
  with_plant(() => {
    (waiting, scrapped, shipped, recalled) =
      (make("vanilla"), make("vanilla"), make("vanilla"), make("praline"))
    for batch in [shipped, recalled] { expect try_release(batch).status() == 200 }
    for (batch, status) in [(scrapped, "rejected"), (recalled, "recalled")] {
      rejected = person("quade").post("/batches/{batch}/reject", `{"reason":"It melted."}`)
      expect rejected.status() == 200 and rejected.text_at("status") == status
      expect rejected.text_at("rejected.by") == "quade"
      expect rejected.text_at("rejection_reason") == "It melted."
      expect viewer().get("/batches/{batch}").body == rejected.body
      expect ids_at("/batches?status={status}") == [batch]
    }

    expect viewer().get("/batches/{recalled}").text_at("released.by") == "quinn"
    expect ids_at("/batches?status=awaiting_release") == [waiting]
    expect ids_at("/batches?status=released") == [shipped]
    expect viewer().get("/freezers/f1").json_at("needs_washdown") == "true"
  })
}

test "a rejection is final, and that's said ahead of any other conflict" {
  with_plant(() => {
    (released, mistaken, exposed) = (make("praline"), plant.wash(), make("vanilla"))
    plant.void_washdown(mistaken)
    expect try_release(released).status() == 200
    for batch in [released, exposed, make("vanilla", "f2")] {
      expect try_reject(batch).status() == 200
      for refused in [try_release(batch), plant.try_release_anyway(batch), try_reject(batch)] {
        expect is_refused(refused, 409, "already_rejected")
      }
    }
  })
}

test "there's no batch to reject while a run is going" {
  with_plant(() => { expect try_reject(begin_run("vanilla")).status() == 404 })
}

// Follows `next` to the end of a list.
fn ids_on_every_page(path: Str) -> List<Text> {
  var ids = List<Text>(), from = ""
  loop {
    page = viewer().get("{path}&from={from}")
    for i in 0..page.int_at("items.size") { ids.push(page.text_at("items.{i}.id")) }
    if page.json_at("next") == "null" { return ids }
    from = page.text_at("next")
  }
}

test "a recall finds each batch once, whatever the size of its pages and the gaps between them" {
  with_plant(() => {
    var recalled = List<Text>()
    for is_mistake in [true, false, false, true, false] {
      (_, washdown) = (make("praline"), plant.wash())
      for is_released in [true, false, true] {
        batch = make("vanilla")
        if is_released { expect try_release(batch).status() == 200 }
        if is_released and is_mistake { recalled.insert(0, batch) }
      }

      if is_mistake { plant.void_washdown(washdown) }
    }

    for limit in 1..=5 {
      expect ids_on_every_page("/batches?exposed=true&status=released&limit={limit}") == recalled
    }
  })
}

test "a search that's misspelled is refused, and doesn't look like a recall that found nothing" {
  with_plant(() => {
    for query in ["exposed=ture", "status=shipped"] {
      expect viewer().get("/batches?{query}").status() == 400
    }
  })
}

test "a recall list grows when a washdown is voided, and keeps a batch that's recalled" {
  with_cookies(() => {
    (dough, washdown, vanilla) = (make("dough"), plant.wash(), make("vanilla"))
    for batch in [dough, vanilla] { expect try_release(batch).status() == 200 }
    recall = "/batches?alert={alert_on("cookie")}"
    expect not plant.needs_washdown() and ids_at(recall) == [dough]
    plant.void_washdown(washdown)
    expect plant.needs_washdown() and ids_at(recall) == [vanilla, dough]

    rejected = try_reject(dough)
    expect rejected.text_at("status") == "recalled" and rejected.text_at("released.by") == "quinn"
    expect ids_at("{recall}&status=released") == [vanilla]
    expect ids_at("{recall}&status=recalled") == [dough]
    expect plant.needs_washdown()
  })
}

test "a recall list has a batch whose `exposed_to` names another run" {
  with_cookies(() => {
    (dough, praline, washdown, vanilla) =
      (make("dough"), make("praline"), plant.wash(), make("vanilla"))
    plant.void_washdown(washdown)
    recall = "/batches?alert={alert_on("cookie")}"
    expect viewer().get("/batches/{vanilla}").text_at("exposed_to") == praline
    expect ids_at(recall) == [vanilla, dough] and ids_at("{recall}&exposed=false") == [dough]
    expect try_release(praline).status() == 200
    expect plant.try_alert("pecan").int_at("run_count") == 0
  })
}

test "a recall list has what followed an abandoned run or came after the alert, in any size of page" {
  with_cookies(() => {
    expect operator().post("/runs/{begin_run("dough")}/abandon", why).status() == 200
    (a, _, b, _, _) =
      (make("vanilla"), make("vanilla", "f2"), make("vanilla"), plant.wash(), make("vanilla"))
    c = make("dough", "f2")
    recall = "/batches?alert={alert_on("cookie")}"
    (mistaken, d) = (plant.wash("f2"), make("vanilla", "f2"))
    plant.void_washdown(mistaken)
    _ = alert_on("milk")
    for limit in 1..=5 {
      expect ids_on_every_page("{recall}&limit={limit}") == [d, c, b, a]
    }
  })
}

test "an unknown alert has no recall list, even if there are no batches" {
  with_plant(() => {
    for id in ["nothing", "x".repeat(10_000)] {
      expect viewer().get("/batches?alert={id}").status() == 404
    }

    batch = make("vanilla")
    expect viewer().get("/batches?alert={batch}").status() == 404
    expect ids_at("/batches?alert=") == [batch]
  })
}
