import server/saved_state
import server/scenarios
import ./records { Freezer, Ingredient, Recipe }
import ./plant {
  begin_run, finish_run, is_refused, make, operator, plan, planner, queue, try_start, why, viewer,
  with_plant,
}

with scenarios

test "a run needs a freezer and a recipe that exist" {
  with_plant(() => {
    expect planner().post("/freezers/f9/runs", `{"recipe":"vanilla"}`).status() == 404
    expect is_refused(planner().post("/freezers/f1/runs", `{"recipe":"x"}`), 400, "unknown_recipe")
  })
}

test "a canceled run leaves its queue, and stays on record" {
  with_plant(() => {
    (a, b) = (plan("vanilla"), plan("praline"))
    expect planner().post("/runs/{a}/cancel", "").text_at("ended.by") == "pam"
    expect is_refused(planner().post("/runs/{a}/cancel", ""), 409, "not_queued")
    expect queue() == [b]

    history = viewer().get("/freezers/f1/runs")
    expect history.text_at("items.0.status") == "queued"
    expect history.text_at("items.1.status") == "canceled"
  })
}

test "runs start in the queue's order, one at a time" {
  with_plant(() => {
    (a, b) = (plan("vanilla"), plan("vanilla"))
    expect is_refused(try_start(b), 409, "not_next")
    expect try_start(a).text_at("started.by") == "otto"
    expect is_refused(try_start(a), 409, "not_queued")
    expect is_refused(try_start(b), 409, "run_in_progress")
    expect viewer().get("/freezers/f1").text_at("queue.0.blocked_by.0.run") == a
    _ = begin_run("vanilla", "f2")

    finish_run(a)
    expect viewer().get("/runs/{b}").json_at("blocked_by") == "[]"
    expect try_start(b).status() == 200
  })
}

test "only a running run can end, and it can't be canceled" {
  with_plant(() => {
    (done, running, waiting) = (make("vanilla"), begin_run("vanilla"), plan("vanilla"))
    for run in [done, waiting] {
      expect is_refused(operator().post("/runs/{run}/finish", ""), 409, "not_running")
      expect is_refused(operator().post("/runs/{run}/abandon", why), 409, "not_running")
    }

    expect is_refused(planner().post("/runs/{running}/cancel", ""), 409, "not_queued")
    expect viewer().get("/freezers/f1").text_at("running") == running
  })
}

test "one operator can finish a run that another started, and the record names each" {
  with_plant(() => {
    run = begin_run("vanilla")
    expect plant.person("olga").post("/runs/{run}/finish", "").status() == 200
    shown = viewer().get("/runs/{run}")
    expect shown.text_at("started.by") == "otto" and shown.text_at("ended.by") == "olga"
  })
}

test "abandoning a run takes a reason, and frees its freezer" {
  with_plant(() => {
    run = begin_run("vanilla")
    expect operator().post("/runs/{run}/abandon", `{"reason":"\u00a0 "}`).status() == 400
    abandoned = operator().post("/runs/{run}/abandon", why)
    expect abandoned.text_at("status") == "abandoned"
    expect abandoned.text_at("reason") == "It was a mistake."
    _ = begin_run("vanilla")
  })
}

test "a run follows edits until it starts, and none after that" {
  with_plant(() => {
    run = plan("praline")
    plant.write_recipe("praline", ["pecan"])
    expect try_start(run).json_at("contains_nuts") == "true"

    plant.write_recipe("praline", ["milk"])
    plant.declare("pecan", false)
    shown = viewer().get("/runs/{run}")
    expect shown.json_at("contains_nuts") == "true"
    expect shown.json_at("ingredients") == `[{"name":"pecan","contains_nuts":true}]`
  })
}

test "a run that was queued before plans recorded their nuts starts as its recipe stands" {
  (contains_nuts, stamp) = (each(0..2) == 1, Stamp { by: "pam", at: Moment.epoch(), step: 0 })
  var state = State {}
  state.ingredients.put("milk", Ingredient { contains_nuts, edited: stamp })
  state.recipes.put("vanilla", Recipe { ingredients: ["milk"], edited: stamp })
  state.freezers.put("f1", Freezer { queue: ["r1"] })
  state.runs.put("r1", Run { freezer: "f1", recipe: "vanilla", planned: stamp })

  expect start_queued(edit state, saved_state.fake_tx("otto", Moment.epoch(), 2), "r1").status
    == 200
  expect view(state, "r1", state.run("r1")).contains_nuts == contains_nuts
}
