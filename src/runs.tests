import server/scenarios
import ./plant { is_refused, plan, planner, queue, viewer, with_plant }

with scenarios

test "a run needs a freezer and a recipe that exist" {
  with_plant(() => {
    expect planner().post("/freezers/f9/runs", `{"recipe":"vanilla"}`).status() == 404
    expect is_refused(planner().post("/freezers/f1/runs", `{"recipe":"x"}`), 400, "unknown_recipe")
  })
}

test "a canceled run leaves its queue, and stays on record" {
  with_plant(() => {
    (a, b) = (plan("vanilla"), plan("praline"))
    expect planner().post("/runs/{a}/cancel", "").text_at("ended.by") == "pam"
    expect is_refused(planner().post("/runs/{a}/cancel", ""), 409, "not_queued")
    expect queue() == [b]

    history = viewer().get("/freezers/f1/runs")
    expect history.text_at("items.0.status") == "queued"
    expect history.text_at("items.1.status") == "canceled"
  })
}
