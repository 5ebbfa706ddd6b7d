// Scenes in which a recipe or an ingredient is edited between planning a run and starting it.

import server/scenarios { kill, start }
import ./plant {
  declare, finish_run, is_refused, plan, planner, try_start, viewer, with_plant, write_recipe,
}

with scenarios

// Returns the codes in a queued run's `blocked_by`.
fn reasons(run: Str) -> List<Text> {
  shown = viewer().get("/runs/{run}")
  List.filled_by(shown.int_at("blocked_by.size"), i => shown.text_at("blocked_by.{i}.code"))
}

fn is_kept_to_plan(run: Str) -> Bool { is_refused(try_start(run), 409, "nuts_changed") }

test "a run that was planned with nuts can't start without them, until they're put back" {
  with_plant(() => {
    praline = plan("praline")
    write_recipe("praline", ["milk"])
    expect is_kept_to_plan(praline)
    expect plant.queue() == [praline] and reasons(praline) == ["nuts_changed"]

    kill()
    start([])
    expect is_kept_to_plan(praline)
    expect plant.queue() == [praline] and reasons(praline) == ["nuts_changed"]

    write_recipe("praline", ["milk", "pecan"])
    started = try_start(praline)
    expect started.status() == 200 and started.json_at("contains_nuts") == "true"
  })
}

test "a run that was planned nut-free can't start with nuts, unless it's planned again" {
  with_plant(() => {
    (praline, vanilla) = (plan("praline"), plan("vanilla"))
    expect try_start(praline).status() == 200
    finish_run(praline)
    write_recipe("vanilla", ["milk", "pecan"])
    expect is_kept_to_plan(vanilla) and reasons(vanilla) == ["nuts_changed"]

    expect planner().post("/runs/{vanilla}/cancel", "").status() == 200
    started = try_start(plan("vanilla"))
    expect started.status() == 200 and started.json_at("contains_nuts") == "true"
  })
}

test "declaring an ingredient nut-free blocks its queued runs, ahead of any other reason" {
  with_plant(() => {
    (first, second, third) = (plan("praline"), plan("praline"), plan("praline"))
    expect try_start(first).status() == 200
    finish_run(first)
    declare("pecan", false)
    expect reasons(second) == ["nuts_changed", "needs_washdown"]
    expect reasons(third) == ["nuts_changed", "needs_washdown", "not_next"]

    _ = plant.wash()
    expect is_kept_to_plan(second)
    expect viewer().get("/batches/{first}").json_at("contains_nuts") == "true"
  })
}

test "declaring that an ingredient has nuts blocks its queued runs, and doesn't reach back" {
  with_plant(() => {
    (first, second) = (plan("vanilla"), plan("vanilla"))
    expect try_start(first).status() == 200
    finish_run(first)
    declare("milk", true)
    expect is_kept_to_plan(second)
    expect viewer().get("/batches/{first}").json_at("contains_nuts") == "false"
    expect viewer().get("/freezers/f1").json_at("needs_washdown") == "false"
  })
}

test "swapping one nut for another blocks nothing, and the run records the new one" {
  with_plant(() => {
    declare("almond", true)
    praline = plan("praline")
    write_recipe("praline", ["milk", "almond"])
    started = try_start(praline)
    expect started.status() == 200
    expect started.json_at("ingredients")
      == `[{"name":"milk","contains_nuts":false},{"name":"almond","contains_nuts":true}]`
  })
}

test "the reason says which way the run changed and what to do, and names nothing else" {
  with_plant(() => {
    (praline, vanilla) = (plan("praline"), plan("vanilla", "f2"))
    write_recipe("praline", ["milk"])
    write_recipe("vanilla", ["pecan"])
    for (run, change) in [
      (praline, "was planned with nuts, and is now nut-free"),
      (vanilla, "was planned nut-free, and now contains nuts"),
    ] {
      (refused, message) =
        (try_start(run), "This run {change}. A planner should cancel it and plan it again.")
      expect refused.text_at("message") == message
      expect refused.json_at("blocked_by")
        == "[\{\"code\":\"nuts_changed\",\"message\":\"{message}\"}]"
    }
  })
}
