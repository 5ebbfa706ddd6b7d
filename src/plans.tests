// Scenes in which a recipe or an ingredient is edited between planning a run and starting it.

import server/scenarios { kill, start }
import ./plant {
  finish_run, is_refused, plan, planner, try_start, viewer, with_plant, write_recipe,
}

with scenarios

// Returns the codes in a queued run's `blocked_by`.
fn reasons(run: Str) -> List<Text> {
  shown = viewer().get("/runs/{run}")
  List.filled_by(shown.int_at("blocked_by.size"), i => shown.text_at("blocked_by.{i}.code"))
}

fn is_kept_to_plan(run: Str) -> Bool { is_refused(try_start(run), 409, "nuts_changed") }

test "a run that was planned with nuts can't start without them, until they're put back" {
  with_plant(() => {
    praline = plan("praline")
    write_recipe("praline", ["milk"])
    expect is_kept_to_plan(praline)
    expect plant.queue() == [praline] and reasons(praline) == ["nuts_changed"]

    kill()
    start([])
    expect is_kept_to_plan(praline)
    expect plant.queue() == [praline] and reasons(praline) == ["nuts_changed"]

    write_recipe("praline", ["milk", "pecan"])
    started = try_start(praline)
    expect started.status() == 200 and started.json_at("contains_nuts") == "true"
  })
}

test "a run that was planned nut-free can't start with nuts, unless it's planned again" {
  with_plant(() => {
    (praline, vanilla) = (plan("praline"), plan("vanilla"))
    expect try_start(praline).status() == 200
    finish_run(praline)
    write_recipe("vanilla", ["milk", "pecan"])
    expect is_kept_to_plan(vanilla) and reasons(vanilla) == ["nuts_changed"]

    expect planner().post("/runs/{vanilla}/cancel", "").status() == 200
    started = try_start(plan("vanilla"))
    expect started.status() == 200 and started.json_at("contains_nuts") == "true"
  })
}
