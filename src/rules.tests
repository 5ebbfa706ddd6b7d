// These tests break each rule on purpose. The routes never do, so nothing else would notice if a
// rule were weakened or removed.

import server/saved_state
import ./records { Freezer, Ingredient, Progress, Recipe, Run, Stamp }

const planner = 1
const lead = 4

fn by(name: Str) -> Stamp { Stamp { by: name, at: Moment.epoch() } }

// Returns whether the rules let Ann make this edit, if she has this role.
fn is_allowed(before: State, role: Int, make_edit: fn(edit State)) -> Bool {
  var after = copy before, tx = saved_state.fake_tx("ann", Moment.epoch(), role)
  make_edit(edit after)
  saved_state.run_rules(before, after, edit tx)
  tx.broken_rule is none
}

test "only a quality lead declares an ingredient, and none is removed" {
  var before = State {}
  before.ingredients.put("pecan", Ingredient { contains_nuts: true, edited: by("ann") })
  nut_free = Ingredient { contains_nuts: false, edited: by("ann") }
  expect is_allowed(before, lead, state => state.ingredients.put("pecan", nut_free))
  expect not is_allowed(before, planner, state => state.ingredients.put("pecan", nut_free))
  expect not is_allowed(before, lead, state => state.ingredients.remove("pecan"))
}

test "a recipe has only declared ingredients, and none is removed" {
  var before = State {}
  before.ingredients.put("milk", Ingredient { contains_nuts: false, edited: by("ann") })
  plain = Recipe { ingredients: ["milk"], edited: by("ann") }
  mystery = Recipe { ingredients: ["milk", "crunch"], edited: by("ann") }
  before.recipes.put("vanilla", plain)
  expect is_allowed(before, planner, state => state.recipes.put("other", plain))
  expect not is_allowed(before, planner, state => state.recipes.put("other", mystery))
  expect not is_allowed(before, planner, state => state.recipes.remove("vanilla"))
}

fn run(progress: Progress, freezer: Str = "f1") -> Run {
  Run { freezer, recipe: "vanilla", planned: by("pam"), progress }
}

// A plant with one freezer, f1, and one run, r1.
fn plant_with(progress: Progress) -> State {
  var state = State {}
  state.freezers.put("f1", Freezer {})
  state.runs.put("r1", run(progress))
  state
}

test "no freezer is removed" {
  expect not is_allowed(plant_with(:queued), planner, state => state.freezers.remove("f1"))
}

test "a run's record is only added to" {
  (queued, canceled) = (plant_with(:queued), plant_with(:canceled(by("pam"))))
  expect is_allowed(queued, planner, state => state.runs.put("r1", run(:canceled(by("ann")))))
  expect not is_allowed(queued, planner, state => state.runs.put("r1", run(:queued, "f2")))
  expect not is_allowed(queued, planner, state => state.runs.remove("r1"))
  expect not is_allowed(canceled, planner, state => state.runs.put("r1", run(:queued)))
  expect not is_allowed(canceled, planner, state => state.runs.put("r1", run(:canceled(by("ann")))))
}
