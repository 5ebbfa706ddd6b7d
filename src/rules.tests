// These tests break each rule on purpose. The routes never do, so nothing else would notice if a
// rule were weakened or removed.

import server/saved_state
import ./records { Ingredient, Recipe, Stamp }

const planner = 1
const lead = 4

fn by(name: Str) -> Stamp { Stamp { by: name, at: Moment.epoch() } }

// Returns whether the rules let Ann make this edit, if she has this role.
fn is_allowed(before: State, role: Int, make_edit: fn(edit State)) -> Bool {
  var after = copy before, tx = saved_state.fake_tx("ann", Moment.epoch(), role)
  make_edit(edit after)
  saved_state.run_rules(before, after, edit tx)
  tx.broken_rule is none
}

test "only a quality lead declares an ingredient, and none is removed" {
  var before = State {}
  before.ingredients.put("pecan", Ingredient { contains_nuts: true, edited: by("ann") })
  nut_free = Ingredient { contains_nuts: false, edited: by("ann") }
  expect is_allowed(before, lead, state => state.ingredients.put("pecan", nut_free))
  expect not is_allowed(before, planner, state => state.ingredients.put("pecan", nut_free))
  expect not is_allowed(before, lead, state => state.ingredients.remove("pecan"))
}

test "a recipe has only declared ingredients, and none is removed" {
  var before = State {}
  before.ingredients.put("milk", Ingredient { contains_nuts: false, edited: by("ann") })
  plain = Recipe { ingredients: ["milk"], edited: by("ann") }
  mystery = Recipe { ingredients: ["milk", "crunch"], edited: by("ann") }
  before.recipes.put("vanilla", plain)
  expect is_allowed(before, planner, state => state.recipes.put("other", plain))
  expect not is_allowed(before, planner, state => state.recipes.put("other", mystery))
  expect not is_allowed(before, planner, state => state.recipes.remove("vanilla"))
}
