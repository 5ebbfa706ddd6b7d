// Finds the alerts that block a queued run. Its mix is made before it starts, so it may be from a
// bad lot whatever its recipe says now.

import ./records { Recipe, Run }
import ./safety
import ./state { State }

// Returns the id of the oldest alert that blocks this run.
pub fn blocking_alert(state: State, run: Run) -> Text? {
  claim if safety.versions_take_turns(state) {
    if result is some(id) {
      safety.blocks(state, id, run)
    } else {
      not safety.is_blocked_by_alert(state, run)
    }
  }

  if run.planned_with_nuts != false { return none }
  for row in state.alerts.all() {
    invariant every id: Text {
      if safety.versions_take_turns(state) and safety.blocks(state, id, run) {
        _rest.rows_left().get(id) is not none
      }
    }

    alert = row.value()
    if not alert.stands() or alert.raised.step <= run.planned.step { continue }
    if had(state, run.recipe, run.planned.step, alert.ingredient)
        or had(state, run.recipe, alert.raised.step, alert.ingredient) {
      return row.key()
    }
  }

  none
}

// Returns whether the recipe had this ingredient at this step. Older data has only the last version
// of each recipe, and it's false of any step before that.
fn had(state: State, recipe_name: Str, step: Int, ingredient: Str) -> Bool {
  claim if safety.versions_take_turns(state) {
    result == safety.had_ingredient(state, recipe_name, step, ingredient)
  }

  // The version that stood then is the first that was replaced since, or else the one it has now.
  for row in state.past_recipes.all().under(recipe_name).from((recipe_name, step)) {
    spec key = row.key()
    prove key.0 == recipe_name
    prove step <= key.1
    prove state.past_recipes.row((recipe_name, key.1)) == row.value()
    prove every other: Int {
      if step <= other < key.1 { state.past_recipes.row((recipe_name, other)) is none }
    }

    return is_listed_by(row.value(), step, ingredient)
  }

  prove every other: Int {
    if step <= other { state.past_recipes.row((recipe_name, other)) is none }
  }

  state.recipes.read(recipe_name, recipe => is_listed_by(recipe, step, ingredient)) == true
}

fn is_listed_by(version: Recipe, step: Int, ingredient: Str) -> Bool {
  version.edited.step < step and version.ingredients.any(name => name == ingredient)
}
