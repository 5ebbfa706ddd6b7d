// What every change has to obey, whichever route made it. If a rule is broken, nothing is saved.
// Routes refuse bad requests themselves, so these only come into play when a route has a bug.

import server/saved_state { Tx }
import ./access
import ./state { State }

pub fn enforce(before: State, after: State, edit tx: Tx) {
  // A new table won't compile until it's listed here.
  State { ingredients, recipes } = after

  is_lead = access.role_of(tx.role) == :quality_lead
  declared_by_lead =
    ingredients.all_changes(before.ingredients, (_, _, new) => is_lead and new is not none)
  tx.guard_rule("only a quality lead declares an ingredient, and none is removed", declared_by_lead)

  recipes_are_whole = recipes.all_changes(before.recipes, (_, _, new) => {
    new is some(recipe) and recipe.ingredients.all(name => ingredients.has(name))
  })

  tx.guard_rule("a recipe has only declared ingredients, and none is removed", recipes_are_whole)
}
