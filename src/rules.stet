// What every change has to obey, whichever route made it. If a rule is broken, nothing is saved.
// Routes refuse bad requests themselves, so these only come into play when a route has a bug.

import server/saved_state { Tx }
import ./access
import ./state { State }

pub fn enforce(before: State, after: State, edit tx: Tx) {
  // A new table won't compile until it's listed here.
  State { ingredients } = after

  is_lead = access.role_of(tx.role) == :quality_lead
  declared_by_lead =
    ingredients.all_changes(before.ingredients, (_, _, new) => is_lead and new is not none)
  tx.guard_rule("only a quality lead declares an ingredient, and none is removed", declared_by_lead)
}
