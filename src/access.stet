// Who may do what. The plant's records are shared, so anyone with a token may read all of them.

import error
import server/saved_state { Tx }

pub type Role = planner | operator | cleaner | quality_lead

// The numbers are those in the staff file. A token with any other number can only read.
pub table role_of(number: Int) -> Role? {
  1    => :planner
  2    => :operator
  3    => :cleaner
  4    => :quality_lead
  else => none
}

pub type Action =
  | edit_ingredient
  | edit_recipe
  | plan
  | operate
  | wash
  | void_washdown
  | release
  | reject
  | alert

table may(role: Role, action: Action) -> Bool {
  :quality_lead             | :edit_ingredient => true
  :planner or :quality_lead | :edit_recipe     => true
  :planner                  | :plan            => true
  :operator                 | :operate         => true
  :cleaner                  | :wash            => true
  :cleaner or :quality_lead | :void_washdown   => true
  :quality_lead             | :release         => true
  :quality_lead             | :reject          => true
  :quality_lead             | :alert           => true
  _                         | _                => false
}

// Fails with 403 unless whoever the change is made for may do this.
pub fn permit(tx: Tx, action: Action) {
  if role_of(tx.role) is some(role) and may(role, action) { return }
  fail error.forbidden("Your role can't do this.", code: "not_allowed")
}
