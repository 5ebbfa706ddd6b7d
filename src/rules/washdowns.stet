// The rules on washdowns.

part of rules

pub fn check_washdowns(before: State, after: State, edit tx: Tx) {
  kept_washdowns_begin_when_idle = tx.keeps_rule(
    "a washdown only begins on an idle freezer",
    washdowns_begin_when_idle(before, after),
  )
  proved require kept_washdowns_begin_when_idle

  kept_washdowns_go_forward = tx.keeps_rule(
    "a washdown's record is only added to, and a cleaner signs it",
    washdowns_go_forward(before, after, tx),
  )
  proved require kept_washdowns_go_forward

  kept_washdowns_have_their_roles = tx.keeps_rule(
    "only a cleaner begins a washdown, and only a cleaner or a quality lead voids one",
    washdowns_have_their_roles(before, after, tx),
  )
  proved require kept_washdowns_have_their_roles
}

fn washdowns_begin_when_idle(before: State, after: State) -> Bool {
  after.washdowns.all_changes(before.washdowns, (_, was, now) => {
    was is not none or (now is some(new) and before.freezers.get(new.freezer)?.activity == :idle)
  })
}

fn washdowns_go_forward(before: State, after: State, tx: Tx) -> Bool {
  is_cleaner = access.role_of(tx.role) == :cleaner
  after.washdowns.all_changes(before.washdowns, (_, was, now) => {
    is_next_washdown_stage(was, now, before.stamp(tx), is_cleaner)
  })
}

fn washdowns_have_their_roles(before: State, after: State, tx: Tx) -> Bool {
  role = access.role_of(tx.role)
  after.washdowns.all_changes(before.washdowns, (_, _, now) => {
    role == :cleaner or (role == :quality_lead and now?.voided is not none)
  })
}

fn is_next_washdown_stage(
  before: Washdown?,
  after: Washdown?,
  stamp: Stamp,
  is_cleaner: Bool,
) -> Bool {
  now = after else return false
  was = before else return now == (Washdown { freezer: now.freezer, began: stamp })
  if now == was { return true }
  if was.voided is not none { return false }
  if now.voided is some(voided) {
    return voided.stamp == stamp and now == (Washdown { ..was, voided })
  }

  is_cleaner and was.signed is none and now == (Washdown { ..was, signed: stamp })
}
