// What every change has to obey, whichever route made it. If a rule is broken, nothing is saved.
// Routes refuse bad requests themselves, so these only come into play when a route has a bug.

import server/saved_state { Tx }
import ./access
import ./gate
import ./records { Run, Stamp, Start, Washdown, has_nuts }
import ./state { State }

pub fn enforce(before: State, after: State, edit tx: Tx) {
  // A new table won't compile until it's listed here.
  State { ingredients, recipes, freezers, runs, washdowns, batches, steps: _ } = after

  stamp = before.stamp(tx)
  is_lead = access.role_of(tx.role) == :quality_lead
  declared_by_lead =
    ingredients.all_changes(before.ingredients, (_, _, new) => is_lead and new is not none)
  tx.guard_rule("only a quality lead declares an ingredient, and none is removed", declared_by_lead)

  recipes_are_whole = recipes.all_changes(before.recipes, (_, _, new) => {
    new is some(recipe) and recipe.ingredients.all(name => ingredients.has(name))
  })

  tx.guard_rule("a recipe has only declared ingredients, and none is removed", recipes_are_whole)

  freezers_stay = freezers.all_changes(before.freezers, (_, _, new) => new is not none)
  tx.guard_rule("no freezer is removed", freezers_stay)

  runs_go_forward = runs.all_changes(before.runs, (_, was, now) => is_next_stage(was, now, stamp))
  tx.guard_rule("a run's record is only added to", runs_go_forward)

  starts_are_true =
    all_starts(before, after, (run, start) => start.mix == before.mix_of(run.recipe))
  tx.guard_rule("a run records its ingredients as they stand when it starts", starts_are_true)

  starts_when_idle =
    all_starts(before, after, (run, _) => before.freezers.get(run.freezer)?.activity == :idle)
  tx.guard_rule("a run only starts on an idle freezer", starts_when_idle)

  starts_when_clean = all_starts(before, after, (run, start) => {
    has_nuts(start.mix) or gate.unwashed_nut_run(before, run.freezer) is none
  })

  tx.guard_rule("a nut-free run only starts on a clean freezer", starts_when_clean)

  washes_when_idle = washdowns.all_changes(before.washdowns, (_, was, now) => {
    was is not none or (now is some(new) and before.freezers.get(new.freezer)?.activity == :idle)
  })

  tx.guard_rule("a washdown only begins on an idle freezer", washes_when_idle)

  is_cleaner = access.role_of(tx.role) == :cleaner
  washdowns_go_forward = washdowns.all_changes(before.washdowns, (_, was, now) => {
    is_next_washdown_stage(was, now, stamp, is_cleaner)
  })

  tx.guard_rule(
    "a washdown's record is only added to, and a cleaner signs it",
    washdowns_go_forward,
  )

  batches_are_finished = batches.all_changes(before.batches, (id, was, _) => {
    was is not none or (runs.get(id)?.progress is some(:ended(_, end)) and end.outcome is :finished)
  })

  tx.guard_rule("only a finished run makes a batch", batches_are_finished)

  released_by_lead = batches.all_changes(before.batches, (_, was, now) => {
    now is some(batch)
      and (batch.release == was?.release
        or (is_lead and was?.release is none and batch.release?.stamp == stamp))
  })

  tx.guard_rule(
    "only a quality lead releases a batch, in their own name and for good",
    released_by_lead,
  )

  exposure_is_weighed = batches.all_changes(before.batches, (id, was, now) => {
    if was?.release is none and now?.release is some(release) and release.reason is none {
      runs.get(id) is some(run) and gate.exposure(after, run) is none
    } else {
      true
    }
  })

  tx.guard_rule("an exposed batch is only released with a reason", exposure_is_weighed)
}

// Tests each run that this change starts.
fn all_starts(before: State, after: State, rule: fn(Run, Start) -> Bool) -> Bool {
  after.runs.all_changes(before.runs, (_, was, now) => {
    if was?.start() is none and now is some(run) and run.start() is some(start) {
      rule(run, start)
    } else {
      true
    }
  })
}

// Each stage keeps what the earlier ones recorded, and has the stamp of the change that adds it.
fn is_next_stage(before: Run?, after: Run?, stamp: Stamp) -> Bool {
  now = after else return false
  was = before else return now.progress is :queued and now.planned == stamp
  if now != (Run { ..was, progress: now.progress }) { return false }
  match (was.progress, now.progress) {
    (:queued, :canceled(canceled)) => canceled == stamp
    (:queued, :running(start)) => start.stamp == stamp
    (:running(start), :ended(kept, end)) => kept == start and end.stamp == stamp
    else => was.progress == now.progress
  }
}

fn is_next_washdown_stage(
  before: Washdown?,
  after: Washdown?,
  stamp: Stamp,
  is_cleaner: Bool,
) -> Bool {
  now = after else return false
  was = before else return now == (Washdown { freezer: now.freezer, began: stamp })
  if now == was { return true }
  if was.voided is not none { return false }
  if now.voided is some(voided) {
    return voided.stamp == stamp and now == (Washdown { ..was, voided })
  }

  is_cleaner and was.signed is none and now == (Washdown { ..was, signed: stamp })
}
