// What every change has to obey, whichever route made it. Each function is given the State before
// and after a change, and `State.rules` calls them all.

import server/saved_state { Tx }
import ./access
import ./gate
import ./plans
import ./records { Activity, Alert, Run, Stamp, Start, Washdown, has_nuts }
import ./state { State }
import ./tracing

pub fn leads_declare_ingredients(before: State, after: State, tx: Tx) -> Bool {
  is_lead = access.role_of(tx.role) == :quality_lead
  after.ingredients.all_changes(before.ingredients, (_, _, now) => {
    is_lead and now?.edited == before.stamp(tx)
  })
}

pub fn recipes_are_whole(before: State, after: State) -> Bool {
  after.recipes.all_changes(before.recipes, (_, _, now) => {
    now is some(recipe) and recipe.ingredients.all(name => after.ingredients.has(name))
  })
}

// An alert goes by what a recipe had earlier. That can be lost, or made up, from either table.
pub fn recipes_keep_their_past(before: State, after: State) -> Bool {
  replaced_are_kept = after.recipes.all_changes(before.recipes, (name, was, _) => {
    was is none or after.past_recipes.get((name, before.steps)) == was
  })

  replaced_are_kept and after.past_recipes.all_changes(before.past_recipes, (key, was, now) => {
    was is none and key.1 == before.steps and now == before.recipes.get(key.0)
  })
}

pub fn freezers_stay(before: State, after: State) -> Bool {
  after.freezers.all_changes(before.freezers, (_, _, now) => now is not none)
}

pub fn runs_go_forward(before: State, after: State, tx: Tx) -> Bool {
  after.runs.all_changes(before.runs, (_, was, now) => is_next_stage(was, now, before.stamp(tx)))
}

pub fn starts_record_their_mix(before: State, after: State) -> Bool {
  all_starts(before, after, (_, run, start) => start.mix == before.mix_of(run.recipe))
}

pub fn plans_record_their_nuts(before: State, after: State) -> Bool {
  after.runs.all_changes(before.runs, (_, was, now) => {
    was is not none
      or (now is some(run) and run.planned_with_nuts == has_nuts(before.mix_of(run.recipe)))
  })
}

// The mix is made, and the packaging is drawn, from the plan.
pub fn runs_start_as_planned(before: State, after: State) -> Bool {
  all_starts(before, after, (_, run, start) => {
    run.planned_with_nuts is none or run.planned_with_nuts == has_nuts(start.mix)
  })
}

pub fn blocked_runs_wait(before: State, after: State) -> Bool {
  all_starts(before, after, (_, run, _) => plans.blocking_alert(before, run) is none)
}

pub fn runs_start_when_idle(before: State, after: State) -> Bool {
  all_starts(before, after, (_, run, _) => before.freezers.get(run.freezer)?.activity == :idle)
}

pub fn nut_free_runs_start_clean(before: State, after: State) -> Bool {
  all_starts(before, after, (_, run, start) => {
    has_nuts(start.mix) or gate.unwashed_nut_run(before, run.freezer) is none
  })
}

pub fn washdowns_begin_when_idle(before: State, after: State) -> Bool {
  after.washdowns.all_changes(before.washdowns, (_, was, now) => {
    was is not none or (now is some(new) and before.freezers.get(new.freezer)?.activity == :idle)
  })
}

pub fn washdowns_go_forward(before: State, after: State, tx: Tx) -> Bool {
  is_cleaner = access.role_of(tx.role) == :cleaner
  after.washdowns.all_changes(before.washdowns, (_, was, now) => {
    is_next_washdown_stage(was, now, before.stamp(tx), is_cleaner)
  })
}

pub fn batches_are_finished(before: State, after: State) -> Bool {
  after.batches.all_changes(before.batches, (id, was, _) => {
    was is not none
      or (after.runs.get(id)?.progress is some(:ended(_, end)) and end.outcome is :finished)
  })
}

pub fn leads_release_batches(before: State, after: State, tx: Tx) -> Bool {
  is_lead = access.role_of(tx.role) == :quality_lead
  after.batches.all_changes(before.batches, (_, was, now) => {
    batch = now else return false
    if batch.release == was?.release { return true }
    is_lead and was?.release is none and batch.release?.stamp == before.stamp(tx)
  })
}

pub fn exposed_batches_need_reasons(before: State, after: State) -> Bool {
  after.batches.all_changes(before.batches, (id, was, now) => {
    if was?.release is none and now?.release is some(release) and release.reason is none {
      after.runs.get(id) is some(run) and gate.exposure(after, run) is none
    } else {
      true
    }
  })
}

pub fn leads_reject_batches(before: State, after: State, tx: Tx) -> Bool {
  is_lead = access.role_of(tx.role) == :quality_lead
  after.batches.all_changes(before.batches, (_, was, now) => {
    now?.rejection == was?.rejection
      or (is_lead and was?.rejection is none and now?.rejection?.stamp == before.stamp(tx))
  })
}

pub fn rejected_batches_stay_unreleased(before: State, after: State) -> Bool {
  after.batches.all_changes(before.batches, (_, was, now) => {
    now?.rejection is none or now?.release == was?.release
  })
}

pub fn covered_batches_stay_unreleased(before: State, after: State) -> Bool {
  after.batches.all_changes(before.batches, (id, was, now) => {
    now?.release == was?.release
      or (after.runs.get(id) is some(run) and tracing.alerts_on(after, run) is none)
  })
}

pub fn leads_keep_alerts(before: State, after: State, tx: Tx) -> Bool {
  is_lead = access.role_of(tx.role) == :quality_lead
  after.alerts.all_changes(before.alerts, (_, was, now) => {
    is_lead and is_next_alert_stage(was, now, before.stamp(tx))
  })
}

pub fn alerts_record_their_runs(before: State, after: State) -> Bool {
  after.alerts.all_changes(before.alerts, (_, was, now) => {
    was is not none
      or (now is some(alert)
        and alert.covered.value == tracing.trace(before, alert)
        and after.ingredients.get(alert.ingredient)?.contains_nuts == true)
  })
}

// The next four name the roles for themselves, so a slip in access.stet's table can't get past.
pub fn recipes_have_their_editors(before: State, after: State, tx: Tx) -> Bool {
  is_editor = access.role_of(tx.role) is some(:planner | :quality_lead)
  after.recipes.all_changes(before.recipes, (_, _, now) => {
    is_editor and now?.edited == before.stamp(tx)
  })
}

pub fn planners_add_freezers(before: State, after: State, tx: Tx) -> Bool {
  is_planner = access.role_of(tx.role) == :planner
  after.freezers.all_changes(before.freezers, (_, was, _) => is_planner or was is not none)
}

pub fn runs_have_their_roles(before: State, after: State, tx: Tx) -> Bool {
  role = access.role_of(tx.role)
  after.runs.all_changes(before.runs, (_, _, now) => match now?.progress {
    some(:queued | :canceled(_)) => role == :planner
    some(:running(_) | :ended(_, _)) => role == :operator
    none => false
  })
}

pub fn washdowns_have_their_roles(before: State, after: State, tx: Tx) -> Bool {
  role = access.role_of(tx.role)
  after.washdowns.all_changes(before.washdowns, (_, _, now) => {
    role == :cleaner or (role == :quality_lead and now?.voided is not none)
  })
}

// This can be broken by saving a run, or by saving a freezer, so it looks from both sides.
pub fn queues_match_runs(before: State, after: State) -> Bool {
  runs_are_placed = after.runs.all_changes(before.runs, (id, _, now) => {
    run = now else return false
    freezer = after.freezers.get(run.freezer) else return false
    freezer.queue.has(id) == (run.progress is :queued)
  })

  runs_are_placed and after.freezers.all_changes(before.freezers, (name, was, now) => {
    freezer = now else return false
    if was?.queue == freezer.queue { return true }
    ids = Set.of(freezer.queue)
    if ids.size != freezer.queue.size { return false }
    if not freezer.queue.all(id => is_queued_on(after, id, name)) { return false }
    earlier = was else return true
    earlier.queue.all(id => ids.has(id) or not is_queued_on(after, id, name))
  })
}

pub fn runs_start_from_the_front(before: State, after: State) -> Bool {
  all_starts(before, after, (id, run, _) => {
    before.freezers.get(run.freezer) is some(freezer) and freezer.queue.first() == id
  })
}

// Anyone else's change leaves a queue as it was, or takes the first run off it.
pub fn planners_order_queues(before: State, after: State, tx: Tx) -> Bool {
  is_planner = access.role_of(tx.role) == :planner
  is_planner or after.freezers.all_changes(before.freezers, (_, was, now) => {
    was is some(earlier)
      and now is some(later)
      and (later.queue == earlier.queue
        or (earlier.queue.size > 0 and later.queue == earlier.queue[1..]))
  })
}

// A freezer that was left busy by mistake could never be used again, and one that was freed by
// mistake could be given a second job. A change to any of three tables can do either.
pub fn activities_match_work(before: State, after: State) -> Bool {
  runs_are_shown = after.runs.all_changes(before.runs, (id, _, now) => {
    run = now else return false
    (after.freezers.get(run.freezer)?.activity == :running(id)) == (run.progress is :running(_))
  })

  washdowns_are_shown = after.washdowns.all_changes(before.washdowns, (id, _, now) => {
    washdown = now else return false
    (after.freezers.get(washdown.freezer)?.activity == :washing(id)) == is_open(washdown)
  })

  activities_are_real = after.freezers.all_changes(before.freezers, (name, was, now) => {
    activity = now?.activity else return false
    earlier = was?.activity else :idle
    (activity is :idle or is_going(after, activity, name))
      and (activity == earlier or not is_going(after, earlier, name))
  })

  runs_are_shown and washdowns_are_shown and activities_are_real
}

pub fn finished_runs_have_batches(before: State, after: State) -> Bool {
  after.runs.all_changes(before.runs, (id, _, now) => {
    is_finished = now?.progress is some(:ended(_, end)) and end.outcome is :finished
    not is_finished or after.batches.has(id)
  })
}

fn is_going(state: State, activity: Activity, freezer_name: Str) -> Bool {
  match activity {
    :idle => false
    :running(id) => {
      state.runs.get(id) is some(run)
        and run.progress is :running(_)
        and run.freezer == freezer_name
    }
    :washing(id) => {
      state.washdowns.get(id) is some(washdown)
        and is_open(washdown)
        and washdown.freezer == freezer_name
    }
  }
}

fn is_open(washdown: Washdown) -> Bool { washdown.signed is none and washdown.voided is none }

fn is_queued_on(state: State, id: Str, freezer_name: Str) -> Bool {
  state.runs.get(id) is some(run) and run.progress is :queued and run.freezer == freezer_name
}

// Tests each run that this change starts.
fn all_starts(before: State, after: State, rule: fn(Text, Run, Start) -> Bool) -> Bool {
  after.runs.all_changes(before.runs, (id, was, now) => {
    if was?.start() is none and now is some(run) and run.start() is some(start) {
      rule(id, run, start)
    } else {
      true
    }
  })
}

// Each stage keeps what the earlier ones recorded, and has the stamp of the change that adds it.
fn is_next_stage(before: Run?, after: Run?, stamp: Stamp) -> Bool {
  now = after else return false
  was = before else return now.progress is :queued and now.planned == stamp
  if now != (Run { ..was, progress: now.progress }) { return false }
  match (was.progress, now.progress) {
    (:queued, :canceled(canceled)) => canceled == stamp
    (:queued, :running(start)) => start.stamp == stamp
    (:running(start), :ended(kept, end)) => kept == start and end.stamp == stamp
    else => was.progress == now.progress
  }
}

fn is_next_washdown_stage(
  before: Washdown?,
  after: Washdown?,
  stamp: Stamp,
  is_cleaner: Bool,
) -> Bool {
  now = after else return false
  was = before else return now == (Washdown { freezer: now.freezer, began: stamp })
  if now == was { return true }
  if was.voided is not none { return false }
  if now.voided is some(voided) {
    return voided.stamp == stamp and now == (Washdown { ..was, voided })
  }

  is_cleaner and was.signed is none and now == (Washdown { ..was, signed: stamp })
}

fn is_next_alert_stage(before: Alert?, after: Alert?, stamp: Stamp) -> Bool {
  now = after else return false
  was = before else return now.stands() and now.raised == stamp
  now == was
    or (was.stands()
      and now.withdrawal?.stamp == stamp
      and now == (Alert { ..was, withdrawal: now.withdrawal }))
}
