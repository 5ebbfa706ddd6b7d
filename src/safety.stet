// The harm that must never happen, and what it is to be exposed, idle, clean or ready, in terms of
// the record of runs, washdowns and alerts. These are for proofs, and never run. They don't call
// the gate, and don't trust what a freezer's row remembers of its work or its nuts, or an alert's
// of its runs, so a slip in any of those can't hide here.

import ./records { Alert, CoveredRun, NutRun, Recipe, Run, Start }
import ./state { State }

spec fn had_nuts(start: Start) -> Bool {
  any component in start.mix { component.contains_nuts }
}

// The run started before the alert was raised, and not before any `since`, and is recorded as
// nut-free with the alert's ingredient.
pub spec fn covers(alert: Alert, start: Start) -> Bool {
  start.stamp.step < alert.raised.step
    and (if alert.since is some(since) { start.stamp.at >= since })
    and not had_nuts(start)
    and any component in start.mix { component.name == alert.ingredient }
}

pub spec fn stands_over(state: State, alert_id: Str, start: Start) -> Bool {
  state.alerts.row(alert_id) is some(alert) and alert.withdrawal is none and covers(alert, start)
}

pub spec fn is_covered(state: State, start: Start) -> Bool {
  any alert_id: Text { stands_over(state, alert_id, start) }
}

// For its freezer and for later runs, a run that's covered is a run with nuts.
spec fn brought_nuts(state: State, start: Start) -> Bool {
  had_nuts(start) or is_covered(state, start)
}

// `shown` has just the standing alerts that cover this run, and is none if there are none.
pub spec fn is_true_cover(state: State, run: Run, shown: List<Text>?) -> Bool {
  start = run.start() else return shown is none
  ids = shown else return not is_covered(state, start)
  ids.size > 0 and every id: Text { ids.has(id) == stands_over(state, id, start) }
}

// `shown` says whether this run had nuts when it started, whatever has been edited since.
pub spec fn is_true_label(run: Run, shown: Bool?) -> Bool {
  if run.start() is some(start) { shown == had_nuts(start) }
}

// If `earlier` is a run with nuts that has started on this freezer, then it has ended, and a
// washdown that's signed and not void began there after that, and before `step`.
spec fn is_washed_away(state: State, earlier: Run, freezer: Str, step: Int) -> Bool {
  if earlier.freezer != freezer { return true }
  match earlier.progress {
    :queued | :canceled(_) => true
    :running(start) => not brought_nuts(state, start)
    :ended(start, end) => {
      not brought_nuts(state, start) or was_washed(state, freezer, end.stamp.step, step)
    }
  }
}

spec fn was_washed(state: State, freezer: Str, after_step: Int, before_step: Int) -> Bool {
  any id: Text {
    state.washdowns.row(id) is some(washdown)
      and washdown.freezer == freezer
      and washdown.signed is not none
      and washdown.voided is none
      and after_step < washdown.began.step < before_step
  }
}

// When a nut-free run starts, the nuts of every earlier run on its freezer have been washed away.
pub spec fn no_start_follows_nuts(before: State, after: State) -> Bool {
  every id: Text, earlier_id: Text {
    if before.runs.row(id)?.start() is none
        and after.runs.row(id) is some(run)
        and run.start() is some(start)
        and not had_nuts(start)
        and before.runs.row(earlier_id) is some(earlier) {
      is_washed_away(before, earlier, run.freezer, start.stamp.step)
    }
  }
}

// The same is still true when its batch is released, unless the lead gives a reason.
pub spec fn no_release_follows_nuts(before: State, after: State) -> Bool {
  every id: Text, earlier_id: Text {
    if before.batches.row(id)?.release is none
        and after.batches.row(id)?.release is some(release)
        and release.reason is none
        and after.runs.row(id) is some(run)
        and run.start() is some(start)
        and not had_nuts(start)
        and after.runs.row(earlier_id) is some(earlier)
        and started_before(earlier, start) {
      is_washed_away(after, earlier, run.freezer, start.stamp.step)
    }
  }
}

// No batch is released while a standing alert covers it.
pub spec fn no_covered_batch_is_released(before: State, after: State) -> Bool {
  every id: Text {
    if before.batches.row(id)?.release is none and after.batches.row(id)?.release is not none {
      not has_covered_run(before, id)
    }
  }
}

// No batch is released once it has been rejected.
pub spec fn no_rejected_batch_is_released(before: State, after: State) -> Bool {
  every id: Text {
    if before.batches.row(id)?.release is none and after.batches.row(id)?.release is not none {
      before.batches.row(id)?.rejection is none
    }
  }
}

// By the record, the recipe had this ingredient as the change with this step began. It's false of
// a step from before the earliest version that was kept.
pub spec fn had_ingredient(state: State, recipe_name: Str, step: Int, ingredient: Str) -> Bool {
  (state.recipes.row(recipe_name) is some(recipe)
      and recipe.edited.step < step
      and lists(recipe, ingredient))
    or any replaced_step: Int {
      state.past_recipes.row((recipe_name, replaced_step)) is some(past)
        and past.edited.step < step <= replaced_step
        and lists(past, ingredient)
    }
}

pub spec fn lists(recipe: Recipe, ingredient: Str) -> Bool {
  any name in recipe.ingredients { name == ingredient }
}

// The alert stands, the run was planned nut-free before it, and its recipe had the alert's
// ingredient at one of those two moments.
pub spec fn blocks(state: State, alert_id: Str, run: Run) -> Bool {
  state.alerts.row(alert_id) is some(alert)
    and alert.withdrawal is none
    and run.planned_with_nuts == false
    and run.planned.step < alert.raised.step
    and (had_ingredient(state, run.recipe, run.planned.step, alert.ingredient)
      or had_ingredient(state, run.recipe, alert.raised.step, alert.ingredient))
}

pub spec fn is_blocked_by_alert(state: State, run: Run) -> Bool {
  any alert_id: Text { blocks(state, alert_id, run) }
}

pub spec fn no_blocked_run_starts(before: State, after: State) -> Bool {
  every id: Text {
    if before.runs.row(id) is some(run)
        and run.progress is :queued
        and after.runs.row(id)?.start() is not none {
      not is_blocked_by_alert(before, run)
    }
  }
}

// No edit changes what a recipe had earlier, so none lifts a block or adds one.
pub spec fn no_edit_changes_the_past(before: State, after: State) -> Bool {
  every name: Text, step: Int, ingredient: Text {
    if step <= before.steps {
      had_ingredient(after, name, step, ingredient)
        == had_ingredient(before, name, step, ingredient)
    }
  }
}

pub spec fn has_covered_run(state: State, id: Str) -> Bool {
  state.runs.row(id)?.start() is some(start) and is_covered(state, start)
}

// A batch that's held can't get a plain release. This says nothing of whether it's been released or
// rejected already.
pub spec fn is_held(state: State, id: Str) -> Bool {
  is_exposed(state, id) or has_covered_run(state, id)
}

// Both runs have ended, on the same freezer, and the first didn't end after the second.
pub spec fn ended_by(state: State, id: Str, last_id: Str) -> Bool {
  state.runs.row(id) is some(run)
    and state.runs.row(last_id) is some(last)
    and run.freezer == last.freezer
    and run.progress is :ended(_, end)
    and last.progress is :ended(_, last_end)
    and end.stamp.step <= last_end.stamp.step
}

// The alert stands, and either covers this run, or covers one that this nut-free run followed on
// the same freezer with no washdown that counts between them.
pub spec fn is_on_recall_list(state: State, alert: Alert, run: Run) -> Bool {
  start = run.start() else return false
  alert.withdrawal is none
    and (covers(alert, start)
      or (not had_nuts(start) and any id: Text {
        state.runs.row(id) is some(earlier)
          and earlier.freezer == run.freezer
          and earlier.start() is some(own)
          and own.stamp.step < start.stamp.step
          and covers(alert, own)
          and not (earlier.progress is :ended(_, end)
            and was_washed(state, run.freezer, end.stamp.step, start.stamp.step))
      }))
}

spec fn started_before(run: Run, start: Start) -> Bool {
  run.start() is some(own) and own.stamp.step < start.stamp.step
}

// The first run is nut-free and has started, and the second left nuts on its freezer before that,
// which no washdown that still counts took away in between.
spec fn is_exposed_to(state: State, id: Str, nut_id: Str) -> Bool {
  state.runs.row(id) is some(run)
    and run.start() is some(start)
    and not had_nuts(start)
    and state.runs.row(nut_id) is some(earlier)
    and started_before(earlier, start)
    and not is_washed_away(state, earlier, run.freezer, start.stamp.step)
}

pub spec fn is_exposed(state: State, id: Str) -> Bool {
  any nut_id: Text { is_exposed_to(state, id, nut_id) }
}

// `exposed_to` is the last of the runs that this one is exposed to, and is none if there are none.
pub spec fn is_true_exposure(state: State, id: Str, exposed_to: Text?) -> Bool {
  last_id = exposed_to else return not is_exposed(state, id)
  is_exposed_to(state, id, last_id) and every other_id: Text {
    if is_exposed_to(state, id, other_id) {
      state.runs.row(other_id)?.progress is some(:ended(_, other_end))
        and state.runs.row(last_id)?.progress is some(:ended(_, last_end))
        and other_end.stamp.step <= last_end.stamp.step
    }
  }
}

// By the record, no run or washdown is in progress on this freezer.
pub spec fn is_idle(state: State, freezer: Str) -> Bool {
  every id: Text {
    not is_running(state, id, freezer) and not is_washing(state, id, freezer)
  }
}

pub spec fn is_running(state: State, id: Str, freezer: Str) -> Bool {
  state.runs.row(id) is some(run) and run.freezer == freezer and run.progress is :running(_)
}

pub spec fn is_washing(state: State, id: Str, freezer: Str) -> Bool {
  state.washdowns.row(id) is some(washdown)
    and washdown.freezer == freezer
    and washdown.signed is none
    and washdown.voided is none
}

// The nuts of every run that has started on this freezer have been washed away.
pub spec fn is_clean(state: State, freezer: Str) -> Bool {
  every id: Text {
    if state.runs.row(id) is some(run) { is_washed_away(state, run, freezer, state.steps) }
  }
}

// The run is first in the queue of an idle freezer, either that's clean or the run has nuts, it
// has nuts exactly if it was planned with them, where that was recorded, and no alert blocks it.
pub spec fn is_ready(state: State, id: Str) -> Bool {
  state.runs.row(id) is some(run)
    and state.freezers.row(run.freezer) is some(freezer)
    and freezer.queue.first() == id
    and is_idle(state, run.freezer)
    and (is_clean(state, run.freezer) or calls_for_nuts(state, run.recipe))
    and (run.planned_with_nuts is none
      or run.planned_with_nuts == calls_for_nuts(state, run.recipe))
    and not is_blocked_by_alert(state, run)
}

spec fn calls_for_nuts(state: State, recipe_name: Str) -> Bool {
  state.recipes.row(recipe_name) is some(recipe)
    and any name in recipe.ingredients { state.ingredients.row(name)?.contains_nuts == true }
}

// What every change keeps true, and the claims above and beside the routes rest on.
pub spec fn is_valid(state: State) -> Bool {
  freezers_know_their_work(state)
    and freezers_remember_nuts(state)
    and starts_remember_nuts(state)
    and remembered_nuts_are_real(state)
    and open_washdowns_follow_runs(state)
    and names_are_known(state)
    and queues_are_exact(state)
    and busy_freezers_have_work(state)
    and batches_are_finished_runs(state)
    and runs_take_turns(state)
    and alerts_know_their_runs(state)
    and versions_take_turns(state)
}

pub proof fn new_state_is_valid() { claim is_valid(State {}) }

// A freezer has just one activity, so no two runs or washdowns are in progress on it at once.
spec fn freezers_know_their_work(state: State) -> Bool {
  (every id: Text {
    if state.runs.row(id) is some(run) and run.progress is :running(start) {
      state.freezers.row(run.freezer)?.activity == :running(id) and start.stamp.step < state.steps
    }
  })
    and (every id: Text {
      if state.washdowns.row(id) is some(washdown)
          and washdown.signed is none
          and washdown.voided is none {
        state.freezers.row(washdown.freezer)?.activity == :washing(id)
      }
    })
}

spec fn freezers_remember_nuts(state: State) -> Bool {
  every id: Text {
    if state.runs.row(id) is some(run) and run.progress is :ended(start, end) {
      start.stamp.step < end.stamp.step < state.steps
        and (not had_nuts(start)
          or (state.freezers.row(run.freezer)?.last_nut_run is some(last)
            and end.stamp.step <= last.ended_step))
    }
  }
}

spec fn starts_remember_nuts(state: State) -> Bool {
  every id: Text, earlier_id: Text {
    if state.runs.row(id) is some(run)
        and run.start() is some(start)
        and state.runs.row(earlier_id) is some(earlier)
        and earlier.freezer == run.freezer
        and started_before(earlier, start)
        and earlier.start() is some(earlier_start)
        and had_nuts(earlier_start) {
      earlier.progress is :ended(_, end)
        and start.after_nuts is some(last)
        and end.stamp.step <= last.ended_step
    }
  }
}

// The two above keep nuts from being forgotten, and this keeps them from being made up.
spec fn remembered_nuts_are_real(state: State) -> Bool {
  (every name: Text {
    if state.freezers.row(name)?.last_nut_run is some(last) {
      is_real(state, last, name, state.steps)
    }
  })
    and (every id: Text {
      if state.runs.row(id) is some(run)
          and run.start() is some(start)
          and start.after_nuts is some(last) {
        is_real(state, last, run.freezer, start.stamp.step)
      }
    })
}

// The record has this run, with nuts, on this freezer, and it ended when it's said to, before
// `step`.
spec fn is_real(state: State, nut_run: NutRun, freezer: Str, step: Int) -> Bool {
  state.runs.row(nut_run.id) is some(run)
    and run.freezer == freezer
    and run.progress is :ended(start, end)
    and had_nuts(start)
    and end.stamp.step == nut_run.ended_step
    and end.stamp.step < step
}

// A washdown that's in progress began after every run that has ended on its freezer, so it covers
// them all once it's signed.
spec fn open_washdowns_follow_runs(state: State) -> Bool {
  every id: Text {
    if state.washdowns.row(id) is some(washdown) and is_washing(state, id, washdown.freezer) {
      washdown.began.step < state.steps and every run_id: Text {
        if state.runs.row(run_id) is some(run)
            and run.freezer == washdown.freezer
            and run.progress is :ended(_, end) {
          end.stamp.step < washdown.began.step
        }
      }
    }
  }
}

// No row names a freezer, a recipe or an ingredient that isn't there, so no lookup of one panics.
spec fn names_are_known(state: State) -> Bool {
  (every id: Text {
    if state.runs.row(id) is some(run) {
      state.freezers.row(run.freezer) is not none and state.recipes.row(run.recipe) is not none
    }
  })
    and (every id: Text {
      if state.washdowns.row(id) is some(washdown) {
        state.freezers.row(washdown.freezer) is not none
      }
    })
    and (every name: Text {
      if state.recipes.row(name) is some(recipe) {
        every each in recipe.ingredients { state.ingredients.row(each) is not none }
      }
    })
}

// Each queued run is in its own freezer's queue exactly once, and nothing else is in a queue.
spec fn queues_are_exact(state: State) -> Bool {
  (every id: Text {
    if state.runs.row(id) is some(run) and run.progress is :queued {
      state.freezers.row(run.freezer) is some(freezer) and freezer.queue.has(id)
    }
  })
    and (every name: Text {
      if state.freezers.row(name) is some(freezer) {
        freezer.queue.all_distinct(id => id) and every id in freezer.queue {
          state.runs.row(id) is some(run) and run.progress is :queued and run.freezer == name
        }
      }
    })
}

// The other half of `freezers_know_their_work`: what a freezer is busy with is really in progress.
spec fn busy_freezers_have_work(state: State) -> Bool {
  every name: Text {
    if state.freezers.row(name) is some(freezer) {
      match freezer.activity {
        :idle => true
        :running(id) => is_running(state, id, name)
        :washing(id) => is_washing(state, id, name)
      }
    }
  }
}

// Every finished run has a batch, and there are no others.
spec fn batches_are_finished_runs(state: State) -> Bool {
  every id: Text {
    (state.batches.row(id) is not none)
      == (state.runs.row(id)?.progress is some(:ended(_, end)) and end.outcome is :finished)
  }
}

// So on one freezer, the run that started last is also the one that ended last.
spec fn runs_take_turns(state: State) -> Bool {
  every id: Text, earlier_id: Text {
    if id != earlier_id
        and state.runs.row(id) is some(run)
        and run.start() is some(start)
        and state.runs.row(earlier_id) is some(earlier)
        and earlier.freezer == run.freezer
        and earlier.start() is some(own)
        and own.stamp.step <= start.stamp.step {
      earlier.progress is :ended(_, end) and end.stamp.step < start.stamp.step
    }
  }
}

// Each version of a recipe was saved once the earlier ones had been replaced, so at any step it had
// at most one, and now it has the one in `recipes`.
pub spec fn versions_take_turns(state: State) -> Bool {
  (every name: Text {
    if state.recipes.row(name) is some(recipe) { recipe.edited.step < state.steps }
  })
    and (every name: Text, step: Int {
      if state.past_recipes.row((name, step)) is not none {
        state.recipes.row(name) is some(recipe) and step <= recipe.edited.step
      }
    })
    and (every name: Text, step: Int, later_step: Int {
      if step < later_step
          and state.past_recipes.row((name, step)) is not none
          and state.past_recipes.row((name, later_step)) is some(later) {
        step <= later.edited.step
      }
    })
}

pub spec fn alerts_know_their_runs(state: State) -> Bool {
  every id: Text {
    if state.alerts.row(id) is some(alert) {
      alert.raised.step < state.steps and is_true_trace(state, alert, alert.covered.value)
    }
  }
}

// `listed` has each run that the alert covers and no others, by freezer and then by start.
pub spec fn is_true_trace(state: State, alert: Alert, listed: [CoveredRun]) -> Bool {
  is_in_order(listed)
    and (every each in listed {
      start_of(state, each) is some(start) and covers(alert, start)
    })
    and (every id: Text {
      if state.runs.row(id)?.start() is some(start) and covers(alert, start) {
        any each in listed { each.id == id }
      }
    })
}

pub spec fn is_in_order(listed: [CoveredRun]) -> Bool {
  every later in 0..listed.size, earlier in 0..later {
    listed[earlier].freezer < listed[later].freezer
      or (listed[earlier].freezer == listed[later].freezer
        and listed[earlier].started_step <= listed[later].started_step)
  }
}

// It's none unless the record has this run, and it started where and when it's said to.
pub spec fn start_of(state: State, listed: CoveredRun) -> Start? {
  run = try state.runs.row(listed.id)
  start = try run.start()
  if run.freezer == listed.freezer and start.stamp.step == listed.started_step {
    start
  } else {
    none
  }
}
