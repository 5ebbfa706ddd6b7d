// The plant's terms, such as covered, clean, exposed and ready, defined by the record of runs,
// washdowns and alerts. The promises and the claims beside the code are written in them.

part of safety

// Runs and their nuts

spec fn had_nuts(start: Start) -> Bool {
  any component in start.mix { component.contains_nuts }
}

spec fn started_before(run: Run, start: Start) -> Bool {
  run.start() is some(own) and own.stamp.step < start.stamp.step
}

// Both runs have ended, on the same freezer, and the first didn't end after the second.
pub spec fn ended_by(state: State, id: Str, last_id: Str) -> Bool {
  state.runs.row(id) is some(run)
    and state.runs.row(last_id) is some(last)
    and run.freezer == last.freezer
    and run.progress is :ended(_, end)
    and last.progress is :ended(_, last_end)
    and end.stamp.step <= last_end.stamp.step
}

spec fn calls_for_nuts(state: State, recipe_name: Str) -> Bool {
  state.recipes.row(recipe_name) is some(recipe)
    and any name in recipe.ingredients { state.ingredients.row(name)?.contains_nuts == true }
}

// What an alert covers

// The run started before the alert was raised, and not before any `since`, and is recorded as
// nut-free with the alert's ingredient.
pub spec fn covers(alert: Alert, start: Start) -> Bool {
  start.stamp.step < alert.raised.step
    and (if alert.since is some(since) { start.stamp.at >= since })
    and not had_nuts(start)
    and any component in start.mix { component.name == alert.ingredient }
}

pub spec fn stands_over(state: State, alert_id: Str, start: Start) -> Bool {
  state.alerts.row(alert_id) is some(alert) and alert.withdrawal is none and covers(alert, start)
}

pub spec fn is_covered(state: State, start: Start) -> Bool {
  any alert_id: Text { stands_over(state, alert_id, start) }
}

pub spec fn has_covered_run(state: State, id: Str) -> Bool {
  state.runs.row(id)?.start() is some(start) and is_covered(state, start)
}

// For its freezer and for later runs, a run that's covered is a run with nuts.
spec fn brought_nuts(state: State, start: Start) -> Bool {
  had_nuts(start) or is_covered(state, start)
}

// Freezers

pub spec fn is_running(state: State, id: Str, freezer: Str) -> Bool {
  state.runs.row(id) is some(run) and run.freezer == freezer and run.progress is :running(_)
}

pub spec fn is_washing(state: State, id: Str, freezer: Str) -> Bool {
  state.washdowns.row(id) is some(washdown)
    and washdown.freezer == freezer
    and washdown.signed is none
    and washdown.voided is none
}

// By the record, no run or washdown is in progress on this freezer.
pub spec fn is_idle(state: State, freezer: Str) -> Bool {
  every id: Text {
    not is_running(state, id, freezer) and not is_washing(state, id, freezer)
  }
}

spec fn was_washed(state: State, freezer: Str, after_step: Int, before_step: Int) -> Bool {
  any id: Text {
    state.washdowns.row(id) is some(washdown)
      and washdown.freezer == freezer
      and washdown.signed is not none
      and washdown.voided is none
      and after_step < washdown.began.step < before_step
  }
}

// If `earlier` is a run with nuts that has started on this freezer, then it has ended, and a
// washdown that's signed and not void began there after that, and before `step`.
spec fn is_washed_away(state: State, earlier: Run, freezer: Str, step: Int) -> Bool {
  if earlier.freezer != freezer { return true }
  match earlier.progress {
    :queued | :canceled(_) => true
    :running(start) => not brought_nuts(state, start)
    :ended(start, end) => {
      not brought_nuts(state, start) or was_washed(state, freezer, end.stamp.step, step)
    }
  }
}

// The nuts of every run that has started on this freezer have been washed away.
pub spec fn is_clean(state: State, freezer: Str) -> Bool {
  every id: Text {
    if state.runs.row(id) is some(run) { is_washed_away(state, run, freezer, state.steps) }
  }
}

// Batches that nuts may have reached

// The first run is nut-free and has started, and the second left nuts on its freezer before that,
// which no washdown that still counts took away in between.
spec fn is_exposed_to(state: State, id: Str, nut_id: Str) -> Bool {
  state.runs.row(id) is some(run)
    and run.start() is some(start)
    and not had_nuts(start)
    and state.runs.row(nut_id) is some(earlier)
    and started_before(earlier, start)
    and not is_washed_away(state, earlier, run.freezer, start.stamp.step)
}

pub spec fn is_exposed(state: State, id: Str) -> Bool {
  any nut_id: Text { is_exposed_to(state, id, nut_id) }
}

// A batch that's held can't get a plain release. This says nothing of whether it's been released or
// rejected already.
pub spec fn is_held(state: State, id: Str) -> Bool {
  is_exposed(state, id) or has_covered_run(state, id)
}

// The alert stands, and either covers this run, or covers one that this nut-free run followed on
// the same freezer with no washdown that counts between them.
pub spec fn is_on_recall_list(state: State, alert: Alert, run: Run) -> Bool {
  start = run.start() else return false
  alert.withdrawal is none
    and (covers(alert, start)
      or (not had_nuts(start) and any id: Text {
        state.runs.row(id) is some(earlier)
          and earlier.freezer == run.freezer
          and earlier.start() is some(own)
          and own.stamp.step < start.stamp.step
          and covers(alert, own)
          and not (earlier.progress is :ended(_, end)
            and was_washed(state, run.freezer, end.stamp.step, start.stamp.step))
      }))
}

// Queued runs

pub spec fn lists(recipe: Recipe, ingredient: Str) -> Bool {
  any name in recipe.ingredients { name == ingredient }
}

// By the record, the recipe had this ingredient as the change with this step began. It's false of
// a step from before the earliest version that was kept.
pub spec fn had_ingredient(state: State, recipe_name: Str, step: Int, ingredient: Str) -> Bool {
  (state.recipes.row(recipe_name) is some(recipe)
      and recipe.edited.step < step
      and lists(recipe, ingredient))
    or any replaced_step: Int {
      state.past_recipes.row((recipe_name, replaced_step)) is some(past)
        and past.edited.step < step <= replaced_step
        and lists(past, ingredient)
    }
}

// The alert stands, the run was planned nut-free before it, and its recipe had the alert's
// ingredient at one of those two moments.
pub spec fn blocks(state: State, alert_id: Str, run: Run) -> Bool {
  state.alerts.row(alert_id) is some(alert)
    and alert.withdrawal is none
    and run.planned_with_nuts == false
    and run.planned.step < alert.raised.step
    and (had_ingredient(state, run.recipe, run.planned.step, alert.ingredient)
      or had_ingredient(state, run.recipe, alert.raised.step, alert.ingredient))
}

pub spec fn is_blocked_by_alert(state: State, run: Run) -> Bool {
  any alert_id: Text { blocks(state, alert_id, run) }
}

// The run is first in the queue of an idle freezer, either that's clean or the run has nuts, it
// has nuts exactly if it was planned with them, where that was recorded, and no alert blocks it.
pub spec fn is_ready(state: State, id: Str) -> Bool {
  state.runs.row(id) is some(run)
    and state.freezers.row(run.freezer) is some(freezer)
    and freezer.queue.first() == id
    and is_idle(state, run.freezer)
    and (is_clean(state, run.freezer) or calls_for_nuts(state, run.recipe))
    and (run.planned_with_nuts is none
      or run.planned_with_nuts == calls_for_nuts(state, run.recipe))
    and not is_blocked_by_alert(state, run)
}

// What a reply has to show

// `shown` says whether this run had nuts when it started, whatever has been edited since.
pub spec fn is_true_label(run: Run, shown: Bool?) -> Bool {
  if run.start() is some(start) { shown == had_nuts(start) }
}

// `shown` has just the standing alerts that cover this run, and is none if there are none.
pub spec fn is_true_cover(state: State, run: Run, shown: List<Text>?) -> Bool {
  start = run.start() else return shown is none
  ids = shown else return not is_covered(state, start)
  ids.size > 0 and every id: Text { ids.has(id) == stands_over(state, id, start) }
}

// `exposed_to` is the last of the runs that this one is exposed to, and is none if there are none.
pub spec fn is_true_exposure(state: State, id: Str, exposed_to: Text?) -> Bool {
  last_id = exposed_to else return not is_exposed(state, id)
  is_exposed_to(state, id, last_id) and every other_id: Text {
    if is_exposed_to(state, id, other_id) {
      state.runs.row(other_id)?.progress is some(:ended(_, other_end))
        and state.runs.row(last_id)?.progress is some(:ended(_, last_end))
        and other_end.stamp.step <= last_end.stamp.step
    }
  }
}
