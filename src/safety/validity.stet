// The facts about the stored rows that every change keeps true. The promises, and the claims beside
// the code, rest on them.

part of safety

pub spec fn is_valid(state: State) -> Bool {
  freezers_know_their_work(state)
    and busy_freezers_have_work(state)
    and freezers_remember_nuts(state)
    and starts_remember_nuts(state)
    and remembered_nuts_are_real(state)
    and open_washdowns_follow_runs(state)
    and names_are_known(state)
    and queues_are_exact(state)
    and batches_are_finished_runs(state)
    and runs_take_turns(state)
    and alerts_know_their_runs(state)
    and versions_take_turns(state)
}

pub proof fn new_state_is_valid() { claim is_valid(State {}) }

// A freezer has just one activity, so no two runs or washdowns are in progress on it at once.
spec fn freezers_know_their_work(state: State) -> Bool {
  (every id: Text {
    if state.runs.row(id) is some(run) and run.progress is :running(start) {
      state.freezers.row(run.freezer)?.activity == :running(id) and start.stamp.step < state.steps
    }
  })
    and (every id: Text {
      if state.washdowns.row(id) is some(washdown)
          and washdown.signed is none
          and washdown.voided is none {
        state.freezers.row(washdown.freezer)?.activity == :washing(id)
      }
    })
}

// The other half of `freezers_know_their_work`: what a freezer is busy with is really in progress.
spec fn busy_freezers_have_work(state: State) -> Bool {
  every name: Text {
    if state.freezers.row(name) is some(freezer) {
      match freezer.activity {
        :idle => true
        :running(id) => is_running(state, id, name)
        :washing(id) => is_washing(state, id, name)
      }
    }
  }
}

spec fn freezers_remember_nuts(state: State) -> Bool {
  every id: Text {
    if state.runs.row(id) is some(run) and run.progress is :ended(start, end) {
      start.stamp.step < end.stamp.step < state.steps
        and (not had_nuts(start)
          or (state.freezers.row(run.freezer)?.last_nut_run is some(last)
            and end.stamp.step <= last.ended_step))
    }
  }
}

spec fn starts_remember_nuts(state: State) -> Bool {
  every id: Text, earlier_id: Text {
    if state.runs.row(id) is some(run)
        and run.start() is some(start)
        and state.runs.row(earlier_id) is some(earlier)
        and earlier.freezer == run.freezer
        and started_before(earlier, start)
        and earlier.start() is some(earlier_start)
        and had_nuts(earlier_start) {
      earlier.progress is :ended(_, end)
        and start.after_nuts is some(last)
        and end.stamp.step <= last.ended_step
    }
  }
}

// The two above keep nuts from being forgotten, and this keeps them from being made up.
spec fn remembered_nuts_are_real(state: State) -> Bool {
  (every name: Text {
    if state.freezers.row(name)?.last_nut_run is some(last) {
      is_real(state, last, name, state.steps)
    }
  })
    and (every id: Text {
      if state.runs.row(id) is some(run)
          and run.start() is some(start)
          and start.after_nuts is some(last) {
        is_real(state, last, run.freezer, start.stamp.step)
      }
    })
}

// The record has this run, with nuts, on this freezer, and it ended when it's said to, before
// `step`.
spec fn is_real(state: State, nut_run: NutRun, freezer: Str, step: Int) -> Bool {
  state.runs.row(nut_run.id) is some(run)
    and run.freezer == freezer
    and run.progress is :ended(start, end)
    and had_nuts(start)
    and end.stamp.step == nut_run.ended_step
    and end.stamp.step < step
}

// A washdown that's in progress began after every run that has ended on its freezer, so it covers
// them all once it's signed.
spec fn open_washdowns_follow_runs(state: State) -> Bool {
  every id: Text {
    if state.washdowns.row(id) is some(washdown) and is_washing(state, id, washdown.freezer) {
      washdown.began.step < state.steps and every run_id: Text {
        if state.runs.row(run_id) is some(run)
            and run.freezer == washdown.freezer
            and run.progress is :ended(_, end) {
          end.stamp.step < washdown.began.step
        }
      }
    }
  }
}

// No row names a freezer, a recipe or an ingredient that isn't there, so no lookup of one panics.
spec fn names_are_known(state: State) -> Bool {
  (every id: Text {
    if state.runs.row(id) is some(run) {
      state.freezers.row(run.freezer) is not none and state.recipes.row(run.recipe) is not none
    }
  })
    and (every id: Text {
      if state.washdowns.row(id) is some(washdown) {
        state.freezers.row(washdown.freezer) is not none
      }
    })
    and (every name: Text {
      if state.recipes.row(name) is some(recipe) {
        every each in recipe.ingredients { state.ingredients.row(each) is not none }
      }
    })
}

// Each queued run is in its own freezer's queue exactly once, and nothing else is in a queue.
spec fn queues_are_exact(state: State) -> Bool {
  (every id: Text {
    if state.runs.row(id) is some(run) and run.progress is :queued {
      state.freezers.row(run.freezer) is some(freezer) and freezer.queue.has(id)
    }
  })
    and (every name: Text {
      if state.freezers.row(name) is some(freezer) {
        freezer.queue.all_distinct(id => id) and every id in freezer.queue {
          state.runs.row(id) is some(run) and run.progress is :queued and run.freezer == name
        }
      }
    })
}

// Every finished run has a batch, and there are no others.
spec fn batches_are_finished_runs(state: State) -> Bool {
  every id: Text {
    (state.batches.row(id) is not none)
      == (state.runs.row(id)?.progress is some(:ended(_, end)) and end.outcome is :finished)
  }
}

// So on one freezer, the run that started last is also the one that ended last.
spec fn runs_take_turns(state: State) -> Bool {
  every id: Text, earlier_id: Text {
    if id != earlier_id
        and state.runs.row(id) is some(run)
        and run.start() is some(start)
        and state.runs.row(earlier_id) is some(earlier)
        and earlier.freezer == run.freezer
        and earlier.start() is some(own)
        and own.stamp.step <= start.stamp.step {
      earlier.progress is :ended(_, end) and end.stamp.step < start.stamp.step
    }
  }
}

pub spec fn alerts_know_their_runs(state: State) -> Bool {
  every id: Text {
    if state.alerts.row(id) is some(alert) {
      alert.raised.step < state.steps and is_true_trace(state, alert, alert.covered.value)
    }
  }
}

// `listed` has each run that the alert covers and no others, by freezer and then by start.
pub spec fn is_true_trace(state: State, alert: Alert, listed: [CoveredRun]) -> Bool {
  is_in_order(listed)
    and (every each in listed {
      start_of(state, each) is some(start) and covers(alert, start)
    })
    and (every id: Text {
      if state.runs.row(id)?.start() is some(start) and covers(alert, start) {
        any each in listed { each.id == id }
      }
    })
}

pub spec fn is_in_order(listed: [CoveredRun]) -> Bool {
  every later in 0..listed.size, earlier in 0..later {
    listed[earlier].freezer < listed[later].freezer
      or (listed[earlier].freezer == listed[later].freezer
        and listed[earlier].started_step <= listed[later].started_step)
  }
}

// It's none unless the record has this run, and it started where and when it's said to.
pub spec fn start_of(state: State, listed: CoveredRun) -> Start? {
  run = try state.runs.row(listed.id)
  start = try run.start()
  if run.freezer == listed.freezer and start.stamp.step == listed.started_step {
    start
  } else {
    none
  }
}

// Each version of a recipe was saved once the earlier ones had been replaced, so at any step it had
// at most one, and now it has the one in `recipes`.
pub spec fn versions_take_turns(state: State) -> Bool {
  (every name: Text {
    if state.recipes.row(name) is some(recipe) { recipe.edited.step < state.steps }
  })
    and (every name: Text, step: Int {
      if state.past_recipes.row((name, step)) is not none {
        state.recipes.row(name) is some(recipe) and step <= recipe.edited.step
      }
    })
    and (every name: Text, step: Int, later_step: Int {
      if step < later_step
          and state.past_recipes.row((name, step)) is not none
          and state.past_recipes.row((name, later_step)) is some(later) {
        step <= later.edited.step
      }
    })
}
