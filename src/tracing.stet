// Finds the runs that alerts cover.

import ./records { Alert, CoveredRun, Run }
import ./safety
import ./state { State }

// Reads every run, and returns what a new alert's `covered` has to be.
pub fn trace(state: State, alert: Alert) -> List<CoveredRun> {
  claim safety.is_true_trace(state, alert, result)

  var found = List<CoveredRun>()
  for row in state.runs.all() {
    invariant every each in found {
      safety.start_of(state, each) is some(start) and safety.covers(alert, start)
    }

    invariant every id: Text {
      if state.runs.row(id)?.start() is some(start) and safety.covers(alert, start) {
        _rest.rows_left().get(id) is not none or any each in found { each.id == id }
      }
    }

    run = row.value()
    if run.start() is some(start) and alert.covers(start) {
      found.push(CoveredRun { id: row.key(), freezer: run.freezer, started_step: start.stamp.step })
    }
  }

  found.sort_by(run => (run.freezer[..], run.started_step))
  found
}

// Returns the ids of the standing alerts that cover this run, oldest first, or none if there are
// none.
pub fn alerts_on(state: State, run: Run) -> List<Text>? {
  claim safety.is_true_cover(state, run, result)

  start = try run.start()
  var ids = List<Text>()
  for row in state.alerts.all() {
    invariant every id in ids { safety.stands_over(state, id, start) }
    invariant every id: Text {
      if safety.stands_over(state, id, start) {
        _rest.rows_left().get(id) is not none or ids.has(id)
      }
    }

    alert = row.value()
    if alert.stands() and alert.covers(start) { ids.push(row.key()) }
  }

  if ids.is_empty() { none } else { ids }
}

// Of the runs that started on this freezer before `step`, returns the last that a standing alert
// covers.
pub fn last_covered(state: State, freezer: Str, step: Int) -> CoveredRun? {
  claim if safety.alerts_know_their_runs(state) and result is some(last) {
    last.freezer == freezer
      and last.started_step < step
      and safety.start_of(state, last) is some(start)
      and safety.is_covered(state, start)
  }

  claim every id: Text {
    if safety.alerts_know_their_runs(state)
        and state.runs.row(id) is some(run)
        and run.freezer == freezer
        and run.start() is some(start)
        and start.stamp.step < step
        and safety.is_covered(state, start) {
      result is some(last) and start.stamp.step <= last.started_step
    }
  }

  state.alerts.all()
    .values()
    .filter_map(alert => if alert.stands() { last_covered_by(alert, freezer, step) } else { none })
    .max_by(run => run.started_step)
}

// The same for one alert, whether or not it stands.
pub fn last_covered_by(alert: Alert, freezer: Str, step: Int) -> CoveredRun? {
  claim if safety.is_in_order(alert.covered.value) and result is some(last) {
    alert.covered.value.has(last) and last.freezer == freezer and last.started_step < step
  }

  claim if safety.is_in_order(alert.covered.value) {
    every run in alert.covered.value {
      if run.freezer == freezer and run.started_step < step {
        result is some(last) and run.started_step <= last.started_step
      }
    }
  }

  runs = alert.covered.value
  last = try runs[..runs.partition_point(run => is_before(run, freezer, step))].last()
  if last.freezer == freezer { last } else { none }
}

fn is_before(run: CoveredRun, freezer: Str, step: Int) -> Bool {
  run.freezer < freezer or (run.freezer == freezer and run.started_step < step)
}
