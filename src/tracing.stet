// Finds the runs that alerts cover.

import ./records { Alert, CoveredRun, Run }
import ./state { State }

// Reads every run, and returns what a new alert's `covered` has to be.
pub fn trace(state: State, alert: Alert) -> List<CoveredRun> {
  var found = List<CoveredRun>()
  for row in state.runs.all() {
    run = row.value()
    if run.start() is some(start) and alert.covers(start) {
      found.push(CoveredRun { id: row.key(), freezer: run.freezer, started_step: start.stamp.step })
    }
  }

  found.sort_by(run => (run.freezer[..], run.started_step))
  found
}

// Returns the ids of the standing alerts that cover this run, oldest first, or none if there are
// none.
pub fn alerts_on(state: State, run: Run) -> List<Text>? {
  start = try run.start()
  var ids = List<Text>()
  for row in state.alerts.all() {
    alert = row.value()
    if alert.stands() and alert.covers(start) { ids.push(row.key()) }
  }

  if ids.is_empty() { none } else { ids }
}

// Of the runs that started on this freezer before `step`, returns the last that a standing alert
// covers.
pub fn last_covered(state: State, freezer: Str, step: Int) -> CoveredRun? {
  state.alerts.all()
    .values()
    .filter_map(alert => if alert.stands() { last_covered_by(alert, freezer, step) } else { none })
    .max_by(run => run.started_step)
}

// The same for one alert, whether or not it stands.
pub fn last_covered_by(alert: Alert, freezer: Str, step: Int) -> CoveredRun? {
  runs = alert.covered.value
  last = try runs[..runs.partition_point(run => is_before(run, freezer, step))].last()
  if last.freezer == freezer { last } else { none }
}

fn is_before(run: CoveredRun, freezer: Str, step: Int) -> Bool {
  run.freezer < freezer or (run.freezer == freezer and run.started_step < step)
}
