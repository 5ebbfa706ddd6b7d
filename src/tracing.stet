// Finds the runs that alerts cover.

import ./records { Alert, CoveredRun }
import ./state { State }

// Reads every run, and returns what a new alert's `covered` has to be.
pub fn trace(state: State, alert: Alert) -> List<CoveredRun> {
  var found = List<CoveredRun>()
  for row in state.runs.all() {
    run = row.value()
    if run.start() is some(start) and alert.covers(start) {
      found.push(CoveredRun { id: row.key(), freezer: run.freezer, started_step: start.stamp.step })
    }
  }

  found.sort_by(run => (run.freezer[..], run.started_step))
  found
}
