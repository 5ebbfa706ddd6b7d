// Decides whether a queued run may start. Operators are refused, and planners are told why, by the
// same function.

import ./records { Run }
import ./state { State }

pub type Blocker = not_next(first_id: Text) | run_in_progress(run_id: Text)

// Returns all that stops this run from starting now.
pub fn blockers(state: State, id: Str, run: Run) -> List<Blocker> {
  freezer = state.freezer(run.freezer)
  var found = List<Blocker>()
  match freezer.activity {
    :idle => {}
    :running(run_id) => found.push(:run_in_progress(run_id))
  }

  first_id = freezer.queue.first() else panic("a queued run is in its freezer's queue")
  if first_id != id { found.push(:not_next(first_id)) }
  found
}
