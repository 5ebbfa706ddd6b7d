// The harm that must never happen. Each promise is about the State before and after a change, and
// `State.rules` has it proved of every route. safety/terms.stet defines their words, and
// safety/validity.stet has the facts that their proofs rest on.
//
// All three files are for proofs, and never run. They don't call the gate, and don't trust what a
// freezer's row remembers of its work or its nuts, or an alert's of its runs, so a slip in any of
// those can't hide here.

part safety/terms
part safety/validity

import ./records { Alert, CoveredRun, NutRun, Recipe, Run, Start }
import ./state { State }

// When a nut-free run starts, the nuts of every earlier run on its freezer have been washed away.
pub spec fn no_start_follows_nuts(before: State, after: State) -> Bool {
  every id: Text, earlier_id: Text {
    if before.runs.row(id)?.start() is none
        and after.runs.row(id) is some(run)
        and run.start() is some(start)
        and not had_nuts(start)
        and before.runs.row(earlier_id) is some(earlier) {
      is_washed_away(before, earlier, run.freezer, start.stamp.step)
    }
  }
}

// The same is still true when its batch is released, unless the lead gives a reason.
pub spec fn no_release_follows_nuts(before: State, after: State) -> Bool {
  every id: Text, earlier_id: Text {
    if before.batches.row(id)?.release is none
        and after.batches.row(id)?.release is some(release)
        and release.reason is none
        and after.runs.row(id) is some(run)
        and run.start() is some(start)
        and not had_nuts(start)
        and after.runs.row(earlier_id) is some(earlier)
        and started_before(earlier, start) {
      is_washed_away(after, earlier, run.freezer, start.stamp.step)
    }
  }
}

// No batch is released while a standing alert covers it.
pub spec fn no_covered_batch_is_released(before: State, after: State) -> Bool {
  every id: Text {
    if before.batches.row(id)?.release is none and after.batches.row(id)?.release is not none {
      not has_covered_run(before, id)
    }
  }
}

// No batch is released once it has been rejected.
pub spec fn no_rejected_batch_is_released(before: State, after: State) -> Bool {
  every id: Text {
    if before.batches.row(id)?.release is none and after.batches.row(id)?.release is not none {
      before.batches.row(id)?.rejection is none
    }
  }
}

// No queued run starts while a standing alert blocks it.
pub spec fn no_blocked_run_starts(before: State, after: State) -> Bool {
  every id: Text {
    if before.runs.row(id) is some(run)
        and run.progress is :queued
        and after.runs.row(id)?.start() is not none {
      not is_blocked_by_alert(before, run)
    }
  }
}

// No edit changes what a recipe had earlier, so none lifts a block or adds one.
pub spec fn no_edit_changes_the_past(before: State, after: State) -> Bool {
  every name: Text, step: Int, ingredient: Text {
    if step <= before.steps {
      had_ingredient(after, name, step, ingredient)
        == had_ingredient(before, name, step, ingredient)
    }
  }
}
