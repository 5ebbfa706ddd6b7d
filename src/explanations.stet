// Puts the gate's answers into words for planners and operators.

import json { Json }
import ./gate { Blocker }
import ./state { State }

// `code` is for programs, `message` is for people, and `run` is the id of the run that's the cause.
pub data Explanation is Json { code: Text, message: Text, run: Text? = none }

pub fn of(state: State, blockers: [Blocker]) -> List<Explanation> {
  blockers.map(blocker => explain(state, blocker))
}

fn explain(state: State, blocker: Blocker) -> Explanation {
  match blocker {
    :not_next(id) => Explanation {
      code: "not_next",
      message: "A run of {state.run(id).recipe} is first in the queue.",
      run: id,
    }
    :run_in_progress(id) => Explanation {
      code: "run_in_progress",
      message: "A run of {state.run(id).recipe} has to be finished or abandoned first.",
      run: id,
    }
  }
}
