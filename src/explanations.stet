// Puts the gate's answers into words for planners and operators.

import json { Json }
import ./gate { Blocker }
import ./records { Run }
import ./state { State }
import ./tracing

// `code` is for programs, `message` is for people, and each of the others is a cause's id.
pub data Explanation is Json {
  code: Text,
  message: Text,
  run: Text? = none,
  washdown: Text? = none,
  alert: Text? = none,
}

pub fn of(state: State, blockers: [Blocker]) -> List<Explanation> {
  blockers.map(blocker => explain(state, blocker))
}

fn explain(state: State, blocker: Blocker) -> Explanation {
  match blocker {
    :nuts_changed(has_nuts_now) => {
      change = if has_nuts_now {
        "was planned nut-free, and now contains nuts"
      } else {
        "was planned with nuts, and is now nut-free"
      }

      Explanation {
        code: "nuts_changed",
        message: "This run {change}. A planner should cancel it and plan it again.",
      }
    }
    :planned_before_alert(id) => Explanation {
      code: "planned_before_alert",
      message: "This run was planned nut-free before an alert said that {state.alert(id).ingredient} had nuts. A planner should cancel it and plan it again.",
      alert: id,
    }
    :not_next(id) => Explanation {
      code: "not_next",
      message: "A run of {state.run(id).recipe} is first in the queue.",
      run: id,
    }
    :run_in_progress(id) => Explanation {
      code: "run_in_progress",
      message: "A run of {state.run(id).recipe} has to be finished or abandoned first.",
      run: id,
    }
    :washdown_unsigned(id) => {
      washdown = state.washdowns.get(id) else panic("washdowns are never removed")
      Explanation {
        code: "washdown_unsigned",
        message: "The washdown that {washdown.began.by} began hasn't been signed yet.",
        washdown: id,
      }
    }
    :needs_washdown(id) => {
      nut_run = state.run(id)
      Explanation {
        code: "needs_washdown",
        message: "This run is nut-free, and the freezer still needs a signed washdown after a run of {nut_run.recipe}, which had {nuts_in(state, nut_run)}.",
        run: id,
      }
    }
  }
}

fn nuts_in(state: State, run: Run) -> Text {
  if tracing.alerts_on(state, run) is some(ids) {
    var names = List<Text>()
    for id in ids { names.push_unique(state.alert(id).ingredient) }
    return "undeclared nuts ({names.join(", ")})"
  }

  start = run.start() else panic("a freezer only remembers runs that started")
  "nuts ({start.mix.filter(each => each.contains_nuts).map(each => each.name).join(", ")})"
}
