// The gate's decisions: whether a queued run may start, whether a freezer needs a washdown, and
// whether a batch is held. Here a run that a standing alert covers counts as a run with nuts.

import ./plans
import ./records { Alert, CoveredRun, Freezer, NutRun, Run, has_nuts }
import ./safety
import ./state { State }
import ./tracing

pub type Blocker =
  | nuts_changed(has_nuts_now: Bool)
  | planned_before_alert(alert_id: Text)
  | not_next(first_id: Text)
  | run_in_progress(run_id: Text)
  | washdown_unsigned(washdown_id: Text)
  | needs_washdown(nut_run_id: Text)

// Returns all that stops this run from starting now. Operators are refused, and planners are told
// why, from this one list.
pub fn blockers(state: State, id: Str, run: Run) -> List<Blocker> {
  claim if safety.is_valid(state) and state.runs.row(id) == run {
    result.is_empty() == safety.is_ready(state, id)
  }

  freezer = state.freezer(run.freezer)
  has_nuts_now = has_nuts(state.mix_of(run.recipe))
  var found = List<Blocker>()
  if run.planned_with_nuts is some(planned) and planned != has_nuts_now {
    found.push(:nuts_changed(has_nuts_now))
  }

  if plans.blocking_alert(state, run) is some(alert_id) {
    found.push(:planned_before_alert(alert_id))
  }

  match freezer.activity {
    :idle => {}
    :running(run_id) => found.push(:run_in_progress(run_id))
    :washing(washdown_id) => found.push(:washdown_unsigned(washdown_id))
  }

  if not has_nuts_now and unwashed_nut_run(state, run.freezer) is some(nut_run) {
    found.push(:needs_washdown(nut_run.id))
  }

  first_id = freezer.queue.first() else panic("a queued run is in its freezer's queue")
  if first_id != id { found.push(:not_next(first_id)) }
  found
}

// Returns whether a run with nuts, or one that a standing alert covers, is going on this freezer or
// has left it unwashed.
pub fn needs_washdown(state: State, name: Str, freezer: Freezer) -> Bool {
  if freezer.activity is :running(id) {
    run = state.run(id)
    if run.started_with_nuts() or tracing.alerts_on(state, run) is not none { return true }
  }

  unwashed_nut_run(state, name) is not none
}

// Returns the last run with nuts that ended on this freezer, unless it's been washed since.
pub fn unwashed_nut_run(state: State, freezer_name: Str) -> NutRun? {
  claim if safety.is_valid(state) and safety.is_idle(state, freezer_name) {
    (result is none) == safety.is_clean(state, freezer_name)
  }

  freezer = state.freezer(freezer_name)
  var covered = tracing.last_covered(state, freezer_name, state.steps)
  if covered is some(going) and freezer.activity == :running(going.id) {
    covered = tracing.last_covered(state, freezer_name, going.started_step)
  }

  nut_run = try later_of(state, freezer.last_nut_run, covered)
  if is_washed_between(state, freezer_name, nut_run.ended_step, state.steps) {
    none
  } else {
    nut_run
  }
}

// A lead's reason can only get past an exposure, so a batch that's both counts as covered.
pub type Hold = covered | exposed(nut_run_id: Text)

// Returns why this batch is held, or none if it isn't.
pub fn hold(state: State, id: Str) -> Hold? {
  claim if safety.is_valid(state) { (result is not none) == safety.is_held(state, id) }

  run = state.run(id)
  if tracing.alerts_on(state, run) is not none { return :covered }
  nut_run = try exposure(state, run)
  :exposed(nut_run.id)
}

// The same question, for going through thousands of batches in one change. A long line of held
// batches is nearly all exposed, so asking that first reads the alerts once for each. `hold` would
// read them twice, and run out of time.
pub fn is_held(state: State, id: Str) -> Bool {
  claim if safety.is_valid(state) { result == safety.is_held(state, id) }

  run = state.run(id)
  exposure(state, run) is not none or tracing.alerts_on(state, run) is not none
}

// Returns the run whose nuts may have got into this nut-free one. That happens when every washdown
// between the two has been voided since this one started, or an alert has come to cover the first.
pub fn exposure(state: State, run: Run) -> NutRun? {
  claim every id: Text {
    if safety.is_valid(state) and state.runs.row(id) == run {
      safety.is_true_exposure(state, id, result?.id)
    }
  }

  start = try run.start()
  if has_nuts(start.mix) { return none }
  covered = tracing.last_covered(state, run.freezer, start.stamp.step)
  nut_run = try later_of(state, start.after_nuts, covered)
  is_washed = is_washed_between(state, run.freezer, nut_run.ended_step, start.stamp.step)
  if is_washed { none } else { nut_run }
}

// Returns whether this alert stands, and covers the run or exposes it, whatever else it's exposed
// to.
pub fn reaches(state: State, alert: Alert, run: Run) -> Bool {
  claim every alert_id: Text, id: Text {
    if safety.is_valid(state)
        and state.alerts.row(alert_id) == alert
        and state.runs.row(id) == run {
      result == safety.is_on_recall_list(state, alert, run)
    }
  }

  start = run.start() else return false
  if not alert.stands() or has_nuts(start.mix) { return false }
  if alert.covers(start) { return true }
  covered = tracing.last_covered_by(alert, run.freezer, start.stamp.step) else return false
  not is_washed_between(state, run.freezer, as_nut_run(state, covered).ended_step, start.stamp.step)
}

// Both have ended, on the same freezer. A washdown after the later one takes away the nuts of both.
fn later_of(state: State, recorded: NutRun?, covered: CoveredRun?) -> NutRun? {
  run = covered else return recorded
  if recorded is some(other) and other.ended_step > run.started_step { return recorded }
  as_nut_run(state, run)
}

fn as_nut_run(state: State, run: CoveredRun) -> NutRun {
  :ended(_, end) = state.run(run.id).progress else panic("a run ends before the next one starts")
  NutRun { id: run.id, ended_step: end.stamp.step }
}

// Returns whether a washdown that counts began on this freezer between these steps.
fn is_washed_between(state: State, freezer_name: Str, after_step: Int, before_step: Int) -> Bool {
  claim result == any id: Text {
    state.washdowns.row(id) is some(washdown)
      and washdown.counts()
      and washdown.freezer == freezer_name
      and after_step < washdown.began.step < before_step
  }

  counting = state.washdowns.all_by(it => it.counting)
  for _ in counting.after((freezer_name, after_step)).before((freezer_name, before_step)) {
    return true
  }

  false
}
