// The rules on when a run may start, and what it records then.

part of rules

pub fn check_starts(before: State, after: State, edit tx: Tx) {
  kept_starts_record_their_mix = tx.keeps_rule(
    "a run records its ingredients as they stand when it starts",
    starts_record_their_mix(before, after),
  )
  proved require kept_starts_record_their_mix

  kept_runs_start_as_planned = tx.keeps_rule(
    "a run starts with nuts exactly if it was planned with nuts",
    runs_start_as_planned(before, after),
  )
  proved require kept_runs_start_as_planned

  kept_blocked_runs_wait = tx.keeps_rule(
    "a run that a standing alert blocks never starts",
    blocked_runs_wait(before, after),
  )
  proved require kept_blocked_runs_wait

  kept_runs_start_when_idle =
    tx.keeps_rule("a run only starts on an idle freezer", runs_start_when_idle(before, after))
  proved require kept_runs_start_when_idle

  kept_nut_free_runs_start_clean = tx.keeps_rule(
    "a nut-free run only starts on a clean freezer",
    nut_free_runs_start_clean(before, after),
  )
  proved require kept_nut_free_runs_start_clean

  kept_runs_start_from_the_front = tx.keeps_rule(
    "a run only starts from the front of its queue",
    runs_start_from_the_front(before, after),
  )
  proved require kept_runs_start_from_the_front
}

fn starts_record_their_mix(before: State, after: State) -> Bool {
  all_starts(before, after, (_, run, start) => start.mix == before.mix_of(run.recipe))
}

// The mix is made, and the packaging is drawn, from the plan.
fn runs_start_as_planned(before: State, after: State) -> Bool {
  all_starts(before, after, (_, run, start) => {
    run.planned_with_nuts is none or run.planned_with_nuts == has_nuts(start.mix)
  })
}

fn blocked_runs_wait(before: State, after: State) -> Bool {
  all_starts(before, after, (_, run, _) => plans.blocking_alert(before, run) is none)
}

fn runs_start_when_idle(before: State, after: State) -> Bool {
  all_starts(before, after, (_, run, _) => before.freezers.get(run.freezer)?.activity == :idle)
}

fn nut_free_runs_start_clean(before: State, after: State) -> Bool {
  all_starts(before, after, (_, run, start) => {
    has_nuts(start.mix) or gate.unwashed_nut_run(before, run.freezer) is none
  })
}

fn runs_start_from_the_front(before: State, after: State) -> Bool {
  all_starts(before, after, (id, run, _) => {
    before.freezers.get(run.freezer) is some(freezer) and freezer.queue.first() == id
  })
}

// Tests each run that this change starts.
fn all_starts(before: State, after: State, rule: fn(Text, Run, Start) -> Bool) -> Bool {
  after.runs.all_changes(before.runs, (id, was, now) => {
    if was?.start() is none and now is some(run) and run.start() is some(start) {
      rule(id, run, start)
    } else {
      true
    }
  })
}
