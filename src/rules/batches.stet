// The rules on making, releasing and rejecting batches.

part of rules

pub fn check_batches(before: State, after: State, edit tx: Tx) {
  kept_batches_are_finished =
    tx.keeps_rule("only a finished run makes a batch", batches_are_finished(before, after))
  proved require kept_batches_are_finished

  kept_finished_runs_have_batches =
    tx.keeps_rule("every finished run makes a batch", finished_runs_have_batches(before, after))
  proved require kept_finished_runs_have_batches

  kept_leads_release_batches = tx.keeps_rule(
    "only a quality lead releases a batch, in their own name and for good",
    leads_release_batches(before, after, tx),
  )
  proved require kept_leads_release_batches

  kept_exposed_batches_need_reasons = tx.keeps_rule(
    "an exposed batch is only released with a reason",
    exposed_batches_need_reasons(before, after),
  )
  proved require kept_exposed_batches_need_reasons

  kept_covered_batches_stay_unreleased = tx.keeps_rule(
    "a batch is never released while a standing alert covers it",
    covered_batches_stay_unreleased(before, after),
  )
  proved require kept_covered_batches_stay_unreleased

  kept_leads_reject_batches = tx.keeps_rule(
    "only a quality lead rejects a batch, in their own name and for good",
    leads_reject_batches(before, after, tx),
  )
  proved require kept_leads_reject_batches

  kept_rejected_batches_stay_unreleased = tx.keeps_rule(
    "a rejected batch is never released",
    rejected_batches_stay_unreleased(before, after),
  )
  proved require kept_rejected_batches_stay_unreleased
}

fn batches_are_finished(before: State, after: State) -> Bool {
  after.batches.all_changes(before.batches, (id, was, _) => {
    was is not none
      or (after.runs.get(id)?.progress is some(:ended(_, end)) and end.outcome is :finished)
  })
}

fn finished_runs_have_batches(before: State, after: State) -> Bool {
  after.runs.all_changes(before.runs, (id, _, now) => {
    is_finished = now?.progress is some(:ended(_, end)) and end.outcome is :finished
    not is_finished or after.batches.has(id)
  })
}

fn leads_release_batches(before: State, after: State, tx: Tx) -> Bool {
  is_lead = access.role_of(tx.role) == :quality_lead
  after.batches.all_changes(before.batches, (_, was, now) => {
    batch = now else return false
    if batch.release == was?.release { return true }
    is_lead and was?.release is none and batch.release?.stamp == before.stamp(tx)
  })
}

fn exposed_batches_need_reasons(before: State, after: State) -> Bool {
  after.batches.all_changes(before.batches, (id, was, now) => {
    if was?.release is none and now?.release is some(release) and release.reason is none {
      after.runs.get(id) is some(run) and gate.exposure(after, run) is none
    } else {
      true
    }
  })
}

fn covered_batches_stay_unreleased(before: State, after: State) -> Bool {
  after.batches.all_changes(before.batches, (id, was, now) => {
    now?.release == was?.release
      or (after.runs.get(id) is some(run) and tracing.alerts_on(after, run) is none)
  })
}

fn leads_reject_batches(before: State, after: State, tx: Tx) -> Bool {
  is_lead = access.role_of(tx.role) == :quality_lead
  after.batches.all_changes(before.batches, (_, was, now) => {
    now?.rejection == was?.rejection
      or (is_lead and was?.rejection is none and now?.rejection?.stamp == before.stamp(tx))
  })
}

fn rejected_batches_stay_unreleased(before: State, after: State) -> Bool {
  after.batches.all_changes(before.batches, (_, was, now) => {
    now?.rejection is none or now?.release == was?.release
  })
}
