// The rules on a run's record, and on who adds each stage to it.

part of rules

pub fn check_runs(before: State, after: State, edit tx: Tx) {
  kept_runs_go_forward =
    tx.keeps_rule("a run's record is only added to", runs_go_forward(before, after, tx))
  proved require kept_runs_go_forward

  kept_runs_have_their_roles = tx.keeps_rule(
    "only a planner plans or cancels a run, and only an operator starts or ends one",
    runs_have_their_roles(before, after, tx),
  )
  proved require kept_runs_have_their_roles

  kept_plans_record_their_nuts = tx.keeps_rule(
    "a run records whether it has nuts when it's planned",
    plans_record_their_nuts(before, after),
  )
  proved require kept_plans_record_their_nuts
}

fn runs_go_forward(before: State, after: State, tx: Tx) -> Bool {
  after.runs.all_changes(before.runs, (_, was, now) => is_next_stage(was, now, before.stamp(tx)))
}

fn runs_have_their_roles(before: State, after: State, tx: Tx) -> Bool {
  role = access.role_of(tx.role)
  after.runs.all_changes(before.runs, (_, _, now) => match now?.progress {
    some(:queued | :canceled(_)) => role == :planner
    some(:running(_) | :ended(_, _)) => role == :operator
    none => false
  })
}

fn plans_record_their_nuts(before: State, after: State) -> Bool {
  after.runs.all_changes(before.runs, (_, was, now) => {
    was is not none
      or (now is some(run) and run.planned_with_nuts == has_nuts(before.mix_of(run.recipe)))
  })
}

// Each stage keeps what the earlier ones recorded, and has the stamp of the change that adds it.
fn is_next_stage(before: Run?, after: Run?, stamp: Stamp) -> Bool {
  now = after else return false
  was = before else return now.progress is :queued and now.planned == stamp
  if now != (Run { ..was, progress: now.progress }) { return false }
  match (was.progress, now.progress) {
    (:queued, :canceled(canceled)) => canceled == stamp
    (:queued, :running(start)) => start.stamp == stamp
    (:running(start), :ended(kept, end)) => kept == start and end.stamp == stamp
    else => was.progress == now.progress
  }
}
