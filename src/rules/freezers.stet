// The rules on freezers, which keep each one's queue and activity in step with its work.

part of rules

pub fn check_freezers(before: State, after: State, edit tx: Tx) {
  kept_freezers_stay = tx.keeps_rule("no freezer is removed", freezers_stay(before, after))
  proved require kept_freezers_stay

  kept_planners_add_freezers =
    tx.keeps_rule("only a planner adds a freezer", planners_add_freezers(before, after, tx))
  proved require kept_planners_add_freezers

  queues_match = queues_match_runs(before, after)
  tx.guard_rule(
    "a queue has each of its freezer's waiting runs once, and nothing else",
    queues_match,
  )

  planners_order = planners_order_queues(before, after, tx)
  tx.guard_rule("only a planner changes the order of a queue", planners_order)

  activities_match = activities_match_work(before, after)
  tx.guard_rule(
    "a freezer is busy with just the run or washdown that's in progress there",
    activities_match,
  )

  // The proofs of those three need a valid State to start from.
  if not tx.skips_proof {
    proved require if safety.is_valid(before) { queues_match }
    proved require if safety.is_valid(before) { planners_order }
    proved require if safety.is_valid(before) { activities_match }
  }
}

fn freezers_stay(before: State, after: State) -> Bool {
  after.freezers.all_changes(before.freezers, (_, _, now) => now is not none)
}

fn planners_add_freezers(before: State, after: State, tx: Tx) -> Bool {
  is_planner = access.role_of(tx.role) == :planner
  after.freezers.all_changes(before.freezers, (_, was, _) => is_planner or was is not none)
}

// This can be broken by saving a run, or by saving a freezer, so it looks from both sides.
fn queues_match_runs(before: State, after: State) -> Bool {
  runs_are_placed = after.runs.all_changes(before.runs, (id, _, now) => {
    run = now else return false
    freezer = after.freezers.get(run.freezer) else return false
    freezer.queue.has(id) == (run.progress is :queued)
  })

  runs_are_placed and after.freezers.all_changes(before.freezers, (name, was, now) => {
    freezer = now else return false
    if was?.queue == freezer.queue { return true }
    ids = Set.of(freezer.queue)
    if ids.size != freezer.queue.size { return false }
    if not freezer.queue.all(id => is_queued_on(after, id, name)) { return false }
    earlier = was else return true
    earlier.queue.all(id => ids.has(id) or not is_queued_on(after, id, name))
  })
}

// Anyone else's change leaves a queue as it was, or takes the first run off it.
fn planners_order_queues(before: State, after: State, tx: Tx) -> Bool {
  is_planner = access.role_of(tx.role) == :planner
  is_planner or after.freezers.all_changes(before.freezers, (_, was, now) => {
    was is some(earlier)
      and now is some(later)
      and (later.queue == earlier.queue
        or (earlier.queue.size > 0 and later.queue == earlier.queue[1..]))
  })
}

// A freezer that was left busy by mistake could never be used again, and one that was freed by
// mistake could be given a second job. A change to any of three tables can do either.
fn activities_match_work(before: State, after: State) -> Bool {
  runs_are_shown = after.runs.all_changes(before.runs, (id, _, now) => {
    run = now else return false
    (after.freezers.get(run.freezer)?.activity == :running(id)) == (run.progress is :running(_))
  })

  washdowns_are_shown = after.washdowns.all_changes(before.washdowns, (id, _, now) => {
    washdown = now else return false
    (after.freezers.get(washdown.freezer)?.activity == :washing(id)) == is_open(washdown)
  })

  activities_are_real = after.freezers.all_changes(before.freezers, (name, was, now) => {
    activity = now?.activity else return false
    earlier = was?.activity else :idle
    (activity is :idle or is_going(after, activity, name))
      and (activity == earlier or not is_going(after, earlier, name))
  })

  runs_are_shown and washdowns_are_shown and activities_are_real
}

fn is_queued_on(state: State, id: Str, freezer_name: Str) -> Bool {
  state.runs.get(id) is some(run) and run.progress is :queued and run.freezer == freezer_name
}

fn is_going(state: State, activity: Activity, freezer_name: Str) -> Bool {
  match activity {
    :idle => false
    :running(id) => {
      state.runs.get(id) is some(run)
        and run.progress is :running(_)
        and run.freezer == freezer_name
    }
    :washing(id) => {
      state.washdowns.get(id) is some(washdown)
        and is_open(washdown)
        and washdown.freezer == freezer_name
    }
  }
}

fn is_open(washdown: Washdown) -> Bool { washdown.signed is none and washdown.voided is none }
