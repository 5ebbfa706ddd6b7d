// The routes that take a run from its queue to its end.

import error
import json { Json }
import server/http { Created, Reply, Request, Response }
import server/saved_state { Tx }
import server/store
import server/verbs { Verbs }
import ./access
import ./api { Caller, Listing, Paging, Why }
import ./explanations { Explanation }
import ./gate
import ./records {
  Batch, Component, End, Name, NutRun, Outcome, Run, Stamp, Start, has_nuts, max_queue_size,
}
import ./safety
import ./state { State, database }
import ./tracing

pub fn add_routes(edit router: http.Router<Text>) {
  router.read("GET /freezers/:name/runs", list)
  router.read("GET /runs/:id", show)
  router.write("POST /freezers/:name/runs", add)
  router.write("POST /runs/:id/cancel", cancel)
  router.write("POST /runs/:id/start", start_run)
  router.write("POST /runs/:id/finish", finish)
  router.write("POST /runs/:id/abandon", abandon)
}

type Status = queued | canceled | running | finished | abandoned

data RunView is Json {
  id: Text,
  freezer: Text,
  recipe: Text,
  status: Status = :queued,
  contains_nuts: Bool? = none,
  ingredients: List<Component>? = none,
  planned: Stamp,
  blocked_by: List<Explanation>? = none,
  started: Stamp? = none,
  ended: Stamp? = none,
  reason: Text? = none,
  exposed_to: Text? = none,
  alerts: List<Text>? = none,
}

fn view(state: State, id: Str, run: Run) -> RunView {
  claim if safety.is_valid(state) and state.runs.row(id) == run {
    result.id == id and safety.is_true_exposure(state, id, result.exposed_to)
  }

  claim safety.is_true_label(run, result.contains_nuts)
  claim safety.is_true_cover(state, run, result.alerts)

  planned = RunView {
    id,
    freezer: run.freezer,
    recipe: run.recipe,
    planned: run.planned,
    exposed_to: gate.exposure(state, run)?.id,
    alerts: tracing.alerts_on(state, run),
  }

  match run.progress {
    :queued => {
      blocked_by = explanations.of(state, gate.blockers(state, id, run))
      RunView { ..planned.with_mix(state.mix_of(run.recipe)), blocked_by }
    }
    :canceled(ended) => RunView { ..planned, status: :canceled, ended }
    :running(start) => RunView { ..planned.with_start(start), status: :running }
    :ended(start, end) => {
      ended = RunView { ..planned.with_start(start), ended: end.stamp }
      match end.outcome {
        :finished => RunView { ..ended, status: :finished }
        :abandoned(reason) => RunView { ..ended, status: :abandoned, reason }
      }
    }
  }
}

fn RunView.with_mix(self, mix: List<Component>) -> RunView {
  RunView { ..self, contains_nuts: has_nuts(mix), ingredients: mix }
}

fn RunView.with_start(self, start: Start) -> RunView {
  RunView { ..@with_mix(start.mix), started: start.stamp }
}

fn list(_: Caller, request: Request, name: Str, paging: Paging) -> Listing<RunView> {
  database.read(request, state => {
    if not state.freezers.has(name) { fail error.not_found() }
    rows = state.runs.all_with_key(it => it.freezer, name).reversed()
    Listing(rows.page(paging.from, paging.limit, (id, run) => view(state, id, run)))
  })
}

fn show(_: Caller, request: Request, id: Str) -> RunView {
  database.read(request, state => view(state, id, error.found(state.runs.get(id))))
}

data NewRun is Json { recipe: Name }

fn add(caller: Caller, request: Request, name: Str, new: NewRun) -> Response {
  database.write(request, caller, (state, tx) => {
    access.permit(tx, :plan)
    var freezer = error.found(state.freezers.get(name))
    if not state.recipes.has(new.recipe) {
      unknown = error.bad_request("There's no such recipe.", code: "unknown_recipe")
      fail error.with_field(unknown, "recipe")
    }

    if freezer.queue.size >= max_queue_size {
      fail error.conflict("A queue holds at most {max_queue_size} runs.", code: "queue_full")
    }

    id = tx.new_id()
    run = Run {
      freezer: name,
      recipe: new.recipe,
      planned: state.stamp(tx),
      planned_with_nuts: has_nuts(state.mix_of(new.recipe)),
    }

    freezer.queue.push(id)
    state.freezers.put(name, freezer)
    state.runs.insert(id, run)
    Created(view(state, id, run)).respond()
  })
}

fn cancel(caller: Caller, request: Request, id: Str) -> Response {
  database.write(request, caller, (state, tx) => {
    access.permit(tx, :plan)
    var run = queued_run(state, id), freezer = state.freezer(run.freezer)
    run.progress = :canceled(state.stamp(tx))
    freezer.queue.retain(other => other != id)
    state.freezers.put(run.freezer, freezer)
    state.runs.put(id, run)
    http.json_of(200, view(state, id, run))
  })
}

// The usual body of an error, which is about the first blocker, along with all of them.
data Blocked is Json { error: Text, message: Text, blocked_by: List<Explanation> }

fn start_run(caller: Caller, request: Request, id: Str) -> Response {
  database.write(request, caller, (state, tx) => start_queued(edit state, tx, id))
}

// It's inline so that the proof of `ready_run_starts` can follow it.
inline fn start_queued(edit state: State, tx: Tx, id: Str) -> Response {
  // An operator can start a run exactly when it's ready.
  claim if safety.is_valid(old state) {
    (succeeds and result.status == 200)
      == (access.role_of(tx.role) == :operator and safety.is_ready(old state, id))
  }

  claim if succeeds and result.status == 200 { state.runs.row(id)?.progress is some(:running(_)) }

  access.permit(tx, :operate)
  var run = queued_run(state, id), freezer = state.freezer(run.freezer)
  blockers = gate.blockers(state, id, run)
  if not blockers.is_empty() { return refuse(explanations.of(state, blockers)) }

  run.progress = :running(Start {
    stamp: state.stamp(tx),
    mix: state.mix_of(run.recipe),
    after_nuts: freezer.last_nut_run,
  })

  freezer.queue.retain(other => other != id)
  freezer.activity = :running(id)
  state.freezers.put(run.freezer, freezer)
  state.runs.put(id, run)
  http.json_of(200, view(state, id, run))
}

// Nothing calls this. The claims above are only about calls that return, and this shows that a
// ready run's does, unless the store finds its own tables or indexes damaged.
pub fn ready_run_starts(edit state: State, tx: Tx, id: Str) -> Bool {
  proved require safety.is_valid(state) and safety.is_ready(state, id)
  proved require access.role_of(tx.role) == :operator
  claim never panics except [
    store.panic_key_has_wrong_type,
    store.panic_index_is_not_built,
    store.panic_row_is_left_out,
    store.panic_missing_row,
    store.panic_too_many_rows,
  ]
  claim succeeds and result

  start_queued(edit state, tx, id).status == 200
}

fn refuse(blocked_by: List<Explanation>) -> Response {
  first = blocked_by[0]
  http.json(409, json.encode(Blocked { error: first.code, message: first.message, blocked_by }))
}

fn finish(caller: Caller, request: Request, id: Str) -> Response {
  database.write(request, caller, (state, tx) => {
    access.permit(tx, :operate)
    run = end_run(edit state, tx, id, :finished)
    state.batches.insert(id, Batch {})
    http.json_of(200, view(state, id, run))
  })
}

fn abandon(caller: Caller, request: Request, id: Str, why: Why) -> Response {
  database.write(request, caller, (state, tx) => {
    access.permit(tx, :operate)
    run = end_run(edit state, tx, id, :abandoned(why.reason))
    http.json_of(200, view(state, id, run))
  })
}

fn end_run(edit state: State, tx: Tx, id: Str, outcome: Outcome) -> Run {
  // A run that's going can always be ended, and that frees its freezer.
  claim succeeds == ((old state).runs.row(id)?.progress is some(:running(_)))
  claim if succeeds {
    state.runs.row(id)?.progress is some(:ended(_, end)) and end.outcome == outcome
  }

  claim if succeeds and safety.is_valid(old state) { safety.is_idle(state, result.freezer) }

  var run = error.found(state.runs.get(id)), freezer = state.freezer(run.freezer)
  :running(start) =
    run.progress else fail error.conflict("This run isn't running.", code: "not_running")

  // However it ended, its mix has been in the machine.
  if has_nuts(start.mix) {
    freezer.last_nut_run = NutRun { id, ended_step: state.steps }
  }

  run.progress = :ended(start, End { stamp: state.stamp(tx), outcome })
  freezer.activity = :idle
  state.freezers.put(run.freezer, freezer)
  state.runs.put(id, run)
  run
}

fn queued_run(state: State, id: Str) -> Run {
  run = error.found(state.runs.get(id))
  if run.progress is not :queued {
    fail error.conflict("This run has already left its queue.", code: "not_queued")
  }

  run
}
