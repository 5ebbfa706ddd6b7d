// The routes that take a run from its queue to its end.

import error
import json { Json }
import server/http { Created, Reply, Request, Response }
import server/verbs { Verbs }
import ./access
import ./api { Caller, Listing, Paging }
import ./records { Component, Name, Run, Stamp, has_nuts, max_queue_size }
import ./state { State, database, stamp }

pub fn add_routes(edit router: http.Router<Text>) {
  router.read("GET /freezers/:name/runs", list)
  router.read("GET /runs/:id", show)
  router.write("POST /freezers/:name/runs", add)
  router.write("POST /runs/:id/cancel", cancel)
}

type Status = queued | canceled

data RunView is Json {
  id: Text,
  freezer: Text,
  recipe: Text,
  status: Status = :queued,
  contains_nuts: Bool? = none,
  ingredients: List<Component>? = none,
  planned: Stamp,
  ended: Stamp? = none,
}

fn view(state: State, id: Str, run: Run) -> RunView {
  planned = RunView { id, freezer: run.freezer, recipe: run.recipe, planned: run.planned }
  match run.progress {
    :queued => planned.with_mix(state.mix_of(run.recipe))
    :canceled(ended) => RunView { ..planned, status: :canceled, ended }
  }
}

fn RunView.with_mix(self, mix: List<Component>) -> RunView {
  RunView { ..self, contains_nuts: has_nuts(mix), ingredients: mix }
}

fn list(_: Caller, request: Request, name: Str, paging: Paging) -> Listing<RunView> {
  database.read(request, state => {
    if not state.freezers.has(name) { fail error.not_found() }
    rows = state.runs.all_with_key(it => it.freezer, name).reversed()
    Listing(rows.page(paging.from, paging.limit, (id, run) => view(state, id, run)))
  })
}

fn show(_: Caller, request: Request, id: Str) -> RunView {
  database.read(request, state => view(state, id, error.found(state.runs.get(id))))
}

data NewRun is Json { recipe: Name }

fn add(caller: Caller, request: Request, name: Str, new: NewRun) -> Response {
  database.write(request, caller, (state, tx) => {
    access.permit(tx, :plan)
    var freezer = error.found(state.freezers.get(name))
    if not state.recipes.has(new.recipe) {
      unknown = error.bad_request("There's no such recipe.", code: "unknown_recipe")
      fail error.with_field(unknown, "recipe")
    }

    if freezer.queue.size >= max_queue_size {
      fail error.conflict("A queue holds at most {max_queue_size} runs.", code: "queue_full")
    }

    id = tx.new_id()
    run = Run { freezer: name, recipe: new.recipe, planned: stamp(tx) }
    freezer.queue.push(id)
    state.freezers.put(name, freezer)
    state.runs.insert(id, run)
    Created(view(state, id, run)).respond()
  })
}

fn cancel(caller: Caller, request: Request, id: Str) -> Response {
  database.write(request, caller, (state, tx) => {
    access.permit(tx, :plan)
    var run = queued_run(state, id), freezer = state.freezer(run.freezer)
    run.progress = :canceled(stamp(tx))
    freezer.queue.retain(other => other != id)
    state.freezers.put(run.freezer, freezer)
    state.runs.put(id, run)
    http.json_of(200, view(state, id, run))
  })
}

fn queued_run(state: State, id: Str) -> Run {
  run = error.found(state.runs.get(id))
  if run.progress is not :queued {
    fail error.conflict("This run has already left its queue.", code: "not_queued")
  }

  run
}
