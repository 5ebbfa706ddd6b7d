// The routes for freezers, and for the order of their queues.

import error
import format
import json { Json }
import server/http { Created, Reply, Request, Response }
import server/verbs { Verbs }
import ./access
import ./api { Caller, Listing, Paging }
import ./explanations { Explanation }
import ./gate
import ./records { Freezer, Name, has_nuts }
import ./safety
import ./state { State, database }

pub fn add_routes(edit router: http.Router<Text>) {
  router.read("GET /freezers", list)
  router.read("GET /freezers/:name", show)
  router.write("POST /freezers", add)
  router.write("PUT /freezers/:name/queue", set_order)
}

data Summary is Json {
  name: Text,
  running: Text?,
  washing: Text?,
  needs_washdown: Bool,
  queued_runs: Int,
}

fn summary(state: State, name: Str, freezer: Freezer) -> Summary {
  claim if safety.is_valid(state) and state.freezers.row(name) == freezer {
    result.needs_washdown == not safety.is_clean(state, name) and every id: Text {
      (result.running == id) == safety.is_running(state, id, name)
        and (result.washing == id) == safety.is_washing(state, id, name)
    }
  }

  Summary {
    name,
    running: if freezer.activity is :running(id) { id } else { none },
    washing: if freezer.activity is :washing(id) { id } else { none },
    needs_washdown: gate.needs_washdown(state, name, freezer),
    queued_runs: freezer.queue.size,
  }
}

// `blocked_by` is what stops the run now. `wash_before` looks ahead: if the order is kept, a
// washdown has to be signed between the run before and this one.
data QueuedRun is Json {
  id: Text,
  recipe: Text,
  contains_nuts: Bool,
  wash_before: Bool,
  blocked_by: List<Explanation>,
}

data FreezerView is Json { summary: format.Flat<Summary>, queue: List<QueuedRun> }

fn view(state: State, name: Str, freezer: Freezer) -> FreezerView {
  var queue = List<QueuedRun>(), follows_nuts = gate.needs_washdown(state, name, freezer)
  for id in freezer.queue {
    run = state.run(id)
    contains_nuts = has_nuts(state.mix_of(run.recipe))
    queue.push(QueuedRun {
      id,
      recipe: run.recipe,
      contains_nuts,
      wash_before: follows_nuts and not contains_nuts,
      blocked_by: explanations.of(state, gate.blockers(state, id, run)),
    })

    follows_nuts = contains_nuts
  }

  FreezerView { summary: format.Flat(summary(state, name, freezer)), queue }
}

fn list(_: Caller, request: Request, paging: Paging) -> Listing<Summary> {
  database.read(request, state => {
    rows = state.freezers.all()
    Listing(rows.page(paging.from, paging.limit, (name, freezer) => summary(state, name, freezer)))
  })
}

fn show(_: Caller, request: Request, name: Str) -> FreezerView {
  database.read(request, state => view(state, name, error.found(state.freezers.get(name))))
}

data NewFreezer is Json { name: Name }

fn add(caller: Caller, request: Request, new: NewFreezer) -> Response {
  database.write(request, caller, (state, tx) => {
    access.permit(tx, :plan)
    if state.freezers.has(new.name) {
      fail error.conflict("There's already a freezer with that name.", code: "name_taken")
    }

    state.freezers.insert(new.name, Freezer {})
    Created(view(state, new.name, Freezer {})).respond()
  })
}

data Order is Json { runs: List<Text> }

// Any order is accepted, even one that will need a washdown. A planner who hasn't seen a new run
// is refused, so that it isn't dropped.
fn set_order(caller: Caller, request: Request, name: Str, order: Order) -> Response {
  database.write(request, caller, (state, tx) => {
    access.permit(tx, :plan)
    var freezer = error.found(state.freezers.get(name))
    if not is_reshuffle(order.runs, freezer.queue) {
      fail error.conflict("List each run that's in the queue now, once.", code: "queue_differs")
    }

    freezer.queue = order.runs
    state.freezers.put(name, freezer)
    http.json_of(200, view(state, name, freezer))
  })
}

fn is_reshuffle(order: [Text], queue: [Text]) -> Bool {
  claim result == is_permutation(order, queue)
  claim if result { order.all_distinct(id => id) == queue.all_distinct(id => id) }

  order.sorted() == queue.sorted()
}
