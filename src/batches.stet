// The routes for finished batches, and for releasing them for shipping.

import error
import json { Json }
import server/http { Request, Response }
import server/saved_state { Tx }
import server/store
import server/verbs { Verbs }
import ./access
import ./api { Caller, Listing, PageSize, Why }
import ./gate
import ./records { Batch, BatchStatus, Reason, Release, Stamp, has_nuts }
import ./state { State, database }

pub fn add_routes(edit router: http.Router<Text>) {
  router.read("GET /batches", list)
  router.read("GET /batches/:id", show)
  router.write("POST /batches/:id/release", release)
  router.write("POST /batches/:id/release-anyway", release_anyway)
}

data BatchView is Json {
  id: Text,
  freezer: Text,
  recipe: Text,
  contains_nuts: Bool,
  status: BatchStatus,
  finished: Stamp,
  exposed_to: Text?,
  released: Stamp?,
  reason: Text?,
}

fn view(state: State, id: Str, batch: Batch) -> BatchView {
  run = state.run(id)
  :ended(start, end) = run.progress else panic("only a finished run makes a batch")
  BatchView {
    id,
    freezer: run.freezer,
    recipe: run.recipe,
    contains_nuts: has_nuts(start.mix),
    status: batch.status(),
    finished: end.stamp,
    exposed_to: gate.exposure(state, run)?.id,
    released: batch.release?.stamp,
    reason: batch.release?.reason,
  }
}

data Search is http.Query {
  status: BatchStatus? = none,
  exposed: Bool? = none,
  from: Text = "",
  limit: PageSize = 50,
}

fn list(_: Caller, request: Request, search: Search) -> Listing<BatchView> {
  database.read(request, state => {
    status = search.status else return page_of(state, state.batches.all(), search)
    page_of(state, state.batches.all_with_key(it => it.status, status.name), search)
  })
}

fn page_of<O: store.Order<Text, Batch, store.InMemory>>(
  state: State,
  take rows: store.Iter<Text, Batch, store.InMemory, O>,
  search: Search,
) -> Listing<BatchView> {
  Listing(rows.reversed().page(search.from, search.limit, (id, batch) => {
    shown = view(state, id, batch)
    if search.exposed is some(wanted) and wanted != (shown.exposed_to is not none) { return none }
    shown
  }))
}

fn show(_: Caller, request: Request, id: Str) -> BatchView {
  database.read(request, state => view(state, id, error.found(state.batches.get(id))))
}

fn release(caller: Caller, request: Request, id: Str) -> Response {
  database.write(request, caller, (state, tx) => release_batch(edit state, tx, id, none))
}

fn release_anyway(caller: Caller, request: Request, id: Str, why: Why) -> Response {
  database.write(request, caller, (state, tx) => release_batch(edit state, tx, id, why.reason))
}

fn release_batch(edit state: State, tx: Tx, id: Str, reason: Reason?) -> Response {
  access.permit(tx, :release)
  var batch = error.found(state.batches.get(id))
  if batch.release is not none {
    fail error.conflict("This batch has already been released.", code: "already_released")
  }

  is_exposed = gate.exposure(state, state.run(id)) is not none
  if is_exposed and reason is none {
    fail error.conflict(
      "This batch may have traces of nuts, since a washdown before it was voided. If it's been shown to be safe, use release-anyway.",
      code: "exposed_to_nuts",
    )
  }

  // Otherwise a later voiding would look as if a lead had already weighed it.
  if not is_exposed and reason is not none {
    fail error.conflict("This batch isn't held, so release it as usual.", code: "not_exposed")
  }

  batch.release = Release { stamp: state.stamp(tx), reason }
  state.batches.put(id, batch)
  http.json_of(200, view(state, id, batch))
}
