// The routes for finished batches, and for releasing them for shipping.

import error
import json { Json }
import server/http { Request, Response }
import server/store
import server/verbs { Verbs }
import ./access
import ./api { Caller, Listing, PageSize }
import ./records { Batch, BatchStatus, Release, Stamp, has_nuts }
import ./state { State, database }

pub fn add_routes(edit router: http.Router<Text>) {
  router.read("GET /batches", list)
  router.read("GET /batches/:id", show)
  router.write("POST /batches/:id/release", release)
}

data BatchView is Json {
  id: Text,
  freezer: Text,
  recipe: Text,
  contains_nuts: Bool,
  status: BatchStatus,
  finished: Stamp,
  released: Stamp?,
}

fn view(state: State, id: Str, batch: Batch) -> BatchView {
  run = state.run(id)
  :ended(start, end) = run.progress else panic("only a finished run makes a batch")
  BatchView {
    id,
    freezer: run.freezer,
    recipe: run.recipe,
    contains_nuts: has_nuts(start.mix),
    status: batch.status(),
    finished: end.stamp,
    released: batch.release?.stamp,
  }
}

data Search is http.Query { status: BatchStatus? = none, from: Text = "", limit: PageSize = 50 }

fn list(_: Caller, request: Request, search: Search) -> Listing<BatchView> {
  database.read(request, state => {
    status = search.status else return page_of(state, state.batches.all(), search)
    page_of(state, state.batches.all_with_key(it => it.status, status.name), search)
  })
}

fn page_of<O: store.Order<Text, Batch, store.InMemory>>(
  state: State,
  take rows: store.Iter<Text, Batch, store.InMemory, O>,
  search: Search,
) -> Listing<BatchView> {
  Listing(rows.reversed().page(search.from, search.limit, (id, batch) => view(state, id, batch)))
}

fn show(_: Caller, request: Request, id: Str) -> BatchView {
  database.read(request, state => view(state, id, error.found(state.batches.get(id))))
}

fn release(caller: Caller, request: Request, id: Str) -> Response {
  database.write(request, caller, (state, tx) => {
    access.permit(tx, :release)
    var batch = error.found(state.batches.get(id))
    if batch.release is not none {
      fail error.conflict("This batch has already been released.", code: "already_released")
    }

    batch.release = Release { stamp: state.stamp(tx) }
    state.batches.put(id, batch)
    http.json_of(200, view(state, id, batch))
  })
}
