// The routes for finished batches, and for releasing them for shipping or rejecting them.

import error
import json { Json }
import server/http { Request, Response }
import server/saved_state { Tx }
import server/store
import server/verbs { Verbs }
import ./access
import ./api { Caller, Listing, PageSize, Why }
import ./gate
import ./records { Batch, BatchStatus, Reason, Rejection, Release, Stamp }
import ./safety
import ./staff
import ./state { State, database }
import ./tracing

pub fn add_routes(edit router: http.Router<Text>) {
  router.read("GET /batches", list)
  router.read("GET /batches/:id", show)
  router.write("POST /batches/:id/release", release)
  router.write("POST /batches/:id/release-anyway", release_anyway)
  router.write("POST /batches/:id/reject", reject)
}

data BatchView is Json {
  id: Text,
  freezer: Text,
  recipe: Text,
  contains_nuts: Bool,
  status: BatchStatus,
  finished: Stamp,
  exposed_to: Text?,
  alerts: List<Text>?,
  released: Stamp?,
  reason: Text?,
  rejected: Stamp?,
  rejection_reason: Text?,
}

// What a release or a recall goes by: what the batch is and where it was made, whether it has nuts
// or is exposed to them, and whether it's released or rejected and by whom.
spec fn is_true_to_record(state: State, shown: BatchView) -> Bool {
  state.batches.row(shown.id) is some(batch)
    and state.runs.row(shown.id) is some(run)
    and shown.recipe == run.recipe
    and shown.freezer == run.freezer
    and safety.is_true_label(run, shown.contains_nuts)
    and safety.is_true_exposure(state, shown.id, shown.exposed_to)
    and safety.is_true_cover(state, run, shown.alerts)
    and has_status(batch, shown.status)
    and shown.released == batch.release?.stamp
    and shown.rejected == batch.rejection?.stamp
}

spec fn has_status(batch: Batch, status: BatchStatus) -> Bool {
  (status is :released | :recalled) == (batch.release is not none)
    and (status is :rejected | :recalled) == (batch.rejection is not none)
}

fn view(state: State, id: Str, batch: Batch) -> BatchView {
  claim if safety.is_valid(state) and state.batches.row(id) == batch {
    result.id == id and is_true_to_record(state, result)
  }

  run = state.run(id)
  BatchView {
    id,
    freezer: run.freezer,
    recipe: run.recipe,
    contains_nuts: run.started_with_nuts(),
    status: batch.status(),
    finished: run.finished(),
    exposed_to: gate.exposure(state, run)?.id,
    alerts: tracing.alerts_on(state, run),
    released: batch.release?.stamp,
    reason: batch.release?.reason,
    rejected: batch.rejection?.stamp,
    rejection_reason: batch.rejection?.reason,
  }
}

data Search is http.Query {
  status: BatchStatus? = none,
  exposed: Bool? = none,
  alert: Text? = none,
  from: Text = "",
  limit: PageSize = 50,
}

spec fn is_wanted(state: State, search: Search, id: Str) -> Bool {
  state.batches.row(id) is some(batch)
    and (if search.status is some(status) { has_status(batch, status) })
    and has_wanted_run(state, search, id)
}

spec fn has_wanted_run(state: State, search: Search, id: Str) -> Bool {
  (search.exposed is none or search.exposed == safety.is_exposed(state, id))
    and (if search.alert is some(alert_id) {
      state.alerts.row(alert_id) is some(alert)
        and state.runs.row(id) is some(run)
        and safety.is_on_recall_list(state, alert, run)
    })
}

fn list(_: Caller, request: Request, search: Search) -> Listing<BatchView> {
  database.read(request, state => {
    if search.alert is some(id) and not state.alerts.has(id) { fail error.not_found() }
    find(state, search)
  })
}

fn find(state: State, search: Search) -> Listing<BatchView> {
  claim if safety.is_valid(state) {
    every shown in result.items {
      is_wanted(state, search, shown.id) and is_true_to_record(state, shown)
    }
  }

  status = search.status else return page_of(state, state.batches.all(), search)
  page_of(state, state.batches.all_with_key(it => it.status, status.name), search)
}

fn page_of<O: store.Order<Text, Batch, store.InMemory>>(
  state: State,
  take rows: store.Iter<Text, Batch, store.InMemory, O>,
  search: Search,
) -> Listing<BatchView> {
  // The walk misses no batch that's wanted. A proof can't follow the store as it cuts it into
  // pages.
  proved require rows.plan.is_exact and not rows.plan.is_limited
  proved require every id: Text {
    if is_wanted(state, search, id) { rows.plan.rows.get(id) == state.batches.row(id) }
  }

  claim every shown in result.items {
    (old rows.plan).rows.get(shown.id) is some(batch)
      and (if safety.is_valid(state) and state.batches.row(shown.id) == batch {
        is_true_to_record(state, shown) and has_wanted_run(state, search, shown.id)
      })
  }

  Listing(
    rows.reversed()
      .page(search.from, search.limit, (id, batch) => view_if_wanted(state, search, id, batch))
  )
}

// The walk has already chosen by status, so this only has to choose by alert and exposure.
fn view_if_wanted(state: State, search: Search, id: Str, batch: Batch) -> BatchView? {
  claim if result is some(shown) { shown.id == id }
  claim if safety.is_valid(state) and state.batches.row(id) == batch {
    if result is some(shown) {
      is_true_to_record(state, shown) and has_wanted_run(state, search, id)
    } else {
      not has_wanted_run(state, search, id)
    }
  }

  run = state.run(id)
  if search.alert is some(alert) and not gate.reaches(state, state.alert(alert), run) {
    return none
  }

  if search.exposed is some(wanted) and wanted != (gate.exposure(state, run) is not none) {
    return none
  }

  view(state, id, batch)
}

fn show(_: Caller, request: Request, id: Str) -> BatchView {
  database.read(request, state => view(state, id, error.found(state.batches.get(id))))
}

fn release(caller: Caller, request: Request, id: Str, body: http.Body) -> Response {
  api.refuse_query(request)
  api.refuse_body(body)
  staff.write(request, caller, :release, (state, tx) => release_batch(edit state, tx, id, none))
}

fn release_anyway(caller: Caller, request: Request, id: Str, why: Why) -> Response {
  api.refuse_query(request)
  staff.write(request, caller, :release, (state, tx) => {
    release_batch(edit state, tx, id, why.reason)
  })
}

fn release_batch(edit state: State, tx: Tx, id: Str, reason: Reason?) -> Response {
  // A quality lead can release any batch that's waiting and that no standing alert covers: with a
  // reason if it's exposed, and otherwise without one.
  claim if safety.is_valid(old state) and (old state).batches.row(id) is some(was) {
    succeeds
      == (access.role_of(tx.role) == :quality_lead
        and was.release is none
        and was.rejection is none
        and not safety.has_covered_run(old state, id)
        and (reason is not none) == safety.is_exposed(old state, id))
  }

  claim if succeeds {
    result.status == 200
      and state.batches.row(id)?.release is some(saved)
      and saved.stamp.by == tx.user_id
      and saved.reason == reason
  }

  access.permit(tx, :release)
  var batch = unrejected_batch(state, id)
  if batch.release is not none {
    fail error.conflict("This batch has already been released.", code: "already_released")
  }

  match gate.hold(state, id) {
    some(:covered) => fail error.conflict(
      "This batch is labeled nut-free, and a standing alert says that one of its ingredients had nuts.",
      code: "undeclared_nuts",
    )
    some(:exposed(nut_run_id)) => if reason is none {
      fail exposed_to_nuts(tracing.alerts_on(state, state.run(nut_run_id)) is not none)
    }
    // With a reason on record, a later voiding would look as if a lead had already weighed it.
    none => if reason is not none {
      fail error.conflict("This batch isn't held, so release it as usual.", code: "not_exposed")
    }
  }

  batch.release = Release { stamp: state.stamp(tx), reason }
  state.batches.put(id, batch)
  http.json_of(200, view(state, id, batch))
}

fn exposed_to_nuts(is_by_alert: Bool) -> error.Error {
  error.conflict(
    if is_by_alert {
      "This batch may have traces of nuts, since it followed a run that an alert covers. If it's been shown to be safe, use release-anyway."
    } else {
      "This batch may have traces of nuts, since a washdown before it was voided. If it's been shown to be safe, use release-anyway."
    },
    code: "exposed_to_nuts",
  )
}

fn reject(caller: Caller, request: Request, id: Str, why: Why) -> Response {
  database.write(request, caller, (state, tx) => reject_batch(edit state, tx, id, why.reason))
}

fn reject_batch(edit state: State, tx: Tx, id: Str, reason: Reason) -> Response {
  // A quality lead can reject any batch once, whether it's waiting, held or released.
  claim if (old state).batches.row(id) is some(was) {
    succeeds == (access.role_of(tx.role) == :quality_lead and was.rejection is none)
  }

  claim if succeeds {
    result.status == 200 and state.batches.row(id)?.rejection?.reason == reason
  }

  access.permit(tx, :reject)
  var batch = unrejected_batch(state, id)
  batch.rejection = Rejection { stamp: state.stamp(tx), reason }
  state.batches.put(id, batch)
  http.json_of(200, view(state, id, batch))
}

fn unrejected_batch(state: State, id: Str) -> Batch {
  batch = error.found(state.batches.get(id))
  if batch.rejection is not none {
    fail error.conflict("This batch has been rejected, and that's final.", code: "already_rejected")
  }

  batch
}
