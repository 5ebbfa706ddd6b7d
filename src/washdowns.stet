// The routes for washdowns. A cleaner begins one and later signs it, so the service sees for itself
// that it was done after the last run ended.

import error
import json { Json }
import server/http { Created, Reply, Request, Response }
import server/saved_state { Tx }
import server/verbs { Verbs }
import ./access
import ./api { Caller, Listing, Paging, Why }
import ./records { Activity, Reason, Stamp, Voiding, Washdown }
import ./safety
import ./state { State, database }

pub fn add_routes(edit router: http.Router<Text>) {
  router.read("GET /freezers/:name/washdowns", list)
  router.read("GET /washdowns/:id", show)
  router.write("POST /freezers/:name/washdowns", begin)
  router.write("POST /washdowns/:id/sign", sign)
  router.write("POST /washdowns/:id/void", void)
}

type Status = in_progress | signed | voided

data WashdownView is Json {
  id: Text,
  freezer: Text,
  status: Status,
  began: Stamp,
  signed: Stamp?,
  voided: Stamp?,
  reason: Text?,
}

fn view(id: Str, washdown: Washdown) -> WashdownView {
  Washdown { freezer, began, signed, voided } = washdown
  WashdownView {
    id,
    freezer,
    status: status_of(washdown),
    began,
    signed,
    voided: voided?.stamp,
    reason: voided?.reason,
  }
}

fn status_of(washdown: Washdown) -> Status {
  if washdown.voided is not none { return :voided }
  if washdown.signed is none { :in_progress } else { :signed }
}

fn list(_: Caller, request: Request, name: Str, paging: Paging) -> Listing<WashdownView> {
  database.read(request, state => {
    if not state.freezers.has(name) { fail error.not_found() }
    rows = state.washdowns.all_with_key(it => it.freezer, name).reversed()
    Listing(rows.page(paging.from, paging.limit, (id, washdown) => view(id, washdown)))
  })
}

fn show(_: Caller, request: Request, id: Str) -> WashdownView {
  database.read(request, state => view(id, error.found(state.washdowns.get(id))))
}

fn begin(caller: Caller, request: Request, name: Str) -> Response {
  database.write(request, caller, (state, tx) => record_beginning(edit state, edit tx, name))
}

fn record_beginning(edit state: State, edit tx: Tx, name: Str) -> Response {
  claim if safety.is_valid(old state) and (old state).freezers.row(name) is not none {
    succeeds == (access.role_of(old tx.role) == :cleaner and safety.is_idle(old state, name))
  }

  claim if succeeds {
    result.status == 201 and any id: Text { safety.is_washing(state, id, name) }
  }

  access.permit(tx, :wash)
  if error.found(state.freezers.get(name)).activity is not :idle {
    fail error.conflict("A run or a washdown is in progress here.", code: "freezer_busy")
  }

  id = tx.new_id()
  washdown = Washdown { freezer: name, began: state.stamp(tx) }
  set_activity(edit state, name, :washing(id))
  state.washdowns.insert(id, washdown)
  Created(view(id, washdown)).respond()
}

fn sign(caller: Caller, request: Request, id: Str) -> Response {
  database.write(request, caller, (state, tx) => record_signing(edit state, tx, id))
}

fn record_signing(edit state: State, tx: Tx, id: Str) -> Response {
  // A cleaner can always sign a washdown that's in progress, and that leaves its freezer ready.
  claim if safety.is_valid(old state) and (old state).washdowns.row(id) is some(was) {
    succeeds
        == (access.role_of(tx.role) == :cleaner and safety.is_washing(old state, id, was.freezer))
      and (fails or (safety.is_idle(state, was.freezer) and safety.is_clean(state, was.freezer)))
  }

  claim if succeeds { result.status == 200 }

  access.permit(tx, :wash)
  var washdown = error.found(state.washdowns.get(id))
  if status_of(washdown) is not :in_progress {
    fail error.conflict("This washdown is already over.", code: "not_in_progress")
  }

  washdown.signed = state.stamp(tx)
  set_activity(edit state, washdown.freezer, :idle)
  state.washdowns.put(id, washdown)
  http.json_of(200, view(id, washdown))
}

// This is for a washdown that was signed by mistake, and for one that was given up partway.
fn void(caller: Caller, request: Request, id: Str, why: Why) -> Response {
  database.write(
    request,
    caller,
    (state, tx) => record_voiding(edit state, edit tx, id, why.reason),
  )
}

fn record_voiding(edit state: State, edit tx: Tx, id: Str, reason: Reason) -> Response {
  // Nothing that has happened since can keep a mistake from being recorded.
  claim if (old state).washdowns.row(id) is some(was) {
    succeeds
      == (access.role_of(old tx.role) is some(:cleaner | :quality_lead) and was.voided is none)
  }

  claim if succeeds {
    result.status == 200 and state.washdowns.row(id)?.voided?.reason == reason
  }

  access.permit(tx, :void_washdown)
  var washdown = error.found(state.washdowns.get(id))
  match status_of(washdown) {
    :in_progress => set_activity(edit state, washdown.freezer, :idle)
    :signed => {}
    :voided => fail error.conflict("This washdown is already void.", code: "already_voided")
  }

  tx.allow_when_full()  // Until this is saved, a dirty freezer looks clean.
  washdown.voided = Voiding { stamp: state.stamp(tx), reason }
  state.washdowns.put(id, washdown)
  http.json_of(200, view(id, washdown))
}

fn set_activity(edit state: State, freezer_name: Str, take activity: Activity) {
  var freezer = state.freezer(freezer_name)
  freezer.activity = activity
  state.freezers.put(freezer_name, freezer)
}
