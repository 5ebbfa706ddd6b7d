// The routes for alerts, by which a quality lead says that an ingredient has had nuts in it.

import error
import json { Json }
import server/http { Created, Reply, Request, Response }
import server/saved_state { Tx }
import server/verbs { Verbs }
import ./access
import ./api { Caller, Listing, NewReason, Paging, Why }
import ./records { Alert, Ingredient, Reason, Stamp, Withdrawal }
import ./staff
import ./state { State, database }
import ./tracing

pub fn add_routes(edit router: http.Router<Text>) {
  router.read("GET /alerts", list)
  router.read("GET /alerts/:id", show)
  router.write("POST /alerts", raise)
  router.write("POST /alerts/:id/withdraw", withdraw)
}

type Status = standing | withdrawn

data AlertView is Json {
  id: Text,
  ingredient: Text,
  since: Moment?,
  reason: Text,
  raised: Stamp,
  status: Status,
  run_count: Int,
  withdrawn: Stamp?,
  withdrawal_reason: Text?,
}

fn view(id: Str, alert: Alert) -> AlertView {
  AlertView {
    id,
    ingredient: alert.ingredient,
    since: alert.since,
    reason: alert.reason,
    raised: alert.raised,
    status: if alert.stands() { :standing } else { :withdrawn },
    run_count: alert.covered.value.size,
    withdrawn: alert.withdrawal?.stamp,
    withdrawal_reason: alert.withdrawal?.reason,
  }
}

fn list(_: Caller, request: Request, paging: Paging) -> Listing<AlertView> {
  database.read(request, state => {
    rows = state.alerts.all().reversed()
    Listing(rows.page(paging.from, paging.limit, (id, alert) => view(id, alert)))
  })
}

fn show(_: Caller, request: Request, id: Str) -> AlertView {
  database.read(request, state => view(id, error.found(state.alerts.get(id))))
}

data NewAlert is Json { ingredient: Text, reason: NewReason, since: Moment? = none }

fn raise(caller: Caller, request: Request, new: NewAlert) -> Response {
  database.write(request, caller, (state, tx) => record_alert(edit state, edit tx, new))
}

fn record_alert(edit state: State, edit tx: Tx, new: NewAlert) -> Response {
  // A quality lead can raise an alert on any declared ingredient, from any time that has come.
  claim succeeds
    == (access.role_of(old tx.role) == :quality_lead
      and (old state).ingredients.row(new.ingredient) is not none
      and (if new.since is some(since) { since <= old tx.now }))
  claim if succeeds {
    result.status == 201 and any id: Text {
      (old state).alerts.row(id) is none
        and state.alerts.row(id) is some(saved)
        and saved.ingredient == new.ingredient
        and saved.since == new.since
    }
  }

  access.permit(tx, :alert)
  if not state.ingredients.has(new.ingredient) {
    unknown = error.bad_request("There's no such ingredient.", code: "unknown_ingredient")
    fail error.with_field(unknown, "ingredient")
  }

  if new.since is some(since) and since > tx.now {
    fail error.with_field(error.bad_request("must not be in the future"), "since")
  }

  (id, raised) = (tx.new_id(), state.stamp(tx))
  var alert = Alert { ingredient: new.ingredient, since: new.since, reason: new.reason, raised }
  alert.covered = Frozen.of(tracing.trace(state, alert))
  state.alerts.insert(id, alert)
  state.ingredients.put(new.ingredient, Ingredient { contains_nuts: true, edited: raised })
  Created(view(id, alert)).respond()
}

// This is for a false alarm. The ingredient stays declared as it is.
fn withdraw(caller: Caller, request: Request, id: Str, why: Why) -> Response {
  staff.write(request, caller, :withdrawal, (state, tx) => {
    record_withdrawal(edit state, tx, id, why.reason)
  })
}

fn record_withdrawal(edit state: State, tx: Tx, id: Str, reason: Reason) -> Response {
  // A quality lead can withdraw any alert that stands.
  claim if (old state).alerts.row(id) is some(was) {
    succeeds == (access.role_of(tx.role) == :quality_lead and was.withdrawal is none)
  }

  claim if succeeds {
    result.status == 200 and state.alerts.row(id)?.withdrawal?.reason == reason
  }

  access.permit(tx, :alert)
  var alert = error.found(state.alerts.get(id))
  if not alert.stands() {
    fail error.conflict("This alert has already been withdrawn.", code: "already_withdrawn")
  }

  alert.withdrawal = Withdrawal { stamp: state.stamp(tx), reason }
  state.alerts.put(id, alert)
  http.json_of(200, view(id, alert))
}
