// The routes for alerts, by which a quality lead says that an ingredient has had nuts in it.

import error
import json { Json }
import server/http { Created, Reply, Request, Response }
import server/saved_state { Tx }
import server/verbs { Verbs }
import ./access
import ./api { Caller, Listing, NewReason, Paging }
import ./records { Alert, Ingredient, Stamp }
import ./state { State, database }
import ./tracing

pub fn add_routes(edit router: http.Router<Text>) {
  router.read("GET /alerts", list)
  router.read("GET /alerts/:id", show)
  router.write("POST /alerts", raise)
}

type Status = standing

data AlertView is Json {
  id: Text,
  ingredient: Text,
  since: Moment?,
  reason: Text,
  raised: Stamp,
  status: Status,
  run_count: Int,
}

fn view(id: Str, alert: Alert) -> AlertView {
  AlertView {
    id,
    ingredient: alert.ingredient,
    since: alert.since,
    reason: alert.reason,
    raised: alert.raised,
    status: :standing,
    run_count: alert.covered.value.size,
  }
}

fn list(_: Caller, request: Request, paging: Paging) -> Listing<AlertView> {
  database.read(request, state => {
    rows = state.alerts.all().reversed()
    Listing(rows.page(paging.from, paging.limit, (id, alert) => view(id, alert)))
  })
}

fn show(_: Caller, request: Request, id: Str) -> AlertView {
  database.read(request, state => view(id, error.found(state.alerts.get(id))))
}

data NewAlert is Json { ingredient: Text, reason: NewReason, since: Moment? = none }

fn raise(caller: Caller, request: Request, new: NewAlert) -> Response {
  database.write(request, caller, (state, tx) => record_alert(edit state, edit tx, new))
}

fn record_alert(edit state: State, edit tx: Tx, new: NewAlert) -> Response {
  access.permit(tx, :alert)
  if not state.ingredients.has(new.ingredient) {
    unknown = error.bad_request("There's no such ingredient.", code: "unknown_ingredient")
    fail error.with_field(unknown, "ingredient")
  }

  if new.since is some(since) and since > tx.now {
    fail error.with_field(error.bad_request("must not be in the future"), "since")
  }

  (id, raised) = (tx.new_id(), state.stamp(tx))
  var alert = Alert { ingredient: new.ingredient, since: new.since, reason: new.reason, raised }
  alert.covered = Frozen.of(tracing.trace(state, alert))
  state.alerts.insert(id, alert)
  state.ingredients.put(new.ingredient, Ingredient { contains_nuts: true, edited: raised })
  Created(view(id, alert)).respond()
}
