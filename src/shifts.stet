// The route by which a quality lead releases a shift's batches in one go.

import error
import json { Json }
import server/http { Request, Response }
import server/saved_state { Tx }
import server/verbs { Verbs }
import ./access
import ./api { Caller }
import ./gate
import ./records { Batch, BatchStatus, Release, Run }
import ./staff { Standing }
import ./state { State, database }
import ./tracing

pub fn add_routes(edit router: http.Router<Text>) {
  router.write("POST /batches/:id/release-through", release_through)
}

const max_releases = 200

data Progress is Json { released: List<Text>, more: Bool }

fn release_through(caller: Caller, request: Request, id: Str) -> Response {
  standing = staff.standing_of(caller)
  database.write(request, caller, (state, tx) => {
    http.json_of(200, release_shift(edit state, tx, standing, id))
  })
}

fn release_shift(edit state: State, tx: Tx, standing: Standing, last_id: Str) -> Progress {
  access.permit(tx, :release)
  standing.permit_release()
  if not state.batches.has(last_id) { fail error.not_found() }

  progress = choose(state, last_id)
  release = Release { stamp: state.stamp(tx) }
  for id in progress.released { state.batches.put(id, Batch { release }) }
  progress
}

// Looking for a hold reads every alert, so this stops as soon as it knows that there's more.
fn choose(state: State, last_id: Str) -> Progress {
  var released = List<Text>()
  for batch in waiting_through(state, last_id) {
    if is_held(state, batch.id) { continue }
    if released.size == max_releases { return Progress { released, more: true } }
    released.push(batch.id)
  }

  Progress { released, more: false }
}

data Waiting { id: Text, finished_step: Int }

// Returns the batches that are waiting, up to this one on its freezer, in the order that they
// finished. Their ids only give the order that they were planned.
fn waiting_through(state: State, last_id: Str) -> List<Waiting> {
  last = state.run(last_id)
  var found = List<Waiting>()
  for row in state.batches.all_with_key(it => it.status, BatchStatus.awaiting_release.name) {
    run = state.run(row.key())
    if run.freezer == last.freezer and finished_step(run) <= finished_step(last) {
      found.push(Waiting { id: row.key(), finished_step: finished_step(run) })
    }
  }

  found.sort_by(batch => batch.finished_step)
  found
}

// A batch that's exposed or covered is `awaiting_release` too, but a single release would refuse
// it.
fn is_held(state: State, id: Str) -> Bool {
  run = state.run(id)
  gate.exposure(state, run) is not none or tracing.alerts_on(state, run) is not none
}

fn finished_step(run: Run) -> Int {
  :ended(_, end) = run.progress else panic("only a finished run makes a batch")
  end.stamp.step
}
