// The route by which a quality lead releases a shift's batches in one go.

import error
import json { Json }
import server/http { Request, Response }
import server/saved_state { Tx }
import server/verbs { Verbs }
import ./access
import ./api { Caller }
import ./gate
import ./records { Batch, BatchStatus, Release }
import ./safety
import ./staff
import ./state { State, database }

pub fn add_routes(edit router: http.Router<Text>) {
  router.write("POST /batches/:id/release-through", release_through)
}

const max_releases = 200

data ShiftRelease is Json { released: List<Text>, more: Bool }

spec fn awaits_release(state: State, id: Str, last_id: Str) -> Bool {
  state.batches.row(id) == (Batch {}) and safety.ended_by(state, id, last_id)
}

spec fn is_due(state: State, id: Str, last_id: Str) -> Bool {
  awaits_release(state, id, last_id) and not safety.is_held(state, id)
}

// `ids` has the batches that are due, in the order that they finished, or the first 200 of them.
spec fn are_first_due(state: State, last_id: Str, ids: [Text]) -> Bool {
  ids.size <= 200
    and (every id in ids { is_due(state, id, last_id) })
    and (every later in 0..ids.size, earlier in 0..later {
      ids[earlier] != ids[later] and safety.ended_by(state, ids[earlier], ids[later])
    })
    and (every id: Text {
      if is_due(state, id, last_id) and not ids.has(id) {
        ids.size == 200 and every listed in ids { safety.ended_by(state, listed, id) }
      }
    })
}

fn release_through(caller: Caller, request: Request, id: Str, body: http.Body) -> Response {
  api.refuse_query(request)
  api.refuse_body(body)
  staff.write(request, caller, :release, (state, tx) => {
    http.json_of(200, release_shift(edit state, tx, id))
  })
}

fn release_shift(edit state: State, tx: Tx, last_id: Str) -> ShiftRelease {
  claim succeeds
    == (access.role_of(tx.role) == :quality_lead and (old state).batches.row(last_id) is not none)

  // Whatever else it does, it touches no batch that finished later or on another freezer.
  claim every id: Text {
    if state.batches.row(id) != (old state).batches.row(id) {
      safety.ended_by(old state, id, last_id)
    }
  }

  // It changes just the batches that it lists, and each as a single release would.
  claim every id: Text {
    if succeeds and result.released.has(id) {
      (old state).batches.row(id) == (Batch {})
        and state.batches.row(id) == (Batch { release: Release { stamp: (old state).stamp(tx) } })
    } else {
      state.batches.row(id) == (old state).batches.row(id)
    }
  }

  claim if succeeds and safety.is_valid(old state) {
    are_first_due(old state, last_id, result.released)
      and result.more == any id: Text { is_due(state, id, last_id) }
  }

  access.permit(tx, :release)
  if not state.batches.has(last_id) { fail error.not_found() }

  chosen = choose(state, last_id)
  release = Release { stamp: state.stamp(tx) }
  for id in chosen.released { state.batches.put(id, Batch { release }) }
  chosen
}

// Looking for a hold reads every alert, so this stops as soon as it knows that there's more.
fn choose(state: State, last_id: Str) -> ShiftRelease {
  claim every id in result.released {
    awaits_release(state, id, last_id) and not gate.is_held(state, id)
  }

  claim if safety.is_valid(state) {
    are_first_due(state, last_id, result.released)
      and result.more == any id: Text { is_due(state, id, last_id) and not result.released.has(id) }
  }

  var released = List<Text>()
  waiting = waiting_through(state, last_id)
  for at, batch in waiting {
    // `released` has only batches that the loop has passed, so they finished before the rest.
    invariant every id in released {
      any earlier in 0..at { waiting[earlier].id == id }
    }

    if gate.is_held(state, batch.id) { continue }
    if released.size == max_releases { return ShiftRelease { released, more: true } }
    released.push(batch.id)
  }

  ShiftRelease { released, more: false }
}

data WaitingBatch { id: Text, finished_step: Int }

// Returns the batches that are waiting, up to this one on its freezer, in the order that they
// finished. Their ids only give the order that they were planned.
fn waiting_through(state: State, last_id: Str) -> List<WaitingBatch> {
  claim every batch in result { awaits_release(state, batch.id, last_id) }
  claim every id: Text {
    if awaits_release(state, id, last_id) {
      any batch in result { batch.id == id }
    }
  }

  claim every later in 0..result.size, earlier in 0..later {
    result[earlier].id != result[later].id
      and safety.ended_by(state, result[earlier].id, result[later].id)
  }

  last = state.run(last_id)
  var found = List<WaitingBatch>()
  for row in state.batches.all_with_key(it => it.status, BatchStatus.awaiting_release.name) {
    invariant every batch in found {
      awaits_release(state, batch.id, last_id)
        and state.runs.row(batch.id)?.progress is some(:ended(_, end))
        and end.stamp.step == batch.finished_step
        and _rest.rows_left().get(batch.id) is none
    }

    invariant found.all_distinct(batch => batch.id)
    invariant every id: Text {
      if awaits_release(state, id, last_id) {
        _rest.rows_left().get(id) is not none or any batch in found { batch.id == id }
      }
    }

    run = state.run(row.key())
    if run.freezer == last.freezer and run.finished().step <= last.finished().step {
      found.push(WaitingBatch { id: row.key(), finished_step: run.finished().step })
    }
  }

  found.sort_by(batch => batch.finished_step)
  found
}
