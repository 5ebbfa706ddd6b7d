// Compares one freezer's queue with a plain list. The rules allow a planner any order, so it takes
// a test to see that the order is the one that was asked for, and that the reasons shown are right.

import server/scenarios { kill, start }
import ./plant { cleaner, is_refused, planner, viewer, with_plant }

with scenarios

type Pick = Int where 0 <= it <= 3

type Action =
  | plan(has_nuts: Bool)
  | cancel(Pick)
  | move_to_front(Pick)
  | replace_first(Pick)  // A bad order of the right size, which loses one run and repeats another.
  | start_run(Pick)
  | begin_washdown
  | end_work
  | crash

type Actions = List<Action> where it.size <= 16

data Waiting { id: Text, has_nuts: Bool }

type Model {
  queue: List<Waiting> = [],
  running: Waiting? = none,
  washing: Text? = none,
  is_dirty: Bool = false,  // A run with nuts has ended, and no washdown has been signed since.
}

fn Model.ids(self) -> List<Text> { @queue.map(run => run.id) }

fn Model.reasons(self, at: Int) -> List<Text> {
  var codes = List<Text>()
  if @running is not none { codes.push("run_in_progress") }
  if @washing is not none { codes.push("washdown_unsigned") }
  if @is_dirty and not @queue[at].has_nuts { codes.push("needs_washdown") }
  if at > 0 { codes.push("not_next") }
  codes
}

fn Model.act(edit self, action: Action) {
  match action {
    :plan(has_nuts) => {
      @queue.push(Waiting {
        id: plant.plan(if has_nuts { "praline" } else { "vanilla" }),
        has_nuts,
      })
    }
    :cancel(at) => if at < @queue.size {
      expect planner().post("/runs/{@queue.remove(at).id}/cancel", "").status() == 200
    }
    :move_to_front(at) => if at < @queue.size {
      moved = @queue.remove(at)
      @queue.insert(0, moved)
      expect plant.reorder(@ids()).status() == 200
    }
    :replace_first(at) => if 0 < at < @queue.size {
      var order = @ids()
      order[0] = order[at]
      expect is_refused(plant.reorder(order), 409, "queue_differs")
    }
    :start_run(at) => if at < @queue.size {
      reply = plant.try_start(@queue[at].id)
      if @reasons(at).first() is some(code) {
        expect is_refused(reply, 409, code)
      } else {
        expect reply.status() == 200
        @running = @queue.remove(at)
      }
    }
    :begin_washdown => if @running is none and @washing is none {
      @washing = plant.begin_washdown()
    }
    :end_work => {
      if @running.take() is some(run) {
        plant.finish_run(run.id)
        @is_dirty = @is_dirty or run.has_nuts
      }

      if @washing.take() is some(id) {
        expect cleaner().post("/washdowns/{id}/sign", "").status() == 200
        @is_dirty = false
      }
    }
    :crash => {
      kill()
      start([])
    }
  }
}

fn Model.check(self) {
  shown = viewer().get("/freezers/f1")
  expect shown.int_at("queue.size") == @queue.size and shown.int_at("queued_runs") == @queue.size
  for at, run in @queue {
    expect shown.text_at("queue.{at}.id") == run.id
    path = "queue.{at}.blocked_by"
    codes = List.filled_by(shown.int_at("{path}.size"), i => shown.text_at("{path}.{i}.code"))
    expect codes == @reasons(at)

    follows_nuts = if at > 0 {
      @queue[at - 1].has_nuts
    } else {
      @is_dirty or @running?.has_nuts == true
    }

    expect shown.json_at("queue.{at}.wash_before") == "{follows_nuts and not run.has_nuts}"
  }
}

// It begins with a few runs, so that most picks find one.
fn compare(actions: [Action]) {
  with_plant(() => {
    var model = Model {}
    for has_nuts in [true, false, true, false] { model.act(:plan(has_nuts)) }
    for action in actions {
      model.act(action)
      model.check()
    }
  })
}

test "a queue and its reasons agree with a plain list" (actions: Actions) {
  set_time_limit(5m)
  compare(actions)
}

test "they agree after a nut run too, while the freezer is dirty and busy at once" {
  busy: List<Action> = [:begin_washdown, :start_run(0)]
  compare([:start_run(0), :end_work, :move_to_front(1), busy[each(0..2)], :start_run(1), :end_work])
}
