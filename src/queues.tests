// Compares one freezer's queue with a plain list. The rules allow a planner any order, so it takes
// a test to see that the order is the one that was asked for, and that the reasons shown are right.

import server/scenarios { kill, start }
import ./plant { cleaner, is_refused, planner, viewer, with_plant }

with scenarios

type Flavor = vanilla | praline
type Pick = Int where 0 <= it <= 3

type Action =
  | plan(Flavor)
  | edit_recipe(Flavor)  // Adds the pecans, or takes them out.
  | declare_pecan  // As the opposite of what it was.
  | alert_on_milk  // Raises one and declares milk nut-free again, or withdraws the one that stands.
  | cancel(Pick)
  | move_to_front(Pick)
  | replace_first(Pick)  // A bad order of the right size, which loses one run and repeats another.
  | start_run(Pick)
  | begin_washdown
  | end_work
  | crash

type Actions = List<Action> where it.size <= 16

data QueuedRun { id: Text, flavor: Flavor, planned_with_nuts: Bool, is_before_alert: Bool = false }

type Model {
  queue: List<QueuedRun> = [],
  running: QueuedRun? = none,
  washing: Text? = none,
  is_dirty: Bool = false,  // A run with nuts has ended, and no washdown has been signed since.
  is_used: Bool = false,   // The same for any run.
  alert: Text? = none,
  covers_ended: Bool = false,  // The alert covers a run that has ended since the last washdown.
  covers_running: Bool = false,
  has_pecan: List<Bool> = [false, true],  // by Flavor
  pecan_has_nuts: Bool = true,
}

fn Model.has_nuts(self, flavor: Flavor) -> Bool { @has_pecan[Int(flavor)] and @pecan_has_nuts }

fn Model.ids(self) -> List<Text> { @queue.map(run => run.id) }

fn Model.reasons(self, at: Int) -> List<Text> {
  has_nuts = @has_nuts(@queue[at].flavor)
  var codes = List<Text>()
  if has_nuts != @queue[at].planned_with_nuts { codes.push("nuts_changed") }
  if @queue[at].is_before_alert and not @queue[at].planned_with_nuts {
    codes.push("planned_before_alert")
  }

  if @running is not none { codes.push("run_in_progress") }
  if @washing is not none { codes.push("washdown_unsigned") }
  if (@is_dirty or @covers_ended) and not has_nuts { codes.push("needs_washdown") }
  if at > 0 { codes.push("not_next") }
  codes
}

fn Model.act(edit self, action: Action) {
  match action {
    :plan(flavor) => {
      planned_with_nuts = @has_nuts(flavor)
      @queue.push(QueuedRun { id: plant.plan(flavor.name), flavor, planned_with_nuts })
    }
    :edit_recipe(flavor) => {
      has_pecan = not @has_pecan[Int(flavor)]
      plant.write_recipe(flavor.name, if has_pecan { ["pecan", "milk"] } else { ["milk"] })
      @has_pecan[Int(flavor)] = has_pecan
    }
    :declare_pecan => {
      @pecan_has_nuts = not @pecan_has_nuts
      plant.declare("pecan", @pecan_has_nuts)
    }
    :alert_on_milk => {
      if @alert.take() is some(id) {
        expect plant.try_withdraw(id).status() == 200
      } else {
        @alert = plant.alert_on("milk")
        plant.declare("milk", false)
      }

      // Every run has milk, and one that isn't covered has nuts anyway.
      @covers_ended = @alert is not none and @is_used
      @covers_running = @alert is not none and @running is not none
      for edit run in @queue { run.is_before_alert = @alert is not none }
    }
    :cancel(at) => if at < @queue.size {
      expect planner().post("/runs/{@queue.remove(at).id}/cancel", "").status() == 200
    }
    :move_to_front(at) => if at < @queue.size {
      moved = @queue.remove(at)
      @queue.insert(0, moved)
      expect plant.reorder(@ids()).status() == 200
    }
    :replace_first(at) => if 0 < at < @queue.size {
      var order = @ids()
      order[0] = order[at]
      expect is_refused(plant.reorder(order), 409, "queue_differs")
    }
    :start_run(at) => if at < @queue.size {
      reply = plant.try_start(@queue[at].id)
      if @reasons(at).first() is some(code) {
        expect is_refused(reply, 409, code)
      } else {
        expect reply.status() == 200
        expect reply.json_at("contains_nuts") == "{@queue[at].planned_with_nuts}"
        @running = @queue.remove(at)
      }
    }
    :begin_washdown => if @running is none and @washing is none {
      @washing = plant.begin_washdown()
    }
    :end_work => {
      if @running.take() is some(run) {
        plant.finish_run(run.id)
        @is_dirty = @is_dirty or run.planned_with_nuts
        @is_used = true
        @covers_ended = @covers_ended or @covers_running
        @covers_running = false
      }

      if @washing.take() is some(id) {
        expect cleaner().post("/washdowns/{id}/sign", "").status() == 200
        @is_dirty = false
        @is_used = false
        @covers_ended = false
      }
    }
    :crash => {
      kill()
      start([])
    }
  }
}

fn Model.check(self) {
  shown = viewer().get("/freezers/f1")
  expect shown.int_at("queue.size") == @queue.size and shown.int_at("queued_runs") == @queue.size
  for at, run in @queue {
    expect shown.text_at("queue.{at}.id") == run.id
    blockers = plant.blockers_in(shown, "queue.{at}.blocked_by")
    expect blockers.map(blocker => blocker.code) == @reasons(at)

    follows_nuts = if at > 0 {
      @has_nuts(@queue[at - 1].flavor)
    } else {
      @is_dirty or @covers_ended or @covers_running or @running?.planned_with_nuts == true
    }

    has_nuts = @has_nuts(run.flavor)
    expect shown.json_at("queue.{at}.contains_nuts") == "{has_nuts}"
    expect shown.json_at("queue.{at}.wash_before") == "{follows_nuts and not has_nuts}"
  }
}

// It begins with a few runs, so that most picks find one.
fn compare(actions: [Action]) {
  with_plant(() => {
    var model = Model {}
    flavors: List<Flavor> = [:praline, :vanilla, :praline, :vanilla]
    for flavor in flavors { model.act(:plan(flavor)) }
    for action in actions {
      model.act(action)
      model.check()
    }
  })
}

test "a queue and its reasons agree with a plain list" (actions: Actions) {
  set_time_limit(5m)
  compare(actions)
}

test "they agree after a nut run too, while the freezer is dirty and busy at once" {
  busy: List<Action> = [:begin_washdown, :start_run(0)]
  compare([:start_run(0), :end_work, :move_to_front(1), busy[each(0..2)], :start_run(1), :end_work])
}

test "they agree after any edit while a nut run is going, as runs are moved and canceled" {
  edits: List<Action> = [:edit_recipe(:vanilla), :edit_recipe(:praline), :declare_pecan]
  change = edits[each(0..3)]
  compare([
    :start_run(0),
    change,
    :move_to_front(1),
    :end_work,
    :start_run(0),
    :begin_washdown,
    :cancel(1),
    :end_work,
    change,
    :start_run(0),
  ])
}

test "they agree whenever an alert is raised, around a nut-free run and a washdown" {
  var actions: List<Action> = [
    :move_to_front(1),
    :start_run(0),
    :end_work,
    :begin_washdown,
    :end_work,
    :alert_on_milk,
  ]
  actions.insert(each(0..6), :alert_on_milk)
  compare(actions)
}
