// Compares the server with a plain model, which is written from the spec's words and calls none of
// the server's code. It keeps a diary for each freezer, and reads it from the top for each answer.

import server/scenarios { kill, move_clock, start }
import ./plant { cleaner, operator, planner, viewer, why, with_plant }

with scenarios

type Machine = f1 | f2
type Flavor = vanilla | praline
type Pick = Int where 0 <= it <= 3

type Action =
  | start_run(Machine, Flavor)
  | end_run(Machine, is_abandoned: Bool)
  | begin_washdown(Machine)
  | sign_washdown(Machine)
  | void_washdown(Machine, Pick)
  | edit_recipe(Flavor, has_pecan: Bool)
  | declare_pecan(has_nuts: Bool)
  | set_clock_back
  | crash

data Entry {
  id: Text,
  is_run: Bool,
  has_nuts: Bool = false,
  is_over: Bool = false,
  is_void: Bool = false,  // A voided washdown, or an abandoned run.
}

type Model {
  diaries: List<List<Entry>> = [[], []],  // by Machine
  has_pecan: List<Bool> = [false, true],  // by Flavor
  pecan_has_nuts: Bool = true,
}

fn is_busy(diary: [Entry]) -> Bool { diary.any(entry => not entry.is_over) }

fn has_traces(diary: [Entry]) -> Bool {
  var traces = false
  for entry in diary {
    if entry.has_nuts { traces = true }
    if not entry.is_run and entry.is_over and not entry.is_void { traces = false }
  }

  traces
}

// Takes one action on both, and expects the server to accept it exactly when the model does.
fn Model.act(edit self, action: Action) {
  match action {
    :start_run(machine, flavor) => {
      has_nuts = @has_pecan[Int(flavor)] and @pecan_has_nuts
      edit diary = @diaries[Int(machine)]

      // The run jumps ahead of any that were refused.
      waiting = plant.queue(machine.name)
      id = plant.plan(flavor.name, machine.name)
      expect plant.reorder([id] + waiting, machine.name).status() == 200
      may_start = not is_busy(diary) and (has_nuts or not has_traces(diary))
      expect plant.try_start(id).status() == if may_start { 200 } else { 409 }
      if may_start { diary.push(Entry { id, is_run: true, has_nuts }) }
    }
    :end_run(machine, is_abandoned) => {
      edit run = @diaries[Int(machine)].last_where(entry => entry.is_run) else return
      reply = if is_abandoned {
        operator().post("/runs/{run.id}/abandon", why)
      } else {
        operator().post("/runs/{run.id}/finish", "")
      }

      expect reply.status() == if run.is_over { 409 } else { 200 }
      if not run.is_over { run.is_void = is_abandoned }
      run.is_over = true
    }
    :begin_washdown(machine) => {
      edit diary = @diaries[Int(machine)]
      reply = cleaner().post("/freezers/{machine.name}/washdowns", "")
      expect reply.status() == if is_busy(diary) { 409 } else { 201 }
      if not is_busy(diary) { diary.push(Entry { id: reply.text_at("id"), is_run: false }) }
    }
    :sign_washdown(machine) => {
      edit washdown = @diaries[Int(machine)].last_where(entry => not entry.is_run) else return
      reply = cleaner().post("/washdowns/{washdown.id}/sign", "")
      expect reply.status() == if washdown.is_over { 409 } else { 200 }
      washdown.is_over = true
    }
    :void_washdown(machine, pick) => {
      edit diary = @diaries[Int(machine)]
      ids = diary.filter(entry => not entry.is_run).map(entry => entry.id)
      if ids.is_empty() { return }
      edit washdown = diary.first_where(entry => entry.id == ids[pick % ids.size]) else return
      reply = cleaner().post("/washdowns/{washdown.id}/void", why)
      expect reply.status() == if washdown.is_void { 409 } else { 200 }
      washdown.is_over = true
      washdown.is_void = true
    }
    :edit_recipe(flavor, has_pecan) => {
      plant.write_recipe(flavor.name, if has_pecan { ["pecan", "milk"] } else { ["milk"] })
      @has_pecan[Int(flavor)] = has_pecan
    }
    :declare_pecan(has_nuts) => {
      plant.declare("pecan", has_nuts)
      @pecan_has_nuts = has_nuts
    }
    :set_clock_back => move_clock(-2h)
    :crash => {
      kill()
      start([])
    }
  }
}

// Expects each freezer and run to be shown as the diaries have them, and tries to release each.
fn Model.check_records(self) {
  for machine in Machine.all {
    diary = @diaries[Int(machine)]
    freezer = viewer().get("/freezers/{machine.name}")
    expect freezer.json_at("needs_washdown") == "{has_traces(diary)}"
    for at, entry in diary {
      if not entry.is_run { continue }
      is_exposed = not entry.has_nuts and has_traces(diary[..at])
      run = viewer().get("/runs/{entry.id}")
      expect run.json_at("contains_nuts") == "{entry.has_nuts}"
      expect run.contains("exposed_to") == is_exposed

      has_batch = entry.is_over and not entry.is_void
      if has_batch {
        batch = viewer().get("/batches/{entry.id}")
        expect batch.json_at("contains_nuts") == "{entry.has_nuts}"
        expect batch.text_at("freezer") == machine.name
      }

      expected = if not has_batch { 404 } else if is_exposed { 409 } else { 200 }
      expect plant.try_release(entry.id).status() == expected
    }
  }
}

// Single actions seldom add up to a whole cycle, so a move can also be a whole run or washdown.
type Move = single(Action) | whole_run(Machine, Flavor) | whole_washdown(Machine) | mistake(Machine)
type Moves = List<Move> where it.size <= 20

fn actions_of(move: Move) -> List<Action> {
  match move {
    :single(action) => [action]
    :whole_run(machine, flavor) => [:start_run(machine, flavor), :end_run(machine, false)]
    :whole_washdown(machine) => [:begin_washdown(machine), :sign_washdown(machine)]
    :mistake(machine) => [:void_washdown(machine, 0)]
  }
}

fn compare(moves: [Move]) {
  with_plant(() => {
    var model = Model {}
    for action in moves.flat_map(actions_of) { model.act(action) }
    model.check_records()
  })
}

test "the server agrees with a diary of each freezer" (moves: Moves) {
  set_time_limit(5m)
  compare(moves)
}

// Random moves rarely void the very washdown that a run relied on, so this tries every order.
const few_moves: List<Move> = [
  :whole_run(:f1, :praline),
  :whole_run(:f1, :vanilla),
  :whole_washdown(:f1),
  :mistake(:f1),
]

test "the server agrees with the diary for any four moves after a nut run" {
  set_time_limit(5m)
  moves = [0, each(0..4), each(0..4), each(0..4), each(0..4)].map(at => few_moves[at])
  compare(moves)
}
