// Compares the server with a plain model, which is written from the spec's words and calls none of
// the server's code. It keeps a diary for each freezer, and reads it from the top for each answer.

import time
import server/scenarios { kill, move_clock, start }
import ./plant { cleaner, ids_at, is_refused, operator, planner, viewer, why, with_cookies }

with scenarios

type Machine = f1 | f2
type Flavor = vanilla | praline | dough
type Food = milk | pecan | cookie
type Pick = Int where 0 <= it <= 3

type Action =
  | start_run(Machine, Flavor)
  | end_run(Machine, is_abandoned: Bool)
  | begin_washdown(Machine)
  | sign_washdown(Machine)
  | void_washdown(Machine, Pick)
  | edit_recipe(Flavor, has_pecan: Bool)
  | declare(Food, has_nuts: Bool)
  | raise_alert(Food, since: Pick?)  // `since` picks a run on f1, and is when that started.
  | withdraw_alert(Pick)
  | reject(Machine, Pick)
  | release_through(Machine, Pick)  // It counts back from the last entry.
  | set_clock_back
  | crash

data Entry {
  id: Text,
  is_run: Bool,
  has_nuts: Bool = false,
  is_over: Bool = false,
  is_void: Bool = false,  // A voided washdown, or an abandoned run.
  foods: List<Food> = [],
  started: Moment = Moment.epoch(),
  setbacks: Int = 0,        // How often the clock had been set back when it started.
  alerts: List<Text> = [],  // The standing alerts that cover it.
  is_rejected: Bool = false,
  is_released: Bool = false,
}

fn Entry.has_batch(self) -> Bool { @is_run and @is_over and not @is_void }

type Model {
  diaries: List<List<Entry>> = [[], []],         // by Machine
  has_pecan: List<Bool> = [false, true, false],  // by Flavor
  has_nuts: List<Bool> = [false, true, false],   // by Food
  alerts: List<Text> = [],
  withdrawn: List<Text> = [],
  setbacks: Int = 0,
}

fn Model.foods_of(self, flavor: Flavor) -> List<Food> {
  var foods: List<Food> = [:milk]
  if @has_pecan[Int(flavor)] { foods.insert(0, :pecan) }
  if flavor is :dough { foods.push(:cookie) }
  foods
}

fn is_busy(diary: [Entry]) -> Bool { diary.any(entry => not entry.is_over) }

// Returns the runs since the last washdown that counts which had nuts, or are covered by an alert.
fn traces(diary: [Entry]) -> List<Entry> {
  var found = List<Entry>()
  for entry in diary {
    if entry.has_nuts or not entry.alerts.is_empty() { found.push(entry) }
    if not entry.is_run and entry.is_over and not entry.is_void { found.clear() }
  }

  found
}

fn has_traces(diary: [Entry]) -> Bool { not traces(diary).is_empty() }

// Takes one action on both, and expects the server to accept it exactly when the model does.
fn Model.act(edit self, action: Action) {
  match action {
    :start_run(machine, flavor) => {
      (foods, setbacks) = (@foods_of(flavor), @setbacks)
      has_nuts = foods.any(food => @has_nuts[Int(food)])
      edit diary = @diaries[Int(machine)]

      // The run jumps ahead of any that were refused.
      waiting = plant.queue(machine.name)
      id = plant.plan(flavor.name, machine.name)
      expect plant.reorder([id] + waiting, machine.name).status() == 200
      may_start = not is_busy(diary) and (has_nuts or not has_traces(diary))
      reply = plant.try_start(id)
      expect reply.status() == if may_start { 200 } else { 409 }
      if not may_start { return }
      started = time.parse(reply.text_at("started.at")) else panic("`at` is a time")
      diary.push(Entry { id, is_run: true, has_nuts, foods, started, setbacks })
    }
    :end_run(machine, is_abandoned) => {
      edit run = @diaries[Int(machine)].last_where(entry => entry.is_run) else return
      reply = if is_abandoned {
        operator().post("/runs/{run.id}/abandon", why)
      } else {
        operator().post("/runs/{run.id}/finish", "")
      }

      expect reply.status() == if run.is_over { 409 } else { 200 }
      if not run.is_over { run.is_void = is_abandoned }
      run.is_over = true
    }
    :begin_washdown(machine) => {
      edit diary = @diaries[Int(machine)]
      reply = cleaner().post("/freezers/{machine.name}/washdowns", "")
      expect reply.status() == if is_busy(diary) { 409 } else { 201 }
      if not is_busy(diary) { diary.push(Entry { id: reply.text_at("id"), is_run: false }) }
    }
    :sign_washdown(machine) => {
      edit washdown = @diaries[Int(machine)].last_where(entry => not entry.is_run) else return
      reply = cleaner().post("/washdowns/{washdown.id}/sign", "")
      expect reply.status() == if washdown.is_over { 409 } else { 200 }
      washdown.is_over = true
    }
    :void_washdown(machine, pick) => {
      edit diary = @diaries[Int(machine)]
      ids = diary.filter(entry => not entry.is_run).map(entry => entry.id)
      if ids.is_empty() { return }
      edit washdown = diary.first_where(entry => entry.id == ids[pick % ids.size]) else return
      reply = cleaner().post("/washdowns/{washdown.id}/void", why)
      expect reply.status() == if washdown.is_void { 409 } else { 200 }
      washdown.is_over = true
      washdown.is_void = true
    }
    :edit_recipe(flavor, has_pecan) => {
      @has_pecan[Int(flavor)] = has_pecan
      plant.write_recipe(flavor.name, @foods_of(flavor).map(food => "{food.name}"))
    }
    :declare(food, has_nuts) => {
      plant.declare(food.name, has_nuts)
      @has_nuts[Int(food)] = has_nuts
    }
    :raise_alert(food, since) => {
      runs = @diaries[0].filter(entry => entry.is_run)
      @raise_alert(food, if since is some(pick) and pick < runs.size { runs[pick] } else { none })
    }
    :withdraw_alert(pick) => {
      if @alerts.is_empty() { return }
      id = @alerts[pick % @alerts.size]
      expect plant.try_withdraw(id).status() == if @withdrawn.has(id) { 409 } else { 200 }
      @withdrawn.push(id)
      for edit diary in @diaries {
        for edit entry in diary { entry.alerts.retain(other => other != id) }
      }
    }
    :reject(machine, pick) => {
      edit diary = @diaries[Int(machine)]
      if diary.is_empty() { return }
      edit entry = diary[pick % diary.size]
      expected = if not entry.has_batch() { 404 } else if entry.is_rejected { 409 } else { 200 }
      expect plant.try_reject(entry.id).status() == expected
      entry.is_rejected = entry.has_batch()
    }
    :release_through(machine, pick) => @release_through(machine, pick)
    :set_clock_back => {
      move_clock(-2h)
      @setbacks += 1
    }
    :crash => {
      kill()
      start([])
    }
  }
}

fn Model.raise_alert(edit self, food: Food, first: Entry?) {
  since = first.map(run => time.format(run.started))
  reply = plant.try_alert(food.name, since)
  is_in_future = first is some(run) and run.setbacks < @setbacks
  expect reply.status() == if is_in_future { 400 } else { 201 }
  if is_in_future { return }

  id = reply.text_at("id")
  var count = 0
  for edit diary in @diaries {
    for edit entry in diary {
      if entry.has_nuts or not entry.foods.has(food) { continue }
      if first is some(run) and entry.started < run.started { continue }
      entry.alerts.push(id)
      count += 1
    }
  }

  expect reply.int_at("run_count") == count
  @alerts.push(id)
  @has_nuts[Int(food)] = true
}

// A diary is too short to reach the limit of 200.
fn Model.release_through(edit self, machine: Machine, pick: Pick) {
  edit diary = @diaries[Int(machine)]
  if diary.is_empty() { return }
  last = diary.size - 1 - pick % diary.size
  reply = plant.try_release_through(diary[last].id)
  expect reply.status() == if diary[last].has_batch() { 200 } else { 404 }
  if not diary[last].has_batch() { return }

  var released = List<Text>()
  for at in 0..=last {
    is_exposed = not diary[at].has_nuts and has_traces(diary[..at])
    edit entry = diary[at]
    is_waiting = entry.has_batch() and not entry.is_released and not entry.is_rejected
    if not is_waiting or is_exposed or not entry.alerts.is_empty() { continue }
    entry.is_released = true
    released.push(entry.id)
  }

  expect plant.released_in(reply) == released and reply.json_at("more") == "false"
}

fn Model.check_recalls(self) {
  for alert in @alerts {
    var reached = List<Text>()
    for diary in @diaries {
      for at, entry in diary {
        follows = not entry.has_nuts and traces(diary[..at]).any(run => run.alerts.has(alert))
        if entry.has_batch() and (entry.alerts.has(alert) or follows) { reached.push(entry.id) }
      }
    }

    expect ids_at("/batches?alert={alert}") == reached.sorted().reversed()
  }
}

// Expects each freezer and run to be shown as the diaries have them, and tries to release each.
fn Model.check_records(self) {
  for machine in Machine.all {
    diary = @diaries[Int(machine)]
    freezer = viewer().get("/freezers/{machine.name}")
    expect freezer.json_at("needs_washdown") == "{has_traces(diary)}"
    for at, entry in diary {
      if not entry.is_run { continue }
      is_exposed = not entry.has_nuts and has_traces(diary[..at])
      run = viewer().get("/runs/{entry.id}")
      expect run.json_at("contains_nuts") == "{entry.has_nuts}"
      expect run.contains("exposed_to") == is_exposed
      if is_exposed {
        expect run.text_at("exposed_to") == traces(diary[..at]).last()?.id
      }

      expect plant.alerts_of("/runs/{entry.id}") == entry.alerts

      if entry.has_batch() {
        batch = viewer().get("/batches/{entry.id}")
        expect batch.json_at("contains_nuts") == "{entry.has_nuts}"
        expect batch.text_at("freezer") == machine.name
        expect batch.contains(`"released":`) == entry.is_released
      }

      released = plant.try_release(entry.id)
      if not entry.has_batch() {
        expect released.status() == 404
      } else if entry.is_rejected {
        expect is_refused(released, 409, "already_rejected")
      } else if entry.is_released {
        expect is_refused(released, 409, "already_released")
      } else if not entry.alerts.is_empty() {
        expect is_refused(released, 409, "undeclared_nuts")
      } else if is_exposed {
        expect is_refused(released, 409, "exposed_to_nuts")
      } else {
        expect released.status() == 200
      }
    }
  }
}

// Single actions seldom add up to a whole cycle, so a move can also be a whole run or washdown.
type Move =
  | single(Action)
  | whole_run(Machine, Flavor)
  | whole_washdown(Machine)
  | mistake(Machine)
  | bad_lot(Food, since: Pick?)

type Moves = List<Move> where it.size <= 20

fn actions_of(move: Move) -> List<Action> {
  match move {
    :single(action) => [action]
    :whole_run(machine, flavor) => [:start_run(machine, flavor), :end_run(machine, false)]
    :whole_washdown(machine) => [:begin_washdown(machine), :sign_washdown(machine)]
    :mistake(machine) => [:void_washdown(machine, 0)]
    :bad_lot(food, since) => [:raise_alert(food, since), :declare(food, false)]
  }
}

fn compare(moves: [Move]) {
  with_cookies(() => {
    var model = Model {}
    for action in moves.flat_map(actions_of) { model.act(action) }
    model.check_recalls()
    model.check_records()
  })
}

test "the server agrees with a diary of each freezer" (moves: Moves) {
  set_time_limit(5m)
  compare(moves)
}

// Random moves rarely void the very washdown that a run relied on, so this tries every order.
const few_moves: List<Move> = [
  :whole_run(:f1, :praline),
  :whole_run(:f1, :vanilla),
  :whole_washdown(:f1),
  :mistake(:f1),
]

test "the server agrees with the diary for any four moves after a nut run" {
  set_time_limit(5m)
  moves = [0, each(0..4), each(0..4), each(0..4), each(0..4)].map(at => few_moves[at])
  compare(moves)
}

// Nor do they often raise an alert on a freezer with a history, so this begins with one.
test "the server agrees with the diary for alerts on a freezer with any history" (
  history: History,
  moves: FewMoves,
) {
  set_time_limit(5m)
  compare([:whole_run(:f1, :dough)] + moves_of(history) + [:bad_lot(:cookie, none)] + moves)
}

test "the server agrees with the diary for releasing through a batch after any history" (
  history: History,
  pick: Pick,
  moves: FewMoves,
) {
  set_time_limit(5m)
  releases: List<Move> = [:single(:release_through(:f1, pick)), :single(:release_through(:f1, 0))]
  compare([:whole_run(:f1, :dough)] + moves_of(history) + releases + moves)
}

fn moves_of(history: History) -> List<Move> {
  history.map(past => match past {
    :run(flavor) => :whole_run(:f1, flavor)
    :run_elsewhere(flavor) => :whole_run(:f2, flavor)
    :washdown => :whole_washdown(:f1)
    :alert(food, since) => :bad_lot(food, since)
    :withdrawal(pick) => :single(:withdraw_alert(pick))
    :voiding(pick) => :single(:void_washdown(:f1, pick))
  })
}

type Past =
  | run(Flavor)
  | run_elsewhere(Flavor)
  | washdown
  | alert(Food, since: Pick?)
  | withdrawal(Pick)
  | voiding(Pick)

type History = List<Past> where it.size <= 12
type FewMoves = List<Move> where it.size <= 4
