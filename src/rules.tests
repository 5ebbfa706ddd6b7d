// These tests break each rule on purpose. The routes never do, so nothing else would notice if a
// rule were weakened or removed.

import server/saved_state
import ./records {
  Batch, Component, End, Freezer, Ingredient, NutRun, Outcome, Progress, Recipe, Release, Voiding,
}

const planner = 1
const operator = 2
const cleaner = 3
const lead = 4

fn by(name: Str) -> Stamp { Stamp { by: name, at: Moment.epoch(), step: 0 } }

// Returns whether the rules let Ann make this edit, if she has this role.
fn is_allowed(before: State, role: Int, make_edit: fn(edit State)) -> Bool {
  var after = copy before, tx = saved_state.fake_tx("ann", Moment.epoch(), role)
  make_edit(edit after)
  saved_state.run_rules(before, after, edit tx)
  tx.broken_rule is none
}

test "only a quality lead declares an ingredient, and none is removed" {
  var before = State {}
  before.ingredients.put("pecan", Ingredient { contains_nuts: true, edited: by("ann") })
  nut_free = Ingredient { contains_nuts: false, edited: by("ann") }
  expect is_allowed(before, lead, state => state.ingredients.put("pecan", nut_free))
  expect not is_allowed(before, planner, state => state.ingredients.put("pecan", nut_free))
  expect not is_allowed(before, lead, state => state.ingredients.remove("pecan"))
}

test "a recipe has only declared ingredients, and none is removed" {
  var before = State {}
  before.ingredients.put("milk", Ingredient { contains_nuts: false, edited: by("ann") })
  plain = Recipe { ingredients: ["milk"], edited: by("ann") }
  mystery = Recipe { ingredients: ["milk", "crunch"], edited: by("ann") }
  before.recipes.put("vanilla", plain)
  expect is_allowed(before, planner, state => state.recipes.put("other", plain))
  expect not is_allowed(before, planner, state => state.recipes.put("other", mystery))
  expect not is_allowed(before, planner, state => state.recipes.remove("vanilla"))
}

fn run(progress: Progress, freezer: Str = "f1") -> Run {
  Run { freezer, recipe: "vanilla", planned: by("pam"), progress }
}

// A plant with one freezer, f1, and one run, r1.
fn plant_with(progress: Progress) -> State {
  var state = State {}
  state.ingredients.put("milk", Ingredient { contains_nuts: false, edited: by("quinn") })
  state.recipes.put("vanilla", Recipe { ingredients: ["milk"], edited: by("pam") })
  state.freezers.put("f1", Freezer {})
  state.runs.put("r1", run(progress))
  state
}

test "no freezer is removed" {
  expect not is_allowed(plant_with(:queued), planner, state => state.freezers.remove("f1"))
}

test "a run's record is only added to" {
  (queued, canceled) = (plant_with(:queued), plant_with(:canceled(by("pam"))))
  expect is_allowed(queued, planner, state => state.runs.put("r1", run(:canceled(by("ann")))))
  expect not is_allowed(queued, planner, state => state.runs.put("r1", run(:queued, "f2")))
  expect not is_allowed(queued, planner, state => state.runs.remove("r1"))
  expect not is_allowed(canceled, planner, state => state.runs.put("r1", run(:queued)))
  expect not is_allowed(canceled, planner, state => state.runs.put("r1", run(:canceled(by("ann")))))
}

fn start_with(contains_nuts: Bool, name: Str = "ann") -> Start {
  Start { stamp: by(name), mix: [Component { name: "milk", contains_nuts }] }
}

fn may_become(before: State, progress: Progress) -> Bool {
  is_allowed(before, operator, state => state.runs.put("r1", run(progress)))
}

test "a run's start can't be forged, rewritten or undone" {
  expect not may_become(plant_with(:queued), :running(start_with(false, "otto")))

  (running, end) =
    (plant_with(:running(start_with(true))), End { stamp: by("ann"), outcome: :abandoned("jam") })
  expect may_become(running, :ended(start_with(true), end))
  expect not may_become(running, :ended(start_with(false), end))
  expect not may_become(running, :running(start_with(false)))
  expect not may_become(running, :queued)
}

test "a run records its ingredients as they stand when it starts" {
  expect may_become(plant_with(:queued), :running(start_with(false)))
  expect not may_become(plant_with(:queued), :running(start_with(true)))
}

test "a run only starts on an idle freezer" {
  var before = plant_with(:queued)
  before.freezers.put("f1", Freezer { activity: :running("r0") })
  expect not may_become(before, :running(start_with(false)))
}

test "a nut-free run only starts on a clean freezer" {
  var before = plant_with(:queued)
  before.freezers.put("f1", Freezer { last_nut_run: NutRun { id: "r0", ended_step: -1 } })
  expect not may_become(before, :running(start_with(false)))
}

test "a washdown only begins on an idle freezer" {
  var before = plant_with(:queued)
  begun = Washdown { freezer: "f1", began: by("ann") }
  expect is_allowed(before, cleaner, state => state.washdowns.put("w1", begun))
  before.freezers.put("f1", Freezer { activity: :running("r0") })
  expect not is_allowed(before, cleaner, state => state.washdowns.put("w1", begun))
}

test "a washdown's record is only added to, and a cleaner signs it" {
  var before = plant_with(:queued)
  begun = Washdown { freezer: "f1", began: by("cleo") }
  before.washdowns.put("w1", begun)
  (signed, forged) =
    (Washdown { ..begun, signed: by("ann") }, Washdown { ..begun, signed: by("cleo") })
  moved = Washdown { ..signed, freezer: "f2" }
  expect is_allowed(before, cleaner, state => state.washdowns.put("w1", signed))
  expect not is_allowed(before, operator, state => state.washdowns.put("w1", signed))
  expect not is_allowed(before, cleaner, state => state.washdowns.put("w1", forged))
  expect not is_allowed(before, cleaner, state => state.washdowns.put("w1", moved))
  expect not is_allowed(before, cleaner, state => state.washdowns.remove("w1"))
}

test "voiding a washdown keeps its signature, and can't be undone" {
  var before = plant_with(:queued)
  signed = Washdown { freezer: "f1", began: by("cleo"), signed: by("cleo") }
  voided = Washdown { ..signed, voided: Voiding { stamp: by("ann"), reason: "wrong freezer" } }
  erased = Washdown { ..voided, signed: none }
  before.washdowns.put("w1", signed)
  expect is_allowed(before, lead, state => state.washdowns.put("w1", voided))
  expect not is_allowed(before, lead, state => state.washdowns.put("w1", erased))
  before.washdowns.put("w1", voided)
  expect not is_allowed(before, cleaner, state => state.washdowns.put("w1", signed))
}

fn plant_after(outcome: Outcome) -> State {
  plant_with(:ended(start_with(false), End { stamp: by("otto"), outcome }))
}

test "only a finished run makes a batch" {
  for (before, has_batch) in [
    (plant_after(:finished), true),
    (plant_after(:abandoned("jam")), false),
    (plant_with(:running(start_with(false))), false),
  ] {
    expect is_allowed(before, operator, state => state.batches.put("r1", Batch {})) == has_batch
  }
}

fn released_by(name: Str) -> Batch { Batch { release: Release { stamp: by(name) } } }

test "only a quality lead releases a batch, in their own name and for good" {
  var before = plant_after(:finished)
  before.batches.put("r1", Batch {})
  for role in 0..=5 {
    expect is_allowed(before, role, state => state.batches.put("r1", released_by("ann")))
      == (role == lead)
  }

  expect not is_allowed(before, lead, state => state.batches.put("r1", released_by("quinn")))

  before.batches.put("r1", released_by("quinn"))
  expect not is_allowed(before, lead, state => state.batches.put("r1", released_by("ann")))
  expect not is_allowed(before, lead, state => state.batches.put("r1", Batch {}))
  expect not is_allowed(before, lead, state => state.batches.remove("r1"))
}

test "an exposed batch is only released with a reason" {
  start = Start { ..start_with(false), after_nuts: NutRun { id: "r0", ended_step: -1 } }
  var before = plant_with(:ended(start, End { stamp: by("otto"), outcome: :finished }))
  before.batches.put("r1", Batch {})
  tested = Batch { release: Release { stamp: by("ann"), reason: "The lab found no nuts." } }
  expect is_allowed(before, lead, state => state.batches.put("r1", tested))
  expect not is_allowed(before, lead, state => state.batches.put("r1", released_by("ann")))
}
