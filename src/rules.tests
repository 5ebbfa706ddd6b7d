// These tests break each rule on purpose. The routes never do, so nothing else would notice if a
// rule were weakened or removed. Each names the rule that has to refuse, since a bad change often
// breaks a second one, which would hide the loss of the first. After the helpers, they're in the
// order of `State.rules`.

import server/saved_state
import ./records {
  Activity, Alert, Batch, Component, CoveredRun, End, Freezer, Ingredient, NutRun, Outcome,
  Progress, Recipe, Rejection, Release, Voiding, Withdrawal,
}

const planner = 1
const operator = 2
const cleaner = 3
const lead = 4

fn by(name: Str) -> Stamp { Stamp { by: name, at: Moment.epoch(), step: 0 } }

// Returns the first rule that refuses this edit, if Ann makes it and has this role.
fn refusal(before: State, role: Int, make_edit: fn(edit State)) -> Text? {
  var after = copy before, tx = saved_state.fake_tx("ann", Moment.epoch(), role)
  make_edit(edit after)
  saved_state.run_rules(before, after, edit tx)
  tx.broken_rule.map(broken => "{broken.text()}")
}

// Returns the roles that may make this edit, and expects this rule to refuse the others.
fn roles_for(rule: Str, before: State, make_edit: fn(edit State)) -> List<Int> {
  var allowed = List<Int>()
  for role in 0..=5 {
    if refusal(before, role, make_edit) is some(broken) {
      expect broken == rule
    } else {
      allowed.push(role)
    }
  }

  allowed
}

fn run(progress: Progress, freezer: Str = "f1") -> Run {
  Run { freezer, recipe: "vanilla", planned: by("pam"), planned_with_nuts: false, progress }
}

// Saves a run, and keeps f1 and the batches in step with it, as a route would.
fn State.save_run(edit self, id: Str, run: Run) {
  var freezer = @freezer("f1")
  freezer.queue.retain(other => other != id)
  if run.progress is :queued { freezer.queue.push(id) }
  if freezer.activity == :running(id) { freezer.activity = :idle }
  if run.progress is :running(_) { freezer.activity = :running(id) }
  if run.progress is :ended(_, end) and end.outcome is :finished { @batches.put(id, Batch {}) }
  @freezers.put("f1", freezer)
  @runs.put(id, run)
}

// The same for a washdown.
fn State.save_washdown(edit self, id: Str, washdown: Washdown) {
  is_open = washdown.signed is none and washdown.voided is none
  @set_activity(if is_open { :washing(id) } else { :idle })
  @washdowns.put(id, washdown)
}

fn State.set_activity(edit self, activity: Activity, name: Str = "f1") {
  @freezers.put(name, Freezer { ..@freezer(name), activity })
}

// A plant with one freezer, f1, and one run, r1.
fn plant_with(progress: Progress) -> State {
  var state = State {}
  state.ingredients.put("milk", Ingredient { contains_nuts: false, edited: by("quinn") })
  state.recipes.put("vanilla", Recipe { ingredients: ["milk"], edited: by("pam") })
  state.freezers.put("f1", Freezer {})
  state.save_run("r1", run(progress))
  state
}

fn start_with(contains_nuts: Bool, name: Str = "ann") -> Start {
  Start { stamp: by(name), mix: [Component { name: "milk", contains_nuts }] }
}

// The same plant, but r1 is queued with this plan, and its milk is declared like this.
fn plant_planned(planned_with_nuts: Bool?, has_nuts_now: Bool) -> State {
  var state = plant_with(:queued)
  state.ingredients.put("milk", Ingredient { contains_nuts: has_nuts_now, edited: by("quinn") })
  state.save_run("r1", Run { ..run(:queued), planned_with_nuts })
  state
}

const any_plan: List<Bool?> = [false, true, none]

// r1, r2 and r3 wait on f1, r4 waits on f2, and r0 was canceled.
fn plant_with_queues() -> State {
  var state = plant_with(:queued)
  for id in ["r2", "r3"] { state.save_run(id, run(:queued)) }
  state.save_run("r0", run(:canceled(by("pam"))))
  state.freezers.put("f2", Freezer { queue: ["r4"] })
  state.runs.put("r4", run(:queued, "f2"))
  state
}

fn State.set_queue(edit self, name: Str, queue: List<Text>) {
  @freezers.put(name, Freezer { ..@freezer(name), queue })
}

// A plant in which r1 has made a batch, at steps before that of the change that's tried.
fn plant_with_batch() -> State {
  start = Start { ..start_with(false), stamp: Stamp { ..by("otto"), step: -2 } }
  plant_with(:ended(start, End { stamp: Stamp { ..by("otto"), step: -1 }, outcome: :finished }))
}

fn milk_alert(name: Str = "ann") -> Alert {
  covered = Frozen.of<List<CoveredRun>>([CoveredRun { id: "r1", freezer: "f1", started_step: -2 }])
  Alert { ingredient: "milk", reason: "The supplier called.", raised: by(name), covered }
}

// Saves an alert and declares its ingredient, as the route would.
fn State.raise(edit self, alert: Alert) {
  @alerts.put("a1", alert)
  @ingredients.put(alert.ingredient, Ingredient { contains_nuts: true, edited: by("ann") })
}

// Ingredients and recipes

test "only a quality lead declares an ingredient, and none is removed" {
  rule: Text = "only a quality lead declares an ingredient, in their own name, and none is removed"
  var before = State {}
  before.ingredients.put("pecan", Ingredient { contains_nuts: true, edited: by("ann") })
  nut_free = Ingredient { contains_nuts: false, edited: by("ann") }
  expect refusal(before, lead, state => state.ingredients.put("pecan", nut_free)) is none
  expect refusal(before, planner, state => state.ingredients.put("pecan", nut_free)) == rule
  forged = Ingredient { ..nut_free, edited: by("quinn") }
  expect refusal(before, lead, state => state.ingredients.put("pecan", forged)) == rule
  expect refusal(before, lead, state => state.ingredients.remove("pecan")) == rule
}

test "a recipe has only declared ingredients, and none is removed" {
  rule: Text = "a recipe has only declared ingredients, and none is removed"
  var before = State {}
  before.ingredients.put("milk", Ingredient { contains_nuts: false, edited: by("ann") })
  plain = Recipe { ingredients: ["milk"], edited: by("ann") }
  mystery = Recipe { ingredients: ["milk", "crunch"], edited: by("ann") }
  before.recipes.put("vanilla", plain)
  expect refusal(before, planner, state => state.recipes.put("other", plain)) is none
  expect refusal(before, planner, state => state.recipes.put("other", mystery)) == rule
  expect refusal(before, planner, state => state.recipes.remove("vanilla")) == rule
}

test "only a planner or a quality lead edits a recipe, in their own name" {
  rule: Text = "only a planner or a quality lead edits a recipe, in their own name"
  before = plant_with(:queued)
  edited = Recipe { ingredients: ["milk", "milk"], edited: by("ann") }
  for name in ["vanilla", "new"] {
    expect roles_for(rule, before, state => state.save_recipe(name, edited)) == [planner, lead]
  }

  forged = Recipe { ..edited, edited: by("pam") }
  expect refusal(before, planner, state => state.recipes.put("vanilla", forged)) == rule
}

test "an edit to a recipe keeps the version that it replaces, for good" {
  rule: Text = "an edit to a recipe keeps the version that it replaces, for good"
  var before = plant_with(:queued)
  edited = Recipe { ingredients: ["milk", "milk"], edited: by("ann") }
  expect refusal(before, planner, state => state.save_recipe("vanilla", edited)) is none
  expect refusal(before, planner, state => state.recipes.put("vanilla", edited)) == rule
  for step in [-1, 0] {
    expect refusal(before, planner, state => state.past_recipes.put(("vanilla", step), edited))
      == rule
  }

  before.save_recipe("vanilla", edited)
  expect refusal(before, planner, state => state.past_recipes.put(("vanilla", 0), edited)) == rule
  expect refusal(before, planner, state => state.past_recipes.remove(("vanilla", 0))) == rule
}

// Runs

test "a run's record is only added to" {
  rule: Text = "a run's record is only added to"
  (queued, canceled) = (plant_with(:queued), plant_with(:canceled(by("pam"))))
  expect refusal(queued, planner, state => state.save_run("r1", run(:canceled(by("ann"))))) is none
  expect refusal(queued, planner, state => state.save_run("r1", run(:queued, "f2"))) == rule
  expect refusal(queued, planner, state => state.runs.remove("r1")) == rule
  expect refusal(canceled, planner, state => state.save_run("r1", run(:queued))) == rule
  expect refusal(canceled, planner, state => state.save_run("r1", run(:canceled(by("ann")))))
    == rule
}

fn refusal_to_become(before: State, progress: Progress) -> Text? {
  refusal(before, operator, state => state.save_run("r1", run(progress)))
}

test "a run's start can't be forged, rewritten or undone" {
  rule: Text = "a run's record is only added to"
  expect refusal_to_become(plant_with(:queued), :running(start_with(false, "otto"))) == rule

  (running, end) =
    (plant_with(:running(start_with(true))), End { stamp: by("ann"), outcome: :abandoned("jam") })
  expect refusal_to_become(running, :ended(start_with(true), end)) is none
  expect refusal_to_become(running, :ended(start_with(false), end)) == rule
  expect refusal_to_become(running, :running(start_with(false))) == rule
  expect refusal_to_become(running, :queued) == rule
}

test "what a run was planned as can't be rewritten or forgotten" {
  rule: Text = "a run's record is only added to"
  replanned = Run { ..run(:queued), planned_with_nuts: any_plan[each(1..3)] }
  expect refusal(plant_planned(false, true), planner, state => state.save_run("r1", replanned))
    == rule
}

test "only a planner plans or cancels a run, and only an operator starts or ends one" {
  rule = "only a planner plans or cancels a run, and only an operator starts or ends one"
  (queued, running) = (plant_with(:queued), plant_with(:running(start_with(false))))
  planned = Run { ..run(:queued), planned: by("ann") }
  expect roles_for(rule, queued, state => state.save_run("r2", planned)) == [planner]
  expect roles_for(rule, queued, state => state.save_run("r1", run(:canceled(by("ann")))))
    == [planner]
  expect roles_for(rule, queued, state => state.save_run("r1", run(:running(start_with(false)))))
    == [operator]

  outcomes: List<Outcome> = [:finished, :abandoned("jam")]
  for outcome in outcomes {
    ended = run(:ended(start_with(false), End { stamp: by("ann"), outcome }))
    expect roles_for(rule, running, state => state.save_run("r1", ended)) == [operator]
  }
}

test "a run records whether it has nuts when it's planned" {
  rule: Text = "a run records whether it has nuts when it's planned"
  (planned_with_nuts, has_nuts_now) = (any_plan[each(0..3)], each(0..2) == 1)
  planned = Run { ..run(:queued), planned: by("ann"), planned_with_nuts }
  before = plant_planned(false, has_nuts_now)
  expect refusal(before, planner, state => state.save_run("r2", planned))
    == if planned_with_nuts == has_nuts_now { none } else { some(rule) }
}

// Starts

test "a run records its ingredients as they stand when it starts" {
  rule: Text = "a run records its ingredients as they stand when it starts"
  expect refusal_to_become(plant_with(:queued), :running(start_with(false))) is none
  expect refusal_to_become(plant_with(:queued), :running(start_with(true))) == rule
}

test "a run starts with nuts exactly if it was planned with nuts" {
  rule: Text = "a run starts with nuts exactly if it was planned with nuts"
  (planned_with_nuts, has_nuts_now) = (any_plan[each(0..3)], each(0..2) == 1)
  started = Run { ..run(:running(start_with(has_nuts_now))), planned_with_nuts }
  before = plant_planned(planned_with_nuts, has_nuts_now)
  expect refusal(before, operator, state => state.save_run("r1", started))
    == if planned_with_nuts == not has_nuts_now { some(rule) } else { none }
}

fn at_step(step: Int) -> Stamp { Stamp { ..by("pam"), step } }

// Tries to start r1, which was planned at step -4, with an alert on its milk from step -2. Only the
// last version of its recipe is known, as in data that an earlier release saved.
fn refusal_after_alert(planned_with_nuts: Bool?, edited_step: Int) -> Text? {
  var before = plant_with(:queued)
  queued = Run { ..run(:queued), planned: at_step(-4), planned_with_nuts }
  before.save_run("r1", queued)
  before.recipes.put("vanilla", Recipe { ingredients: ["milk"], edited: at_step(edited_step) })
  before.alerts.put("a1", Alert { ingredient: "milk", reason: "A call.", raised: at_step(-2) })
  started = Run { ..queued, progress: :running(start_with(false)) }
  refusal(before, operator, state => state.save_run("r1", started))
}

test "a run that a standing alert blocks never starts" {
  rule: Text = "a run that a standing alert blocks never starts"
  for edited_step in [-5, -3] { expect refusal_after_alert(false, edited_step) == rule }
}

test "an alert blocks nothing if older data doesn't say what was planned, or what a recipe had" {
  expect refusal_after_alert(none, edited_step: -5) is none
  expect refusal_after_alert(false, edited_step: -1) is none
}

test "a run only starts on an idle freezer" {
  rule: Text = "a run only starts on an idle freezer"
  var before = plant_with(:queued)
  before.freezers.put("f1", Freezer { activity: :running("r0") })
  expect refusal_to_become(before, :running(start_with(false))) == rule
}

test "a nut-free run only starts on a clean freezer" {
  rule: Text = "a nut-free run only starts on a clean freezer"
  var before = plant_with(:queued)
  before.freezers.put("f1", Freezer { last_nut_run: NutRun { id: "r0", ended_step: -1 } })
  expect refusal_to_become(before, :running(start_with(false))) == rule
}

test "a run that an alert covers keeps a nut-free one from starting" {
  rule: Text = "a nut-free run only starts on a clean freezer"
  var before = plant_with_batch()
  before.save_run("r2", run(:queued))
  started = run(:running(start_with(false)))
  expect refusal(before, operator, state => state.save_run("r2", started)) is none
  before.alerts.put("a1", milk_alert())
  expect refusal(before, operator, state => state.save_run("r2", started)) == rule
}

test "a run only starts from the front of its queue" {
  rule: Text = "a run only starts from the front of its queue"
  (before, started) = (plant_with_queues(), run(:running(start_with(false))))
  expect refusal(before, operator, state => state.save_run("r1", started)) is none
  expect refusal(before, operator, state => state.save_run("r2", started)) == rule
}

// Washdowns

test "a washdown only begins on an idle freezer" {
  rule: Text = "a washdown only begins on an idle freezer"
  var before = plant_with(:queued)
  begun = Washdown { freezer: "f1", began: by("ann") }
  expect refusal(before, cleaner, state => state.save_washdown("w1", begun)) is none
  before.freezers.put("f1", Freezer { activity: :running("r0") })
  expect refusal(before, cleaner, state => state.save_washdown("w1", begun)) == rule
}

test "a washdown's record is only added to, and a cleaner signs it" {
  rule: Text = "a washdown's record is only added to, and a cleaner signs it"
  var before = plant_with(:queued)
  begun = Washdown { freezer: "f1", began: by("cleo") }
  before.save_washdown("w1", begun)
  (signed, forged) =
    (Washdown { ..begun, signed: by("ann") }, Washdown { ..begun, signed: by("cleo") })
  moved = Washdown { ..signed, freezer: "f2" }
  expect refusal(before, cleaner, state => state.save_washdown("w1", signed)) is none
  expect refusal(before, operator, state => state.save_washdown("w1", signed)) == rule
  expect refusal(before, cleaner, state => state.save_washdown("w1", forged)) == rule
  expect refusal(before, cleaner, state => state.save_washdown("w1", moved)) == rule
  expect refusal(before, cleaner, state => state.washdowns.remove("w1")) == rule
}

test "voiding a washdown keeps its signature, and can't be undone" {
  rule: Text = "a washdown's record is only added to, and a cleaner signs it"
  var before = plant_with(:queued)
  signed = Washdown { freezer: "f1", began: by("cleo"), signed: by("cleo") }
  voided = Washdown { ..signed, voided: Voiding { stamp: by("ann"), reason: "wrong freezer" } }
  erased = Washdown { ..voided, signed: none }
  before.save_washdown("w1", signed)
  expect refusal(before, lead, state => state.save_washdown("w1", voided)) is none
  expect refusal(before, lead, state => state.save_washdown("w1", erased)) == rule
  before.save_washdown("w1", voided)
  expect refusal(before, cleaner, state => state.save_washdown("w1", signed)) == rule
}

test "only a cleaner begins a washdown, and only a cleaner or a quality lead voids one" {
  rule = "only a cleaner begins a washdown, and only a cleaner or a quality lead voids one"
  var before = plant_with(:queued)
  begun = Washdown { freezer: "f1", began: by("ann") }
  expect roles_for(rule, before, state => state.save_washdown("w1", begun)) == [cleaner]

  for washdown in [begun, Washdown { ..begun, signed: by("cleo") }] {
    before.save_washdown("w1", washdown)
    voided = Washdown { ..washdown, voided: Voiding { stamp: by("ann"), reason: "wrong freezer" } }
    expect roles_for(rule, before, state => state.save_washdown("w1", voided)) == [cleaner, lead]
  }
}

// Batches

fn plant_after(outcome: Outcome) -> State {
  plant_with(:ended(start_with(false), End { stamp: by("otto"), outcome }))
}

test "only a finished run makes a batch" {
  rule: Text = "only a finished run makes a batch"
  var finished = plant_after(:finished)
  finished.batches.remove("r1")
  expect refusal(finished, operator, state => state.batches.put("r1", Batch {})) is none
  for before in [plant_after(:abandoned("jam")), plant_with(:running(start_with(false)))] {
    expect refusal(before, operator, state => state.batches.put("r1", Batch {})) == rule
  }
}

test "every finished run makes a batch" {
  rule: Text = "every finished run makes a batch"
  broken = refusal(plant_with(:running(start_with(false))), operator, state => {
    state.save_run("r1", run(:ended(start_with(false), End {
      stamp: by("ann"),
      outcome: :finished,
    })))

    state.batches.remove("r1")
  })

  expect broken == rule
}

fn released_by(name: Str) -> Batch { Batch { release: Release { stamp: by(name) } } }

test "only a quality lead releases a batch, in their own name and for good" {
  rule: Text = "only a quality lead releases a batch, in their own name and for good"
  var before = plant_after(:finished)
  before.batches.put("r1", Batch {})
  for role in 0..=5 {
    expect refusal(before, role, state => state.batches.put("r1", released_by("ann")))
      == if role == lead { none } else { some(rule) }
  }

  expect refusal(before, lead, state => state.batches.put("r1", released_by("quinn"))) == rule

  before.batches.put("r1", released_by("quinn"))
  expect refusal(before, lead, state => state.batches.put("r1", released_by("ann"))) == rule
  expect refusal(before, lead, state => state.batches.put("r1", Batch {})) == rule
  expect refusal(before, lead, state => state.batches.remove("r1")) == rule
}

test "an exposed batch is only released with a reason" {
  rule: Text = "an exposed batch is only released with a reason"
  start = Start { ..start_with(false), after_nuts: NutRun { id: "r0", ended_step: -1 } }
  var before = plant_with(:ended(start, End { stamp: by("otto"), outcome: :finished }))
  before.batches.put("r1", Batch {})
  tested = Batch { release: Release { stamp: by("ann"), reason: "The lab found no nuts." } }
  expect refusal(before, lead, state => state.batches.put("r1", tested)) is none
  expect refusal(before, lead, state => state.batches.put("r1", released_by("ann"))) == rule
}

test "a batch is never released while a standing alert covers it" {
  rule: Text = "a batch is never released while a standing alert covers it"
  var before = plant_with_batch()
  tested = Batch { release: Release { stamp: by("ann"), reason: "The lab found no nuts." } }
  expect refusal(before, lead, state => state.batches.put("r1", released_by("ann"))) is none
  before.raise(milk_alert())
  expect refusal(before, lead, state => state.batches.put("r1", Batch {}.rejected_by("ann")))
    is none
  for released in [released_by("ann"), tested] {
    expect refusal(before, lead, state => state.batches.put("r1", released)) == rule
  }
}

fn Batch.rejected_by(self, name: Str) -> Batch {
  Batch { ..self, rejection: Rejection { stamp: by(name), reason: "It melted." } }
}

test "only a quality lead rejects a batch, in their own name and for good" {
  rule: Text = "only a quality lead rejects a batch, in their own name and for good"
  var before = plant_after(:finished)
  for batch in [Batch {}, released_by("quinn")] {
    (rejected, forged) = (batch.rejected_by("ann"), batch.rejected_by("quinn"))
    before.batches.put("r1", batch)
    expect roles_for(rule, before, state => state.batches.put("r1", rejected)) == [lead]
    expect refusal(before, lead, state => state.batches.put("r1", forged)) == rule

    before.batches.put("r1", forged)
    expect refusal(before, lead, state => state.batches.put("r1", rejected)) == rule
    expect refusal(before, lead, state => state.batches.put("r1", batch)) == rule
  }
}

test "a rejected batch is never released" {
  rule: Text = "a rejected batch is never released"
  var before = plant_after(:finished)
  both = released_by("ann").rejected_by("ann")
  for batch in [Batch {}, Batch {}.rejected_by("ann")] {
    before.batches.put("r1", batch)
    expect refusal(before, lead, state => state.batches.put("r1", both)) == rule
  }
}

// Alerts

const alert_rule: Text = "only a quality lead raises or withdraws an alert, in their own name, and its record is only added to"

test "only a quality lead raises an alert, and nobody rewrites or removes one" {
  var before = plant_with_batch()
  before.ingredients.put("milk", Ingredient { contains_nuts: true, edited: by("quinn") })
  expect roles_for(alert_rule, before, state => state.alerts.put("a1", milk_alert())) == [lead]
  expect refusal(before, lead, state => state.raise(milk_alert("quinn"))) == alert_rule

  before.raise(milk_alert())
  emptied = Alert { ..milk_alert(), covered: Frozen.of([]) }
  expect refusal(before, lead, state => state.alerts.put("a1", emptied)) == alert_rule
  expect refusal(before, lead, state => state.alerts.remove("a1")) == alert_rule
}

fn Alert.withdrawn_by(self, name: Str) -> Alert {
  Alert { ..self, withdrawal: Withdrawal { stamp: by(name), reason: "It was another lot." } }
}

test "only a quality lead withdraws an alert, which keeps its record and can't be undone" {
  var before = plant_with_batch()
  (withdrawn, forged) = (milk_alert().withdrawn_by("ann"), milk_alert().withdrawn_by("quinn"))
  expect refusal(before, lead, state => state.raise(withdrawn)) == alert_rule

  before.raise(milk_alert())
  expect roles_for(alert_rule, before, state => state.alerts.put("a1", withdrawn)) == [lead]
  for wrong in [forged, Alert { ..withdrawn, reason: "Never mind." }] {
    expect refusal(before, lead, state => state.alerts.put("a1", wrong)) == alert_rule
  }

  before.raise(forged)
  for wrong in [milk_alert(), withdrawn] {
    expect refusal(before, lead, state => state.alerts.put("a1", wrong)) == alert_rule
  }
}

test "a new alert records the runs that it covers, and declares that its ingredient has nuts" {
  rule: Text =
    "a new alert records the runs that it covers, and declares that its ingredient has nuts"
  before = plant_with_batch()
  expect refusal(before, lead, state => state.raise(milk_alert())) is none
  expect refusal(before, lead, state => state.alerts.put("a1", milk_alert())) == rule
  for wrong in [
    Alert { ..milk_alert(), covered: Frozen.of([]) },
    Alert { ..milk_alert(), ingredient: "egg" },
  ] {
    expect refusal(before, lead, state => state.raise(wrong)) == rule
  }
}

// Freezers

test "no freezer is removed" {
  rule: Text = "no freezer is removed"
  expect refusal(plant_with(:queued), planner, state => state.freezers.remove("f1")) == rule
}

test "only a planner adds a freezer" {
  rule = "only a planner adds a freezer"
  expect roles_for(rule, State {}, state => state.freezers.put("f1", Freezer {})) == [planner]
}

test "a reshuffle can't lose, repeat, move or make up a run" {
  rule: Text = "a queue has each of its freezer's waiting runs once, and nothing else"
  before = plant_with_queues()
  expect refusal(before, planner, state => state.set_queue("f1", ["r3", "r1", "r2"])) is none

  queues: List<List<Text>> = [
    [],
    ["r1", "r2"],
    ["r1", "r2", "r2"],
    ["r1", "r2", "r3", "r1"],
    ["r1", "r2", "r3", "r0"],
    ["r1", "r2", "r3", "r4"],
    ["r1", "r2", "r3", "r9"],
  ]
  for queue in queues {
    expect refusal(before, planner, state => state.set_queue("f1", queue)) == rule
  }

  expect refusal(before, planner, state => state.freezers.put("f3", Freezer { queue: ["r1"] }))
    == rule
}

test "a run joins its queue when it's planned, and leaves it when it's canceled or started" {
  rule: Text = "a queue has each of its freezer's waiting runs once, and nothing else"
  before = plant_with_queues()
  for freezer in ["f1", "f9"] {
    planned = Run { ..run(:queued, freezer), planned: by("ann") }
    expect refusal(before, planner, state => state.runs.put("r5", planned)) == rule
  }

  expect refusal(before, planner, state => state.runs.put("r1", run(:canceled(by("ann"))))) == rule
  expect refusal(before, operator, state => state.runs.put("r1", run(:running(start_with(false)))))
    == rule
}

test "only a planner changes the order of a queue" {
  rule: Text = "only a planner changes the order of a queue"
  before = plant_with_queues()
  expect roles_for(rule, before, state => state.set_queue("f1", ["r2", "r1", "r3"])) == [planner]

  broken = refusal(before, operator, state => {
    state.save_run("r1", run(:running(start_with(false))))
    state.set_queue("f1", ["r3", "r2"])
  })

  expect broken == rule
}

const busy_rule: Text = "a freezer is busy with just the run or washdown that's in progress there"

test "a freezer can't be freed from its work, or given work that isn't its own" {
  var (running, washing) = (plant_with(:running(start_with(false))), plant_with(:queued))
  washing.save_washdown("w1", Washdown { freezer: "f1", began: by("cleo") })
  activities: List<Activity> = [
    :idle,
    :running("r1"),
    :washing("w1"),
    :running("r9"),
    :washing("w9"),
  ]
  for before in [plant_with(:queued), running, washing] {
    for activity in activities {
      expect refusal(before, planner, state => state.set_activity(activity))
        == if activity == before.freezer("f1").activity { none } else { some(busy_rule) }
      expect refusal(before, planner, state => state.freezers.put("f2", Freezer { activity }))
        == if activity is :idle { none } else { some(busy_rule) }
    }
  }
}

test "a run takes its freezer when it starts, and frees it when it ends" {
  started = refusal(plant_with(:queued), operator, state => {
    state.save_run("r1", run(:running(start_with(false))))
    state.set_activity(:idle)
  })

  expect started == busy_rule

  ended = run(:ended(start_with(false), End { stamp: by("ann"), outcome: :abandoned("jam") }))
  running = plant_with(:running(start_with(false)))
  expect refusal(running, operator, state => state.runs.put("r1", ended)) == busy_rule
}

test "a washdown takes its freezer when it's begun, and frees it when it's signed or voided" {
  var before = plant_with(:queued)
  begun = Washdown { freezer: "f1", began: by("ann") }
  expect refusal(before, cleaner, state => state.washdowns.put("w1", begun)) == busy_rule

  before.save_washdown("w1", begun)
  voided = Voiding { stamp: by("ann"), reason: "no hot water" }
  for over in [Washdown { ..begun, signed: by("ann") }, Washdown { ..begun, voided }] {
    expect refusal(before, cleaner, state => state.washdowns.put("w1", over)) == busy_rule
  }
}
