// Scenes in which a recipe or an ingredient is edited, or an alert is raised, between planning a
// run and starting it.

import server/scenarios { kill, move_clock, start }
import ./plant {
  alert_on, declare, finish_run, is_refused, plan, planner, reasons, try_start, viewer,
  with_cookies, with_plant, write_recipe,
}

with scenarios

fn is_kept_to_plan(run: Str) -> Bool { is_refused(try_start(run), 409, "nuts_changed") }

test "a run that was planned with nuts can't start without them, until they're put back" {
  with_plant(() => {
    praline = plan("praline")
    write_recipe("praline", ["milk"])
    expect is_kept_to_plan(praline)
    expect plant.queue() == [praline] and reasons(praline) == ["nuts_changed"]

    kill()
    start([])
    expect is_kept_to_plan(praline)
    expect plant.queue() == [praline] and reasons(praline) == ["nuts_changed"]

    write_recipe("praline", ["milk", "pecan"])
    started = try_start(praline)
    expect started.status() == 200 and started.json_at("contains_nuts") == "true"
  })
}

test "a run that was planned nut-free can't start with nuts, unless it's planned again" {
  with_plant(() => {
    (praline, vanilla) = (plan("praline"), plan("vanilla"))
    expect try_start(praline).status() == 200
    finish_run(praline)
    write_recipe("vanilla", ["milk", "pecan"])
    expect is_kept_to_plan(vanilla) and reasons(vanilla) == ["nuts_changed"]

    expect planner().post("/runs/{vanilla}/cancel", "").status() == 200
    started = try_start(plan("vanilla"))
    expect started.status() == 200 and started.json_at("contains_nuts") == "true"
  })
}

test "declaring an ingredient nut-free blocks its queued runs, ahead of any other reason" {
  with_plant(() => {
    (first, second, third) = (plan("praline"), plan("praline"), plan("praline"))
    expect try_start(first).status() == 200
    finish_run(first)
    declare("pecan", false)
    expect reasons(second) == ["nuts_changed", "needs_washdown"]
    expect reasons(third) == ["nuts_changed", "needs_washdown", "not_next"]

    _ = plant.wash()
    expect is_kept_to_plan(second)
    expect viewer().get("/batches/{first}").json_at("contains_nuts") == "true"
  })
}

test "declaring that an ingredient has nuts blocks its queued runs, and doesn't reach back" {
  with_plant(() => {
    (first, second) = (plan("vanilla"), plan("vanilla"))
    expect try_start(first).status() == 200
    finish_run(first)
    declare("milk", true)
    expect is_kept_to_plan(second)
    expect viewer().get("/batches/{first}").json_at("contains_nuts") == "false"
    expect viewer().get("/freezers/f1").json_at("needs_washdown") == "false"
  })
}

test "swapping one nut for another blocks nothing, and the run records the new one" {
  with_plant(() => {
    declare("almond", true)
    praline = plan("praline")
    write_recipe("praline", ["milk", "almond"])
    started = try_start(praline)
    expect started.status() == 200
    expect started.json_at("ingredients")
      == `[{"name":"milk","contains_nuts":false},{"name":"almond","contains_nuts":true}]`
  })
}

test "the reason says which way the run changed and what to do, and names nothing else" {
  with_plant(() => {
    (praline, vanilla) = (plan("praline"), plan("vanilla", "f2"))
    write_recipe("praline", ["milk"])
    write_recipe("vanilla", ["pecan"])
    for (run, change) in [
      (praline, "was planned with nuts, and is now nut-free"),
      (vanilla, "was planned nut-free, and now contains nuts"),
    ] {
      (refused, message) =
        (try_start(run), "This run {change}. A planner should cancel it and plan it again.")
      expect refused.text_at("message") == message
      expect refused.json_at("blocked_by")
        == "[\{\"code\":\"nuts_changed\",\"message\":\"{message}\"}]"
    }
  })
}

// Returns whether the run's start is refused for this alert, and for nothing else.
fn is_blocked_by(run: Str, alert: Str) -> Bool {
  refused = try_start(run)
  is_refused(refused, 409, "planned_before_alert")
    and plant.blockers_in(refused) is [only]
    and only.alert == alert
}

test "a run that was planned before an alert stays blocked until it's planned again" {
  with_cookies(() => {
    (dough, vanilla, alert) = (plan("dough"), plan("vanilla"), alert_on("cookie"))
    expect viewer().get("/alerts/{alert}").int_at("run_count") == 0
    expect reasons(dough) == ["nuts_changed", "planned_before_alert"] and is_kept_to_plan(dough)
    expect reasons(vanilla) == ["not_next"]

    declare("cookie", false)
    expect is_blocked_by(dough, alert)
    kill()
    start([])
    expect is_blocked_by(dough, alert)
    expect try_start(dough).text_at("message")
      == "This run was planned nut-free before an alert said that cookie had nuts. A planner should cancel it and plan it again."

    expect planner().post("/runs/{dough}/cancel", "").status() == 200
    for run in [vanilla, plan("dough")] {
      expect try_start(run).status() == 200
      finish_run(run)
      expect plant.try_release(run).status() == 200
    }

    expect plant.ids_at("/batches?alert={alert}").is_empty()
  })
}

test "the oldest alert blocks a run whose recipe had its ingredient at the plan or at the alert" {
  with_cookies(() => {
    declare("biscuit", false)
    runs = [plan("dough"), plan("vanilla", "f2")]
    write_recipe("dough", ["milk", "biscuit"])
    write_recipe("vanilla", ["milk", "cookie"])
    alerts = [alert_on("cookie"), alert_on("cookie")]
    write_recipe("vanilla", ["milk"])
    for alert in alerts {
      for run in runs { expect is_blocked_by(run, alert) }
      expect plant.try_withdraw(alert).status() == 200
    }

    for run in runs { expect try_start(run).json_at("contains_nuts") == "false" }
  })
}

test "an alert doesn't block a run that was planned with nuts, or gained its ingredient later" {
  with_cookies(() => {
    write_recipe("praline", ["milk", "pecan", "cookie"])
    (praline, vanilla, _) = (plan("praline"), plan("vanilla", "f2"), alert_on("cookie"))
    expect try_start(praline).status() == 200

    declare("cookie", false)
    write_recipe("vanilla", ["milk", "cookie"])
    expect try_start(vanilla).status() == 200
  })
}

test "an alert blocks a run whatever its `since`, and whatever the clock did" {
  with_cookies(() => {
    dough = plan("dough")
    move_clock(each(-24h, 24h))
    now = viewer().get("/runs/{plan("vanilla", "f2")}").text_at("planned.at")
    alert = alert_on("cookie", since: now)
    declare("cookie", false)
    expect is_blocked_by(dough, alert)
  })
}

// A plain model of what alerts block. It keeps no recipe's past, and marks the runs as each alert
// is raised. Each run has a freezer to itself, so nothing but its plan can stop it.
type Food = cookie | biscuit | pecan
type Flavor = dough | swirl
type Pick = Int where 0 <= it <= 3

type Action =
  | plan(Flavor)
  | add_or_remove(Flavor, Food)
  | declare(Food, has_nuts: Bool)
  | raise_alert(Food, is_declared_back: Bool)
  | withdraw(Pick)
  | start_run(Pick)
  | crash

type Actions = List<Action> where it.size <= 20

data QueuedRun {
  id: Text,
  flavor: Flavor,
  planned_foods: List<Food>,
  planned_with_nuts: Bool,
  alerts: List<Text> = [],  // The standing alerts that block it, oldest first.
}

type Model {
  recipes: List<List<Food>> = [[:cookie], []],  // by Flavor, apart from the milk
  has_nuts: List<Bool> = [false, false, true],  // by Food
  runs: List<QueuedRun> = [],
  alerts: List<Text> = [],
  freezers: Int = 0,
}

fn Model.calls_for_nuts(self, flavor: Flavor) -> Bool {
  @recipes[Int(flavor)].any(food => @has_nuts[Int(food)])
}

fn Model.reasons(self, run: QueuedRun) -> List<Text> {
  var codes = List<Text>()
  if run.planned_with_nuts != @calls_for_nuts(run.flavor) { codes.push("nuts_changed") }
  if not run.alerts.is_empty() { codes.push("planned_before_alert") }
  codes
}

fn Model.act(edit self, action: Action) {
  match action {
    :plan(flavor) => {
      @freezers += 1
      plant.add_freezer("own-{@freezers}")
      @runs.push(QueuedRun {
        id: plan(flavor.name, "own-{@freezers}"),
        flavor,
        planned_foods: @recipes[Int(flavor)],
        planned_with_nuts: @calls_for_nuts(flavor),
      })
    }
    :add_or_remove(flavor, food) => {
      edit foods = @recipes[Int(flavor)]
      if foods.has(food) { foods.retain(other => other != food) } else { foods.push(food) }
      write_recipe(flavor.name, foods.map(each => "{each.name}") + ["milk"])
    }
    :declare(food, has_nuts) => {
      declare(food.name, has_nuts)
      @has_nuts[Int(food)] = has_nuts
    }
    :raise_alert(food, is_declared_back) => {
      id = alert_on(food.name)
      @alerts.push(id)
      for edit run in @runs {
        had_food = run.planned_foods.has(food) or @recipes[Int(run.flavor)].has(food)
        if had_food and not run.planned_with_nuts { run.alerts.push(id) }
      }

      if is_declared_back { declare(food.name, false) }
      @has_nuts[Int(food)] = not is_declared_back
    }
    :withdraw(at) => if at < @alerts.size {
      id = @alerts.remove(at)
      expect plant.try_withdraw(id).status() == 200
      for edit run in @runs { run.alerts.retain(other => other != id) }
    }
    :start_run(at) => if at < @runs.size {
      reply = try_start(@runs[at].id)
      if @reasons(@runs[at]).first() is some(code) {
        expect is_refused(reply, 409, code)
      } else {
        expect reply.status() == 200
        _ = @runs.remove(at)
      }
    }
    :crash => {
      kill()
      start([])
    }
  }
}

fn Model.check(self) {
  for run in @runs {
    blockers = plant.blockers_of(run.id)
    expect blockers.map(blocker => blocker.code) == @reasons(run)
    expect blockers.last()?.alert == run.alerts.first()
  }
}

test "whatever is edited, a run is blocked by just the alerts that marked it" (actions: Actions) {
  set_time_limit(5m)
  with_cookies(() => {
    declare("biscuit", false)
    write_recipe("swirl", ["milk"])
    var model = Model {}
    for flavor in Flavor.all { model.act(:plan(flavor)) }
    for action in actions {
      model.act(action)
      model.check()
    }
  })
}
