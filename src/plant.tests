// What the scenes share: the real server on a simulated machine, and the plant's staff.

import json { Json }
import server/scenarios { Reply, TestClient, as_user }
import ./main

pub const staff_file: Str = """
  pam 1 token-of-pam-for-tests
  otto 2 token-of-otto-for-tests
  olga 2 token-of-olga-for-tests
  cleo 3 token-of-cleo-for-tests
  carl 3 token-of-carl-for-tests
  quinn 4 token-of-quinn-for-tests
  quade 4 token-of-quade-for-tests
  vic 0 token-of-vic-for-tests

  """

pub fn with_server(scene: fn()) {
  scenarios.run(main.main, files: [("staff.txt", staff_file)], scene)
}

pub fn person(name: Str) -> TestClient {
  as_user(name).with_header("authorization", "Bearer token-of-{name}-for-tests")
}

pub fn planner() -> TestClient { person("pam") }
pub fn operator() -> TestClient { person("otto") }
pub fn cleaner() -> TestClient { person("cleo") }
pub fn lead() -> TestClient { person("quinn") }
pub fn viewer() -> TestClient { person("vic") }

pub fn is_refused(reply: Reply, status: Int, code: Str) -> Bool {
  reply.status() == status and reply.text_at("error") == code
}

pub fn ids_at(path: Str) -> List<Text> {
  listed = viewer().get(path)
  List.filled_by(listed.int_at("items.size"), i => listed.text_at("items.{i}.id"))
}

pub fn declare(name: Str, contains_nuts: Bool) {
  body = json.object().put("contains_nuts", contains_nuts).finish()
  expect lead().put("/ingredients/{name}", body).status() == 200
}

pub fn write_recipe(name: Str, ingredients: List<Text>) {
  body = json.object().put("ingredients", ingredients).finish()
  expect planner().put("/recipes/{name}", body).status() == 200
}

// Adds two recipes: vanilla, which is nut-free, and praline, which has pecans.
pub fn add_menu() {
  declare("milk", false)
  declare("pecan", true)
  write_recipe("vanilla", ["milk"])
  write_recipe("praline", ["milk", "pecan"])
}

pub fn add_freezer(name: Str) {
  expect planner().post("/freezers", json.object().put("name", name).finish()).status() == 201
}

// Starts the server with the menu, and two freezers named f1 and f2.
pub fn with_plant(scene: fn()) {
  with_server(() => {
    add_menu()
    add_freezer("f1")
    add_freezer("f2")
    scene()
  })
}

// The same, with a third recipe: dough, whose cookies are declared nut-free.
pub fn with_cookies(scene: fn()) {
  with_plant(() => {
    declare("cookie", false)
    write_recipe("dough", ["milk", "cookie"])
    scene()
  })
}

// Adds a run to the end of a freezer's queue, and returns its id.
pub fn plan(recipe: Str, freezer: Str = "f1") -> Text {
  added = planner().post("/freezers/{freezer}/runs", json.object().put("recipe", recipe).finish())
  expect added.status() == 201
  added.text_at("id")
}

pub fn reorder(runs: List<Text>, freezer: Str = "f1") -> Reply {
  planner().put("/freezers/{freezer}/queue", json.object().put("runs", runs).finish())
}

pub fn queue(freezer: Str = "f1") -> List<Text> {
  shown = viewer().get("/freezers/{freezer}")
  List.filled_by(shown.int_at("queue.size"), i => shown.text_at("queue.{i}.id"))
}

// One entry in a queued run's `blocked_by`.
pub data Blocker is Json {
  code: Text,
  message: Text,
  run: Text? = none,
  washdown: Text? = none,
  alert: Text? = none,
}

// Reads the `blocked_by` at this path in a reply.
pub fn blockers_in(reply: Reply, path: Str = "blocked_by") -> List<Blocker> {
  json.decode_strict<List<Blocker>>(reply.json_at(path)) catch _ {
    panic("it isn't a `blocked_by`")
  }
}

pub fn blockers_of(run: Str) -> List<Blocker> { blockers_in(viewer().get("/runs/{run}")) }

// Returns just their codes.
pub fn reasons(run: Str) -> List<Text> { blockers_of(run).map(blocker => blocker.code) }

pub const why: Str = `{"reason":"It was a mistake."}`

pub fn try_start(run: Str) -> Reply { operator().post("/runs/{run}/start", "") }

pub fn finish_run(run: Str) {
  expect operator().post("/runs/{run}/finish", "").status() == 200
}

// Plans a run on a freezer whose queue is empty, starts it and returns its id.
pub fn begin_run(recipe: Str, freezer: Str = "f1") -> Text {
  run = plan(recipe, freezer)
  expect try_start(run).status() == 200
  run
}

// The same, but it's finished too.
pub fn make(recipe: Str, freezer: Str = "f1") -> Text {
  run = begin_run(recipe, freezer)
  finish_run(run)
  run
}

pub fn begin_washdown(freezer: Str = "f1") -> Text {
  begun = cleaner().post("/freezers/{freezer}/washdowns", "")
  expect begun.status() == 201
  begun.text_at("id")
}

// Begins a washdown, signs it and returns its id.
pub fn wash(freezer: Str = "f1") -> Text {
  washdown = begin_washdown(freezer)
  expect cleaner().post("/washdowns/{washdown}/sign", "").status() == 200
  washdown
}

pub fn void_washdown(washdown: Str) {
  expect lead().post("/washdowns/{washdown}/void", why).status() == 200
}

pub fn try_release(batch: Str) -> Reply { lead().post("/batches/{batch}/release", "") }

pub fn try_release_anyway(batch: Str) -> Reply {
  lead().post("/batches/{batch}/release-anyway", why)
}

pub fn try_release_through(batch: Str) -> Reply {
  lead().post("/batches/{batch}/release-through", "")
}

// Returns the ids that a reply from release-through lists.
pub fn released_in(reply: Reply) -> List<Text> {
  expect reply.status() == 200
  List.filled_by(reply.int_at("released.size"), i => reply.text_at("released.{i}"))
}

pub fn try_reject(batch: Str) -> Reply { lead().post("/batches/{batch}/reject", why) }

pub fn try_alert(ingredient: Str, since: Str? = none) -> Reply {
  var body = json.object().put("ingredient", ingredient).put("reason", "The supplier called.")
  if since is some(time) { body = body.put("since", time) }
  lead().post("/alerts", body.finish())
}

// Raises an alert, and returns its id.
pub fn alert_on(ingredient: Str, since: Str? = none) -> Text {
  raised = try_alert(ingredient, since)
  expect raised.status() == 201
  raised.text_at("id")
}

// Returns the `alerts` of the run or the batch at this path.
pub fn alerts_of(path: Str) -> List<Text> {
  shown = viewer().get(path)
  if not shown.contains(`"alerts"`) { return [] }
  expect shown.int_at("alerts.size") > 0
  List.filled_by(shown.int_at("alerts.size"), i => shown.text_at("alerts.{i}"))
}

pub fn is_held_by_alert(batch: Str) -> Bool {
  is_refused(try_release(batch), 409, "undeclared_nuts")
    and is_refused(try_release_anyway(batch), 409, "undeclared_nuts")
}

pub fn needs_washdown(freezer: Str = "f1") -> Bool {
  viewer().get("/freezers/{freezer}").json_at("needs_washdown") == "true"
}

pub fn try_withdraw(alert: Str) -> Reply { lead().post("/alerts/{alert}/withdraw", why) }
