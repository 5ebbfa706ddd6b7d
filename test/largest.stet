// Runs the built server at its limits: the longest names, the largest recipes and a full queue of
// blocked runs. Then it kills the server, and checks that the freezer is still blocked, that an
// edit blocks the whole queue, that an alert does too, and that a broken staff file stops a
// release. Last, it fills the server's memory, and checks that a washdown can still be voided.
import exec
import io
import json { Json }
import settings
import web

const queue_size = 500
const recipe_size = 100

fn start() -> exec.Child {
  program = settings.program("PROGRAM") else panic("PROGRAM isn't set")
  options = exec.Start {
    output: :pipe,
    error: :inherit,
    settings: [exec.EnvVar { name: "STET_MEMORY", value: "128M" }],
    overrides: exec.any_environment(),
  }

  :started(server) = exec.start(program, options) else panic("the server didn't start")
  if Exec.stream(server, :output)?.next() is none { panic("the server didn't start") }
  server
}

fn token(role: Int) -> Text { "token-for-the-role-{role}" }

fn client(role: Int) -> web.Client {
  url = settings.url("URL") else panic("URL isn't set")
  web.Client { site: web.site(url), auth: web.bearer_from_secret(token(role), url) }
}

fn longest(name: Str) -> Text { name.pad_end(64, 'x') }

fn with_json(method: Literal, body: Str) -> web.Request {
  web.Request { method, body: :bytes("application/json", body) }
}

fn put(client: web.Client, path: Url, body: Str) {
  _ = client.request(path, with_json("PUT", body))
}

data Row is Json { id: Text }
data Blocker is Json { code: Text }
data Queued is Json { id: Text, blocked_by: List<Blocker> }
data Freezer is Json { queue: List<Queued> }
data Page is Json { items: List<json.RawJson> }

fn post(client: web.Client, path: Url) -> Text { client.post_json<Row>(path, "\{}").id }

fn add_recipe(lead: web.Client, name: Str, contains_nuts: Bool) {
  ingredients = List.filled_by(recipe_size, i => longest("{name}-{i}"))
  for each in ingredients {
    put(lead, "/ingredients/{each}", json.object().put("contains_nuts", contains_nuts).finish())
  }

  put(lead, "/recipes/{longest(name)}", json.object().put("ingredients", ingredients).finish())
}

fn plan(planner: web.Client, freezer: Str, recipe: Str) -> Text {
  planner.post_json<Row>(
    "/freezers/{freezer}/runs",
    json.object().put("recipe", longest(recipe)).finish(),
  ).id
}

// The first refusal isn't enough, since the server may then free a little.
fn fill_memory(planner: web.Client) {
  ingredients = List.filled_by(recipe_size, i => longest("vanilla-{i}"))
  body = json.object().put("ingredients", ingredients).finish()
  var refusals_in_a_row = 0
  for i in 0..30_000 {
    status = planner.send("/recipes/filler-{i}", with_json("PUT", body)).status()
    match status {
      200 => refusals_in_a_row = 0
      507 => refusals_in_a_row += 1
      else => panic("a recipe was refused, and not for lack of room")
    }

    if refusals_in_a_row == 200 { return }
  }

  panic("memory never filled")
}

fn main() {
  staff = [1, 2, 3, 4].map(role => "person-{role} {role} {token(role)}\n").join("")
  io.save("staff.txt", staff)
  var server = start()
  (planner, operator, cleaner, lead) = (client(1), client(2), client(3), client(4))
  freezer = longest("freezer")
  _ = planner.post_json<Freezer>("/freezers", json.object().put("name", freezer).finish())
  add_recipe(lead, "praline", true)
  add_recipe(lead, "vanilla", false)

  praline = plan(planner, freezer, "praline")
  _ = post(operator, "/runs/{praline}/start")
  _ = post(operator, "/runs/{praline}/finish")
  washdown = post(cleaner, "/freezers/{freezer}/washdowns")
  _ = post(cleaner, "/washdowns/{washdown}/sign")
  _ = lead.post_json<Row>(
    "/washdowns/{washdown}/void",
    json.object().put("reason", "𠀀".repeat(1_000)).finish(),
  )

  var order = List<Text>()
  for _ in 0..queue_size { order.insert(0, plan(planner, freezer, "vanilla")) }
  put(planner, "/freezers/{freezer}/queue", json.object().put("runs", order).finish())
  one_more = json.object().put("recipe", longest("vanilla")).finish()
  if planner.send("/freezers/{freezer}/runs", with_json("POST", one_more)).status() != 409 {
    panic("a full queue took another run")
  }

  if planner.get_json<Page>("/freezers/{freezer}/runs?limit=200").items.is_empty() {
    panic("no runs are listed")
  }

  _ = exec.stop(server, :kill, 0s)
  server = start()
  queue = planner.get_json<Freezer>("/freezers/{freezer}").queue
  if queue.map(run => run.id) != order { panic("the queue isn't the full one that was saved") }
  if not queue.all(run => run.blocked_by[0].code == "needs_washdown") {
    panic("the nuts are forgotten")
  }

  last_ingredient = longest("vanilla-{recipe_size - 1}")
  put(lead, "/ingredients/{last_ingredient}", `{"contains_nuts":true}`)
  changed = planner.get_json<Freezer>("/freezers/{freezer}").queue
  if changed.count(run => run.blocked_by[0].code == "nuts_changed") != queue_size {
    panic("a run that was planned nut-free isn't blocked")
  }

  put(lead, "/ingredients/{last_ingredient}", `{"contains_nuts":false}`)
  second = post(cleaner, "/freezers/{freezer}/washdowns")
  _ = post(cleaner, "/washdowns/{second}/sign")
  _ = post(operator, "/runs/{order[0]}/start")
  _ = post(operator, "/runs/{order[0]}/finish")

  longest_reason = json.object().put("reason", "𠀀".repeat(1_000)).finish()
  alert = lead.post_json<Row>(
    "/alerts",
    json.object().put("ingredient", last_ingredient).put("reason", "𠀀".repeat(1_000)).finish(),
  ).id

  put(lead, "/ingredients/{last_ingredient}", `{"contains_nuts":false}`)
  alerted = planner.get_json<Freezer>("/freezers/{freezer}").queue
  codes: List<Text> = ["planned_before_alert", "needs_washdown"]
  if alerted.count(run => run.blocked_by.first_items(2).map(each => each.code) == codes)
      != queue_size - 1 {
    panic("an alert didn't block the queue")
  }

  _ = lead.post_json<Row>("/alerts/{alert}/withdraw", longest_reason)
  _ = lead.post_json<Row>("/batches/{praline}/reject", longest_reason)

  io.save("staff.txt", staff + "newcomer 2\n")
  if lead.send("/batches/{order[0]}/release", with_json("POST", "\{}")).status() != 503 {
    panic("a broken staff file didn't stop a release")
  }

  io.save("staff.txt", staff)
  _ = post(lead, "/batches/{order[0]}/release")

  fill_memory(planner)
  _ = lead.post_json<Row>(
    "/washdowns/{second}/void",
    json.object().put("reason", "x".repeat(1_000)).finish(),
  )

  if planner.get_json<Page>("/batches?exposed=true&status=released").items.size != 1 {
    panic("the exposed batch isn't listed for a recall")
  }

  if exec.stop(server, :term, 10s) is not :exited(0) { panic("the server didn't stop cleanly") }
}
