// What the scripts here and in slow/ share: the built server, its staff, and the parts of its
// replies that they read.

import exec
import io
import json { Json }
import settings
import web

// Roles 1 to 4 are planner, operator, cleaner and quality lead.
pub table Person | role: Int {
  pam            | 1
  otto           | 2
  cleo           | 3
  quinn          | 4
  rosa           | 4
}

fn Person.token(self) -> Text { "token-of-{@name}-for-scripts" }

// Saves a staff file that lists everyone, unless someone is dismissed.
pub fn save_staff(dismissed: Person? = none, has_bad_line: Bool = false) {
  staff = Person.all.filter(person => person != dismissed)
  lines = staff.map(person => "{person.name} {person.role} {person.token()}\n").join("")
  io.save("staff.txt", if has_bad_line { lines + "newcomer 2\n" } else { lines })
}

// Starts the server, and waits until it's ready.
pub fn start(options: exec.Start = exec.Start {}) -> exec.Child {
  program = settings.program("PROGRAM") else panic("PROGRAM isn't set")
  piped = exec.Start { ..options, output: :pipe, overrides: exec.any_environment() }
  :started(server) = exec.start(program, piped) else panic("the server didn't start")
  if Exec.stream(server, :output)?.next() is none { panic("the server didn't start") }
  server
}

pub fn kill(take server: exec.Child) { _ = exec.stop(server, :kill, 0s) }

pub fn stop(take server: exec.Child) {
  if exec.stop(server, :term, 10s) is not :exited(0) { panic("the server didn't stop cleanly") }
}

pub fn client(person: Person) -> web.Client {
  url = settings.url("URL") else panic("URL isn't set")
  web.Client { site: web.site(url), auth: web.bearer_from_secret(person.token(), url) }
}

pub fn planner() -> web.Client { client(:pam) }
pub fn operator() -> web.Client { client(:otto) }
pub fn cleaner() -> web.Client { client(:cleo) }
pub fn lead() -> web.Client { client(:quinn) }

pub data Row is Json { id: Text }
pub data Page is Json { items: List<Row>, next: Text? }
pub data Blocker is Json { code: Text, run: Text? = none, alert: Text? = none }
pub data QueuedRun is Json { id: Text, blocked_by: List<Blocker> }
data Freezer is Json { queue: List<QueuedRun> }

pub fn with_json(method: Literal, body: Str) -> web.Request {
  web.Request { method, body: :bytes("application/json", body) }
}

// These fail unless the server accepts the request.
pub fn put(sender: web.Client, path: Url, body: Str) {
  _ = sender.request(path, with_json("PUT", body))
}

// Returns the id in the reply.
pub fn post(sender: web.Client, path: Url, body: Str = "\{}") -> Text {
  sender.post_json<Row>(path, body).id
}

pub fn declare(ingredient: Str, contains_nuts: Bool) {
  put(
    lead(),
    "/ingredients/{ingredient}",
    json.object().put("contains_nuts", contains_nuts).finish(),
  )
}

pub fn add_freezer(name: Str) {
  _ = planner().post_json<Freezer>("/freezers", json.object().put("name", name).finish())
}

// Adds a run to the end of a queue, and returns its id.
pub fn plan(freezer: Str, recipe: Str) -> Text {
  post(planner(), "/freezers/{freezer}/runs", json.object().put("recipe", recipe).finish())
}

pub fn start_and_finish(run: Str) {
  _ = post(operator(), "/runs/{run}/start")
  _ = post(operator(), "/runs/{run}/finish")
}

pub fn queue_of(freezer: Str) -> List<QueuedRun> {
  planner().get_json<Freezer>("/freezers/{freezer}").queue
}
