// Runs the built server on about a year of the plant's work, with no washdown: one dough, 19,999
// vanillas and a full queue. After an alert that covers one run, and another that covers them all,
// each answer has to be right and come within two seconds. So does each request that releases
// through the last batch, both while the alerts hold them all and once they're withdrawn.
//
// It can take over a minute, so the gate leaves it out. Run `stet build`, and then from an empty
// folder:
//
//     export PROGRAM=$PROJECT/tmp/main PORT=8099 URL=http://127.0.0.1:8099
//     stet run $PROJECT/slow/year.stet
import exec
import io
import json { Json }
import settings
import web

const batch_count = 20_000
const queue_size = 500

pub fn start() -> exec.Child {
  program = settings.program("PROGRAM") else panic("PROGRAM isn't set")
  options = exec.Start { output: :pipe, overrides: exec.any_environment() }
  :started(server) = exec.start(program, options) else panic("the server didn't start")
  if Exec.stream(server, :output)?.next() is none { panic("the server didn't start") }
  server
}

pub fn token(role: Int) -> Text { "token-for-the-role-{role}" }

pub fn client(role: Int) -> web.Client {
  url = settings.url("URL") else panic("URL isn't set")
  web.Client { site: web.site(url), auth: web.bearer_from_secret(token(role), url) }
}

fn put(client: web.Client, path: Url, body: Str) {
  _ = client.request(path, web.Request { method: "PUT", body: :bytes("application/json", body) })
}

pub data Row is Json { id: Text }
pub data Alert is Json { id: Text, run_count: Int }
data Blocker is Json { code: Text, run: Text? = none, alert: Text? = none }
data Queued is Json { blocked_by: List<Blocker> }
data Freezer is Json { queue: List<Queued> }
pub data Page is Json { items: List<Row>, next: Text? }
data Progress is Json { released: List<Text>, more: Bool }

fn plan(planner: web.Client, recipe: Str) -> Text {
  planner.post_json<Row>("/freezers/north/runs", json.object().put("recipe", recipe).finish()).id
}

// Sets up the plant and runs it. Returns the ids of the batches, newest first.
pub fn work_for_a_year() -> List<Text> {
  (planner, operator, lead) = (client(1), client(2), client(4))
  for name in ["milk", "cookie"] { put(lead, "/ingredients/{name}", `{"contains_nuts":false}`) }
  put(lead, "/recipes/vanilla", `{"ingredients":["milk"]}`)
  put(lead, "/recipes/dough", `{"ingredients":["milk","cookie"]}`)
  _ = planner.post_json<Freezer>("/freezers", `{"name":"north"}`)

  var batches = List<Text>()
  for i in 0..batch_count {
    id = plan(planner, if i == 0 { "dough" } else { "vanilla" })
    _ = operator.post_json<Row>("/runs/{id}/start", "\{}")
    _ = operator.post_json<Row>("/runs/{id}/finish", "\{}")
    batches.push(id)
  }

  for _ in 0..queue_size { _ = plan(planner, "vanilla") }
  batches.reversed()
}

fn promptly<T: Owned, E>(call: fn() -> T fails E) -> T fails E {
  began = Clock.monotonic()
  answer = call()
  if Clock.monotonic() - began >= 2s { panic("an answer took two seconds or more") }
  answer
}

pub fn raise(lead: web.Client, ingredient: Str) -> Alert {
  body = json.object().put("ingredient", ingredient).put("reason", "The supplier called.").finish()
  promptly(() => lead.post_json<Alert>("/alerts", body))
}

// An empty filter is ignored.
fn page(lead: web.Client, alert: Str, status: Str, exposed: Str, from: Str = "") -> Page {
  promptly(() => {
    lead.get_json<Page>(
      "/batches?limit=200&alert={alert}&status={status}&exposed={exposed}&from={from}"
    )
  })
}

fn needs_washdown(run: Str) -> Blocker { Blocker { code: "needs_washdown", run } }

fn check_reads(lead: web.Client, alert: Str, batches: [Text], blockers: [Blocker]) {
  queue = promptly(() => lead.get_json<Freezer>("/freezers/north")).queue
  if queue.count(run => run.blocked_by.first_items(blockers.size) == blockers) != queue_size {
    panic("a queued run isn't blocked as it should be")
  }

  // Every batch is waiting, and only the first isn't exposed, so finding that reads them all.
  for filter in [alert, ""] {
    for status in ["", "awaiting_release", "released", "rejected", "recalled"] {
      for exposed in ["", "true", "false"] {
        expected = if status != "" and status != "awaiting_release" {
          batches[..0]
        } else if exposed == "false" {
          batches.last_items(1)
        } else {
          batches.first_items(200)
        }

        if page(lead, filter, status, exposed).items.map(row => row.id) != expected {
          panic("a page has the wrong batches")
        }
      }
    }
  }

  var recalled = List<Text>(), from: Text = ""
  loop {
    found = page(lead, alert, "", "", from)
    for row in found.items { recalled.push(row.id) }
    from = found.next else break
  }

  if recalled != batches { panic("the recall list isn't every batch") }
}

fn release_through(lead: web.Client, batch: Str) -> Progress {
  promptly(() => lead.post_json<Progress>("/batches/{batch}/release-through", "\{}"))
}

// Withdraws each alert in turn, and then releases every batch.
fn check_releases(lead: web.Client, alerts: [Alert], batches: [Text]) {
  nothing = Progress { released: [], more: false }
  for alert in alerts {
    if release_through(lead, batches[0]) != nothing { panic("a held batch was released") }
    _ = lead.post_json<Row>("/alerts/{alert.id}/withdraw", `{"reason":"It was another lot."}`)
  }

  oldest_first = batches.reversed()
  for at in 0..batch_count by 200 {
    expected = Progress { released: copy oldest_first[at..at + 200], more: at + 200 < batch_count }
    if release_through(lead, batches[0]) != expected { panic("the wrong batches were released") }
  }

  if release_through(lead, batches[0]) != nothing { panic("a batch was released twice") }
}

fn main() {
  io.save("staff.txt", [1, 2, 4].map(role => "person-{role} {role} {token(role)}\n").join(""))
  var server = start()
  (lead, batches) = (client(4), work_for_a_year())

  cookie = raise(lead, "cookie")
  if cookie.run_count != 1 { panic("the alert on cookie doesn't cover just the dough") }
  check_reads(lead, cookie.id, batches, [needs_washdown(batches[batch_count - 1])])

  milk = raise(lead, "milk")
  if milk.run_count != batch_count { panic("the alert on milk doesn't cover every run") }
  planned_before = Blocker { code: "planned_before_alert", alert: milk.id }
  check_reads(lead, milk.id, batches, [Blocker { code: "nuts_changed" }, planned_before])

  // With milk declared nut-free again, only the saved alert can block the queue.
  put(lead, "/ingredients/milk", `{"contains_nuts":false}`)
  _ = exec.stop(server, :kill, 0s)
  server = start()
  for alert in [cookie, milk] {
    check_reads(lead, alert.id, batches, [planned_before, needs_washdown(batches[0])])
  }

  check_releases(lead, [milk, cookie], batches)
  if exec.stop(server, :term, 10s) is not :exited(0) { panic("the server didn't stop cleanly") }
}
