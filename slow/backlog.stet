// On a year of work, the lead Quinn sends a withdrawal and a release behind 300 requests of their
// own, and the staff file is then edited. Nothing may change later than five seconds after that
// edit. Rosa, the other lead, does the looking, since Quinn may be dismissed by then.
//
// Run it as slow/year.stet is run.

import tasks
import web
import /test/harness { Page, client, save_staff }
import ./workload { Alert }

const backlog_size = 300

// Returns the alert's status, and the newest batches that are released.
fn outcome(alert: Str) -> (Text, List<Text>) {
  released = client(:rosa).get_json<Page>("/batches?status=released&limit=200").items
  (client(:rosa).get_json<Alert>("/alerts/{alert}").status, released.map(row => row.id))
}

fn send_as_quinn(delay: Duration, path: Url, body: Str) {
  _ = tasks.sleep(delay)
  request = web.Request { ..harness.with_json("POST", body), timeout: 60s }
  if client(:quinn).send(path, request).status() is not 200 | 401 | 409 | 503 {
    panic("a request that waited got an unusual answer")
  }
}

type Edit = dismiss_quinn | add_bad_line

fn try_edit(change: Edit, batches: [Text]) {
  alert = workload.raise("cookie").id
  (_, _, _, soon_after) = tasks.all(
    () => tasks.map_index(backlog_size, _ => {
      send_as_quinn(0s, "/batches/{batches[0]}/release-through", "")
    }),
    () => send_as_quinn(1.5s, "/alerts/{alert}/withdraw", workload.another_lot),
    () => send_as_quinn(2s, "/batches/{batches[batches.size - 1]}/release", ""),
    () => {
      _ = tasks.sleep(2.5s)
      match change {
        :dismiss_quinn => save_staff(dismissed: :quinn)
        :add_bad_line => save_staff(has_bad_line: true)
      }

      _ = tasks.sleep(5s)
      outcome(alert)
    },
  )

  if outcome(alert) != soon_after { panic("a request took effect too long after the edit") }
  save_staff()
  _ = tasks.sleep(5s)
  if soon_after.0 == "standing" { workload.withdraw(alert) }
}

fn main() {
  save_staff()
  server = harness.start()
  batches = workload.work_for_a_year()
  for change in Edit.all { try_edit(change, batches) }
  harness.stop(server)
}
