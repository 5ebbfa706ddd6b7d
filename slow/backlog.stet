// On a year of work, a lead sends a withdrawal and a release behind 300 of their own requests, and
// the staff file is then edited. Nothing may change later than five seconds after that edit.
//
// Run it as slow/year.stet is run.
import exec
import io
import json { Json }
import tasks
import web
import ./year { Page, Row, client, raise, token, work_for_a_year }

const backlog_size = 300

// The second lead has the token that a fifth role would.
const others: Text = "pam 1 {token(1)}\notto 2 {token(2)}\nrosa 4 {token(5)}\n"
const everyone: Text = "{others}quinn 4 {token(4)}\n"

const why: Str = `{"reason":"It was another lot."}`

data Alert is Json { status: Text }

// Returns the alert's status, and the newest batches that are released.
fn outcome(alert: Str) -> (Text, List<Text>) {
  released = client(5).get_json<Page>("/batches?status=released&limit=200").items
  (client(5).get_json<Alert>("/alerts/{alert}").status, released.map(row => row.id))
}

fn send_as_quinn(delay: Duration, path: Url, body: Str) {
  _ = tasks.sleep(delay)
  request = web.Request { method: "POST", body: :bytes("application/json", body), timeout: 60s }
  if client(4).send(path, request).status() is not 200 | 401 | 409 | 503 {
    panic("a request that waited got an unusual answer")
  }
}

fn try_edit(edited: Str, batches: [Text]) {
  alert = raise(client(4), "cookie").id
  (_, _, _, soon_after) = tasks.all(
    () => tasks.map_index(backlog_size, _ => {
      send_as_quinn(0s, "/batches/{batches[0]}/release-through", "")
    }),
    () => send_as_quinn(1.5s, "/alerts/{alert}/withdraw", why),
    () => send_as_quinn(2s, "/batches/{batches[batches.size - 1]}/release", ""),
    () => {
      _ = tasks.sleep(2.5s)
      io.save("staff.txt", edited)
      _ = tasks.sleep(5s)
      outcome(alert)
    },
  )

  if outcome(alert) != soon_after { panic("a request took effect too long after the edit") }
  io.save("staff.txt", everyone)
  _ = tasks.sleep(5s)
  if soon_after.0 == "standing" {
    _ = client(5).post_json<Row>("/alerts/{alert}/withdraw", why)
  }
}

fn main() {
  io.save("staff.txt", everyone)
  server = year.start()
  batches = work_for_a_year()
  for edited in [others, everyone + "newcomer 2\n"] { try_edit(edited, batches) }
  if exec.stop(server, :term, 10s) is not :exited(0) { panic("the server didn't stop cleanly") }
}
