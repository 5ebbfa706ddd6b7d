// Runs the built server on the year of work in workload.stet. After an alert that covers one run,
// and another that covers them all, each answer has to be right and come within two seconds. So
// does each request that releases through the last batch, both while the alerts hold them all and
// once they're withdrawn.
//
// It can take over a minute, so the gate leaves it out. Run `stet build`, and then from an empty
// folder:
//
//     export PROGRAM=$PROJECT/tmp/main PORT=8099 URL=http://127.0.0.1:8099
//     stet run $PROJECT/slow/year.stet

import json { Json }
import /test/harness { Blocker, Page, lead }
import ./workload { Alert, batch_count, promptly, queue_size, raise }

// An empty filter is ignored.
fn page(alert: Str, status: Str, exposed: Str, from: Str = "") -> Page {
  promptly(() => {
    lead().get_json<Page>(
      "/batches?limit=200&alert={alert}&status={status}&exposed={exposed}&from={from}"
    )
  })
}

fn needs_washdown(run: Str) -> Blocker { Blocker { code: "needs_washdown", run } }

fn check_reads(alert: Str, batches: [Text], blockers: [Blocker]) {
  queue = promptly(() => harness.queue_of("north"))
  if queue.count(run => run.blocked_by.first_items(blockers.size) == blockers) != queue_size {
    panic("a queued run isn't blocked as it should be")
  }

  // Every batch is waiting, and only the first isn't exposed, so finding that reads them all.
  for filter in [alert, ""] {
    for status in ["", "awaiting_release", "released", "rejected", "recalled"] {
      for exposed in ["", "true", "false"] {
        expected = if status != "" and status != "awaiting_release" {
          batches[..0]
        } else if exposed == "false" {
          batches.last_items(1)
        } else {
          batches.first_items(200)
        }

        if page(filter, status, exposed).items.map(row => row.id) != expected {
          panic("a page has the wrong batches")
        }
      }
    }
  }

  var recalled = List<Text>(), from: Text = ""
  loop {
    found = page(alert, "", "", from)
    for row in found.items { recalled.push(row.id) }
    from = found.next else break
  }

  if recalled != batches { panic("the recall list isn't every batch") }
}

data ShiftRelease is Json { released: List<Text>, more: Bool }

fn release_through(batch: Str) -> ShiftRelease {
  promptly(() => lead().post_json<ShiftRelease>("/batches/{batch}/release-through", "\{}"))
}

// Withdraws each alert in turn, and then releases every batch.
fn check_releases(alerts: [Alert], batches: [Text]) {
  nothing = ShiftRelease { released: [], more: false }
  for alert in alerts {
    if release_through(batches[0]) != nothing { panic("a held batch was released") }
    workload.withdraw(alert.id)
  }

  oldest_first = batches.reversed()
  for at in 0..batch_count by 200 {
    expected = ShiftRelease {
      released: copy oldest_first[at..at + 200],
      more: at + 200 < batch_count,
    }

    if release_through(batches[0]) != expected { panic("the wrong batches were released") }
  }

  if release_through(batches[0]) != nothing { panic("a batch was released twice") }
}

fn main() {
  harness.save_staff()
  var server = harness.start()
  batches = workload.work_for_a_year()

  cookie = raise("cookie")
  if cookie.run_count != 1 { panic("the alert on cookie doesn't cover just the dough") }
  check_reads(cookie.id, batches, [needs_washdown(batches[batch_count - 1])])

  milk = raise("milk")
  if milk.run_count != batch_count { panic("the alert on milk doesn't cover every run") }
  planned_before = Blocker { code: "planned_before_alert", alert: milk.id }
  check_reads(milk.id, batches, [Blocker { code: "nuts_changed" }, planned_before])

  // With milk declared nut-free again, only the saved alert can block the queue.
  harness.declare("milk", contains_nuts: false)
  harness.kill(server)
  server = harness.start()
  for alert in [cookie, milk] {
    check_reads(alert.id, batches, [planned_before, needs_washdown(batches[0])])
  }

  check_releases([milk, cookie], batches)
  harness.stop(server)
}
