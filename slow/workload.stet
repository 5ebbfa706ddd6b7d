// What the slow scripts share: about a year of the plant's work on one freezer, with no washdown.
// That's one dough, 19,999 vanillas and then a full queue.

import json { Json }
import /test/harness { lead, plan, post, put }

pub const batch_count = 20_000
pub const queue_size = 500

// Sets up the plant and runs it. Returns the ids of the batches, newest first.
pub fn work_for_a_year() -> List<Text> {
  for name in ["milk", "cookie"] { harness.declare(name, contains_nuts: false) }
  put(lead(), "/recipes/vanilla", `{"ingredients":["milk"]}`)
  put(lead(), "/recipes/dough", `{"ingredients":["milk","cookie"]}`)
  harness.add_freezer("north")

  var batches = List<Text>()
  for i in 0..batch_count {
    id = plan("north", if i == 0 { "dough" } else { "vanilla" })
    harness.start_and_finish(id)
    batches.push(id)
  }

  for _ in 0..queue_size { _ = plan("north", "vanilla") }
  batches.reversed()
}

pub fn promptly<T: Owned, E>(call: fn() -> T fails E) -> T fails E {
  began = Clock.monotonic()
  answer = call()
  if Clock.monotonic() - began >= 2s { panic("an answer took two seconds or more") }
  answer
}

pub data Alert is Json { id: Text, status: Text, run_count: Int }

pub fn raise(ingredient: Str) -> Alert {
  body = json.object().put("ingredient", ingredient).put("reason", "The supplier called.").finish()
  promptly(() => lead().post_json<Alert>("/alerts", body))
}

pub const another_lot: Str = `{"reason":"It was another lot."}`

pub fn withdraw(alert: Str) { _ = post(lead(), "/alerts/{alert}/withdraw", another_lot) }
