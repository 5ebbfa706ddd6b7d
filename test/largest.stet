// Runs the built server at its limits: the longest names and reasons, the largest recipes, a full
// queue and full memory. Each check in `main` goes on from where the one before it left the plant.

import exec
import json
import ./harness { Page, cleaner, declare, lead, planner, post, put, queue_of, with_json }

const queue_size = 500
const recipe_size = 100

fn longest(name: Str) -> Text { name.pad_end(64, 'x') }

const freezer: Text = longest("freezer")
const longest_reason: Text = "𠀀".repeat(1_000)

fn because(reason: Str) -> Text { json.object().put("reason", reason).finish() }

fn ingredients_of(flavor: Str) -> List<Text> {
  List.filled_by(recipe_size, i => longest("{flavor}-{i}"))
}

fn recipe_of(flavor: Str) -> Text {
  json.object().put("ingredients", ingredients_of(flavor)).finish()
}

const last_in_vanilla: Text = ingredients_of("vanilla")[recipe_size - 1]

fn start() -> exec.Child {
  memory = exec.EnvVar { name: "STET_MEMORY", value: "128M" }
  harness.start(exec.Start { error: :inherit, settings: [memory] })
}

fn add_recipe(flavor: Str, contains_nuts: Bool) {
  for name in ingredients_of(flavor) { declare(name, contains_nuts) }
  put(lead(), "/recipes/{longest(flavor)}", recipe_of(flavor))
}

// Begins a washdown, signs it and returns its id.
fn wash() -> Text {
  washdown = post(cleaner(), "/freezers/{freezer}/washdowns")
  post(cleaner(), "/washdowns/{washdown}/sign")
}

// Makes a batch of praline, voids the washdown after it, and returns the batch's id.
fn leave_nuts_on_freezer() -> Text {
  praline = harness.plan(freezer, longest("praline"))
  harness.start_and_finish(praline)
  _ = post(lead(), "/washdowns/{wash()}/void", because(longest_reason))
  praline
}

// Fills the queue with vanilla, reverses it, and returns its order.
fn fill_queue() -> List<Text> {
  var order = List<Text>()
  for _ in 0..queue_size { order.insert(0, harness.plan(freezer, longest("vanilla"))) }
  put(planner(), "/freezers/{freezer}/queue", json.object().put("runs", order).finish())
  order
}

fn check_full_queue_takes_no_more() {
  one_more = json.object().put("recipe", longest("vanilla")).finish()
  if planner().send("/freezers/{freezer}/runs", with_json("POST", one_more)).status() != 409 {
    panic("a full queue took another run")
  }
}

fn check_largest_page_is_sent() {
  if planner().get_json<Page>("/freezers/{freezer}/runs?limit=200").items.is_empty() {
    panic("no runs are listed")
  }
}

fn check_queue_and_nuts_are_remembered(order: [Text]) {
  queue = queue_of(freezer)
  if queue.map(run => run.id) != order { panic("the queue isn't the full one that was saved") }
  if not queue.all(run => run.blocked_by[0].code == "needs_washdown") {
    panic("the nuts are forgotten")
  }
}

fn check_edit_blocks_queue() {
  declare(last_in_vanilla, contains_nuts: true)
  if queue_of(freezer).count(run => run.blocked_by[0].code == "nuts_changed") != queue_size {
    panic("a run that was planned nut-free isn't blocked")
  }

  declare(last_in_vanilla, contains_nuts: false)
}

// By now, one vanilla has left the queue for the alert to cover.
fn check_alert_blocks_queue() {
  body = json.object().put("ingredient", last_in_vanilla).put("reason", longest_reason).finish()
  alert = post(lead(), "/alerts", body)
  declare(last_in_vanilla, contains_nuts: false)
  codes: List<Text> = ["planned_before_alert", "needs_washdown"]
  blocked =
    queue_of(freezer).count(run => run.blocked_by.first_items(2).map(each => each.code) == codes)
  if blocked != queue_size - 1 { panic("an alert didn't block the queue") }
  _ = post(lead(), "/alerts/{alert}/withdraw", because(longest_reason))
}

fn check_rejection_takes_longest_reason(batch: Str) {
  _ = post(lead(), "/batches/{batch}/reject", because(longest_reason))
}

fn check_release_waits_for_staff_file(batch: Str) {
  harness.save_staff(has_bad_line: true)
  if lead().send("/batches/{batch}/release", with_json("POST", "\{}")).status() != 503 {
    panic("a broken staff file didn't stop a release")
  }

  harness.save_staff()
  _ = post(lead(), "/batches/{batch}/release")
}

// The first refusal isn't enough, since the server may then free a little.
fn fill_memory() {
  body = recipe_of("vanilla")
  var refusals_in_a_row = 0
  for i in 0..30_000 {
    status = planner().send("/recipes/filler-{i}", with_json("PUT", body)).status()
    match status {
      200 => refusals_in_a_row = 0
      507 => refusals_in_a_row += 1
      else => panic("a recipe was refused, and not for lack of room")
    }

    if refusals_in_a_row == 200 { return }
  }

  panic("memory never filled")
}

// One batch that relied on this washdown has been released.
fn check_voiding_works_when_memory_is_full(washdown: Str) {
  fill_memory()
  _ = post(lead(), "/washdowns/{washdown}/void", because("x".repeat(1_000)))
  if planner().get_json<Page>("/batches?exposed=true&status=released").items.size != 1 {
    panic("the exposed batch isn't listed for a recall")
  }
}

fn main() {
  harness.save_staff()
  var server = start()
  harness.add_freezer(freezer)
  add_recipe("praline", contains_nuts: true)
  add_recipe("vanilla", contains_nuts: false)
  praline = leave_nuts_on_freezer()
  order = fill_queue()
  check_full_queue_takes_no_more()
  check_largest_page_is_sent()

  harness.kill(server)
  server = start()
  check_queue_and_nuts_are_remembered(order)
  check_edit_blocks_queue()

  (washdown, vanilla) = (wash(), order[0])
  harness.start_and_finish(vanilla)
  check_alert_blocks_queue()
  check_rejection_takes_longest_reason(praline)
  check_release_waits_for_staff_file(vanilla)
  check_voiding_works_when_memory_is_full(washdown)
  harness.stop(server)
}
