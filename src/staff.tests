// Scenes in which the staff file is edited, broken and mended as the server runs. No other
// scenes edit it.

import codec
import sha256
import tasks
import server/scenarios { Reply, becomes_true, remove_file, set_disk_fault, wait, write_file }
import ./plant { is_refused, lead, make, person, try_release, viewer, why, with_plant }

with scenarios

// What an edit does to Quinn, and what else it does to the file. Quade is a lead throughout.
type Quinn = lead | demoted | dismissed | replaced_by_rosa

type Damage =
  | intact
  | bad_first_line
  | bad_last_line
  | cut_short
  | comments_only
  | emptied
  | deleted

table line_for(quinn: Quinn) -> Str {
  :lead             => "quinn 4 token-of-quinn-for-tests\n"
  :demoted          => "quinn 0 token-of-quinn-for-tests\n"
  :dismissed        => ""
  :replaced_by_rosa => "rosa 4 token-of-rosa-for-tests\n"
}

// Saves the plant's usual staff file, with these differences.
fn save_staff(quinn: Quinn = :lead, damage: Damage = :intact) {
  staff = plant.staff_file.replace(line_for(:lead), line_for(quinn))
  match damage {
    :intact => write_file("staff.txt", staff)
    :bad_first_line => write_file("staff.txt", "newcomer 2\n" + staff)
    :bad_last_line => write_file("staff.txt", staff + "newcomer 2\n")
    :cut_short => write_file("staff.txt", staff + "newcomer 2 token")
    :comments_only => write_file("staff.txt", "# Nobody works here.\n")
    :emptied => write_file("staff.txt", "")
    :deleted => remove_file("staff.txt")
  }
}

fn restore_staff() { save_staff(quinn: :lead, damage: :intact) }

test "edits to the staff file take effect without a restart" {
  plant.with_server(() => {
    save_staff(quinn: :replaced_by_rosa)
    expect becomes_true(5s, () => lead().get("/ingredients").status() == 401)
    expect person("rosa").put("/ingredients/milk", `{"contains_nuts":false}`).status() == 200
  })
}

test "someone with two lines has one role for each token, and a line can have a token's hash" {
  with_plant(() => {
    token = "second-token-of-otto-for-tests"
    write_file("staff.txt", plant.staff_file + "otto 4 sha256:{codec.hex(sha256.sha256(token))}\n")
    wait(5s)
    as_lead = scenarios.as_user("otto-as-lead").with_header("authorization", "Bearer {token}")
    batch = make("vanilla")
    expect is_refused(plant.operator().post("/batches/{batch}/release", ""), 403, "not_allowed")
    released = as_lead.post("/batches/{batch}/release", "")
    expect released.status() == 200 and released.text_at("released.by") == "otto"
    expect as_lead.post("/runs/{plant.plan("vanilla")}/start", "").status() == 403
  })
}

test "signing in goes by the last good list until a bad line is mended" {
  plant.with_server(() => {
    save_staff(quinn: :replaced_by_rosa, damage: :bad_last_line)
    wait(1m)
    expect lead().get("/ingredients").status() == 200
    expect person("rosa").get("/ingredients").status() == 401

    save_staff(quinn: :replaced_by_rosa)
    expect becomes_true(5s, () => lead().get("/ingredients").status() == 401)
  })
}

test "a batch still shows who released it after they've left, and another lead can't replace them" {
  with_plant(() => {
    batch = make("vanilla")
    expect try_release(batch).status() == 200
    save_staff(quinn: :replaced_by_rosa)
    expect becomes_true(5s, () => person("rosa").get("/batches").status() == 200)
    expect try_release(batch).status() == 401

    expect is_refused(person("rosa").post("/batches/{batch}/release", ""), 409, "already_released")
    expect viewer().get("/batches/{batch}").text_at("released.by") == "quinn"
  })
}

test "an edit that dismisses a lead and has a bad line stops all releases until it's mended" {
  with_plant(() => {
    batch = make("vanilla")
    save_staff(quinn: :dismissed, damage: :bad_last_line)
    wait(5s)
    for name in ["quinn", "quade"] {
      refused = person(name).post("/batches/{batch}/release", "")
      expect is_refused(refused, 503, "staff_file_broken")
    }

    expect viewer().get("/batches/{batch}").text_at("status") == "awaiting_release"

    save_staff(quinn: :dismissed)
    wait(5s)
    expect try_release(batch).status() == 401
    expect person("quade").post("/batches/{batch}/release", "").text_at("released.by") == "quade"
  })
}

test "while the staff file is missing, the plant keeps running and releases wait" {
  with_plant(() => {
    (praline, washdown, vanilla) = (make("praline"), plant.wash(), make("vanilla"))
    save_staff(damage: :deleted)
    wait(5s)
    plant.void_washdown(washdown)
    expect viewer().get("/batches/{vanilla}").text_at("exposed_to") == praline
    refused = lead().post("/batches/{vanilla}/release-anyway", why)
    expect is_refused(refused, 503, "staff_file_broken")
    _ = plant.begin_run("praline")

    restore_staff()
    wait(5s)
    expect lead().post("/batches/{vanilla}/release-anyway", why).status() == 200
  })
}

test "while the staff file is missing, a lead can still raise an alert and reject a batch" {
  with_plant(() => {
    batch = make("vanilla")
    save_staff(damage: :deleted)
    wait(5s)
    alert = plant.alert_on("milk")
    expect plant.try_reject(batch).status() == 200
    expect is_refused(plant.try_withdraw(alert), 503, "staff_file_broken")
  })
}

test "a bad line in the staff file stops a withdrawal, but not an alert or a rejection" {
  with_plant(() => {
    (batch, alert) = (make("vanilla"), plant.alert_on("pecan"))
    save_staff(damage: :bad_last_line)
    for id in [alert, "no-such-alert"] {
      refused = plant.try_withdraw(id)
      expect is_refused(refused, 503, "staff_file_broken")
      expect refused.text_at("message")
        == "The staff file needs mending, and no alert can be withdrawn until then."
    }

    expect viewer().get("/alerts/{alert}").text_at("status") == "standing"
    expect is_refused(plant.planner().post("/alerts/{alert}/withdraw", why), 403, "not_allowed")
    expect plant.try_alert("pecan").status() == 201
    expect plant.try_reject(batch).status() == 200

    restore_staff()
    expect plant.try_withdraw(alert).status() == 200
  })
}

test "a lead who has just been dismissed gets the same 401 for a withdrawal as for a release" {
  with_plant(() => {
    (batch, alert) = (make("vanilla"), plant.alert_on("pecan"))
    save_staff(quinn: :dismissed)
    refused = plant.try_withdraw(alert)
    expect refused.status() == 401 and refused.body == try_release(batch).body
    expect lead().get("/alerts/{alert}").text_at("status") == "standing"  // The token still works.
  })
}

test "a lead is told just that the file needs mending, and anyone else is refused as usual" {
  with_plant(() => {
    batch = make("vanilla")
    save_staff(damage: :bad_last_line)
    wait(5s)
    for id in [batch, "no-such-batch"] {
      expect try_release(id).body
        == `{"error":"staff_file_broken","message":"The staff file needs mending, and no batch can be released until then."}`
    }

    expect is_refused(plant.planner().post("/batches/{batch}/release", ""), 403, "not_allowed")
    expect person("stranger").post("/batches/{batch}/release", "").status() == 401
  })
}

test "a release is refused for its query or body first, then for the role, and then for the file" {
  with_plant(() => {
    path = "/batches/{make("vanilla")}/{each("release", "release-through")}"
    save_staff(damage: :bad_last_line)
    for client in [plant.planner(), lead()] {
      expect client.post("{path}?dry_run=true", "").status() == 400
      expect client.post(path, `{"reason": "checked"}`).status() == 400
    }

    expect is_refused(plant.planner().post(path, ""), 403, "not_allowed")
    expect is_refused(lead().post(path, ""), 503, "staff_file_broken")
  })
}

test "releasing through a batch goes by the staff file as a single release does" {
  with_plant(() => {
    batch = make("vanilla")
    save_staff(damage: :bad_last_line)
    for id in [batch, "nothing"] {
      expect is_refused(plant.try_release_through(id), 503, "staff_file_broken")
    }

    expect plant.planner().post("/batches/{batch}/release-through", "").status() == 403
    save_staff(quinn: :replaced_by_rosa)
    expect plant.try_release_through(batch).status() == 401
    expect lead().get("/batches/{batch}").text_at("status") == "awaiting_release"
  })
}

test "a release that a broken file refused can be retried, and one that was done isn't denied" {
  with_plant(() => {
    (batch, retrier) = (make("vanilla"), lead().with_header("idempotency-key", "release"))
    save_staff(damage: :deleted)
    wait(5s)
    expect is_refused(retrier.post("/batches/{batch}/release", ""), 503, "staff_file_broken")

    restore_staff()
    wait(5s)
    released = retrier.post("/batches/{batch}/release", "")
    expect released.status() == 200

    save_staff(damage: :deleted)
    wait(5s)
    expect retrier.post("/batches/{batch}/release", "").body == released.body
  })
}

fn declare_by(name: Str, ingredient: Str, contains_nuts: Bool) -> Reply {
  person(name).put("/ingredients/{ingredient}", "\{\"contains_nuts\":{contains_nuts}}")
}

fn save_milk_alone(name: Str, recipe: Str) -> Reply {
  person(name).put("/recipes/{recipe}", `{"ingredients":["milk"]}`)
}

fn menu() -> Text {
  viewer().get("/ingredients").body + viewer().get("/recipes").body
}

test "while the staff file is broken, nuts can be declared, but not declared or edited away" {
  plant.with_cookies(() => {
    before = menu()
    save_staff(quinn: :dismissed, damage: :bad_last_line)
    wait(6s)
    for ingredient in ["pecan", "sugar"] {
      for name in ["quinn", "quade"] {
        expect is_refused(declare_by(name, ingredient, false), 503, "staff_file_broken")
      }

      expect is_refused(declare_by("otto", ingredient, false), 403, "not_allowed")
    }

    for name in ["quinn", "pam"] {
      expect is_refused(save_milk_alone(name, "praline"), 503, "staff_file_broken")
    }

    expect is_refused(save_milk_alone("otto", "praline"), 403, "not_allowed")
    expect menu() == before
    expect declare_by("quade", "cookie", true).status() == 200
    _ = make("praline")

    save_staff(quinn: :dismissed)
    wait(5s)
    expect declare_by("quinn", "cookie", false).status() == 401
    expect declare_by("quade", "cookie", false).status() == 200
    expect save_milk_alone("pam", "praline").status() == 200
  })
}

test "a lead can't outlast a dismissal by sending a release slowly" {
  with_plant(() => {
    // The server gives up on the slower one before its route sees it.
    (delay, status) = [(1s, 401), (7s, 503)][each(0..2)]
    batch = Guarded.release_anyway.prepare()
    (refused, _) = tasks.all(
      () => lead().with_slow_body(delay).post("/batches/{batch}/release-anyway", why),
      () => {
        wait(500ms)
        save_staff(quinn: :dismissed)
      },
    )

    expect refused.status() == status
    expect viewer().get("/batches/{batch}").text_at("status") == "awaiting_release"
  })
}

// Each request that goes by the staff file. The tests below try them all, so list a new one here.
type Guarded = release | release_anyway | release_through | withdrawal | nut_free | recipe

// Returns the id or the name of something that this request can be sent for. It works whatever has
// been done to the staff file.
fn Guarded.prepare(self) -> Text {
  match self {
    :release | :release_through => {
      _ = plant.wash()
      make("vanilla")
    }
    :release_anyway => {
      (_, washdown, batch) = (make("praline"), plant.wash(), make("vanilla"))
      expect plant.cleaner().post("/washdowns/{washdown}/void", why).status() == 200
      batch
    }
    // This alert covers no run, so it holds no batch.
    :withdrawal =>
      person("quade").post("/alerts", `{"ingredient":"pecan","reason":"A call."}`).text_at("id")
    :nut_free => {
      expect declare_by("quade", "sugar", true).status() == 200
      "sugar"
    }
    :recipe => "plain"
  }
}

fn records() -> Text {
  menu() + viewer().get("/batches").body + viewer().get("/alerts").body
}

// Sends the request as this person, and expects the record to agree with the reply. A declaration
// or a recipe gets a new stamp whenever it's saved.
fn Guarded.send(self, name: Str, target: Str) -> Reply {
  before = records()
  reply = match self {
    :release => person(name).post("/batches/{target}/release", "")
    :release_anyway => person(name).post("/batches/{target}/release-anyway", why)
    :release_through => person(name).post("/batches/{target}/release-through", "")
    :withdrawal => person(name).post("/alerts/{target}/withdraw", why)
    :nut_free => declare_by(name, target, false)
    :recipe => save_milk_alone(name, target)
  }

  expect (records() != before) == (reply.status() == 200)
  if reply.status() == 200 { expect @is_done(target) }
  reply
}

fn Guarded.is_done(self, target: Str) -> Bool {
  match self {
    :release | :release_anyway | :release_through =>
      viewer().get("/batches/{target}").text_at("status") == "released"
    :withdrawal => viewer().get("/alerts/{target}").text_at("status") == "withdrawn"
    :nut_free => menu().contains("\"name\":\"{target}\",\"contains_nuts\":false")
    :recipe => viewer().get("/recipes/{target}").int_at("ingredients.size") == 1
  }
}

type Pause = no_time | a_second | five_seconds | minutes

table length_of(pause: Pause) -> Duration {
  :no_time      => 0s
  :a_second     => 1s
  :five_seconds => 5s
  :minutes      => 3m
}

data Edit { quinn: Quinn, damage: Damage, then: Pause }
type Edits = List<Edit> where it.size <= 6

fn Edit.lists_quinn_as_lead(self) -> Bool {
  @quinn is :lead and @damage is :intact | :bad_first_line | :bad_last_line | :cut_short
}

// Makes each edit in turn. After each, both leads send every request that could let nuts ship.
fn try_edits(edits: [Edit]) {
  with_plant(() => {
    var time_off: Duration = 0s  // For at least this long, the file hasn't had Quinn as a lead.
    for change in edits {
      trials = Guarded.all.map(request => (request, request.prepare(), request.prepare()))
      pause = length_of(change.then)
      save_staff(change.quinn, change.damage)
      wait(pause)
      time_off = if change.lists_quinn_as_lead() { 0s } else { time_off + pause }
      for (request, first, second) in trials {
        (by_quinn, by_quade) = (request.send("quinn", first), request.send("quade", second))
        if time_off >= 5s { expect by_quinn.status() != 200 }
        if change.damage is not :intact {
          expect is_refused(by_quade, 503, "staff_file_broken") and by_quinn.status() != 200
        } else if pause >= 5s {
          expect by_quade.status() == 200
            and by_quinn.status() == match change.quinn {
              :lead => 200
              :demoted => 403
              :dismissed | :replaced_by_rosa => 401
            }
        }
      }

      before = menu()
      expect declare_by("quade", "sugar", true).status() == 200 and menu() != before
    }
  })
}

test "whatever edits are made, only a lead on a sound staff file can let nuts ship" (edits: Edits) {
  set_time_limit(5m)
  try_edits(edits)
}

test "a lead who was taken off a broken file gets no chance in the moment that it's mended" {
  set_time_limit(5m)
  (quinn, damage) = (each(Quinn.all[1..]), each(Damage.all[1..]))
  try_edits([
    Edit { quinn, damage, then: :minutes },
    Edit { quinn, damage: :intact, then: :no_time },
    Edit { quinn: :lead, damage: :intact, then: :five_seconds },
  ])
}

test "a request that's delayed for over three seconds changes nothing, and can be sent again" {
  request = each(Guarded.all)

  // The fake disk lets a stalled call go on up to a second after it's mended.
  (delay, is_too_long) = [(2s, false), (3s, true), (12s, true)][each(0..3)]
  with_plant(() => {
    target = request.prepare()
    set_disk_fault(:stalled("staff.txt"))
    (reply, _) = tasks.all(
      () => request.send("quinn", target),
      () => {
        wait(delay)
        set_disk_fault(:ok)
      },
    )

    if is_too_long {
      expect is_refused(reply, 503, "waited_too_long") and reply.contains("Send it again")
      expect request.send("quinn", target).status() == 200
    } else {
      expect reply.status() == 200
    }
  })
}
