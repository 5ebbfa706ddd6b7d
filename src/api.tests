// Scenes about what routes accept: reasons, pages, and what may be sent with a release.

import json
import unicode
import server/scenarios
import ./plant { lead, make, operator, with_plant }

with scenarios

// The characters that don't make a reason. The ignorable ones include a few invisible letters.
type Kind = space | control | format | ignorable | mark | punctuation | symbol | private_use

// Each kind's name in Unicode's tables.
table property_of(kind: Kind) -> Str {
  :space       => "White_Space"
  :control     => "Control"
  :format      => "Format"
  :ignorable   => "Default_Ignorable_Code_Point"
  :mark        => "Mark"
  :punctuation => "Punctuation"
  :symbol      => "Symbol"
  :private_use => "Private_Use"
}

data Filler { kind: Kind, range: u8, offset: u16 }
type Padding = List<Filler> where it.size <= 4

fn text_of(padding: Padding) -> Text {
  var text = ""
  for Filler { kind, range, offset } in padding {
    bounds = unicode.property_ranges(property_of(kind)) else panic("Unicode has this property")
    at = Int(range) % (bounds.size / 2) * 2
    code = bounds[at] + Int(offset) % (bounds[at + 1] - bounds[at] + 1)
    text.push_char(Char.of(u32(code)) else panic("none of these is a surrogate"))
  }

  text
}

fn body_with(reason: Str) -> Text { json.object().put("reason", reason).finish() }

fn alert_with(reason: Str) -> Text {
  json.object().put("ingredient", "pecan").put("reason", reason).finish()
}

// Expects every route that takes a reason to refuse the blank one, and to keep the other as sent.
fn try_reasons(blank: Str, reason: Str) {
  with_plant(() => {
    (_, washdown, batch) = (make("praline"), plant.wash(), make("vanilla"))
    run = plant.begin_run("vanilla")
    expect lead().post("/alerts", alert_with(blank)).status() == 400
    raised = lead().post("/alerts", alert_with(reason))
    expect raised.text_at("reason") == reason
    alert = raised.text_at("id")
    for (client, record, action, field) in [
      (operator(), "/runs/{run}", "abandon", "reason"),
      (lead(), "/washdowns/{washdown}", "void", "reason"),
      (lead(), "/batches/{batch}", "release-anyway", "reason"),
      (lead(), "/batches/{batch}", "reject", "rejection_reason"),
      (lead(), "/alerts/{alert}", "withdraw", "withdrawal_reason"),
    ] {
      before = lead().get(record).body
      expect client.post("{record}/{action}", body_with(blank)).status() == 400
      expect lead().get(record).body == before

      taken = client.post("{record}/{action}", body_with(reason))
      expect taken.status() == 200 and taken.text_at(field) == reason
      expect lead().get(record).text_at(field) == reason
    }
  })
}

const words: List<Text> = [
  "Lab 7 found none.",
  "Ореха нет",
  "未检出",
  "检验合格",
  "𠀀",
  "7",
  "٧",
  "ok\u{2800}",
]

test "every route takes a reason exactly when it has a letter or a digit, and keeps it as sent" (
  before: Padding,
  after: Padding,
  pick: u8,
) {
  try_reasons(
    blank: text_of(before) + text_of(after),
    reason: text_of(before) + words[Int(pick) % words.size] + text_of(after),
  )
}

const invisible: List<Text> = ["\u{200B}", "\u{0}", "\u{FEFF} \u{3164}", "\u{2800}", "\u{1D159}"]

const blank_letters: List<Text> = [
  "\u{115F}",
  "\u{1160}",
  "\u{3164}",
  "\u{FFA0}",
  "\u{13441}",
  "\u{13442}",
]

const only_marks: List<Text> = ["\u{301}", "?!"]

test "a reason that can't be read is refused, even if it's printed or Unicode calls it a letter" {
  try_reasons(blank: each(invisible + blank_letters + only_marks), reason: each(words))
}

test "a reason has at most 1,000 characters" {
  with_plant(() => {
    path = "/batches/{make("vanilla")}/reject"
    expect lead().post(path, body_with("a".repeat(1_001))).status() == 400
    expect lead().post(path, body_with("a".repeat(1_000))).status() == 200
  })
}

test "a page has 50 items, unless it's asked for 1 to 200" {
  with_plant(() => {
    batches = List.filled_by(51, _ => make("vanilla"))
    expect plant.ids_at("/batches") == batches[1..].reversed()
    last_page = "/batches?from={lead().get("/batches").text_at("next")}"
    expect plant.ids_at(last_page) == [batches[0]]
    expect lead().get(last_page).json_at("next") == "null"

    for limit in [0, 201] { expect lead().get("/batches?limit={limit}").status() == 400 }
    expect plant.ids_at("/batches?limit=200") == batches.reversed()
  })
}

test "a release that's sent with a body or a query is refused, and releases nothing" {
  with_plant(() => {
    (a, b, c) = (make("vanilla"), make("vanilla"), make("vanilla"))
    for body in ["\{\"except\": [\"{a}\"]}", "stop"] {
      expect lead().post("/batches/{b}/release-through", body).status() == 400
    }

    expect lead().post("/batches/{b}/release-through?dry_run=true", "").status() == 400
    expect lead().post("/batches/{a}/release", `{"reason": "checked"}`).status() == 400
    expect lead().post("/batches/{a}/release?dry_run=true", "").status() == 400
    expect plant.ids_at("/batches?status=awaiting_release") == [c, b, a]

    expect lead().post("/batches/{a}/release", `{}`).status() == 200
    rest = plant.try_release_through(c)
    expect plant.released_in(rest) == [b, c] and rest.json_at("more") == "false"
    expect plant.viewer().get("/batches?dry_run=true").status() == 200
  })
}

type Release = single | anyway | through

// Bodies and queries are made of these, so that some come close to being empty.
const body_parts: List<Text> = ["\{}", " ", "\{", "}", `"except":[]`, "[]", "null", "stop", "\r\n"]
const query_parts: List<Text> = ["&", "dry_run", "=", "true", "%20", "?", ";", "id", "%ff"]

type Picks = List<u8> where it.size <= 3

fn joined(parts: [Text], picks: Picks) -> Text {
  picks.map(pick => parts[Int(pick) % parts.size]).join("")
}

// Sends one release, and expects it to go through if it's plain, and else to change nothing.
fn send_release(release: Release, query: Str, body: Str, is_json: Bool, is_plain: Bool) {
  with_plant(() => {
    (_, washdown, batch) = (make("praline"), plant.wash(), make("vanilla"))
    if release is :anyway { plant.void_washdown(washdown) }
    route = match release {
      :single => "release"
      :anyway => "release-anyway"
      :through => "release-through"
    }

    before = lead().get("/batches").body
    reply =
      lead().post("/batches/{batch}/{route}{query}", body, if is_json { :json } else { :form })
    expect reply.status() == if is_plain { 200 } else { 400 }
    expect (lead().get("/batches").body != before) == is_plain
  })
}

test "a release with a reason is refused too if it's sent with a query" {
  send_release(:anyway, "?dry_run=true", plant.why, is_json: true, is_plain: false)
}

test "a release goes through exactly when its query has no parameter" (
  release: Release,
  picks: Picks,
) {
  query = joined(query_parts, picks)
  body = if release is :anyway { plant.why } else { "" }
  send_release(release, "?{query}", body, is_json: true, is_plain: query.replace("&", "") == "")
}

test "a release with no reason goes through exactly when its body is nothing or an empty object" (
  is_through: Bool,
  picks: Picks,
  is_json: Bool,
) {
  body = joined(body_parts, picks)
  is_plain = body == "" or body.replace(" ", "").replace("\r\n", "") == "\{}"
  send_release(if is_through { :through } else { :single }, "", body, is_json, is_plain)
}
