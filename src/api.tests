import json
import unicode
import server/scenarios
import ./plant { lead, make, operator, with_plant }

with scenarios

type Kind = space | control | format | ignorable

// Each kind's name in Unicode's tables.
table property_of(kind: Kind) -> Str {
  :space     => "White_Space"
  :control   => "Control"
  :format    => "Format"
  :ignorable => "Default_Ignorable_Code_Point"
}

data Unseen { kind: Kind, range: u8, offset: u16 }
type Padding = List<Unseen> where it.size <= 4

fn text_of(padding: Padding) -> Text {
  var text = ""
  for Unseen { kind, range, offset } in padding {
    bounds = unicode.property_ranges(property_of(kind)) else panic("Unicode has this property")
    at = Int(range) % (bounds.size / 2) * 2
    code = bounds[at] + Int(offset) % (bounds[at + 1] - bounds[at] + 1)
    text.push_char(Char.of(u32(code)) else panic("none of these is a surrogate"))
  }

  text
}

fn body_with(reason: Str) -> Text { json.object().put("reason", reason).finish() }

fn alert_with(reason: Str) -> Text {
  json.object().put("ingredient", "pecan").put("reason", reason).finish()
}

const words: List<Text> = ["Lab 7 found none.", "Ореха нет", "未检出", "🥜", "?"]

test "every route takes a reason exactly when it has something to see, and keeps it as sent" (
  before: Padding,
  after: Padding,
  pick: u8,
) {
  blank = text_of(before) + text_of(after)
  reason = text_of(before) + words[Int(pick) % words.size] + text_of(after)
  with_plant(() => {
    (_, washdown, batch) = (make("praline"), plant.wash(), make("vanilla"))
    run = plant.begin_run("vanilla")
    expect lead().post("/alerts", alert_with(blank)).status() == 400
    raised = lead().post("/alerts", alert_with(reason))
    expect raised.text_at("reason") == reason
    alert = raised.text_at("id")
    for (client, path, field) in [
      (operator(), "/runs/{run}/abandon", "reason"),
      (lead(), "/washdowns/{washdown}/void", "reason"),
      (lead(), "/batches/{batch}/release-anyway", "reason"),
      (lead(), "/batches/{batch}/reject", "rejection_reason"),
      (lead(), "/alerts/{alert}/withdraw", "withdrawal_reason"),
    ] {
      expect client.post(path, body_with(blank)).status() == 400
      expect client.post(path, body_with(reason)).text_at(field) == reason
    }
  })
}
