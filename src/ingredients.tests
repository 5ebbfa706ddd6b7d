import server/scenarios
import ./plant { lead, viewer, with_server }

with scenarios

test "an ingredient shows whether it has nuts, and who said so" {
  with_server(() => {
    plant.declare("pecan", false)
    plant.declare("pecan", true)
    listed = viewer().get("/ingredients")
    expect listed.int_at("items.size") == 1
    expect listed.json_at("items.0.contains_nuts") == "true"
    expect listed.text_at("items.0.edited.by") == "quinn"
  })
}

test "an ingredient isn't nut-free by default, or under another spelling" {
  with_server(() => {
    expect lead().put("/ingredients/pecan", `{}`).status() == 400
    for name in ["Pecan", "pecan%20", "a".repeat(65)] {
      expect lead().put("/ingredients/{name}", `{"contains_nuts":false}`).status() == 400
    }

    expect viewer().get("/ingredients").int_at("items.size") == 0
  })
}

test "ingredients are listed by name, a page at a time" {
  with_server(() => {
    for name in ["sugar", "cream", "milk"] { plant.declare(name, false) }
    first = viewer().get("/ingredients?limit=2")
    expect first.text_at("items.0.name") == "cream" and first.text_at("items.1.name") == "milk"
    second = viewer().get("/ingredients?limit=2&from={first.text_at("next")}")
    expect second.text_at("items.0.name") == "sugar" and second.json_at("next") == "null"
  })
}
