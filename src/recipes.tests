import json
import server/scenarios
import ./plant { is_refused, planner, viewer, with_server }

with scenarios

fn shows_nuts(recipe: Str) -> Bool {
  viewer().get("/recipes/{recipe}").json_at("contains_nuts") == "true"
}

test "a recipe contains nuts while any of its ingredients does" {
  with_server(() => {
    plant.add_menu()
    expect shows_nuts("praline") and not shows_nuts("vanilla")

    plant.write_recipe("praline", ["milk"])
    expect not shows_nuts("praline")

    plant.declare("milk", true)
    expect shows_nuts("praline") and shows_nuts("vanilla")
    expect viewer().get("/recipes").int_at("items.size") == 2
  })
}

test "a recipe can't be empty, name an undeclared ingredient or call itself nut-free" {
  with_server(() => {
    plant.add_menu()
    unknown = planner().put("/recipes/new", `{"ingredients":["milk","crunch"]}`)
    expect is_refused(unknown, 400, "unknown_ingredient")
    expect unknown.text_at("field") == "ingredients[1]"

    for body in [`{"ingredients":[]}`, `{"ingredients":["pecan"],"contains_nuts":false}`] {
      expect planner().put("/recipes/new", body).status() == 400
    }

    expect viewer().get("/recipes/new").status() == 404
  })
}

test "a recipe has at most 100 ingredients" {
  with_server(() => {
    names = List.filled_by(101, i => "part-{i}")
    for name in names { plant.declare(name, false) }
    for (size, status) in [(101, 400), (100, 200)] {
      body = json.object().put("ingredients", copy names[..size]).finish()
      expect planner().put("/recipes/long", body).status() == status
    }
  })
}

test "one ingredient with nuts is found wherever it is in the longest recipe" {
  with_server(() => {
    names = List.filled_by(100, i => "part-{i}")
    for name in names { plant.declare(name, false) }
    plant.write_recipe("long", names)
    for name in names {
      expect not shows_nuts("long")
      plant.declare(name, true)
      expect shows_nuts("long")
      plant.declare(name, false)
    }
  })
}
