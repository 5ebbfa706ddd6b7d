// Scenes about the server as a whole: signing in, roles, and searches that try every route.

import server/access_test { Customer }
import server/request_search
import server/scenarios { anonymous }
import ./plant { cleaner, lead, operator, person, planner, viewer, with_server }

with scenarios

test "nothing can be read without a token from the staff file" {
  with_server(() => {
    expect anonymous().get("/ingredients").status() == 401
    expect person("stranger").get("/ingredients").status() == 401
    expect viewer().get("/ingredients").status() == 200
  })
}

// The next two tests find each route by themselves, starting from what this sends.
fn set_up_plant(name: Str) -> Customer {
  plant.declare("{name}-pecan", true)
  plant.write_recipe("{name}-praline", ["{name}-pecan"])
  plant.add_freezer(name)
  (first, second) = (plant.plan("{name}-praline", name), plant.plan("{name}-praline", name))
  expect plant.reorder([second, first], name).status() == 200
  expect plant.try_start(second).status() == 200
  expect operator().post("/runs/{second}/abandon", plant.why).status() == 200
  expect plant.try_start(first).status() == 200
  plant.finish_run(first)
  expect plant.try_release(first).status() == 200
  plant.declare("{name}-milk", false)
  plant.write_recipe("{name}-vanilla", ["{name}-milk"])
  mistaken = plant.wash(name)
  (exposed, _) = (plant.make("{name}-vanilla", name), plant.make("{name}-vanilla", name))
  plant.void_washdown(mistaken)
  expect lead().post("/batches/{exposed}/release-anyway", plant.why).status() == 200
  expect plant.try_reject(plant.make("{name}-praline", name)).status() == 200
  expect plant.try_release_through(plant.make("{name}-praline", name)).status() == 200
  _ = plant.wash(name)
  _ = (plant.make("{name}-vanilla", name), plant.alert_on("{name}-milk"))
  expect plant.try_withdraw(plant.alert_on("{name}-milk")).status() == 200
  _ = plant.plan("{name}-praline", name)
  Customer {
    people: [lead(), planner(), operator(), cleaner(), viewer()],
    refused: [
      (
        planner(),
        "POST PUT /* except /recipes/* /freezers /freezers/:name/queue /freezers/:name/runs /runs/:id/cancel",
      ),
      (
        lead(),
        "POST PUT /* except /ingredients/* /recipes/* /washdowns/:id/void /batches/* /alerts /alerts/*",
      ),
      (operator(), "POST PUT /* except /runs/:id/start /runs/:id/finish /runs/:id/abandon"),
      (cleaner(), "POST PUT /* except /freezers/:name/washdowns /washdowns/*"),
      (viewer(), "POST PUT /*"),
    ],
  }
}

test "each role is refused the routes that aren't its own" {
  set_time_limit(5m)
  access_test.run(with_server, set_up_plant, [:shared("/*")])
}

test "no sequence of requests breaks a rule" (seed: request_search.Seed) {
  request_search.run(with_server, seed, set_up_plant)
}
