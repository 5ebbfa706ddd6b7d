import server/scenarios
import ./plant { is_refused, plan, planner, queue, reorder, viewer, with_plant }

with scenarios

test "a freezer's name can't be used again" {
  with_plant(() => {
    run = plan("vanilla")
    expect is_refused(planner().post("/freezers", `{"name":"f1"}`), 409, "name_taken")
    expect queue() == [run]
    expect viewer().get("/freezers").int_at("items.size") == 2
  })
}

test "a planner can put a queue in any order" {
  with_plant(() => {
    (a, b, c) = (plan("vanilla"), plan("praline"), plan("vanilla"))
    expect queue() == [a, b, c]
    expect reorder([b, c, a]).status() == 200
    expect queue() == [b, c, a]
  })
}

test "reordering can't drop, repeat or move a run" {
  with_plant(() => {
    (a, b, elsewhere) = (plan("vanilla"), plan("praline"), plan("vanilla", "f2"))
    orders: List<List<Text>> = [[], [b], [a, a], [b, a, a], [b, elsewhere], [b, a, elsewhere]]
    for order in orders { expect is_refused(reorder(order), 409, "queue_differs") }
    expect queue() == [a, b] and queue("f2") == [elsewhere]
  })
}

fn washes_before() -> List<Bool> {
  shown = viewer().get("/freezers/f1")
  List.filled_by(shown.int_at("queue.size"), i => shown.json_at("queue.{i}.wash_before") == "true")
}

test "a queue shows where its order will take a washdown" {
  with_plant(() => {
    (a, b, c, d) = (plan("vanilla"), plan("praline"), plan("vanilla"), plan("vanilla"))
    expect washes_before() == [false, false, true, false]
    expect reorder([a, c, d, b]).status() == 200
    expect washes_before() == [false, false, false, false]

    expect reorder([b, a, c, d]).status() == 200 and plant.try_start(b).status() == 200
    expect viewer().get("/freezers/f1").json_at("needs_washdown") == "true"
    expect washes_before() == [true, false, false]
    plant.finish_run(b)
    expect washes_before() == [true, false, false]
    _ = plant.wash()
    expect washes_before() == [false, false, false]
  })
}

test "a freezer's history has only its own runs and washdowns, with each step where it belongs" {
  with_plant(() => {
    (run, washdown) = (plant.make("praline"), plant.wash())
    _ = (plant.make("praline", "f2"), plant.wash("f2"))
    (runs, washdowns) = (viewer().get("/freezers/f1/runs"), viewer().get("/freezers/f1/washdowns"))
    expect runs.int_at("items.size") == 1 and runs.text_at("items.0.id") == run
    expect washdowns.int_at("items.size") == 1 and washdowns.text_at("items.0.id") == washdown

    first = runs.int_at("items.0.planned.step")
    expect runs.int_at("items.0.started.step") == first + 1
    expect runs.int_at("items.0.ended.step") == first + 2
    expect viewer().get("/batches/{run}").int_at("finished.step") == first + 2
    expect washdowns.int_at("items.0.began.step") == first + 3
    expect washdowns.int_at("items.0.signed.step") == first + 4
  })
}
