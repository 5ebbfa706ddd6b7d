import server/scenarios { move_clock }
import ./plant {
  Blocker, begin_run, finish_run, is_refused, make, operator, plan, planner, reorder, try_start,
  viewer, wash, why, with_plant,
}

with scenarios

fn is_kept_from_nuts(run: Str) -> Bool { is_refused(try_start(run), 409, "needs_washdown") }

test "a nut-free run waits for a washdown after nuts, and the planner is told why" {
  with_plant(() => {
    (praline, vanilla) = (make("praline"), plan("vanilla"))
    expect is_kept_from_nuts(vanilla)

    shown = planner().get("/freezers/f1")
    expect shown.json_at("needs_washdown") == "true"
    expect shown.text_at("queue.0.blocked_by.0.run") == praline
    expect shown.text_at("queue.0.blocked_by.0.message").contains("praline, which had nuts (pecan)")

    _ = wash()
    expect viewer().get("/freezers/f1").json_at("needs_washdown") == "false"
    expect try_start(vanilla).status() == 200
  })
}

test "nuts don't hold up other nut runs, or other freezers" {
  with_plant(() => {
    _ = (make("praline"), make("praline"), make("vanilla", "f2"))
  })
}

test "a washdown before the last nut run, or on another freezer, doesn't count" {
  with_plant(() => {
    _ = (make("praline"), wash(), make("praline"), wash("f2"))
    expect is_kept_from_nuts(plan("vanilla"))
  })
}

test "reshuffling, canceling and replanning don't clear a freezer" {
  with_plant(() => {
    (praline, a, b) = (begin_run("praline"), plan("vanilla"), plan("vanilla"))
    expect reorder([b, a]).status() == 200
    expect is_refused(try_start(b), 409, "run_in_progress")
    finish_run(praline)
    expect is_kept_from_nuts(b)

    for run in [a, b] {
      expect planner().post("/runs/{run}/cancel", "").status() == 200
    }

    expect is_kept_from_nuts(plan("vanilla"))
  })
}

test "an abandoned nut run needs a washdown, and a canceled one doesn't" {
  with_plant(() => {
    expect planner().post("/runs/{plan("praline")}/cancel", "").status() == 200
    _ = make("vanilla")
    expect operator().post("/runs/{begin_run("praline")}/abandon", why).status() == 200
    expect is_kept_from_nuts(plan("vanilla"))
  })
}

test "editing a recipe or an ingredient, even in mid-run, doesn't make a freezer look clean" {
  with_plant(() => {
    praline = begin_run("praline")
    plant.write_recipe("praline", ["milk"])
    plant.declare("pecan", false)
    finish_run(praline)
    expect is_kept_from_nuts(plan("praline"))
  })
}

test "setting the clock back neither clears a freezer nor keeps it blocked" {
  with_plant(() => {
    _ = wash()
    move_clock(-24h)
    _ = make("praline")
    vanilla = plan("vanilla")
    expect is_kept_from_nuts(vanilla)

    move_clock(-24h)
    _ = wash()
    expect try_start(vanilla).status() == 200
  })
}

test "a freezer is blocked again once every washdown since its nuts is void" {
  with_plant(() => {
    (_, first, second) = (make("praline"), wash(), wash())
    plant.void_washdown(second)
    _ = make("vanilla")

    plant.void_washdown(first)
    plant.void_washdown(plant.begin_washdown())
    expect is_kept_from_nuts(plan("vanilla"))
  })
}

test "each reason names the run or the washdown that's in the way, and says so in a sentence" {
  with_plant(() => {
    (praline, vanilla) = (plan("praline"), plan("vanilla"))
    expect plant.blockers_of(vanilla) == [
      Blocker {
        code: "not_next",
        message: "A run of praline is first in the queue.",
        run: praline,
      },
    ]

    expect try_start(praline).status() == 200
    message = "A run of praline has to be finished or abandoned first."
    expect plant.blockers_of(vanilla)
      == [Blocker { code: "run_in_progress", message, run: praline }]

    finish_run(praline)
    washdown = plant.begin_washdown()
    expect plant.reasons(vanilla) == ["washdown_unsigned", "needs_washdown"]
    expect plant.blockers_of(vanilla)[0] == Blocker {
      code: "washdown_unsigned",
      message: "The washdown that cleo began hasn't been signed yet.",
      washdown,
    }
  })
}
