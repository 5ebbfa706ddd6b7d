import server/scenarios
import ./plant {
  begin_run, begin_washdown, cleaner, is_refused, plan, try_start, viewer, with_plant,
}

with scenarios

test "a washdown can't begin while a run is going" {
  with_plant(() => {
    _ = begin_run("praline")
    expect is_refused(cleaner().post("/freezers/f1/washdowns", ""), 409, "freezer_busy")
  })
}

test "nothing else happens on a freezer until its washdown is signed, and that's only done once" {
  with_plant(() => {
    (washdown, run) = (begin_washdown(), plan("praline"))
    expect is_refused(cleaner().post("/freezers/f1/washdowns", ""), 409, "freezer_busy")
    expect is_refused(try_start(run), 409, "washdown_unsigned")
    expect viewer().get("/freezers/f1").text_at("washing") == washdown

    expect cleaner().post("/washdowns/{washdown}/sign", "").text_at("signed.by") == "cleo"
    expect try_start(run).status() == 200
    expect is_refused(cleaner().post("/washdowns/{washdown}/sign", ""), 409, "not_in_progress")
    expect viewer().get("/freezers/f1/washdowns").text_at("items.0.status") == "signed"
  })
}

test "one cleaner can sign a washdown that another began, and the record names each" {
  with_plant(() => {
    washdown = begin_washdown()
    expect plant.person("carl").post("/washdowns/{washdown}/sign", "").status() == 200
    shown = viewer().get("/washdowns/{washdown}")
    expect shown.text_at("began.by") == "cleo" and shown.text_at("signed.by") == "carl"
  })
}

test "a voided washdown keeps its signature, and shows who voided it and why" {
  with_plant(() => {
    washdown = plant.wash()
    plant.void_washdown(washdown)
    expect is_refused(
      cleaner().post("/washdowns/{washdown}/void", plant.why),
      409,
      "already_voided",
    )

    shown = viewer().get("/washdowns/{washdown}")
    expect shown.text_at("status") == "voided" and shown.text_at("reason") == "It was a mistake."
    expect shown.text_at("signed.by") == "cleo" and shown.text_at("voided.by") == "quinn"
  })
}

test "a washdown that's given up frees its freezer, and can't be signed later" {
  with_plant(() => {
    washdown = begin_washdown()
    expect cleaner().post("/washdowns/{washdown}/void", plant.why).status() == 200
    _ = plant.make("praline")
    expect is_refused(cleaner().post("/washdowns/{washdown}/sign", ""), 409, "not_in_progress")
  })
}

test "voiding an old washdown doesn't free a freezer that's in use" {
  with_plant(() => {
    (washdown, _) = (plant.wash(), begin_run("praline"))
    plant.void_washdown(washdown)
    expect is_refused(try_start(plan("vanilla")), 409, "run_in_progress")
  })
}
