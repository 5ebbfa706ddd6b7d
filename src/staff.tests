// Scenes in which the staff file is edited, broken and mended as the server runs.

import server/scenarios { wait, write_file }
import ./plant { is_refused, make, person, try_release, viewer, with_plant }

with scenarios

test "an edit that dismisses a lead and has a bad line stops all releases until it's mended" {
  with_plant(() => {
    batch = make("vanilla")
    without_quinn = plant.staff_file.replace("quinn 4 token-of-quinn-for-tests\n", "")
    write_file("staff.txt", without_quinn + "newcomer 2\n")
    wait(5s)
    for name in ["quinn", "quade"] {
      refused = person(name).post("/batches/{batch}/release", "")
      expect is_refused(refused, 503, "staff_file_broken")
    }

    expect viewer().get("/batches/{batch}").text_at("status") == "awaiting_release"

    write_file("staff.txt", without_quinn)
    wait(5s)
    expect try_release(batch).status() == 401
    expect person("quade").post("/batches/{batch}/release", "").text_at("released.by") == "quade"
  })
}
