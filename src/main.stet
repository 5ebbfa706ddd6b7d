// An HTTP service that sequences ice cream runs on each freezer, blocks nut-free runs until a
// signed washdown, and lets only quality leads release batches.
//
// NOTES.md lists what must always hold. Every change to the stored data has to pass rules.stet, and
// is proved to keep the promises in safety.stet. Neither sees the staff file, so staff.stet guards
// the changes that go by it. Nor do they see replies, which have their claims beside the routes.

import cores
import settings { Given }
import system
import server/auth
import server/config { LiveTokens, LiveTokensState }
import server/http
import server/saved_state
import ./alerts
import ./batches
import ./freezers
import ./ingredients
import ./recipes
import ./runs
import ./shifts
import ./staff { StaffFile }
import ./state { State, database }
import ./washdowns

// No route can call these for someone whom the staff file wasn't found to list.
claim before batches.release_batch inside staff.write { staff.refuse_unless_listed returned _ }
claim before shifts.release_shift inside staff.write { staff.refuse_unless_listed returned _ }
claim before alerts.record_withdrawal inside staff.write { staff.refuse_unless_listed returned _ }
claim before State.save_recipe inside staff.write { staff.refuse_unless_listed returned _ }

fn add_routes(edit router: http.Router<Text>, staff_file: Path) {
  ingredients.add_routes(edit router)
  recipes.add_routes(edit router)
  freezers.add_routes(edit router)
  runs.add_routes(edit router)
  washdowns.add_routes(edit router)
  batches.add_routes(edit router)
  shifts.add_routes(edit router)
  alerts.add_routes(edit router)
  router.health("/healthz", () => true)
  router.background(() => config.reload_tokens(staff_file, 1s))
}

fn sign_in(request: http.SignInRequest) -> auth.SignIn<Text> {
  auth.by_token(request.bearer(), LiveTokens.tokens().value)
}

fn main() {
  // The rules only see changes, so this is what keeps a new route from showing records to anyone.
  claim before http.Router.adds(_, route, _) {
    route.entry is :credential or route.text == "GET /healthz"
  }

  system.private_file_modes()  // so that this machine's other users can't read what it saves
  host = settings.host("HOST") else "127.0.0.1"
  port = settings.port("PORT") else 8080
  staff_file = settings.path("STAFF_FILE") else "staff.txt"
  http_config = http.Config { max_body: 65_536, logged_params: ["id", "name"] }

  // Check the settings first, since opening the data may upgrade it, and that can't be undone.
  http_config.validate(host)
  tokens = config.tokens_from_file(staff_file)
  given = settings.give(StaffFile { path: staff_file })
  with LiveTokens = LiveTokensState(tokens), Given = given, saved_state.Store = database.open() {
    cores.each(config.core_count(port), _ => {
      http.serve(
        host,
        port,
        http_config,
        sign_in,
        http.coded_errors,
        router => add_routes(edit router, staff_file),
        store: database.upkeep(),
      )
    })
  }
}
