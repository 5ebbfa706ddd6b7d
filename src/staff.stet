// Asks the staff file itself about a caller. Signing in goes by the last good list, which can be
// any age: it's kept while the file is broken, and for a moment after it's mended.

import error
import settings { Given }
import server/config
import server/http { Request, Response }
import server/saved_state { Tx }
import ./api { Caller }
import ./state { State, database }

pub data StaffFile { path: Path }

pub type Standing = listed | unlisted | file_broken

// An edit has to take hold within five seconds. This leaves two of them for saving a change.
const max_wait = 3s

// Makes a change that goes by the staff file. A change can't read a file, so it's read first, and
// may then be out of date by the time that the change gets its turn, or is done.
pub inline fn write(
  request: Request,
  caller: Caller,
  change: pure fn(edit State, Tx, Standing) -> Response fails error.Error,
) -> Response {
  deadline = Clock.monotonic() + max_wait
  standing = standing_of(caller)
  database.write(request, caller, (state, tx) => {
    // This only saves work, so that a backlog clears quickly. It's the second test that counts.
    if standing is :listed { refuse_after(deadline) }
    response = change(edit state, tx, standing)
    refuse_after(deadline)
    response
  })
}

fn refuse_after(deadline: MonotonicTime) {
  if Clock.monotonic() <= deadline { return }
  fail error.with_client_message(
    error.with_retry_after(error.unavailable(code: "waited_too_long"), 1s),
    "This request waited too long, and nothing was changed. Send it again.",
  )
}

// Reads the file now, to see whether it still gives the caller's name the role that they came with.
fn standing_of(caller: Caller) -> Standing {
  staff = config.tokens_from_file(Given<StaffFile>.get().path) catch _ { return :file_broken }
  if staff.names().is_empty() { return :file_broken }
  if staff.names_with(caller.role).has(caller.id) { :listed } else { :unlisted }
}

pub fn Standing.permit_release(self) {
  @permit("The staff file needs mending, and no batch can be released until then.")
}

pub fn Standing.permit_withdrawal(self) {
  @permit("The staff file needs mending, and no alert can be withdrawn until then.")
}

pub fn Standing.permit_nut_free(self) {
  @permit("The staff file needs mending, and nothing can be declared nut-free until then.")
}

pub fn Standing.permit_recipe(self) {
  @permit("The staff file needs mending, and no recipe can be saved until then.")
}

fn Standing.permit(self, if_broken: Literal) {
  match self {
    :listed => {}
    :unlisted => fail error.new(401, "The staff file no longer lists you in this role.")
    :file_broken =>
      fail error.with_client_message(error.unavailable(code: "staff_file_broken"), if_broken)
  }
}
