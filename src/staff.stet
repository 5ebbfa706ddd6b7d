// Guards the changes that could let nuts ship. Signing in goes by the last good list of staff,
// which can be any age: it's kept while the file is broken, and for a moment after it's mended. So
// these changes ask the staff file itself. The store's rules can't do that, since they only see
// the data.

import error
import settings { Given }
import server/config
import server/http { Request, Response }
import server/saved_state { Tx }
import ./access { Action }
import ./api { Caller }
import ./state { State, database }

pub data StaffFile { path: Path }

// The kinds of change that go by the staff file, and what each is told while it's broken.
pub table Kind | action: Action   | if_broken: Literal {
  release      | :release         | "The staff file needs mending, and no batch can be released until then."
  withdrawal   | :alert           | "The staff file needs mending, and no alert can be withdrawn until then."
  nut_free     | :edit_ingredient | "The staff file needs mending, and nothing can be declared nut-free until then."
  recipe       | :edit_recipe     | "The staff file needs mending, and no recipe can be saved until then."
}

type Standing = listed | unlisted | file_broken

// An edit has to take hold within five seconds. This leaves two of them for saving a change.
const max_wait = 3s

// Does what `database.write` does, but only for a caller whom a sound staff file lists. As in any
// other route, `change` checks their role.
//
// A change can't read a file, so it's read first, and may then be out of date by the time that the
// change gets its turn, or is done.
pub inline fn write(
  request: Request,
  caller: Caller,
  kind: Kind,
  change: pure fn(edit State, Tx) -> Response fails error.Error,
) -> Response {
  deadline = Clock.monotonic() + max_wait
  standing = standing_of(caller)
  database.write(request, caller, (state, tx) => {
    refuse_unless_listed(tx, kind, standing)

    // This only saves work, so that a backlog clears quickly. It's the second test that counts.
    refuse_after(deadline)
    response = change(edit state, tx)
    refuse_after(deadline)
    response
  })
}

// The same, for a route where only some requests go by the staff file.
pub inline fn write_if(
  is_guarded: Bool,
  request: Request,
  caller: Caller,
  kind: Kind,
  change: pure fn(edit State, Tx) -> Response fails error.Error,
) -> Response {
  if is_guarded { return write(request, caller, kind, change) }
  database.write(request, caller, (state, tx) => change(edit state, tx))
}

fn refuse_unless_listed(tx: Tx, kind: Kind, standing: Standing) {
  claim succeeds == (standing is :listed)

  if standing is :listed { return }

  // Someone whose role can't do this gets the usual 403, whatever the file says.
  access.permit(tx, kind.action)
  if standing is :unlisted {
    fail error.new(401, "The staff file no longer lists you in this role.")
  }

  fail error.with_client_message(error.unavailable(code: "staff_file_broken"), kind.if_broken)
}

fn refuse_after(deadline: MonotonicTime) {
  if Clock.monotonic() <= deadline { return }
  fail error.with_client_message(
    error.with_retry_after(error.unavailable(code: "waited_too_long"), 1s),
    "This request waited too long, and nothing was changed. Send it again.",
  )
}

// Reads the file now, to see whether it still gives the caller's name the role that they came with.
fn standing_of(caller: Caller) -> Standing {
  staff = config.tokens_from_file(Given<StaffFile>.get().path) catch _ { return :file_broken }
  if staff.names().is_empty() { return :file_broken }
  if staff.names_with(caller.role).has(caller.id) { :listed } else { :unlisted }
}
