// Asks the staff file itself about a caller. Signing in goes by the last good list, which can be
// any age: it's kept while the file is broken, and for a moment after it's mended.

import error
import settings { Given }
import server/config
import ./api { Caller }

pub data StaffFile { path: Path }

pub type Standing = listed | unlisted | file_broken

// Reads the file now, to see whether it still gives the caller's name the role that they came with.
pub fn standing_of(caller: Caller) -> Standing {
  staff = config.tokens_from_file(Given<StaffFile>.get().path) catch _ { return :file_broken }
  if staff.names().is_empty() { return :file_broken }
  if staff.names_with(caller.role).has(caller.id) { :listed } else { :unlisted }
}

pub fn Standing.permit_release(self) {
  @permit("The staff file needs mending, and no batch can be released until then.")
}

pub fn Standing.permit_withdrawal(self) {
  @permit("The staff file needs mending, and no alert can be withdrawn until then.")
}

pub fn Standing.permit_nut_free(self) {
  @permit("The staff file needs mending, and nothing can be declared nut-free until then.")
}

pub fn Standing.permit_recipe(self) {
  @permit("The staff file needs mending, and no recipe can be saved until then.")
}

fn Standing.permit(self, if_broken: Literal) {
  match self {
    :listed => {}
    :unlisted => fail error.new(401, "The staff file no longer lists you in this role.")
    :file_broken =>
      fail error.with_client_message(error.unavailable(code: "staff_file_broken"), if_broken)
  }
}
