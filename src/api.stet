// What the routes have in common.

import error
import json { Json }
import unicode
import server/http
import server/store
import ./records { Name, Reason }

pub type Caller = http.SignedIn<Text>

pub data Why is Json { reason: NewReason }

// This asks more than `Reason` does, which has to go on reading every reason that was ever saved.
pub type NewReason = Reason where it.chars.any(is_legible), "must have a letter or a digit"

fn is_legible(c: Char) -> Bool {
  unicode.is_digit(c) or (unicode.is_letter(c) and not is_blank_letter(c))
}

// Unicode counts the Hangul fillers and two blank hieroglyphs as letters.
fn is_blank_letter(c: Char) -> Bool {
  unicode.is_default_ignorable(c) or c is '\u{13441}' | '\u{13442}'
}

// A route ignores what it doesn't read. One that can't be undone calls these, so that nobody thinks
// that they've asked it for less.
pub fn refuse_query(request: http.Request) {
  (_, query) = request.target().cut('?')
  if query is some(text) and text.split('&').any(parameter => not parameter.is_empty()) {
    fail error.bad_request("This route takes no query parameters.")
  }
}

data NoFields is Json {}

pub fn refuse_body(body: http.Body) {
  if body.bytes.is_empty() { return }
  _ = json.decode_strict<NoFields>(body.bytes) catch _ {
    fail error.bad_request("This route takes no body, except an empty JSON object.")
  }
}

pub type PageSize = Int where 1 <= it <= 200
pub data Paging is http.Query { from: Text = "", limit: PageSize = 50 }

// One page of a list. Pass `next` as ?from= to get the following one.
pub data Listing<T> { items: List<T>, next: Text? }
pub Listing<T: Json> is Json { writes_null = true }

pub fn Listing.new<T: Owned>(take page: store.Page<T>) -> Listing<T> {
  Listing { items: page.items, next: page.next }
}

// Checks the name in the path of a PUT. As a parameter's type, a bad one would get a puzzling 404.
pub fn new_name(name: Str) -> Name {
  error.check_field("name", Name.of(name), "must be 1 to 64 lower-case letters, digits or hyphens")
}
