// Kinds of field that several routes read.
import error
import json { Json }
import unicode
import server/http
import server/owned

pub type Name = Text
  where it.char_count() <= 200 and not unicode.trim(it).is_empty(),
    "must have 1 to 200 characters, and not be blank"

// A list's `after` and `limit`, from the query string.
pub type Paging = owned.Wanted<100>

// Someone's own words, such as what a sample is for.
pub type Remark = Text where it.char_count() <= 2_000, "must have at most 2,000 characters"

// Shows that a call came with no query, and with no body or an empty JSON object.
pub check NoFields {}

data EmptyObject is Json {}

// The library only refuses unknown fields in a JSON body that a handler reads. It ignores the rest.
pub fn refuse_any(call: http.Request, body: http.Body) -> NoFields {
  (_, query) = call.target().cut('?')
  if query is some(text) and not text.is_empty() {
    fail error.bad_request("this takes no query fields")
  }

  if not body.bytes.is_empty() {
    _ = json.decode_strict<EmptyObject>(body.bytes) catch _ {
      fail error.bad_request("this takes no body, or an empty JSON object")
    }
  }

  NoFields {}
}
