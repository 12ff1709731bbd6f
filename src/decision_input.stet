// Reads what came with a decision: its body, and by query.stet's rule, its query. A decision can't
// be undone, so anything that it would ignore gets 400. Only this module can make the
// `NoStrayFields` that it takes to save one.
import error
import json { Json }
import server/http
import ./query

// Shows that a call came with no query, and with nothing in its body that would be ignored.
pub check NoStrayFields {}

data EmptyObject is Json {}

// Only accepts no body, or an empty JSON object.
pub fn refuse_any(call: http.Request, body: http.Body) -> NoStrayFields {
  query.refuse_any(call)
  if not body.bytes.is_empty() {
    _ = json.decode_strict<EmptyObject>(body.bytes) catch _ {
      fail error.bad_request("this takes no body, or an empty JSON object")
    }
  }

  NoStrayFields {}
}

type DifferentIds = List<Int> where not it.is_empty() and Set.of(it).size == it.size

// A null is refused, since taking it for a missing field would decide every sample.
data Choice { only: DifferentIds? = none }
Choice is Json { null_is_none = false }

// Also accepts an object whose one field is `only`, and returns the ids that it lists.
pub fn read_choice(call: http.Request, body: http.Body) -> (List<Int>?, NoStrayFields) {
  query.refuse_any(call)
  if body.bytes.is_empty() { return (none, NoStrayFields {}) }

  choice = json.decode_strict<Choice>(body.bytes) catch _ {
    fail error.bad_request(
      "this takes no body, an empty JSON object, or `only` with one or more different request ids"
    )
  }

  (choice.only, NoStrayFields {})
}
