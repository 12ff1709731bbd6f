// The rule on queries: no route but the health check accepts a query field that it doesn't take.
// The library would ignore one, so this gives it 400. That comes after 401, 403 and 413, and before
// 404 and 409. To keep that order, each kind of route is checked at a different point:
//
// - A read's handler takes a `KnownQuery` as its first input, so that it's checked before an id in
//   the path can get 404. List the route's fields in `fields_of`.
// - A write takes no fields, and its handler does nothing about that. A call that reuses an
//   idempotency key is answered before any handler's inputs are read, so that would be too late.
//   Each caller that may write is given an `OfWrite` instead, and is only let in if that passes.
// - A decision is a write that can't be undone, so its handler also has `refuse_any` turn away a
//   query with no field in it, such as `?&`. That comes after its key and its path have been read.
import error
import url
import server/http

table fields_of(route: Str) -> List<Literal> {
  "/accounts"           => ["after", "limit"]
  "/cores"              => ["status", "after", "limit"]
  "/cores/:id/at-limit" => ["after", "limit"]
  "/cores/:id/cuts"     => ["top_mm", "bottom_mm", "after", "limit"]
  "/requests"           => ["core_id", "series_id", "status", "after", "limit"]
  "/series"             => ["core_id", "status", "after", "limit"]
  else                  => []
}

// ## Reads

// Shows that a call has no query field but its route's.
pub type KnownQuery {}

pub KnownQuery is http.Input {
  source = :request
  fn read(request: http.Request, _name: Str) -> KnownQuery {
    refuse_unknown(
      request.target(),
      if request.may_write() { [] } else { fields_of(request.route()) },
    )
    KnownQuery {}
  }
}

// ## Writes

pub data OfWrite { query: http.Later<KnownQuery> }

// Returns the 400 for a stray field. access.admit_write fails with it, once that's in order.
pub fn OfWrite.refusal(self) -> error.Error? {
  _ = @query.read() catch e { return e }
  none
}

// ## Decisions

pub fn refuse_any(call: http.Request) {
  if not query_in(call.target()).is_empty() { fail only_takes([]) }
}

// ## The steps that they share

fn refuse_unknown(target: Str, taken: [Literal]) {
  // It passes exactly the targets whose every field is taken, and any other gets 400.
  claim any url.parse_query(parsed) returned sent {
    parsed == (target.cut('?').1 else "")
      and succeeds == every field in sent {
        any name in taken { name == field.name }
      }
  }

  claim if fails error.Error(e) { e.status == 400 }

  sent = url.parse_query(query_in(target))
  if not sent.all(field => taken.any(name => name == field.name)) { fail only_takes(taken) }
}

fn query_in(target: Str) -> Str { target.cut('?').1 else "" }

fn only_takes(taken: [Literal]) -> error.Error {
  claim result.status == 400

  [first, ..] = taken else return error.bad_request("this takes no query fields")
  var names: error.Sentence = "{first}"
  for name in taken[1..] { names = "{names}, {name}" }
  error.bad_request("this only takes the query fields {names}")
}
