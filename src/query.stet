// Which query fields each route takes. The library ignores any that a handler doesn't read, so this
// refuses them.
import error
import url
import server/http

// These are the routes that read. One that writes takes none.
table fields_of(route: Str) -> List<Literal> {
  "/accounts"           => ["after", "limit"]
  "/cores"              => ["status", "after", "limit"]
  "/cores/:id/at-limit" => ["after", "limit"]
  "/cores/:id/cuts"     => ["top_mm", "bottom_mm", "after", "limit"]
  "/requests"           => ["core_id", "series_id", "status", "after", "limit"]
  "/series"             => ["core_id", "status", "after", "limit"]
  else                  => []
}

// Shows that a call has no query field but its route's. A handler that reads takes this as its
// first input, so that it comes before a 404 for the path. A write's is read as its caller is let
// in.
pub type KnownQuery {}

pub KnownQuery is http.Input {
  source = :request
  fn read(request: http.Request, _name: Str) -> KnownQuery {
    refuse_unknown(
      request.target(),
      if request.may_write() { [] } else { fields_of(request.route()) },
    )
    KnownQuery {}
  }
}

fn refuse_unknown(target: Str, taken: [Literal]) {
  // It passes exactly the targets whose every field is taken, and any other gets 400.
  claim any url.parse_query(parsed) returned sent {
    parsed == (target.cut('?').1 else "")
      and succeeds == every field in sent {
        any name in taken { name == field.name }
      }
  }

  claim if fails error.Error(e) { e.status == 400 }

  (_, query) = target.cut('?')
  sent = url.parse_query(query else "")
  if sent.all(field => taken.any(name => name == field.name)) { return }

  [first, ..] = taken else fail error.bad_request("this takes no query fields")
  var names: error.Sentence = "{first}"
  for name in taken[1..] { names = "{names}, {name}" }
  fail error.bad_request("this only takes the query fields {names}")
}
