// Each route refuses the query fields that it doesn't take.
import server/scenarios { Reply, TestClient, anonymous, served_routes }
import ../main { with_server }
import ./helpers/calls { add_curator, add_one_of_each, admin, approve, ask, record_core, with_key }
import ./helpers/inputs { Millis, good_request, write_routes }
import ./helpers/replies { ids_in, is_refused }
import ./helpers/rows { everything_saved }

with main

test "a query field that its route doesn't take gets 400, and nothing is saved" {
  with_server(() => {
    (ann, cy) = (add_one_of_each(), add_curator("Cy"))
    at_first = everything_saved()
    for path in [
      "/requests?researcher_id=3",
      "/requests?core_id=1&core=1",
      "/requests?x",
      "/requests/1?limit=1",
      "/requests/999999?x=1",
      "/series?series_id=1",
      "/series/1/fit?only=2",
      "/cores?name=KTB-1",
      "/cores/1?status=pending",
      "/cores/1/at-limit?top_mm=250",
      "/cores/1/cuts?top=250",
      "/accounts?name=Bo",
    ] {
      expect cy.get(path).status() == 400
    }

    expect ann.post("/requests?purpose=pollen", good_request).status() == 400
    expect admin().post("/accounts/2/token?x=1", "").status() == 400
    expect everything_saved() == at_first and ann.get("/requests").status() == 200
  })
}

test "a route's own query fields still work, and 401, 403 and 413 come before the 400" {
  with_server(() => {
    (ann, cy) = (add_one_of_each(), add_curator("Cy"))
    for path in [
      "/requests?",
      "/requests?status=",
      "/requests?core%5Fid=1",
      "/requests?&status&",
      "/requests?core_id=1&series_id=1&status=pending&limit=5",
      "/cores/1/at-limit?after=0&limit=5",
      "/cores/1/cuts?top_mm=0&bottom_mm=10&limit=5",
      "/healthz?x=1",
    ] {
      expect cy.get(path).status() == 200
    }

    expect anonymous().get("/accounts?name=Bo").status() == 401
    expect ann.get("/accounts?name=Bo").status() == 403
    expect ann.post("/requests?x=1", good_request.pad_end(65_537)).status() == 413
  })
}

// What README.md says that each route takes.
fn documented_fields(method: Str, pattern: Str) -> List<Text> {
  match "{method} {pattern}" {
    "GET /accounts" | "GET /cores/:id/at-limit" => ["after", "limit"]
    "GET /cores" => ["status", "after", "limit"]
    "GET /cores/:id/cuts" => ["top_mm", "bottom_mm", "after", "limit"]
    "GET /requests" => ["core_id", "series_id", "status", "after", "limit"]
    "GET /series" => ["core_id", "status", "after", "limit"]
    else => []
  }
}

// Each field that some route takes, with a good value.
table QueryField | value: Str {
  after          | ""
  limit          | "5"
  status         | "pending"
  core_id        | "1"
  series_id      | "1"
  top_mm         | "0"
  bottom_mm      | "10"
}

// Returns the method and pattern of each route but the health check, including any that's added
// later, with a body that it accepts and someone who may send that.
fn good_calls(ann: TestClient) -> List<(Text, Text, Text, TestClient)> {
  served_routes().filter(((_, pattern)) => pattern != "/healthz").map(((method, pattern)) => {
    (_, body, senders) = write_routes.first_where(
      ((path, _, _)) => method == "POST" and path == pattern
    ) else return (method, pattern, "", admin())
    (method, pattern, body, if senders.has("Ann") { ann } else { admin() })
  })
}

fn expect_fields_named(reply: Reply, fields: [Text]) {
  expect reply.status() == 400
  expect reply.text_at("error")
    == if fields.is_empty() {
      "this takes no query fields"
    } else {
      "this only takes the query fields {fields.join(", ")}"
    }
}

test "each route takes its own query fields, and refuses those of the others" {
  with_server(() => {
    ann = add_one_of_each()
    at_first = everything_saved()
    for (method, pattern, body, client) in good_calls(ann) {
      taken = documented_fields(method, pattern)
      for field in QueryField.all {
        // Stretches are paged by depth, and not by a cursor.
        value = if field == :after and pattern.ends_with("at-limit") { "0" } else { field.value }
        reply = client.call(method, "{pattern.replace(":id", "1")}?{field.name}={value}", body)
        if taken.has(field.name) {
          expect reply.status() == 200
        } else {
          expect_fields_named(reply, taken)
        }
      }
    }

    expect everything_saved() == at_first
  })
}

table PathId | written: Str {
  found      | "1"
  missing    | "999"
  unreadable | "one"
}

test "each route refuses a query field of any other name, before a 404 or a 409" (
  name: Text,
  value: Text?,
  id: PathId,
  reuses_key: Bool,
  body_time: Millis,
) {
  set_time_limit(5m)
  with_server(() => {
    ann = add_one_of_each()
    _ = (ask(with_key(ann), 1, 0, 10, "0.1"), record_core(with_key(admin()), "KTB-2", 0, 10))
    at_first = everything_saved()
    field = name.percent_encode()
      + (value.map(text => "={text.percent_encode()}") else if name.is_empty() { "=" } else { "" })

    for (method, pattern, body, sender) in good_calls(ann) {
      taken = documented_fields(method, pattern)
      if taken.has(name) { continue }
      var client = if reuses_key { with_key(sender) } else { sender }
      if not body.is_empty() { client = client.with_slow_body(1ms * body_time) }
      path = "{pattern.replace(":id", id.written)}?{field}"
      expect_fields_named(client.call(method, path, body), taken)
    }

    expect everything_saved() == at_first
  })
}

test "on each route, a stray query field doesn't change a 401, a 403 or a 413" {
  with_server(() => {
    (ann, cy) = (add_one_of_each(), add_curator("Cy"))
    for (method, pattern, body, _) in good_calls(ann) {
      (path, too_large) = (pattern.replace(":id", "1"), body.pad_end(65_537))
      for client in [anonymous(), ann, cy, admin()] {
        refusal = client.call(method, path, too_large).status()
        expect refusal is 401 | 403 | 413
        expect client.call(method, "{path}?x=1", too_large).status() == refusal
        expect client.call(method, "{path}?x=1", body).status()
          == if refusal == 413 { 400 } else { refusal }
      }
    }
  })
}

test "a spare & is refused by a decision, even before a 404, and by no other write" {
  with_server(() => {
    (ann, cy) = (add_one_of_each(), add_curator("Cy"))
    at_first = everything_saved()
    for decided in ["/requests/1", "/series/1", "/requests/999"] {
      for verb in ["approve", "decline"] {
        expect_fields_named(cy.post("{decided}/{verb}?&", ""), [])
      }
    }

    expect everything_saved() == at_first
    expect ann.post("/requests?&", good_request).status() == 201
    expect cy.post("/requests/1/approve?", "").status() == 200
  })
}

test "a decision's spare & is only noticed after its key and its path have been read" {
  with_server(() => {
    _ = add_one_of_each()
    cy = with_key(add_curator("Cy"))
    expect cy.post("/requests/one/approve?&", "").status() == 404
    expect approve(cy, 1).status() == 200
    expect is_refused(cy.post("/requests/2/approve?&", ""), 409, "key_reused")
  })
}

test "an empty filter on series is no filter, but an empty limit or depth gets 400" {
  with_server(() => {
    _ = add_one_of_each()
    cy = add_curator("Cy")
    for path in ["/series?status=", "/series?core_id="] { expect ids_in(cy.get(path)) == [1] }
    for path in ["/cores?limit=", "/cores/1/at-limit?after="] {
      expect cy.get(path).status() == 400
    }
  })
}
