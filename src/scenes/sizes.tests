// Texts and bodies that are too large.
import server/scenarios { anonymous }
import ../main { with_server }
import ./helpers/calls {
  add_core, add_curator, add_researcher, admin, ask, ask_series, record_core, register, with_key,
}
import ./helpers/inputs { Millis, good_core, good_request, pollen, write_routes }
import ./helpers/rows { everything_saved }

with main

test "a name has up to 200 characters, and a purpose up to 2,000" {
  with_server(() => {
    (ann, core) = (add_researcher("Ann"), add_core())
    for (extra, status) in [(0, 201), (1, 400)] {
      name = "é".repeat(200 + extra)
      expect register(admin(), name, "curator").status() == status
      expect record_core(admin(), name, 0, 10).status() == status

      // This note is three characters in a name's key, so it makes the longest one.
      expect record_core(admin(), "\u{1d160}".repeat(200 + extra), 0, 10).status() == status
      expect ask(ann, core, 0, 10, "0.1", "é".repeat(2_000 + extra)).status() == status
    }

    expect ann.get("/requests/1").text_at("purpose") == "é".repeat(2_000)
  })
}

test "a body of 65,537 bytes gets 413, and one of 65,536 is read" {
  with_server(() => {
    (ann, cy) = (add_researcher("Ann"), add_curator("Cy"))
    _ = ask(ann, add_core(), 0, 10, "0.1")
    at_first = everything_saved()

    expect ask(ann, 1, 0, 10, "0.1", "a".repeat(70_000)).text_at("error")
      == "the request is too large"
    expect ann.post("/requests", good_request.pad_end(65_537)).status() == 413
    expect cy.post("/cores", good_core.pad_end(65_537)).status() == 413
    for verb in ["approve", "decline"] {
      expect cy.post("/requests/1/{verb}", `{}`.pad_end(65_537)).status() == 413
    }

    expect everything_saved() == at_first
    expect ann.post("/requests", good_request.pad_end(65_536)).status() == 201
  })
}

type Excess = Int where 1 <= it <= 200_000

test "each write that's too large is refused, whoever sends it and however, and saves nothing" (
  excess: Excess,
  body_time: Millis,
  has_key: Bool,
) {
  set_time_limit(5m)
  with_server(() => {
    (ann, cy) = (add_researcher("Ann"), add_curator("Cy"))
    _ = (ask(ann, add_core(), 0, 10, "0.1"), ask_series(ann, 1, pollen))
    at_first = everything_saved()

    for (path, body, senders) in write_routes {
      too_large = body.pad_end(65_536 + excess)
      expect anonymous().post(path, too_large).status() == 401
      for caller in [ann, cy, admin()] {
        client = (if has_key { with_key(caller) } else { caller }).with_slow_body(1ms * body_time)
        expect client.post(path, too_large).status()
          == if senders.has(caller.name) { 413 } else { 403 }
      }
    }

    expect everything_saved() == at_first
  })
}
