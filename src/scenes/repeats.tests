// Writes that are sent again under an Idempotency-Key.
import ../main { with_server }
import ./helpers/calls {
  add_core, add_curator, add_one_of_each, add_researcher, admin, approve_series, ask, ask_series,
  decline_series, only, record_core, with_key, with_token,
}
import ./helpers/inputs { pollen }
import ./helpers/replies { counts_in, ids_in, is_refused }

with main

test "a request that's sent again under its key is made once, but a token is issued afresh" {
  with_server(() => {
    (ann, core) = (with_key(add_researcher("Ann")), add_core())
    first = ask(ann, core, 0, 10, "0.1")
    expect ask(ann, core, 0, 10, "0.1").body == first.body
    expect ann.get("/requests").json_at("items") == "[{first.body}]"

    tokens =
      List.filled_by(2, _ => with_key(admin()).post("/accounts/2/token", "").text_at("token"))
    expect tokens.map(token => with_token("Ann", token).get("/requests").status()) == [401, 200]
  })
}

test "a key can't be used for another request, except by someone else" {
  with_server(() => {
    (ann, bo) = (with_key(add_one_of_each()), with_key(add_researcher("Bo")))
    expect ask(ann, 1, 0, 10, "0.1", "pollen").status() == 201
    expect is_refused(ask(ann, 1, 0, 10, "0.2", "pollen"), 409, "key_reused")
    expect ask(bo, 1, 0, 10, "0.2", "pollen").status() == 201
  })
}

test "a series that's sent or decided again under its key gets its first reply" {
  with_server(() => {
    (ann, core) = (with_key(add_researcher("Ann")), add_core())
    (cy, di) = (with_key(add_curator("Cy")), with_key(add_curator("Di")))
    for _ in 0..2 {
      expect counts_in(ask_series(ann, core, pollen)) == (3, 0, 0)
      expect counts_in(approve_series(cy, 1, only([2]))) == (2, 1, 0)
      expect counts_in(decline_series(di, 1)) == (0, 1, 2)
    }

    expect is_refused(approve_series(cy, 1, only([3])), 409, "key_reused")
    expect ids_in(ann.get("/requests")) == [1, 2, 3]
  })
}

test "a core that's recorded again under its key gets its first reply, whatever was asked since" {
  with_server(() => {
    cy = with_key(add_curator("Cy"))
    first = record_core(cy, "KTB-1", 0, 9000)
    expect ask(add_researcher("Ann"), 1, 0, 10, "0.1").status() == 201
    expect record_core(cy, "KTB-1", 0, 9000).body == first.body
  })
}
