// Asking for a sample, and following the request.
import ../main { with_server }
import ./helpers/calls {
  add_core, add_curator, add_one_of_each, add_researcher, admin, ask, record_core,
}

with main

test "a researcher asks for a sample, and a curator can't" {
  with_server(() => {
    (ann, core) = (add_researcher("Ann"), add_core())
    asked = ask(ann, core, 100, 200, "0.125")
    expect asked.status() == 201 and asked.text_at("status") == "pending"
    expect asked.json_at("interval") == `{"top_mm":100,"bottom_mm":200}`
    expect asked.json_at("fraction") == "0.1250" and asked.int_at("researcher_id") == 2
    expect ann.get("/requests/{asked.int_at("id")}").body == asked.body

    expect ask(add_curator("Cy"), core, 100, 200, "0.125").status() == 403
    expect ask(admin(), core, 100, 200, "0.125").status() == 403
  })
}

test "a request has to be inside its core, and for some of the half that may be cut" {
  with_server(() => {
    ann = add_researcher("Ann")
    core = record_core(admin(), "KTB-1", 1000, 2000).int_at("id")
    expect ask(ann, core, 999, 1500, "0.1").text_at("code") == "outside_core"
    expect ask(ann, core, 1500, 2001, "0.1").text_at("code") == "outside_core"
    expect ask(ann, core, 1500, 1500, "0.1").status() == 400
    expect ask(ann, core + 1, 1000, 2000, "0.1").status() == 404
    for fraction in ["0", "-0.1", "0.5001", "0.12345", "1e30"] {
      expect ask(ann, core, 1000, 2000, fraction).status() == 400
    }

    for fraction in ["0.0001", "0.5"] {
      expect ask(ann, core, 1000, 2000, fraction).status() == 201
    }
  })
}

test "a fraction may be sent as text, but a request has no null, NUL or status" {
  with_server(() => {
    ann = add_one_of_each()
    opening = `{"core_id":1,"interval":{"top_mm":0,"bottom_mm":10},"fraction":`
    as_text = ann.post("/requests", opening + `"0.25"}`)
    expect as_text.status() == 201 and as_text.json_at("fraction") == "0.2500"

    for field in [`"purpose":null`, `"purpose":"a\u0000b"`, `"status":"approved"`] {
      expect ann.post("/requests", "{opening}0.25,{field}\}").status() == 400
    }
  })
}

test "curators see every request, and a researcher only their own" {
  with_server(() => {
    (ann, bo, cy) = (add_researcher("Ann"), add_researcher("Bo"), add_curator("Cy"))
    (core, other_core) = (add_core(), add_core("KTB-2"))
    anns = ask(ann, core, 0, 10, "0.1").int_at("id")
    bos = ask(bo, other_core, 0, 10, "0.1").int_at("id")

    expect cy.get("/requests?status=pending").int_at("items.size") == 2
    expect cy.get("/requests?status=declined").int_at("items.size") == 0
    expect cy.get("/requests?core_id={other_core}").int_at("items.0.id") == bos
    expect cy.get("/requests?core_id={other_core}&status=pending").int_at("items.size") == 1
    expect cy.get("/requests/{anns}").status() == 200

    expect bo.get("/requests").json_at("items") == "[{bo.get("/requests/{bos}").body}]"
    expect bo.get("/requests?core_id={core}").int_at("items.size") == 0
    expect bo.get("/requests/{anns}").status() == 404
  })
}
