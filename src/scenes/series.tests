// Asking for a series, and following it.
import server/scenarios { anonymous }
import server/test_db
import ../main { with_server }
import ./helpers/calls {
  add_core, add_curator, add_researcher, approve, ask, ask_series, decline, sample, with_key,
}
import ./helpers/inputs { Sample, end_to_end, good_series, pollen }
import ./helpers/replies { counts_in, ids_in, interval_at, intervals_at, is_refused }
import ./helpers/rows { everything_saved }

with main

// ## Asking for a series

test "each sample of a series is a pending request, in the order sent" {
  with_server(() => {
    (ann, core) = (add_researcher("Ann"), add_core())
    expect not ask(ann, core, 0, 10, "0.1").contains("series_id")

    asked = ask_series(ann, core, pollen, "pollen")
    expect asked.status() == 201
    expect asked.body
      == `{"id":1,"researcher_id":2,"core_id":1,"purpose":"pollen","requested_at":`
        + asked.json_at("requested_at")
        + `,"pending":3,"approved":0,"declined":0}`

    listed = ann.get("/requests?series_id=1")
    expect ids_in(listed) == [2, 3, 4]
    for i, (top, bottom, fraction) in pollen {
      expect interval_at(listed, "items.{i}.interval") == (top, bottom)
      expect listed.json_at("items.{i}.fraction") == fraction.pad_end(6, '0')
      expect listed.text_at("items.{i}.purpose") == "pollen"
      expect listed.text_at("items.{i}.status") == "pending"
      expect listed.int_at("items.{i}.series_id") == 1
    }

    expect ann.post("/series", good_series).text_at("purpose") == ""
    expect ask_series(add_curator("Cy"), core, pollen).status() == 403
  })
}

test "a series has 1 to 500 samples, and is refused whole if one would be" {
  with_server(() => {
    (ann, core) = (add_researcher("Ann"), add_core())
    at_first = everything_saved()
    for size in [0, 501] {
      expect ask_series(ann, core, end_to_end(size, "0.1")).status() == 400
    }

    outside = ask_series(ann, core, [(0, 10, "0.1"), (8990, 9010, "0.1"), (9010, 9020, "0.1")])
    expect is_refused(outside, 400, "outside_core")
    expect outside.text_at("error") == "samples[1]: the core only runs from 0 to 9000 mm"

    bad_samples: List<Sample> = [(5, 5, "0.1"), (-1, 5, "0.1"), (20, 30, "0"), (20, 30, "0.5001")]
    for bad in bad_samples {
      refused = ask_series(ann, core, [(10, 20, "0.1"), bad])
      expect refused.status() == 400 and not refused.contains(`"code"`)
      expect refused.text_at("error").starts_with("samples[1].")
    }

    expect ask_series(ann, core + 1, pollen).status() == 404
    expect ask_series(ann, core, pollen, "é".repeat(2_001)).status() == 400
    expect everything_saved() == at_first

    upward = end_to_end(500, "0.5").reversed()
    expect counts_in(ask_series(ann, core, upward)) == (500, 0, 0)
    expect test_db.rows("select top_mm from sample_request order by id").map(row => row[0])
      == upward.map(((top, _, _)) => some("{top}"))
  })
}

test "a series' samples may overlap, unless they alone would take more than half" {
  with_server(() => {
    (ann, core) = (add_researcher("Ann"), add_core())
    expect sample(add_researcher("Bo"), core, 0, 9000, "0.5").status() == 200
    at_first = everything_saved()

    first_two: List<Sample> = [(100, 200, "0.25"), (150, 250, "0.25")]
    refused = ask_series(ann, core, first_two + [(180, 300, "0.125")])
    expect is_refused(refused, 400, "over_limit")
    expect intervals_at(refused, "stretches") == [(180, 200)]
    expect everything_saved() == at_first

    expect ask_series(ann, core, first_two + [(200, 300, "0.125")]).status() == 201
  })
}

// This runs many times, with other crashes, lost messages and orders of events.
test "whatever fails, a series is recorded whole or not at all, and a retry records it once" {
  set_time_limit(5m)
  with_server(() => {
    (ann, core) = (with_key(add_researcher("Ann")), add_core())
    first = simulate(() => ask_series(ann, core, pollen))
    saved = ids_in(ann.get("/series")).size
    expect ids_in(ann.get("/requests")).size == 3 * saved
    if first.end is :status(201) { expect saved == 1 }

    retry = ask_series(ann, core, pollen)
    expect counts_in(retry) == (3, 0, 0) and ann.get("/series").json_at("items") == "[{retry.body}]"
    expect ids_in(ann.get("/requests")).size == 3
  })
}

// ## Following a series

test "series are listed in pages, by core, and by what has become of their samples" {
  with_server(() => {
    (ann, bo, cy) = (add_researcher("Ann"), add_researcher("Bo"), add_curator("Cy"))
    (core, other_core) = (add_core(), add_core("KTB-2"))
    asked = ask_series(ann, core, pollen)
    expect ann.get("/series/1").body == asked.body and cy.get("/series/1").body == asked.body
    _ = (ask_series(bo, core, pollen[..1]), ask_series(ann, other_core, pollen))
    _ = ask(ann, core, 0, 10, "0.1")

    for id in [1, 2, 8] { expect approve(cy, id).status() == 200 }
    for id in [3, 4] { expect decline(cy, id).status() == 200 }
    shown = [1, 2, 3].map(id => cy.get("/series/{id}"))
    expect shown.map(counts_in) == [(0, 2, 1), (0, 0, 1), (3, 0, 0)]
    expect cy.get("/series").json_at("items") == "[{shown.map(reply => copy reply.body).join(",")}]"

    lists: List<(Text, List<Int>)> = [
      ("", [1, 2, 3]),
      ("core_id={core}", [1, 2]),
      ("status=pending", [3]),
      ("status=approved", [1]),
      ("status=declined", [1, 2]),
      ("status=declined&core_id={other_core}", []),
    ]
    for (query, ids) in lists {
      expect ids_in(cy.get("/series?{query}")) == ids
      expect ids_in(ann.get("/series?{query}")) == ids.filter(id => id != 2)
    }

    expect cy.get("/series?status=approved").json_at("items.0") == shown[0].body
    first = cy.get("/series?limit=2")
    expect ids_in(first) == [1, 2]
      and ids_in(cy.get("/series?after={first.text_at("next")}")) == [3]
    expect cy.get("/series?status=lost").status() == 400
  })
}

test "a researcher sees only their own series" {
  with_server(() => {
    (ann, bo) = (add_researcher("Ann"), add_researcher("Bo"))
    id = ask_series(ann, add_core(), pollen).int_at("id")

    hers = bo.get("/series/{id}")
    expect hers.status() == 404 and hers.body == bo.get("/series/{id + 1}").body
    for path in ["/series", "/requests?series_id={id}"] {
      expect bo.get(path).body == `{"items":[]}` and anonymous().get(path).status() == 401
    }
  })
}
