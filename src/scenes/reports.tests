// A core's cuts, and its stretches that are at their limit.
import ../main { with_server }
import ./helpers/calls { add_core, add_curator, add_researcher, admin, ask, record_core, sample }

with main

test "curators see which stretches are at their limit, and who holds each" {
  with_server(() => {
    (ann, bo, core) = (add_researcher("Ann"), add_researcher("Bo"), add_core())
    path = "/cores/{core}/at-limit"
    expect admin().get(path).body == `{"items":[]}`

    for (top, bottom, fraction) in [(0, 200, "0.25"), (200, 300, "0.25"), (500, 600, "0.5")] {
      expect sample(ann, core, top, bottom, fraction).status() == 200
    }

    for (top, bottom, fraction) in [(100, 400, "0.25"), (600, 700, "0.4999")] {
      expect sample(bo, core, top, bottom, fraction).status() == 200
    }

    report = add_curator("Cy").get(path)
    expect report.int_at("items.size") == 2
    expect report.json_at("items.0.interval") == `{"top_mm":100,"bottom_mm":300}`
    expect report.json_at("items.0.holders") == `[{"id":2,"name":"Ann"},{"id":3,"name":"Bo"}]`
    expect report.json_at("items.1.interval") == `{"top_mm":500,"bottom_mm":600}`
    expect report.json_at("items.1.holders") == `[{"id":2,"name":"Ann"}]`

    expect admin().get("{path}?limit=1").body
      == `{"items":[` + report.json_at("items.0") + `],"next":300}`
    expect admin().get("{path}?limit=1&after=300").body
      == `{"items":[` + report.json_at("items.1") + `]}`
    expect ann.get(path).status() == 403 and admin().get("/cores/9/at-limit").status() == 404
  })
}

test "the report reaches both ends of a core that starts below the surface" {
  with_server(() => {
    ann = add_researcher("Ann")
    core = record_core(admin(), "KTB-1", 1000, 2000).int_at("id")
    for top in [1000, 1999] {
      expect sample(ann, core, top, top + 1, "0.5").status() == 200
    }

    report = admin().get("/cores/{core}/at-limit")
    expect report.json_at("items.0.interval") == `{"top_mm":1000,"bottom_mm":1001}`
    expect report.json_at("items.1.interval") == `{"top_mm":1999,"bottom_mm":2000}`
  })
}

test "a stretch that grows between two pages is shown again, whole" {
  with_server(() => {
    (ann, bo, core) = (add_researcher("Ann"), add_researcher("Bo"), add_core())
    for top in [100, 500] {
      expect sample(ann, core, top, top + 100, "0.5").status() == 200
    }

    path = "/cores/{core}/at-limit?limit=1"
    expect admin().get(path).int_at("next") == 200
    expect sample(bo, core, 200, 300, "0.5").status() == 200

    page = admin().get("{path}&after=200")
    expect page.json_at("items.0.interval") == `{"top_mm":100,"bottom_mm":300}`
    expect page.json_at("items.0.holders") == `[{"id":2,"name":"Ann"},{"id":3,"name":"Bo"}]`
    expect page.int_at("next") == 300
  })
}

test "curators list a core's cuts and their holders, by depth" {
  with_server(() => {
    (ann, bo, core) = (add_researcher("Ann"), add_researcher("Bo"), add_core())
    expect sample(ann, core, 200, 300, "0.1").status() == 200
    expect sample(bo, core, 100, 200, "0.2").status() == 200
    expect sample(bo, add_core("KTB-2"), 100, 200, "0.2").status() == 200
    _ = ask(bo, core, 0, 500, "0.1")

    path = "/cores/{core}/cuts"
    anns = `{"request_id":1,"researcher_id":2,"researcher_name":"Ann",`
      + `"interval":{"top_mm":200,"bottom_mm":300},"fraction":0.1000}`
    bos = `{"request_id":2,"researcher_id":3,"researcher_name":"Bo",`
      + `"interval":{"top_mm":100,"bottom_mm":200},"fraction":0.2000}`
    expect admin().get(path).json_at("items") == "[{bos},{anns}]"
    expect admin().get("{path}?top_mm=199&bottom_mm=201").json_at("items") == "[{bos},{anns}]"
    expect admin().get("{path}?top_mm=200").json_at("items") == "[{anns}]"
    expect admin().get("{path}?bottom_mm=200").json_at("items") == "[{bos}]"
    expect admin().get("{path}?top_mm=250&bottom_mm=250").status() == 400

    next = admin().get("{path}?limit=1").text_at("next")
    expect admin().get("{path}?after={next}").json_at("items") == "[{anns}]"
    expect ann.get(path).status() == 403 and admin().get("/cores/9/cuts").status() == 404
  })
}

test "cuts are paged by their tops, and those that tie by their requests" {
  with_server(() => {
    (ann, core) = (add_researcher("Ann"), add_core())
    for (top, bottom) in [(10, 30), (0, 90), (10, 20)] {
      expect sample(ann, core, top, bottom, "0.1").status() == 200
    }

    path = "/cores/{core}/cuts?limit=2"
    first = admin().get(path)
    expect first.int_at("items.0.request_id") == 2 and first.int_at("items.1.request_id") == 1
    second = admin().get("{path}&after={first.text_at("next")}")
    expect second.int_at("items.size") == 1 and second.int_at("items.0.request_id") == 3
  })
}
