// Who may call each route. These find the routes by themselves, including any that's added later.
import server/access_test { Customer }
import server/request_search
import server/test_db
import ../main { with_server }
import ./helpers/calls {
  add_curator, add_researcher, admin, approve, approve_series, ask, ask_series, decline,
  decline_series, record_core,
}

with main

fn set_up_researcher(name: Str) -> Customer {
  (researcher, curator) = (add_researcher(name), add_curator("curator for {name}"))
  core = record_core(curator, "core for {name}", 0, 100).int_at("id")

  // The access test tries the earliest requests, so those are left pending, and fit. The last two
  // would go over the limit.
  tops = [30, 40, 0, 10, 20, 0, 0]
  ids = tops.map(top => ask(researcher, core, top, top + 5, "0.5").int_at("id"))
  _ = approve(curator, ids[2])
  _ = approve(curator, ids[3])
  _ = decline(curator, ids[4])
  series_ids = [50, 60, 70, 80].map(top => {
    ask_series(researcher, core, [(top, top + 5, "0.5"), (90, 95, "0.25")]).int_at("id")
  })

  _ = (approve_series(curator, series_ids[2], `{}`), decline_series(curator, series_ids[3], `{}`))
  for list in ["/requests", "/series"] {
    _ = researcher.get("{list}?after={researcher.get("{list}?limit=1").text_at("next")}")
  }

  Customer {
    people: [researcher],
    staff: [admin(), curator],
    staff_only: [
      "/accounts/*",
      "POST /cores",
      "/cores/:id/at-limit",
      "/cores/:id/cuts",
      "/requests/:id/approve",
      "/requests/:id/decline",
      "/series/:id/fit",
      "/series/:id/approve",
      "/series/:id/decline",
    ],
    never_changes: [
      ([researcher], "select * from cut"),
      ([researcher], "select * from sample_request where status <> 'pending'"),
      ([researcher], "select * from core"),
      ([researcher, curator], "select account::text from account"),
      ([curator, admin()], "select id, top_mm, bottom_mm, fraction from sample_request"),
    ],
  }
}

test "each route keeps researchers apart, and out of the curators' work" {
  set_time_limit(5m)
  access_test.run(with_server, set_up_researcher, read_rows: test_db.rows, [
    :shared("GET /cores"),
    :shared("GET /cores/:id"),
    :shared_input("POST /requests", "core_id"),
    :shared_input("POST /series", "core_id"),
  ])
}

test "no run of requests breaks one of the database's rules, or gets a 500" (
  seed: request_search.Seed,
) {
  set_time_limit(5m)
  request_search.run(with_server, seed, set_up_researcher)
}
