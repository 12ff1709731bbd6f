// Counting a core's requests by status, and listing cores by that.
import sql
import tasks
import server/scenarios { Reply, TestClient, anonymous, wait }
import ../main { steps_before, with_database, with_server }
import ../migrations
import ./helpers/calls {
  add_core, add_curator, add_researcher, admin, approve, approve_series, ask, ask_series, decline,
  decline_series, only, record_core, sample, sign_in, with_key,
}
import ./helpers/inputs { Fate, Millis, OneOfTwo, end_to_end, pollen }
import ./helpers/replies { counts_in, ids_in, is_refused }
import ./helpers/rows { ann_and_core, force_approval }

with main

// A core's id, and how many of its requests are pending, approved and declined.
type Tally = (Int, (Int, Int, Int))

fn tallies_in(page: Reply) -> List<Tally> {
  List.filled_by(page.int_at("items.size"), i => {
    at = ["id", "pending", "approved", "declined"].map(field => page.int_at("items.{i}.{field}"))
    (at[0], (at[1], at[2], at[3]))
  })
}

// Returns the counts of the only core. It has to be listed just as it's looked up, with no query
// and under each status whose count is above 0, and under no other.
fn core_counts(client: TestClient) -> (Int, Int, Int) {
  shown = client.get("/cores/1")
  expect client.get("/cores").json_at("items") == "[{shown.body}]"
  for status in Fate.all {
    listed: Text = if shown.int_at(status.name) > 0 { "[{shown.body}]" } else { "[]" }
    expect client.get("/cores?status={status}").json_at("items") == listed
  }

  counts_in(shown)
}

test "a new core has no requests in any status" {
  with_server(() => {
    cy = add_curator("Cy")
    recorded = record_core(cy, "KTB-1", 0, 9000)
    expect recorded.status() == 201 and counts_in(recorded) == (0, 0, 0)
    expect core_counts(cy) == (0, 0, 0)
  })
}

test "a core's counts follow each decision, and a researcher's are of their own requests" {
  with_server(() => {
    (ann, bo, cy) = (add_researcher("Ann"), add_researcher("Bo"), add_curator("Cy"))
    core = add_core()
    _ = ask(ann, core, 1000, 2000, "0.5")
    _ = (ask(bo, core, 1500, 2500, "0.25"), ask(bo, core, 4000, 4100, "0.25"))
    expect core_counts(cy) == (3, 0, 0)

    expect approve(cy, 1).status() == 200 and core_counts(cy) == (2, 1, 0)
    expect is_refused(approve(cy, 2), 409, "over_limit") and core_counts(cy) == (2, 1, 0)
    expect decline(cy, 2).status() == 200 and core_counts(cy) == (1, 1, 1)
    expect [admin(), ann, bo].map(core_counts) == [(1, 1, 1), (0, 1, 0), (1, 0, 1)]
  })
}

test "each sample counts as one of its core's requests, and its series adds nothing" {
  with_server(() => {
    (ann, cy, core) = (add_researcher("Ann"), add_curator("Cy"), add_core())
    _ = ask_series(ann, core, List.filled_by(5, i => (1000 * i, 1000 * i + 1000, "0.25")))
    _ = ask(ann, core, 6000, 7000, "0.25")
    expect core_counts(cy) == (6, 0, 0)

    expect approve_series(cy, 1, only([1, 2])).status() == 200
    expect counts_in(decline_series(cy, 1)) == (0, 2, 3)
    expect core_counts(cy) == (1, 2, 3) and core_counts(ann) == (1, 2, 3)
  })
}

test "cores are listed in pages, by what has become of their requests" {
  with_server(() => {
    (ann, cy) = (add_researcher("Ann"), add_curator("Cy"))
    ids = ["P", "Q", "R", "S", "T"].map(name => add_core(name))
    (p, q, r, t) = (ids[0], ids[1], ids[2], ids[4])
    for core in [p, r, r, t] { _ = ask(ann, core, 0, 10, "0.25") }
    expect sample(ann, q, 0, 10, "0.25").status() == 200

    first = cy.get("/cores?status=pending&limit=2")
    expect tallies_in(first) == [(p, (1, 0, 0)), (r, (2, 0, 0))]
    last = cy.get("/cores?status=pending&limit=2&after={first.text_at("next")}")
    expect ids_in(last) == [t] and not last.contains(`"next"`)
    expect ids_in(cy.get("/cores?status=approved")) == [q]

    expect decline(cy, 1).status() == 200
    expect ids_in(cy.get("/cores?status=pending")) == [r, t]
    expect ids_in(cy.get("/cores?status=declined")) == [p]
    whole = cy.get("/cores")
    expect ids_in(whole) == ids and tallies_in(whole)[3].1 == (0, 0, 0)
  })
}

test "cores aren't listed by an unknown status or for a stranger, and no count can be sent in" {
  with_server(() => {
    cy = add_curator("Cy")
    for value in ["waiting", "", "Pending", "pending,approved"] {
      expect cy.get("/cores?status={value}").status() == 400
    }

    expect anonymous().get("/cores?status=pending").status() == 401
    counted = `{"name":"KTB-1","interval":{"top_mm":0,"bottom_mm":9000},"pending":3}`
    expect cy.post("/cores", counted).status() == 400 and ids_in(cy.get("/cores")).is_empty()
  })
}

test "cores that are read while curators decide have each request once, and fit their filter" (
  delay: Millis,
) {
  set_time_limit(5m)
  with_server(() => {
    (ann, cy, di, core) = (add_researcher("Ann"), add_curator("Cy"), add_curator("Di"), add_core())
    _ = (ask_series(ann, core, pollen), ask(ann, core, 0, 10, "0.1"))
    possible = [(4, 0, 0), (1, 3, 0), (3, 0, 1), (0, 3, 1)]

    _ = tasks.map_index(12, i => {
      wait(Duration.from_ms(if i < 2 { delay } else { 5 * i }))
      match i {
        0 => expect approve_series(cy, 1).status() == 200
        1 => expect decline(di, 4).status() == 200
        else => {
          listed = tallies_in(admin().get("/cores?status=pending"))
          expect listed.size <= 1 and listed.all(((_, now)) => possible.has(now) and now.0 > 0)
          expect possible.has(counts_in(admin().get("/cores/{core}")))
        }
      }
    })

    expect core_counts(cy) == (0, 3, 1)
  })
}

test "an older database's requests count, and one that's sent again under its key counts once" {
  asked: Sql = """
    insert into series (researcher_id, core_id, purpose) values (2, 1, '');
    insert into sample_request (
      researcher_id, core_id, top_mm, bottom_mm, fraction, purpose, series_id)
    select 2, 1, i, i + 1, 0.25, '', case when i > 3 then 1 end from generate_series(1, 6) i;
    update sample_request set status = 'declined', decided_by = 1, decided_at = now()
    where series_id = 1
    """
  inserts = [ann_and_core, asked, force_approval([1]).as_sql()]
  with_database(inserts, steps_before(migrations.consecutive_ids), () => {
    (ann, cy) = (with_key(sign_in("Ann", 2)), add_curator("Cy"))
    expect core_counts(cy) == (2, 1, 3)

    for _ in 0..2 { expect ask(ann, 1, 100, 200, "0.25").status() == 201 }
    expect core_counts(cy) == (3, 1, 3)
  })
}

// ## A plain model
// It's just a list of what was asked for, and what became of it.

type CoreId = Int where 1 <= it <= 4

data Asked { who: OneOfTwo, core_id: CoreId, is_pair: Bool, fate: Fate }

fn Asked.play(self, client: TestClient) {
  path = if @is_pair {
    "/series/{ask_series(client, @core_id, end_to_end(2, "0.01")).int_at("id")}"
  } else {
    "/requests/{ask(client, @core_id, 0, 10, "0.01").int_at("id")}"
  }

  match @fate {
    :pending => {}
    :approved => expect admin().post("{path}/approve", "").status() == 200
    :declined => expect admin().post("{path}/decline", "").status() == 200
  }
}

fn number_of(seen: [Asked], core_id: Int, fate: Fate) -> Int {
  seen
    .filter(one => one.core_id == core_id and one.fate == fate)
    .sum(one => if one.is_pair { 2 } else { 1 })
}

fn tally_of(seen: [Asked], id: Int) -> Tally {
  numbers = Fate.all.map(fate => number_of(seen, id, fate))
  (id, (numbers[0], numbers[1], numbers[2]))
}

// Follows a list of cores to its end, in pages of two.
fn expect_cores(client: TestClient, query: Str, wanted: [Tally], after: Str = "") {
  page = client.get("/cores?limit=2&after={after}{query}")
  expect tallies_in(page) == wanted.first_items(2) and page.contains(`"next"`) == (wanted.size > 2)
  if wanted.size > 2 {
    expect_cores(client, query, wanted[2..], page.text_at("next"))
  }
}

fn expect_counts(client: TestClient, seen: [Asked]) {
  whole = [1, 2, 3, 4].map(id => tally_of(seen, id))
  for (id, wanted) in whole { expect counts_in(client.get("/cores/{id}")) == wanted }
  expect_cores(client, "", whole)
  for fate in Fate.all {
    expect_cores(client, "&status={fate}", whole.filter(((id, _)) => number_of(seen, id, fate) > 0))
  }
}

test "each caller's counts and lists of cores agree with a plain model" (history: [Asked; 10]) {
  set_time_limit(5m)
  with_server(() => {
    researchers = [add_researcher("Ann"), add_researcher("Bo")]
    for id in 1..=4 { _ = add_core("KTB-{id}") }
    for asked in history { asked.play(researchers[asked.who]) }

    expect_counts(add_curator("Cy"), history)
    for who, client in researchers { expect_counts(client, history.filter(one => one.who == who)) }
  })
}
