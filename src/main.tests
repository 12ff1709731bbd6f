import sql
import tasks
import server/db
import server/scenarios { Reply, TestClient, anonymous, wait }
import server/test_db
import ./scenes/helpers/calls {
  add_core, add_curator, add_researcher, admin, approve, approve_series, ask, ask_series, decline,
  decline_series, fit_of, only, sample, sign_in, with_key,
}
import ./scenes/helpers/inputs {
  Millis, OneOfTwo, Sample, end_to_end, good_series, pollen, three_metres,
}
import ./scenes/helpers/replies {
  counts_in, how_many_got, ids_in, interval_at, intervals_at, is_over_limit, is_refused,
}
import ./scenes/helpers/rows { ann_and_core, block_writes, cut_count, everything_saved }

with main

// ## Asking for a series

test "each sample of a series is a pending request, in the order sent" {
  with_server(() => {
    (ann, core) = (add_researcher("Ann"), add_core())
    expect not ask(ann, core, 0, 10, "0.1").contains("series_id")

    asked = ask_series(ann, core, pollen, "pollen")
    expect asked.status() == 201
    expect asked.body
      == `{"id":1,"researcher_id":2,"core_id":1,"purpose":"pollen","requested_at":`
        + asked.json_at("requested_at")
        + `,"pending":3,"approved":0,"declined":0}`

    listed = ann.get("/requests?series_id=1")
    expect ids_in(listed) == [2, 3, 4]
    for i, (top, bottom, fraction) in pollen {
      expect interval_at(listed, "items.{i}.interval") == (top, bottom)
      expect listed.json_at("items.{i}.fraction") == fraction.pad_end(6, '0')
      expect listed.text_at("items.{i}.purpose") == "pollen"
      expect listed.text_at("items.{i}.status") == "pending"
      expect listed.int_at("items.{i}.series_id") == 1
    }

    expect ann.post("/series", good_series).text_at("purpose") == ""
    expect ask_series(add_curator("Cy"), core, pollen).status() == 403
  })
}

test "a series has 1 to 500 samples, and is refused whole if one would be" {
  with_server(() => {
    (ann, core) = (add_researcher("Ann"), add_core())
    at_first = everything_saved()
    for size in [0, 501] {
      expect ask_series(ann, core, end_to_end(size, "0.1")).status() == 400
    }

    outside = ask_series(ann, core, [(0, 10, "0.1"), (8990, 9010, "0.1"), (9010, 9020, "0.1")])
    expect is_refused(outside, 400, "outside_core")
    expect outside.text_at("error") == "samples[1]: the core only runs from 0 to 9000 mm"

    bad_samples: List<Sample> = [(5, 5, "0.1"), (-1, 5, "0.1"), (20, 30, "0"), (20, 30, "0.5001")]
    for bad in bad_samples {
      refused = ask_series(ann, core, [(10, 20, "0.1"), bad])
      expect refused.status() == 400 and not refused.contains(`"code"`)
      expect refused.text_at("error").starts_with("samples[1].")
    }

    expect ask_series(ann, core + 1, pollen).status() == 404
    expect ask_series(ann, core, pollen, "é".repeat(2_001)).status() == 400
    expect everything_saved() == at_first

    upward = end_to_end(500, "0.5").reversed()
    expect counts_in(ask_series(ann, core, upward)) == (500, 0, 0)
    expect test_db.rows("select top_mm from sample_request order by id").map(row => row[0])
      == upward.map(((top, _, _)) => some("{top}"))
  })
}

test "a series' samples may overlap, unless they alone would take more than half" {
  with_server(() => {
    (ann, core) = (add_researcher("Ann"), add_core())
    expect sample(add_researcher("Bo"), core, 0, 9000, "0.5").status() == 200
    at_first = everything_saved()

    first_two: List<Sample> = [(100, 200, "0.25"), (150, 250, "0.25")]
    refused = ask_series(ann, core, first_two + [(180, 300, "0.125")])
    expect is_refused(refused, 400, "over_limit")
    expect intervals_at(refused, "stretches") == [(180, 200)]
    expect everything_saved() == at_first

    expect ask_series(ann, core, first_two + [(200, 300, "0.125")]).status() == 201
  })
}

// ## Following a series

test "series are listed in pages, by core, and by what has become of their samples" {
  with_server(() => {
    (ann, bo, cy) = (add_researcher("Ann"), add_researcher("Bo"), add_curator("Cy"))
    (core, other_core) = (add_core(), add_core("KTB-2"))
    asked = ask_series(ann, core, pollen)
    expect ann.get("/series/1").body == asked.body and cy.get("/series/1").body == asked.body
    _ = (ask_series(bo, core, pollen[..1]), ask_series(ann, other_core, pollen))
    _ = ask(ann, core, 0, 10, "0.1")

    for id in [1, 2, 8] { expect approve(cy, id).status() == 200 }
    for id in [3, 4] { expect decline(cy, id).status() == 200 }
    shown = [1, 2, 3].map(id => cy.get("/series/{id}"))
    expect shown.map(counts_in) == [(0, 2, 1), (0, 0, 1), (3, 0, 0)]
    expect cy.get("/series").json_at("items") == "[{shown.map(reply => copy reply.body).join(",")}]"

    lists: List<(Text, List<Int>)> = [
      ("", [1, 2, 3]),
      ("core_id={core}", [1, 2]),
      ("status=pending", [3]),
      ("status=approved", [1]),
      ("status=declined", [1, 2]),
      ("status=declined&core_id={other_core}", []),
    ]
    for (query, ids) in lists {
      expect ids_in(cy.get("/series?{query}")) == ids
      expect ids_in(ann.get("/series?{query}")) == ids.filter(id => id != 2)
    }

    expect cy.get("/series?status=approved").json_at("items.0") == shown[0].body
    first = cy.get("/series?limit=2")
    expect ids_in(first) == [1, 2]
      and ids_in(cy.get("/series?after={first.text_at("next")}")) == [3]
    expect cy.get("/series?status=lost").status() == 400
  })
}

test "a researcher sees only their own series" {
  with_server(() => {
    (ann, bo) = (add_researcher("Ann"), add_researcher("Bo"))
    id = ask_series(ann, add_core(), pollen).int_at("id")

    hers = bo.get("/series/{id}")
    expect hers.status() == 404 and hers.body == bo.get("/series/{id + 1}").body
    for path in ["/series", "/requests?series_id={id}"] {
      expect bo.get(path).body == `{"items":[]}` and anonymous().get(path).status() == 401
    }
  })
}

// ## Checking and deciding a series

// Each stretch at its limit on core 1, with its holders' names.
fn held_stretches() -> List<((Int, Int), List<Text>)> {
  report = admin().get("/cores/1/at-limit")
  List.filled_by(report.int_at("items.size"), i => {
    holders = "items.{i}.holders"
    names =
      List.filled_by(report.int_at("{holders}.size"), j => report.text_at("{holders}.{j}.name"))
    (interval_at(report, "items.{i}.interval"), names)
  })
}

test "only a curator checks a series' fit, which changes nothing and holds nothing back" {
  with_server(() => {
    (ann, cy, core) = (add_researcher("Ann"), add_curator("Cy"), add_core())
    _ = ask_series(ann, core, pollen)
    at_first = everything_saved()
    expect cy.get("/series/1/fit").body == `{"fits":[1,2,3],"blocked":[],"stretches":[]}`
    expect ann.get("/series/1/fit").status() == 403
      and anonymous().get("/series/1/fit").status() == 401
    expect cy.get("/series/2/fit").status() == 404
    expect everything_saved() == at_first

    expect sample(add_researcher("Bo"), core, 1010, 1500, "0.5").status() == 200
    expect fit_of(1) == ([1, 3], [2], [(1010, 1020)])
  })
}

test "a curator approves a series once, and each sample has its own cut" {
  with_server(() => {
    (ann, cy) = (add_researcher("Ann"), add_curator("Cy"))
    id = ask_series(ann, add_core(), pollen, "pollen").int_at("id")
    for (client, status) in [(ann, 403), (anonymous(), 401)] {
      expect approve_series(client, id).status() == status
      expect decline_series(client, id).status() == status
    }

    approved = approve_series(cy, id)
    expect approved.status() == 200 and counts_in(approved) == (0, 3, 0)
    expect ann.get("/series/{id}").body == approved.body
    expect ann.get("/requests/3").int_at("decided_by") == 3
    expect test_db.rows("select cut::text from cut order by request_id")
      == [["(1,2,1,2000,2020,0.2500)"], ["(2,2,1,1000,1020,0.2500)"], ["(3,2,1,3000,3020,0.5000)"]]
    expect held_stretches() == [((3000, 3020), ["Ann"])]
    expect cy.get("/series/{id}/fit").body == `{"fits":[],"blocked":[],"stretches":[]}`

    for again in [approve_series(cy, id), decline_series(cy, id), approve(cy, 1)] {
      expect is_refused(again, 409, "already_decided")
    }
  })
}

test "a series that doesn't fit is refused whole, and what fits can be approved by itself" {
  with_server(() => {
    (ann, bo, cy) = (add_researcher("Ann"), add_researcher("Bo"), add_curator("Cy"))
    core = add_core()
    expect sample(bo, core, 1000, 2000, "0.25").status() == 200
    id = ask_series(ann, core, [
      (1000, 1100, "0.25"),
      (1050, 1150, "0.125"),
      (1100, 1200, "0.25"),
      (1990, 2010, "0.5"),
      (2010, 2030, "0.5"),
    ]).int_at("id")
    [a, b, c, d, e] = ids_in(ann.get("/requests?series_id={id}")) else panic("it has five samples")
    over: List<(Int, Int)> = [(1050, 1150), (1990, 2000)]

    expect fit_of(id) == ([a, c, e], [b, d], over)
    expect is_over_limit(approve_series(cy, id), over)
    expect is_over_limit(approve_series(cy, id, only([b, c])), [(1100, 1150)])
    expect counts_in(ann.get("/series/{id}")) == (5, 0, 0) and cut_count() == 1

    expect counts_in(approve_series(cy, id, only([e, a, c]))) == (2, 3, 0)
    expect fit_of(id) == ([], [b, d], over)
    expect is_refused(decline_series(cy, id, only([b, a])), 409, "already_decided")
    expect ids_in(ann.get("/requests?status=pending")) == [b, d]
    expect counts_in(decline_series(cy, id, `{}`)) == (0, 3, 2)
    expect held_stretches() == [((1000, 1200), ["Ann", "Bo"]), ((2010, 2030), ["Ann"])]
    expect ids_in(cy.get("/series?status=declined")) == [id]
    expect ids_in(cy.get("/series?status=pending")).is_empty()
  })
}

test "a sample can be decided alone, and the series then decides the rest" {
  with_server(() => {
    (ann, cy, core) = (add_researcher("Ann"), add_curator("Cy"), add_core())
    _ = (ask_series(ann, core, three_metres), ask(ann, core, 0, 10, "0.1"))
    expect decline(cy, 2).int_at("series_id") == 1
    expect counts_in(approve_series(cy, 1)) == (0, 2, 1)
    expect ids_in(ann.get("/requests?status=pending")) == [4]
  })
}

test "an id from elsewhere is refused before a decided sample, and that before the limit" {
  with_server(() => {
    (ann, core) = (add_researcher("Ann"), add_core())
    _ = ask_series(ann, core, three_metres)
    expect sample(ann, core, 0, 10, "0.5").status() == 200 and approve(admin(), 2).status() == 200

    expect approve_series(admin(), 1, only([1, 2, 4])).status() == 400
    expect is_refused(approve_series(admin(), 1, only([1, 2])), 409, "already_decided")
    expect is_over_limit(approve_series(admin(), 1, only([1])), [(0, 10)])
  })
}

// ## A series is saved whole or not at all

test "of two rival series that are approved at once, one is cut whole and the other not at all" {
  with_server(() => {
    core = add_core()
    _ = ask_series(add_researcher("Ann"), core, end_to_end(200, "0.5"))
    _ = ask_series(add_researcher("Bo"), core, end_to_end(200, "0.5", from: 1995))
    curators = [add_curator("Cy"), add_curator("Di")]

    replies = tasks.map_index(2, i => approve_series(curators[i], i + 1))
    (winner, loser) = if replies[0].status() == 200 { (0, 1) } else { (1, 0) }
    expect counts_in(replies[winner]) == (0, 200, 0)
      and is_over_limit(replies[loser], [(1995, 2000)])
    expect cut_count() == 200 and counts_in(admin().get("/series/{loser + 1}")) == (200, 0, 0)
  })
}

test "of curators who name one sample at once, in a series or alone, only one decides anything" (
  sent_at: [Millis; 3],
  blocked_for: Millis,
) {
  set_time_limit(5m)
  with_server(() => {
    _ = ask_series(add_researcher("Ann"), add_core(), pollen)
    curators = [add_curator("Cy"), add_curator("Di"), add_curator("Ed")]

    (_, replies) = tasks.all(
      () => block_writes(1ms * blocked_for),
      () => tasks.map_index(3, i => {
        wait(1ms * sent_at[i])
        match i {
          0 => approve_series(curators[i], 1, only([1, 2]))
          1 => decline_series(curators[i], 1, only([3, 2]))
          else => approve(curators[i], 2)
        }
      }),
    )

    expect replies.count(reply => is_refused(reply, 409, "already_decided")) == 2
    winner = replies.find_where(reply => reply.status() == 200) else panic("nobody decided it")
    expected = [(1, 2, 0), (1, 0, 2), (2, 1, 0)][winner]
    expect counts_in(admin().get("/series/1")) == expected and cut_count() == expected.1
  })
}

// These run many times, with other crashes, lost messages and orders of events.
test "whatever fails, a series is recorded whole or not at all, and a retry records it once" {
  set_time_limit(5m)
  with_server(() => {
    (ann, core) = (with_key(add_researcher("Ann")), add_core())
    first = simulate(() => ask_series(ann, core, pollen))
    saved = ids_in(ann.get("/series")).size
    expect ids_in(ann.get("/requests")).size == 3 * saved
    if first.end is :status(201) { expect saved == 1 }

    retry = ask_series(ann, core, pollen)
    expect counts_in(retry) == (3, 0, 0) and ann.get("/series").json_at("items") == "[{retry.body}]"
    expect ids_in(ann.get("/requests")).size == 3
  })
}

test "whatever fails, a series is approved or declined whole or not at all" {
  set_time_limit(5m)
  with_server(() => {
    _ = ask_series(add_researcher("Ann"), add_core(), pollen)
    (cy, di) = (with_key(add_curator("Cy")), with_key(add_curator("Di")))
    (approval, refusal) =
      simulate(() => tasks.all(() => approve_series(cy, 1), () => decline_series(di, 1)))

    now = counts_in(admin().get("/series/1"))
    expect [(3, 0, 0), (0, 3, 0), (0, 0, 3)].has(now) and cut_count() == now.1
    if approval.end is :status(200) { expect now == (0, 3, 0) }
    if refusal.end is :status(200) { expect now == (0, 0, 3) }

    retries = [approve_series(cy, 1), decline_series(di, 1)]
    expect retries.map(reply => reply.status()) == if now.2 == 0 { [200, 409] } else { [409, 200] }
  })
}

// ## A series is listed whole or not at all

// Runs a scene with four researchers and two cores, in which `hold_up` can stop a write between one
// sample and the next.
fn with_gates(scene: fn()) {
  // While an index fits on one page, writes that overlap conflict and are run again, which hides
  // their races. These requests are taken back, but they leave each researcher pages of their own.
  others: Sql = """
    insert into account (name, role) select unnest(array['Bo', 'Flo', 'Gus']), 'researcher';
    insert into core (name, top_mm, bottom_mm) values ('KTB-2', 0, 9000);
    do $$ begin
      insert into sample_request
      select i, 2 + i % 4, 1, 0, 10, 0.1, '' from generate_series(1, 6000) i;
      raise 'take them back';
    exception when raise_exception then
    end $$
    """
  gates: Sql = """
    create function pass_gate() returns trigger language plpgsql as $$
    begin
      perform pg_advisory_xact_lock_shared(-1, new.top_mm::int);
      return new;
    end $$;
    create trigger pass_gate before insert on sample_request
      for each row execute function pass_gate()
    """
  with_database([ann_and_core, others, gates], scene)
}

// Keeps any request that starts at this depth from being added.
fn hold_up(top_mm: Int, time: Duration) {
  with db.Pool = db.new_pool(), db.Db = test_db.of_scene() {
    db.transaction_no_retry(tx => {
      _ = tx.one<Text>("select pg_advisory_xact_lock(-1, {top_mm}::int)::text")
      wait(time)
    })
  }
}

// Returns the ids in a page of the list at `path`, and in all the pages after it.
fn ids_to_the_end(client: TestClient, path: Str, page: Reply) -> List<Int> {
  if not page.contains(`"next"`) { return ids_in(page) }
  ids_in(page) + ids_to_the_end(client, path, client.get("{path}&after={page.text_at("next")}"))
}

test "a listing that begins while a series is being saved has all of its samples or none" {
  (filter, bos_core) = each(("core_id=1", 1), ("", 2))
  with_gates(() => {
    (ann, bo, cy) = (sign_in("Ann", 2), sign_in("Bo", 3), add_curator("Cy"))
    path = "/requests?{filter}"

    (_, asked, first) = tasks.all(
      () => hold_up(4800, 1s),
      () => {
        wait(100ms)
        ask_series(ann, 1, end_to_end(500, "0.5"))
      },
      () => {
        wait(500ms)
        for _ in 0..2 { expect ask(bo, bos_core, 0, 10, "0.1").status() == 201 }
        cy.get("{path}&limit=1")
      },
    )

    expect asked.status() == 201
    bos = ids_in(bo.get("/requests"))
    anns_seen = ids_to_the_end(cy, path, first).count(id => not bos.has(id))
    expect anns_seen == 0 or anns_seen == 500
    expect ids_to_the_end(cy, path, cy.get(path)).size == 502
  })
}

type OneToThree = Int where 1 <= it <= 3

// A request, or a series of several samples. A slow one is held up at its first.
data Sending { core: OneOfTwo, size: OneToThree, is_slow: Bool }

fn Sending.send(self, client: TestClient, top_mm: Int) -> Reply {
  if @size == 1 { return ask(client, @core + 1, top_mm, top_mm + 10, "0.1") }
  ask_series(client, @core + 1, end_to_end(@size, "0.1", from: top_mm))
}

data Stored is sql.Row { id: Int, researcher_id: Int, core_id: Int, series_id: Int? }

fn stored_requests() -> List<Stored> {
  with db.Pool = db.new_pool(), db.Db = test_db.of_scene() {
    db.all<Stored>("select id, researcher_id, core_id, series_id from sample_request order by id")
  }
}

table Listing | filter: Str {
  everything  | ""
  by_core     | "core_id=1"
  by_series   | "series_id=1"
  by_status   | "status=pending"
  anns_own    | ""
}

fn Listing.covers(self, request: Stored) -> Bool {
  match self {
    :everything | :by_status => true
    :by_core => request.core_id == 1
    :by_series => request.series_id == 1
    :anns_own => request.researcher_id == 2
  }
}

test "each listing has all that was saved before it, and no part of a series without the rest" (
  sendings: [Sending; 6],
  limit: OneToThree,
) {
  set_time_limit(5m)
  with_gates(() => {
    researchers = List.filled_by(4, i => sign_in("researcher {i}", i + 2))
    listings = Listing.all.map(listing => {
      reader = if listing == :anns_own { researchers[0] } else { admin() }
      (listing, reader, "/requests?limit={limit}&{listing.filter}")
    })

    // The writes begin in turn, and the first pages are read while the slow ones are held up.
    (_, replies, (earlier, first_pages)) = tasks.all(
      () => tasks.map_index(sendings.size, i => {
        if sendings[i].is_slow { hold_up(100 * i, 1s) }
      }),
      () => tasks.map_index(sendings.size, i => {
        wait(50ms * (i + 1))
        sendings[i].send(researchers[i % 4], 100 * i)
      }),
      () => {
        wait(500ms)
        (stored_requests(), listings.map(((_, reader, path)) => reader.get(path)))
      },
    )

    expect how_many_got(replies, 201) == sendings.size
    saved = stored_requests()
    for i, (listing, reader, path) in listings {
      ids = ids_to_the_end(reader, path, first_pages[i])
      seen = saved.filter(request => ids.has(request.id))
      series_seen = seen.filter_map(request => request.series_id)
      due = saved.filter(request => {
        earlier.has(request) or seen.has(request) or series_seen.any(id => request.series_id == id)
      })

      expect ids == due.filter(request => listing.covers(request)).map(request => request.id)
    }
  })
}

// ## A plain model
// It keeps what's taken at each millimetre of two short cores, and shares no code with the server.
// It checks what the proofs can't see: which rows the SQL finds, and what the replies say.

const model_length = 8

type Place = Int where 0 <= it < model_length
type Eighths = Int where 1 <= it <= 4

data Wish { who: OneOfTwo, core: OneOfTwo, ends: (Place, Place), eighths: Eighths }
data Millimetre { eighths: Int = 0, holders: Set<Int> = Set() }

// Returns the top and bottom of each run of marked depths.
fn runs(is_marked: [Bool]) -> List<(Int, Int)> {
  size = is_marked.size
  tops =
    List.filled_by(size, at => at).filter(at => is_marked[at] and is_marked.get(at - 1) != true)
  tops.map(top => (top, top + (is_marked[top..].find(false) else size - top)))
}

fn expect_page(core_id: Int, model: [Millimetre], after: Int, limit: Int) {
  report = admin().get("/cores/{core_id}/at-limit?after={after}&limit={limit}")
  remaining = runs(model.map(here => here.eighths == 4)).filter(((_, bottom)) => bottom > after)
  full = remaining.first_items(limit)
  expect report.int_at("items.size") == full.size
  expect report.contains(`"next"`) == (remaining.size > limit)
  if remaining.size > limit { expect report.int_at("next") == full[limit - 1].1 }

  for i, (top, bottom) in full {
    expect interval_at(report, "items.{i}.interval") == (top, bottom)
    holders = "items.{i}.holders"
    listed = List.filled_by(report.int_at("{holders}.size"), j => report.int_at("{holders}.{j}.id"))
    expect listed
      == Set.of(model[top..bottom].flat_map(here => here.holders.keys())).keys().sorted()
  }
}

test "approvals, refusals and reports agree with a plain model" (wishes: [Wish; 12]) {
  set_time_limit(5m)
  with_server(() => {
    researchers = [add_researcher("Ann"), add_researcher("Bo")]
    core_ids = [add_core("KTB-1"), add_core("KTB-2")]
    var models = List.filled(2, List.filled(model_length, Millimetre {}))

    for wish in wishes {
      (top, bottom) = (min(wish.ends.0, wish.ends.1), max(wish.ends.0, wish.ends.1) + 1)
      edit model = models[wish.core]
      over = runs(
        List.filled_by(
          model_length,
          at => top <= at < bottom and model[at].eighths + wish.eighths > 4,
        )
      )

      reply =
        sample(researchers[wish.who], core_ids[wish.core], top, bottom, "0.{wish.eighths * 125}")
      if over.is_empty() {
        expect reply.status() == 200
        for at in top..bottom {
          model[at].eighths += wish.eighths
          model[at].holders.add(wish.who + 2)  // The admin's account comes before theirs.
        }
      } else {
        expect is_over_limit(reply, over)
      }
    }

    for i, model in models {
      expect_page(core_ids[i], model, 0, 100)
      for after in 0..=model_length { expect_page(core_ids[i], model, after, 1) }
    }
  })
}

// The same model, for series of the first core. Each round asks for one, and then takes one step
// on any of the series so far, so samples are left pending while others are decided around them.
type Step = approve_what_fits | approve | decline

type RoundIndex = Int where 0 <= it < 5

data Part { ends: (Place, Place), eighths: Eighths }
data Round { who: OneOfTwo, parts: [Part; 4], step: Step, on: RoundIndex, picks: [Bool; 4] }
data Pending { id: Int, part: Part }

fn Part.top(self) -> Int { min(@ends.0, @ends.1) }

fn Part.bottom(self) -> Int { max(@ends.0, @ends.1) + 1 }

// Returns the eighths taken at each depth once `parts` have been cut too.
fn with_parts(taken: [Int], parts: [Part]) -> List<Int> {
  List.filled_by(model_length, at => {
    taken[at] + parts.sum(part => if part.top() <= at < part.bottom() { part.eighths } else { 0 })
  })
}

fn over_half(taken: [Int], parts: [Part]) -> List<(Int, Int)> {
  runs(with_parts(taken, parts).map(eighths => eighths > 4))
}

// Asks for a series, with one part fewer each time that it's refused.
fn ask_for_parts(client: TestClient, parts: [Part]) -> List<Pending> {
  samples = parts.map(part => (part.top(), part.bottom(), "0.{part.eighths * 125}"))
  reply = ask_series(client, 1, samples)
  over = over_half(List.filled(model_length, 0), parts)
  if not over.is_empty() {
    expect is_refused(reply, 400, "over_limit") and intervals_at(reply, "stretches") == over
    return ask_for_parts(client, parts[..parts.size - 1])
  }

  ids = ids_in(client.get("/requests?series_id={reply.int_at("id")}"))
  expect ids.size == parts.size
  List.filled_by(parts.size, i => Pending { id: ids[i], part: parts[i] })
}

// Checks a series' fit, and returns the samples that fit.
fn expect_fit(id: Int, taken: [Int], pending: [Pending]) -> List<Pending> {
  var fits = List<Pending>(), blocked = List<Int>()
  for next in pending {
    parts = (fits + [next]).map(one => one.part)
    if over_half(taken, parts).is_empty() { fits.push(next) } else { blocked.push(next.id) }
  }

  stretches = over_half(taken, pending.map(one => one.part))
  expect fit_of(id) == (fits.map(one => one.id), blocked, stretches)
  fits
}

test "series, their fits and their decisions agree with a plain model" (rounds: [Round; 5]) {
  set_time_limit(5m)
  with_server(() => {
    researchers = [add_researcher("Ann"), add_researcher("Bo")]
    _ = add_core()
    var taken = List.filled(model_length, 0)
    var all_pending = List<List<Pending>>()
    var cut_ids = List<Int>()

    for round in rounds {
      all_pending.push(ask_for_parts(researchers[round.who], round.parts))
      at = min(round.on, all_pending.size - 1)
      (id, pending) = (at + 1, copy all_pending[at])
      fits = expect_fit(id, taken, pending)

      // If none is picked, the call has no body.
      picked = if round.step == :approve_what_fits {
        fits
      } else {
        pending.filter(one => round.picks[one.id % 4])
      }

      body = if picked.is_empty() { "" } else { only(picked.map(one => one.id).reversed()) }
      chosen = if picked.is_empty() { pending } else { picked }
      is_decline = round.step == :decline
      reply = admin().post("/series/{id}/{if is_decline { "decline" } else { "approve" }}", body)

      over = over_half(taken, chosen.map(one => one.part))
      if round.step == :approve_what_fits and not fits.is_empty() { expect reply.status() == 200 }
      if chosen.is_empty() {
        expect is_refused(reply, 409, "already_decided")
      } else if not is_decline and not over.is_empty() {
        expect is_over_limit(reply, over)
      } else {
        expect reply.status() == 200 and reply.int_at("pending") == pending.size - chosen.size
        all_pending[at].retain(one => not chosen.has(one))
        if not is_decline {
          taken = with_parts(taken, chosen.map(one => one.part))
          cut_ids += chosen.map(one => one.id)
        }
      }
    }

    for at, pending in all_pending { _ = expect_fit(at + 1, taken, pending) }
    expect ids_in(admin().get("/requests?status=approved")) == cut_ids.sorted()
    expect cut_count() == cut_ids.size
  })
}
