import sql
import tasks
import server/db
import server/scenarios { Reply, TestClient, wait }
import server/test_db
import ./scenes/helpers/calls {
  add_core, add_curator, add_researcher, admin, ask, ask_series, fit_of, only, sample, sign_in,
}
import ./scenes/helpers/inputs { OneOfTwo, end_to_end }
import ./scenes/helpers/replies {
  how_many_got, ids_in, interval_at, intervals_at, is_over_limit, is_refused,
}
import ./scenes/helpers/rows { ann_and_core, cut_count }

with main

// ## A series is listed whole or not at all

// Runs a scene with four researchers and two cores, in which `hold_up` can stop a write between one
// sample and the next.
fn with_gates(scene: fn()) {
  // While an index fits on one page, writes that overlap conflict and are run again, which hides
  // their races. These requests are taken back, but they leave each researcher pages of their own.
  others: Sql = """
    insert into account (name, role) select unnest(array['Bo', 'Flo', 'Gus']), 'researcher';
    insert into core (name, top_mm, bottom_mm) values ('KTB-2', 0, 9000);
    do $$ begin
      insert into sample_request
      select i, 2 + i % 4, 1, 0, 10, 0.1, '' from generate_series(1, 6000) i;
      raise 'take them back';
    exception when raise_exception then
    end $$
    """
  gates: Sql = """
    create function pass_gate() returns trigger language plpgsql as $$
    begin
      perform pg_advisory_xact_lock_shared(-1, new.top_mm::int);
      return new;
    end $$;
    create trigger pass_gate before insert on sample_request
      for each row execute function pass_gate()
    """
  with_database([ann_and_core, others, gates], scene)
}

// Keeps any request that starts at this depth from being added.
fn hold_up(top_mm: Int, time: Duration) {
  with db.Pool = db.new_pool(), db.Db = test_db.of_scene() {
    db.transaction_no_retry(tx => {
      _ = tx.one<Text>("select pg_advisory_xact_lock(-1, {top_mm}::int)::text")
      wait(time)
    })
  }
}

// Returns the ids in a page of the list at `path`, and in all the pages after it.
fn ids_to_the_end(client: TestClient, path: Str, page: Reply) -> List<Int> {
  if not page.contains(`"next"`) { return ids_in(page) }
  ids_in(page) + ids_to_the_end(client, path, client.get("{path}&after={page.text_at("next")}"))
}

test "a listing that begins while a series is being saved has all of its samples or none" {
  (filter, bos_core) = each(("core_id=1", 1), ("", 2))
  with_gates(() => {
    (ann, bo, cy) = (sign_in("Ann", 2), sign_in("Bo", 3), add_curator("Cy"))
    path = "/requests?{filter}"

    (_, asked, first) = tasks.all(
      () => hold_up(4800, 1s),
      () => {
        wait(100ms)
        ask_series(ann, 1, end_to_end(500, "0.5"))
      },
      () => {
        wait(500ms)
        for _ in 0..2 { expect ask(bo, bos_core, 0, 10, "0.1").status() == 201 }
        cy.get("{path}&limit=1")
      },
    )

    expect asked.status() == 201
    bos = ids_in(bo.get("/requests"))
    anns_seen = ids_to_the_end(cy, path, first).count(id => not bos.has(id))
    expect anns_seen == 0 or anns_seen == 500
    expect ids_to_the_end(cy, path, cy.get(path)).size == 502
  })
}

type OneToThree = Int where 1 <= it <= 3

// A request, or a series of several samples. A slow one is held up at its first.
data Sending { core: OneOfTwo, size: OneToThree, is_slow: Bool }

fn Sending.send(self, client: TestClient, top_mm: Int) -> Reply {
  if @size == 1 { return ask(client, @core + 1, top_mm, top_mm + 10, "0.1") }
  ask_series(client, @core + 1, end_to_end(@size, "0.1", from: top_mm))
}

data Stored is sql.Row { id: Int, researcher_id: Int, core_id: Int, series_id: Int? }

fn stored_requests() -> List<Stored> {
  with db.Pool = db.new_pool(), db.Db = test_db.of_scene() {
    db.all<Stored>("select id, researcher_id, core_id, series_id from sample_request order by id")
  }
}

table Listing | filter: Str {
  everything  | ""
  by_core     | "core_id=1"
  by_series   | "series_id=1"
  by_status   | "status=pending"
  anns_own    | ""
}

fn Listing.covers(self, request: Stored) -> Bool {
  match self {
    :everything | :by_status => true
    :by_core => request.core_id == 1
    :by_series => request.series_id == 1
    :anns_own => request.researcher_id == 2
  }
}

test "each listing has all that was saved before it, and no part of a series without the rest" (
  sendings: [Sending; 6],
  limit: OneToThree,
) {
  set_time_limit(5m)
  with_gates(() => {
    researchers = List.filled_by(4, i => sign_in("researcher {i}", i + 2))
    listings = Listing.all.map(listing => {
      reader = if listing == :anns_own { researchers[0] } else { admin() }
      (listing, reader, "/requests?limit={limit}&{listing.filter}")
    })

    // The writes begin in turn, and the first pages are read while the slow ones are held up.
    (_, replies, (earlier, first_pages)) = tasks.all(
      () => tasks.map_index(sendings.size, i => {
        if sendings[i].is_slow { hold_up(100 * i, 1s) }
      }),
      () => tasks.map_index(sendings.size, i => {
        wait(50ms * (i + 1))
        sendings[i].send(researchers[i % 4], 100 * i)
      }),
      () => {
        wait(500ms)
        (stored_requests(), listings.map(((_, reader, path)) => reader.get(path)))
      },
    )

    expect how_many_got(replies, 201) == sendings.size
    saved = stored_requests()
    for i, (listing, reader, path) in listings {
      ids = ids_to_the_end(reader, path, first_pages[i])
      seen = saved.filter(request => ids.has(request.id))
      series_seen = seen.filter_map(request => request.series_id)
      due = saved.filter(request => {
        earlier.has(request) or seen.has(request) or series_seen.any(id => request.series_id == id)
      })

      expect ids == due.filter(request => listing.covers(request)).map(request => request.id)
    }
  })
}

// ## A plain model
// It keeps what's taken at each millimetre of two short cores, and shares no code with the server.
// It checks what the proofs can't see: which rows the SQL finds, and what the replies say.

const model_length = 8

type Place = Int where 0 <= it < model_length
type Eighths = Int where 1 <= it <= 4

data Wish { who: OneOfTwo, core: OneOfTwo, ends: (Place, Place), eighths: Eighths }
data Millimetre { eighths: Int = 0, holders: Set<Int> = Set() }

// Returns the top and bottom of each run of marked depths.
fn runs(is_marked: [Bool]) -> List<(Int, Int)> {
  size = is_marked.size
  tops =
    List.filled_by(size, at => at).filter(at => is_marked[at] and is_marked.get(at - 1) != true)
  tops.map(top => (top, top + (is_marked[top..].find(false) else size - top)))
}

fn expect_page(core_id: Int, model: [Millimetre], after: Int, limit: Int) {
  report = admin().get("/cores/{core_id}/at-limit?after={after}&limit={limit}")
  remaining = runs(model.map(here => here.eighths == 4)).filter(((_, bottom)) => bottom > after)
  full = remaining.first_items(limit)
  expect report.int_at("items.size") == full.size
  expect report.contains(`"next"`) == (remaining.size > limit)
  if remaining.size > limit { expect report.int_at("next") == full[limit - 1].1 }

  for i, (top, bottom) in full {
    expect interval_at(report, "items.{i}.interval") == (top, bottom)
    holders = "items.{i}.holders"
    listed = List.filled_by(report.int_at("{holders}.size"), j => report.int_at("{holders}.{j}.id"))
    expect listed
      == Set.of(model[top..bottom].flat_map(here => here.holders.keys())).keys().sorted()
  }
}

test "approvals, refusals and reports agree with a plain model" (wishes: [Wish; 12]) {
  set_time_limit(5m)
  with_server(() => {
    researchers = [add_researcher("Ann"), add_researcher("Bo")]
    core_ids = [add_core("KTB-1"), add_core("KTB-2")]
    var models = List.filled(2, List.filled(model_length, Millimetre {}))

    for wish in wishes {
      (top, bottom) = (min(wish.ends.0, wish.ends.1), max(wish.ends.0, wish.ends.1) + 1)
      edit model = models[wish.core]
      over = runs(
        List.filled_by(
          model_length,
          at => top <= at < bottom and model[at].eighths + wish.eighths > 4,
        )
      )

      reply =
        sample(researchers[wish.who], core_ids[wish.core], top, bottom, "0.{wish.eighths * 125}")
      if over.is_empty() {
        expect reply.status() == 200
        for at in top..bottom {
          model[at].eighths += wish.eighths
          model[at].holders.add(wish.who + 2)  // The admin's account comes before theirs.
        }
      } else {
        expect is_over_limit(reply, over)
      }
    }

    for i, model in models {
      expect_page(core_ids[i], model, 0, 100)
      for after in 0..=model_length { expect_page(core_ids[i], model, after, 1) }
    }
  })
}

// The same model, for series of the first core. Each round asks for one, and then takes one step
// on any of the series so far, so samples are left pending while others are decided around them.
type Step = approve_what_fits | approve | decline

type RoundIndex = Int where 0 <= it < 5

data Part { ends: (Place, Place), eighths: Eighths }
data Round { who: OneOfTwo, parts: [Part; 4], step: Step, on: RoundIndex, picks: [Bool; 4] }
data Pending { id: Int, part: Part }

fn Part.top(self) -> Int { min(@ends.0, @ends.1) }

fn Part.bottom(self) -> Int { max(@ends.0, @ends.1) + 1 }

// Returns the eighths taken at each depth once `parts` have been cut too.
fn with_parts(taken: [Int], parts: [Part]) -> List<Int> {
  List.filled_by(model_length, at => {
    taken[at] + parts.sum(part => if part.top() <= at < part.bottom() { part.eighths } else { 0 })
  })
}

fn over_half(taken: [Int], parts: [Part]) -> List<(Int, Int)> {
  runs(with_parts(taken, parts).map(eighths => eighths > 4))
}

// Asks for a series, with one part fewer each time that it's refused.
fn ask_for_parts(client: TestClient, parts: [Part]) -> List<Pending> {
  samples = parts.map(part => (part.top(), part.bottom(), "0.{part.eighths * 125}"))
  reply = ask_series(client, 1, samples)
  over = over_half(List.filled(model_length, 0), parts)
  if not over.is_empty() {
    expect is_refused(reply, 400, "over_limit") and intervals_at(reply, "stretches") == over
    return ask_for_parts(client, parts[..parts.size - 1])
  }

  ids = ids_in(client.get("/requests?series_id={reply.int_at("id")}"))
  expect ids.size == parts.size
  List.filled_by(parts.size, i => Pending { id: ids[i], part: parts[i] })
}

// Checks a series' fit, and returns the samples that fit.
fn expect_fit(id: Int, taken: [Int], pending: [Pending]) -> List<Pending> {
  var fits = List<Pending>(), blocked = List<Int>()
  for next in pending {
    parts = (fits + [next]).map(one => one.part)
    if over_half(taken, parts).is_empty() { fits.push(next) } else { blocked.push(next.id) }
  }

  stretches = over_half(taken, pending.map(one => one.part))
  expect fit_of(id) == (fits.map(one => one.id), blocked, stretches)
  fits
}

test "series, their fits and their decisions agree with a plain model" (rounds: [Round; 5]) {
  set_time_limit(5m)
  with_server(() => {
    researchers = [add_researcher("Ann"), add_researcher("Bo")]
    _ = add_core()
    var taken = List.filled(model_length, 0)
    var all_pending = List<List<Pending>>()
    var cut_ids = List<Int>()

    for round in rounds {
      all_pending.push(ask_for_parts(researchers[round.who], round.parts))
      at = min(round.on, all_pending.size - 1)
      (id, pending) = (at + 1, copy all_pending[at])
      fits = expect_fit(id, taken, pending)

      // If none is picked, the call has no body.
      picked = if round.step == :approve_what_fits {
        fits
      } else {
        pending.filter(one => round.picks[one.id % 4])
      }

      body = if picked.is_empty() { "" } else { only(picked.map(one => one.id).reversed()) }
      chosen = if picked.is_empty() { pending } else { picked }
      is_decline = round.step == :decline
      reply = admin().post("/series/{id}/{if is_decline { "decline" } else { "approve" }}", body)

      over = over_half(taken, chosen.map(one => one.part))
      if round.step == :approve_what_fits and not fits.is_empty() { expect reply.status() == 200 }
      if chosen.is_empty() {
        expect is_refused(reply, 409, "already_decided")
      } else if not is_decline and not over.is_empty() {
        expect is_over_limit(reply, over)
      } else {
        expect reply.status() == 200 and reply.int_at("pending") == pending.size - chosen.size
        all_pending[at].retain(one => not chosen.has(one))
        if not is_decline {
          taken = with_parts(taken, chosen.map(one => one.part))
          cut_ids += chosen.map(one => one.id)
        }
      }
    }

    for at, pending in all_pending { _ = expect_fit(at + 1, taken, pending) }
    expect ids_in(admin().get("/requests?status=approved")) == cut_ids.sorted()
    expect cut_count() == cut_ids.size
  })
}
