// Following a list from page to page.
import sql
import tasks
import server/db
import server/scenarios { Reply, TestClient, wait }
import server/test_db
import ../main { with_database, with_server }
import ./helpers/calls { add_curator, add_one_of_each, admin, ask, ask_series, sign_in }
import ./helpers/inputs { OneOfTwo, end_to_end }
import ./helpers/replies { has_error, how_many_got, ids_in }
import ./helpers/rows { ann_and_core }

with main

test "each list takes a limit of 1 to 100, and refuses an `after` that it can't have given" {
  with_server(() => {
    _ = add_one_of_each()
    cy = add_curator("Cy")
    lists = ["/accounts", "/cores", "/requests", "/series", "/cores/1/cuts", "/cores/1/at-limit"]
    for list in lists {
      expect cy.get("{list}?limit=100").status() == 200
      for limit in [0, 101] {
        expect has_error(cy.get("{list}?limit={limit}"), 400, "limit: it must be 1 to 100")
      }

      for after in ["x", "-1"] { expect cy.get("{list}?after={after}").status() == 400 }
    }
  })
}

// ## A series is listed whole or not at all

// Runs a scene with four researchers and two cores, in which `hold_up` can stop a write between one
// sample and the next.
fn with_gates(scene: fn()) {
  // While an index fits on one page, writes that overlap conflict and are run again, which hides
  // their races. These requests are taken back, but they leave each researcher pages of their own.
  others: Sql = """
    insert into account (name, role) select unnest(array['Bo', 'Flo', 'Gus']), 'researcher';
    insert into core (name, top_mm, bottom_mm) values ('KTB-2', 0, 9000);
    do $$ begin
      insert into sample_request
      select i, 2 + i % 4, 1, 0, 10, 0.1, '' from generate_series(1, 6000) i;
      raise 'take them back';
    exception when raise_exception then
    end $$
    """
  gates: Sql = """
    create function pass_gate() returns trigger language plpgsql as $$
    begin
      perform pg_advisory_xact_lock_shared(-1, new.top_mm::int);
      return new;
    end $$;
    create trigger pass_gate before insert on sample_request
      for each row execute function pass_gate()
    """
  with_database([ann_and_core, others, gates], scene)
}

// Keeps any request that starts at this depth from being added.
fn hold_up(top_mm: Int, time: Duration) {
  with db.Pool = db.new_pool(), db.Db = test_db.of_scene() {
    db.transaction_no_retry(tx => {
      _ = tx.one<Text>("select pg_advisory_xact_lock(-1, {top_mm}::int)::text")
      wait(time)
    })
  }
}

// Returns the ids in a page of the list at `path`, and in all the pages after it.
fn ids_to_the_end(client: TestClient, path: Str, page: Reply) -> List<Int> {
  if not page.contains(`"next"`) { return ids_in(page) }
  ids_in(page) + ids_to_the_end(client, path, client.get("{path}&after={page.text_at("next")}"))
}

test "a listing that begins while a series is being saved has all of its samples or none" {
  (filter, bos_core) = each(("core_id=1", 1), ("", 2))
  with_gates(() => {
    (ann, bo, cy) = (sign_in("Ann", 2), sign_in("Bo", 3), add_curator("Cy"))
    path = "/requests?{filter}"

    (_, asked, first) = tasks.all(
      () => hold_up(4800, 1s),
      () => {
        wait(100ms)
        ask_series(ann, 1, end_to_end(500, "0.5"))
      },
      () => {
        wait(500ms)
        for _ in 0..2 { expect ask(bo, bos_core, 0, 10, "0.1").status() == 201 }
        cy.get("{path}&limit=1")
      },
    )

    expect asked.status() == 201
    bos = ids_in(bo.get("/requests"))
    anns_seen = ids_to_the_end(cy, path, first).count(id => not bos.has(id))
    expect anns_seen == 0 or anns_seen == 500
    expect ids_to_the_end(cy, path, cy.get(path)).size == 502
  })
}

type OneToThree = Int where 1 <= it <= 3

// A request, or a series of several samples. A slow one is held up at its first.
data Sending { core: OneOfTwo, size: OneToThree, is_slow: Bool }

fn Sending.send(self, client: TestClient, top_mm: Int) -> Reply {
  if @size == 1 { return ask(client, @core + 1, top_mm, top_mm + 10, "0.1") }
  ask_series(client, @core + 1, end_to_end(@size, "0.1", from: top_mm))
}

data Stored is sql.Row { id: Int, researcher_id: Int, core_id: Int, series_id: Int? }

fn stored_requests() -> List<Stored> {
  with db.Pool = db.new_pool(), db.Db = test_db.of_scene() {
    db.all<Stored>("select id, researcher_id, core_id, series_id from sample_request order by id")
  }
}

table Listing | filter: Str {
  everything  | ""
  by_core     | "core_id=1"
  by_series   | "series_id=1"
  by_status   | "status=pending"
  anns_own    | ""
}

fn Listing.covers(self, request: Stored) -> Bool {
  match self {
    :everything | :by_status => true
    :by_core => request.core_id == 1
    :by_series => request.series_id == 1
    :anns_own => request.researcher_id == 2
  }
}

test "each listing has all that was saved before it, and no part of a series without the rest" (
  sendings: [Sending; 6],
  limit: OneToThree,
) {
  set_time_limit(5m)
  with_gates(() => {
    researchers = List.filled_by(4, i => sign_in("researcher {i}", i + 2))
    listings = Listing.all.map(listing => {
      reader = if listing == :anns_own { researchers[0] } else { admin() }
      (listing, reader, "/requests?limit={limit}&{listing.filter}")
    })

    // The writes begin in turn, and the first pages are read while the slow ones are held up.
    (_, replies, (earlier, first_pages)) = tasks.all(
      () => tasks.map_index(sendings.size, i => {
        if sendings[i].is_slow { hold_up(100 * i, 1s) }
      }),
      () => tasks.map_index(sendings.size, i => {
        wait(50ms * (i + 1))
        sendings[i].send(researchers[i % 4], 100 * i)
      }),
      () => {
        wait(500ms)
        (stored_requests(), listings.map(((_, reader, path)) => reader.get(path)))
      },
    )

    expect how_many_got(replies, 201) == sendings.size
    saved = stored_requests()
    for i, (listing, reader, path) in listings {
      ids = ids_to_the_end(reader, path, first_pages[i])
      seen = saved.filter(request => ids.has(request.id))
      series_seen = seen.filter_map(request => request.series_id)
      due = saved.filter(request => {
        earlier.has(request) or seen.has(request) or series_seen.any(id => request.series_id == id)
      })

      expect ids == due.filter(request => listing.covers(request)).map(request => request.id)
    }
  })
}
