// The rules that the database itself keeps. No route can break these, so the scenes go around the
// routes.
import sql
import server/test_db
import ../main { with_server }
import ./helpers/calls {
  add_core, add_curator, add_researcher, admin, approve, ask, ask_series, decline, record_core,
  record_name, sample, sign_in,
}
import ./helpers/inputs { end_to_end, pollen }
import ./helpers/replies { is_name_taken }
import ./helpers/rows { cut_the_approved, force_approval, force_request, refusing_rule }

with main

test "the database keeps a decision final, and takes none from a researcher" {
  with_server(() => {
    (ann, core) = (add_researcher("Ann"), add_core())
    expect decline(admin(), ask(ann, core, 0, 10, "0.1").int_at("id")).status() == 200
    _ = ask(ann, core, 0, 10, "0.1")

    expect refusing_rule("update sample_request set status = 'approved' where id = 1")
      == "decision_is_final"
    expect refusing_rule("""
      update sample_request set status = 'declined', decided_by = 2, decided_at = now() where id = 2
      """)
      == "nobody_decides_their_own"
    _ = add_researcher("Bo")
    expect refusing_rule("""
      update sample_request set status = 'declined', decided_by = 3, decided_at = now() where id = 2
      """)
      == "curator_decides"
    expect refusing_rule("update sample_request set status = 'declined' where id = 2")
      == "decision_is_signed"
    expect refusing_rule("delete from sample_request where id = 1") == "decision_is_never_lost"
    expect refusing_rule("""
      insert into sample_request (
        researcher_id, core_id, top_mm, bottom_mm, fraction, purpose, status, decided_by, decided_at)
      values (2, 1, 0, 10, 0.1, '', 'declined', 1, now())
      """)
      == "request_starts_pending"
  })
}

test "the database keeps half archived by itself" {
  with_server(() => {
    (ann, core) = (add_researcher("Ann"), add_core())
    for (top, bottom, fraction) in [
      (0, 5, "0.25"),
      (5, 10, "0.25"),
      (0, 10, "0.25"),
      (10, 20, "0.5"),
    ] {
      id = ask(ann, core, top, bottom, fraction).int_at("id")
      expect refusing_rule(force_approval([id])) is none
    }

    for (top, bottom) in [(0, 1), (4, 6), (19, 30)] {
      id = ask(ann, core, top, bottom, "0.0001").int_at("id")
      expect refusing_rule(force_approval([id])) == "half_stays_archived_in_span"
    }
  })
}

test "the database checks every cut that one statement adds, on each core" {
  with_server(() => {
    ann = add_researcher("Ann")
    for core in [add_core(), add_core("KTB-2")] { _ = ask_series(ann, core, end_to_end(3, "0.5")) }

    // Each of these is a rival of one of the samples, which are requests 1 to 6.
    for core in [1, 2] {
      for (top, bottom) in [(0, 1), (15, 16), (29, 30)] {
        rival = ask(ann, core, top, bottom, "0.0001").int_at("id")
        expect refusing_rule(force_approval([1, 2, 3, 4, 5, 6, rival]))
          == "half_stays_archived_in_span"
      }
    }

    // With the rivals at both ends cut, a sample is refused whether it's above or below one that
    // fits.
    expect refusing_rule(force_approval([7, 9, 10, 12])) is none
    for sample_id in [1, 3, 4, 6] {
      for other in [2, 5] {
        expect refusing_rule(force_approval([sample_id, other])) == "half_stays_archived_in_span"
      }
    }

    expect refusing_rule(force_approval([2, 5])) is none
  })
}

test "the database keeps one unchanging cut for each approved request, and no other" {
  with_server(() => {
    (ann, core) = (add_researcher("Ann"), add_core())
    expect sample(ann, core, 0, 10, "0.1").status() == 200
    _ = ask(ann, core, 0, 10, "0.1")

    expect refusing_rule("delete from cut") == "cut_is_never_lost"
    expect refusing_rule("update cut set request_id = 2") == "cut_never_changes"
    expect refusing_rule("insert into cut values (2, 2, 1, 0, 10, 0.2)") == "cut_is_as_asked"
    expect refusing_rule("insert into cut values (2, 2, 1, 0, 10, 0.1)")
      == "approved_request_has_cut"
    expect refusing_rule("""
      update sample_request set status = 'approved', decided_by = 1, decided_at = now() where id = 2
      """)
      == "approved_request_has_cut"
  })
}

test "the database keeps a pending request as it was asked for" {
  with_server(() => {
    (ann, core) = (add_researcher("Ann"), add_core())
    _ = (add_researcher("Bo"), add_core("KTB-2"))
    asked = ask(ann, core, 10, 20, "0.1")

    changes: List<sql.Statement> = [
      "update sample_request set id = 9",
      "update sample_request set researcher_id = 3",
      "update sample_request set core_id = 2",
      "update sample_request set top_mm = 9",
      "update sample_request set bottom_mm = 9001",
      "update sample_request set fraction = 0.5",
      "update sample_request set purpose = ''",
      "update sample_request set requested_at = requested_at - interval '1 day'",
      """
        with approved as (
          update sample_request
          set fraction = 0.5, status = 'approved', decided_by = 1, decided_at = now() returning *)
        {cut_the_approved}
        """,
    ]
    for change in changes { expect refusing_rule(change) == "request_stays_as_asked" }

    expect refusing_rule("delete from sample_request") == "request_is_never_withdrawn"
    expect ann.get("/requests/1").body == asked.body
  })
}

test "the database keeps a series as it was asked for, with its own researcher's samples of its core" {
  with_server(() => {
    (ann, core) = (add_researcher("Ann"), add_core())
    _ = (add_researcher("Bo"), add_core("KTB-2"))
    _ = (ask(ann, core, 0, 10, "0.1"), ask_series(ann, core, pollen))

    expect refusing_rule("update series set purpose = ''") == "series_never_changes"
    expect refusing_rule("""
      with gone as (delete from series returning *)
      insert into series select id, researcher_id, core_id, '' from gone
      """)
      == "series_is_never_lost"
    expect refusing_rule("update sample_request set series_id = 1") == "request_stays_in_its_series"
    expect refusing_rule("update sample_request set series_id = null")
      == "request_stays_in_its_series"
    for (researcher_id, core_id) in [(3, 1), (2, 2)] {
      expect refusing_rule("""
        insert into sample_request (
          series_id, researcher_id, core_id, top_mm, bottom_mm, fraction, purpose)
        values (1, {researcher_id}, {core_id}, 0, 10, 0.1, '')
        """)
        == "sample_is_of_its_series"
    }
  })
}

test "the database keeps each request inside its core" {
  with_server(() => {
    _ = (add_researcher("Ann"), record_core(admin(), "KTB-1", 100, 200), add_core("KTB-2"))
    expect refusing_rule(force_request(2, 99, 200)) == "request_is_inside_core"
    expect refusing_rule(force_request(2, 100, 201)) == "request_is_inside_core"
    expect refusing_rule(force_request(2, 100, 200)) is none
    expect approve(admin(), admin().get("/requests").int_at("items.0.id")).status() == 200

    expect refusing_rule("update core set bottom_mm = 199 where id = 1") == "core_never_changes"
    expect refusing_rule("""
      with gone as (delete from core where id = 1 returning id)
      insert into core select id, 'KTB-3', 100, 199 from gone
      """)
      == "core_is_never_lost"
  })
}

test "an import's own table named core doesn't let a request outside the real one" {
  with_server(() => {
    _ = (add_researcher("Ann"), record_core(admin(), "KTB-1", 100, 200))
    expect refusing_rule("""
      do $$ begin
        create temporary table core as select 1 as id, 0 as top_mm, 900 as bottom_mm;
        insert into sample_request values (1, 2, 1, 100, 900, 0.1, '');
      end $$
      """)
      == "request_is_inside_core"
  })
}

test "the database keeps a core's name taken, whoever records the core" {
  with_server(() => {
    _ = add_core("KTB-1")
    expect refusing_rule("insert into core values (8, ' ktb-1', 0, 10)") == "core_name_is_new"
    expect refusing_rule("insert into core values (9, 'KTB-2', 0, 10)") is none
    expect is_name_taken(record_name("ktb-2"))

    expect refusing_rule("update taken_name set key = key || '.'") == "taken_name_never_changes"
    expect refusing_rule("delete from taken_name") == "taken_name_is_never_freed"
  })
}

// Unless a function has its own search path, with temporary tables last, the writer chooses what
// its names mean.
test "each trigger finds the desk's own tables, whoever sets it off" {
  with_server(() => {
    expect test_db.rows("""
      select distinct proname::text from pg_trigger join pg_proc on pg_proc.oid = tgfoid
      where not tgisinternal and not exists (
        select 1 from unnest(proconfig) setting where setting like 'search_path=%, pg_temp')
      """)
      == []
  })
}

test "the database keeps a researcher from becoming a curator" {
  with_server(() => {
    id = ask(add_researcher("Ann"), add_core(), 0, 10, "0.1").int_at("id")
    _ = (add_researcher("Bo"), add_curator("Cy"))

    changes: List<sql.Statement> = [
      "update account set role = 'curator' where id = 2",
      "update account set role = 'researcher' where id = 4",
      "update account set id = 9 where id = 3",
      "update account set name = 'Bo' where id = 2",
    ]
    for change in changes { expect refusing_rule(change) == "account_stays_the_same" }

    expect refusing_rule("""
      with gone as (delete from account where id = 2 returning *)
      insert into account select id, name, 'curator', token_hash from gone
      """)
      == "account_is_never_lost"
    expect approve(sign_in("Ann", 2), id).status() == 403
  })
}

test "a request that's put in a curator's name can't be decided by them" {
  with_server(() => {
    _ = add_core()
    expect refusing_rule(force_request(1, 0, 10)) is none
    expect refusing_rule(force_approval([1])) == "nobody_decides_their_own"
  })
}
