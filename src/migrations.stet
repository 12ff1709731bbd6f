// How the database came to be as it is, oldest first. Later steps replace some earlier ones, so
// read database.stet for what's in force today. Never edit a step that has run.
import server/db
import server/db_rules
import server/idempotency_sql

// Accounts, cores, requests and cuts.
pub const first_tables: List<db.Step> = [
  // Another app has another id, so neither starts on the other's database. Only change it if you
  // copy this project to begin a new app.
  db.app_id("16bf9892dbbc42fd"),
  idempotency_sql.create_table,
  db.step(
    "create_account",
    """
      create table account (
        id bigserial primary key,
        name text not null,
        role text not null check (role in ('researcher', 'curator', 'admin')));
      insert into account (name, role) values ('admin', 'admin')
      """,
  ),
  db.step("add_tokens", "alter table account add column token_hash bytea unique"),
  db.step(
    "create_core",
    """
      create table core (
        id bigserial primary key,
        name text not null unique,
        top_mm bigint not null,
        bottom_mm bigint not null,
        constraint core_runs_downward check (0 <= top_mm and top_mm < bottom_mm))
      """,
  ),
  db.step(
    "create_sample_request",
    """
      create table sample_request (
        id bigserial primary key,
        researcher_id bigint not null references account,
        core_id bigint not null references core,
        top_mm bigint not null,
        bottom_mm bigint not null,
        fraction numeric(5, 4) not null check (0 < fraction and fraction <= 0.5),
        purpose text not null,
        requested_at timestamptz not null default now(),
        status text not null default 'pending'
          check (status in ('pending', 'approved', 'declined')),
        constraint request_runs_downward check (0 <= top_mm and top_mm < bottom_mm));
      create index request_by_researcher on sample_request (researcher_id, id);
      create index request_by_core on sample_request (core_id, id);
      create index request_by_status on sample_request (status, id);
      create index pending_by_researcher on sample_request (researcher_id) where status = 'pending'
      """,
  ),
  db.step(
    "add_decisions",
    """
      alter table sample_request
        add column decided_by bigint references account,
        add column decided_at timestamptz,
        add constraint decision_is_signed check (
          (status = 'pending') = (decided_by is null)
          and (status = 'pending') = (decided_at is null))
      """,
  ),
  db_rules.on_insert("request_starts_pending", "sample_request", "new.status = 'pending'"),
  db_rules.on_update("decision_is_final", "sample_request", "old.status = 'pending'"),
  db_rules.on_update(
    "curator_decides",
    "sample_request",
    """
      new.status = 'pending' or exists (
        select 1 from account where id = new.decided_by and role in ('curator', 'admin'))
      """,
  ),
  // A cut repeats its request's columns, so that the limit can be checked from this table alone.
  // The foreign key keeps them the same.
  db.step(
    "create_cut",
    """
      alter table sample_request add constraint request_as_asked
        unique (researcher_id, id, core_id, top_mm, bottom_mm, fraction);
      create table cut (
        request_id bigint primary key,
        researcher_id bigint not null,
        core_id bigint not null,
        top_mm bigint not null,
        bottom_mm bigint not null,
        fraction numeric(5, 4) not null,
        constraint cut_is_as_asked
          foreign key (researcher_id, request_id, core_id, top_mm, bottom_mm, fraction)
          references sample_request (researcher_id, id, core_id, top_mm, bottom_mm, fraction));
      create index cut_by_depth on cut (core_id, top_mm, request_id)
      """,
  ),
  // No longer in force: limit_by_span drops this, and checks the limit in its place.
  db_rules.on_insert(
    "half_stays_archived",
    "cut",
    """
      0.5 >= all (
        select sum(edge.change) over (order by edge.depth)
        from cut
        cross join lateral (values (cut.top_mm, cut.fraction), (cut.bottom_mm, -cut.fraction))
          as edge (depth, change)
        where cut.core_id = new.core_id
          and cut.top_mm < new.bottom_mm and cut.bottom_mm > new.top_mm)
      """,
  ),
  db_rules.on_update("cut_never_changes", "cut", "false"),
  db_rules.on_delete("cut_is_never_lost", "cut", "false"),
  db_rules.always(
    "approved_request_has_cut",
    "sample_request",
    "(status = 'approved') = exists (select 1 from cut where request_id = sample_request.id)",
  ),
  // This keeps the decided requests, and request_is_never_withdrawn the pending ones.
  db_rules.on_delete("decision_is_never_lost", "sample_request", "old.status = 'pending'"),
]

// Keeps requests inside their cores, and requests, cores and accounts from being changed.
pub const fixed_records: List<db.Step> = [
  // This is a plain trigger, since a rule would make a core's requests take turns to commit. They
  // needn't, because the rules below keep a core and a request's depths from changing.
  db.step(
    "request_is_inside_core",
    """
      create function request_is_inside_core() returns trigger language plpgsql as $$
      begin
        if not exists (
          select 1 from core
          where id = new.core_id and top_mm <= new.top_mm and new.bottom_mm <= bottom_mm)
        then
          raise check_violation using
            constraint = 'request_is_inside_core', message = 'the request is outside its core';
        end if;
        return null;
      end $$;
      create trigger request_is_inside_core after insert on sample_request
        for each row execute function request_is_inside_core()
      """,
  ),
  // The trigger doesn't look at the requests that were stored before it. This comes before
  // the rules below, which would keep anyone from mending one.
  db.step(
    "no_request_outside_core",
    """
      do $$ begin
        if exists (
          select 1 from sample_request request join core on core.id = request.core_id
          where request.top_mm < core.top_mm or request.bottom_mm > core.bottom_mm)
        then
          raise 'a stored request is outside its core';
        end if;
      end $$
      """,
  ),
  db_rules.on_update(
    "request_stays_as_asked",
    "sample_request",
    """
      (new.id, new.researcher_id, new.core_id, new.top_mm, new.bottom_mm, new.fraction,
        new.purpose, new.requested_at)
      = (old.id, old.researcher_id, old.core_id, old.top_mm, old.bottom_mm, old.fraction,
        old.purpose, old.requested_at)
      """,
  ),
  // This keeps the pending requests, which decision_is_never_lost left out. If one could be
  // deleted, it could be put back changed.
  db_rules.on_delete("request_is_never_withdrawn", "sample_request", "old.status <> 'pending'"),
  db_rules.on_update("core_never_changes", "core", "false"),
  db_rules.on_delete("core_is_never_lost", "core", "false"),
  // Only an account's token changes, so a researcher never becomes a curator.
  db_rules.on_update(
    "account_stays_the_same",
    "account",
    "(new.id, new.name, new.role) = (old.id, old.name, old.role)",
  ),
  db_rules.on_delete("account_is_never_lost", "account", "false"),
  db.step(
    "add_nobody_decides_their_own",
    """
      alter table sample_request
        add constraint nobody_decides_their_own check (decided_by <> researcher_id) not valid
      """,
  ),
  db.step(
    "check_nobody_decides_their_own",
    "alter table sample_request validate constraint nobody_decides_their_own",
  ),
  // The trigger reads the desk's own table of cores, even if its writer has another of that name.
  db.step(
    "request_is_inside_our_core",
    """
      do $$ begin
        execute format(
          'alter function request_is_inside_core() set search_path = %I, pg_temp', current_schema());
      end $$
      """,
  ),
]

// Refuses another spelling of a core's name.
pub const core_names: List<db.Step> = [
  // name_key and newer_letters are still in force, but dots_on_i replaces this in_capitals.
  // newer_letters has the pairs of cases from Unicode 16 and 17, which ICU may lack.
  db.step(
    "create_name_key",
    """
      create function newer_letters(as_capitals boolean) returns text immutable return (
        select string_agg(
          chr(i + (case when as_capitals then capital else small end)::int), '' order by small, i)
        from (values
          (x'0019b', x'0a7dc', 1), (x'00264', x'0a7cb', 1), (x'01c8a', x'01c89', 1),
          (x'0a7cd', x'0a7cc', 1), (x'0a7cf', x'0a7ce', 1), (x'0a7d3', x'0a7d2', 1),
          (x'0a7d5', x'0a7d4', 1), (x'0a7db', x'0a7da', 1),
          (x'10d70', x'10d50', 22), (x'16ebb', x'16ea0', 25)) as run (small, capital, size),
          generate_series(0, size - 1) as i);
      create function in_capitals(name text) returns text immutable return translate(
        replace(upper(lower(normalize(name, nfd) collate "und-x-icu")), 'I\u{307}', 'I'),
        newer_letters(false), newer_letters(true));
      create function name_key(name text) returns text immutable return trim(regexp_replace(
        in_capitals(name),
        '[\\t-\\r \\u0085\\u00a0\\u1680\\u2000-\\u200a\\u2028\\u2029\\u202f\\u205f\\u3000]+',
        ' ', 'g'))
      """,
  ),
  // The keys have a table of their own, since twins that were recorded before this share one.
  db.step(
    "core_takes_its_name",
    """
      create table taken_name (key text collate "C" constraint core_name_is_new primary key);
      create function core_takes_its_name() returns trigger language plpgsql as $$
      begin
        insert into taken_name values (name_key(new.name));
        return null;
      end $$;
      do $$ begin
        execute format(
          'alter function core_takes_its_name() set search_path = %I, pg_temp', current_schema());
      end $$;
      create trigger core_takes_its_name after insert on core
        for each row execute function core_takes_its_name();
      insert into taken_name select name_key(name) from core on conflict do nothing
      """,
  ),
  db_rules.on_update("taken_name_never_changes", "taken_name", "false"),
  db_rules.on_delete("taken_name_is_never_freed", "taken_name", "false"),
]

// A series' samples are ordinary requests, and its counts are worked out from those.
pub const series: List<db.Step> = [
  db.step(
    "create_series",
    """
      create table series (
        id bigserial primary key,
        researcher_id bigint not null references account,
        core_id bigint not null references core,
        purpose text not null,
        requested_at timestamptz not null default now(),
        constraint series_as_asked unique (researcher_id, id, core_id));
      create index series_by_core on series (core_id, id)
      """,
  ),
  db.step(
    "add_series_id",
    """
      alter table sample_request
        add column series_id bigint,
        add constraint sample_is_of_its_series foreign key (researcher_id, series_id, core_id)
          references series (researcher_id, id, core_id) not valid
      """,
  ),
  db.step(
    "check_sample_is_of_its_series",
    "alter table sample_request validate constraint sample_is_of_its_series",
  ),
  db.step(
    "index_request_by_series",
    """
      create index concurrently if not exists request_by_series on sample_request (series_id, id)
      where series_id is not null
      """,
  ),
  db_rules.on_update("series_never_changes", "series", "false"),
  db_rules.on_delete("series_is_never_lost", "series", "false"),
  db_rules.on_update(
    "request_stays_in_its_series",
    "sample_request",
    "new.series_id is not distinct from old.series_id",
  ),
]

// half_stays_archived went through the cuts around each new one, which took seconds for a series.
// So each statement notes the depths that its new cuts span on a core, and the same check is made
// once for that span.
pub const limit_by_span: List<db.Step> = [
  db.step(
    "note_cut_spans",
    """
      create table cut_span (
        core_id bigint not null, top_mm bigint not null, bottom_mm bigint not null);
      create function note_cut_spans() returns trigger language plpgsql as $$
      begin
        insert into cut_span
        select core_id, min(top_mm), max(bottom_mm) from new_cut group by core_id;
        return null;
      end $$;
      do $$ begin
        execute format(
          'alter function note_cut_spans() set search_path = %I, pg_temp', current_schema());
      end $$;
      create trigger note_cut_spans after insert on cut referencing new table as new_cut
        for each statement execute function note_cut_spans()
      """,
  ),
  // This keeps a running total down the tops and bottoms of the cuts that overlap the span.
  db_rules.on_insert(
    "half_stays_archived_in_span",
    "cut_span",
    """
      0.5 >= all (
        select sum(edge.change) over (order by edge.depth)
        from cut
        cross join lateral (values (cut.top_mm, cut.fraction), (cut.bottom_mm, -cut.fraction))
          as edge (depth, change)
        where cut.core_id = new.core_id
          and cut.top_mm < new.bottom_mm and cut.bottom_mm > new.top_mm)
      """,
  ),
  db_rules.drop("half_stays_archived"),
]

// Lets a series take its samples' ids in one step.
pub const consecutive_ids: List<db.Step> = [
  // Takes a run of consecutive ids for requests, and returns the first. Leaving the inner block
  // by an error frees the lock but keeps the ids, so no writer waits for another to commit.
  db.step(
    "take_request_ids",
    """
      create function take_request_ids(how_many bigint) returns bigint language plpgsql as $$
      declare
        first_id bigint;
      begin
        begin
          perform pg_advisory_xact_lock('sample_request_id_seq'::regclass::int, 0);
          select min(nextval('sample_request_id_seq')) into first_id
          from generate_series(1, how_many);
          raise 'the ids are taken';
        exception when raise_exception then
        end;
        return first_id;
      end $$;
      do $$ begin
        execute format(
          'alter function take_request_ids set search_path = %I, pg_temp', current_schema());
      end $$;
      alter table sample_request alter column id set default take_request_ids(1)
      """,
  ),
]

// Makes İ the same letter as i in a core's name, whatever accents it carries.
pub const dots_on_i: List<db.Step> = [
  // In a name that has been split into letters and accents, İ is an I and a dot. The accents that
  // Unicode sorts before a dot, such as those below, come between the two.
  db.step(
    "create_without_dots_on_i",
    """
      create function without_dots_on_i(name text) returns text immutable language plpgsql as $$
      declare
        dot constant text := '\u{307}';
        kept text := '';
        is_on_i boolean := false;
        sign text;
      begin
        foreach sign in array string_to_array(name, null) loop
          continue when is_on_i and sign = dot;
          kept := kept || sign;
          is_on_i := sign = 'I' or is_on_i and normalize(dot || sign, nfd) = sign || dot;
        end loop;
        return kept;
      end $$
      """,
  ),
  // This is today's in_capitals. ICU changes the case, so the database's locale doesn't matter.
  // Lower case comes first because a few letters have two capitals, and the dot is dropped because
  // Turkish pairs İ with i.
  //
  // Each core then takes its name's new key. The lock keeps one from being recorded under its old
  // key meanwhile. Old keys stay taken, but one that has changed is no longer any name's.
  db.step(
    "names_lose_dots_on_i",
    """
      lock table core in share mode;
      create or replace function in_capitals(name text) returns text immutable return translate(
        without_dots_on_i(upper(lower(normalize(name, nfd) collate "und-x-icu"))),
        newer_letters(false), newer_letters(true));
      insert into taken_name select name_key(name) from core on conflict do nothing
      """,
  ),
]
