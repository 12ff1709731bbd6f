// The database as it is today: its tables, and the rules that it keeps whoever writes to it. Each
// rule has the name that it goes by in an error, and in migrations.stet.
//
// ## account (id, name, role, token_hash)
// The role is researcher, curator or admin, and account 1 is the admin's. No two have one token.
// - Only its token changes, so a researcher never becomes a curator (account_stays_the_same).
// - It's never deleted (account_is_never_lost).
//
// ## core (id, name, top_mm, bottom_mm)
// - It runs downward, from the surface or below (core_runs_downward).
// - It's never changed or deleted (core_never_changes, core_is_never_lost).
// - Its name is new. core_name_key refuses the very same spelling, and taken_name any other.
//
// ## taken_name (key)
// The trigger core_takes_its_name adds each new core's name_key(name). That's the name in capitals,
// with one space in each gap, none at its ends, and no dot on an I. Twins that are older than this
// table share a key.
// - A key is only taken once (core_name_is_new).
// - It's never changed or deleted (taken_name_never_changes, taken_name_is_never_freed).
//
// ## series (id, researcher_id, core_id, purpose, requested_at)
// Its samples are the requests that have its id.
// - It's never changed or deleted (series_never_changes, series_is_never_lost).
//
// ## sample_request (id, researcher_id, core_id, series_id, top_mm, bottom_mm, fraction, purpose,
// requested_at, status, decided_by, decided_at)
// The fraction is above 0 and at most 0.5, and the status is pending, approved or declined. Ids
// come from take_request_ids(how_many), which gives a series consecutive ones.
// - It runs downward, inside its core (request_runs_downward, request_is_inside_core).
// - A sample has its series' researcher and core (sample_is_of_its_series).
// - What it asks for never changes (request_stays_as_asked, request_stays_in_its_series).
// - It starts pending, and is decided once (request_starts_pending, decision_is_final).
// - A decision says who made it and when (decision_is_signed). That's a curator or the admin
//   (curator_decides), and not whoever asked (nobody_decides_their_own).
// - It has a cut exactly if it's approved (approved_request_has_cut).
// - It's never deleted, whether it's pending (request_is_never_withdrawn) or decided
//   (decision_is_never_lost).
//
// ## cut (request_id, researcher_id, core_id, top_mm, bottom_mm, fraction)
// - It's just what its request asked for (cut_is_as_asked).
// - It's never changed or deleted (cut_never_changes, cut_is_never_lost).
//
// ## cut_span (core_id, top_mm, bottom_mm)
// The trigger note_cut_spans adds the depths that each statement's new cuts span on a core.
// - The cuts take at most half at every depth of a new span (half_stays_archived_in_span). This is
//   a second check of the limit, which doesn't depend on limit.stet or on the isolation level.
//
// The other tables are the server library's: acted_once, for idempotency keys, st_step and
// st_rule_turns.
import server/db
import ./access
import ./migrations

pub type Migrations {}

// At startup the server runs any of these steps that it hasn't run before. To change the database,
// add a group at the end, and bring the description above up to date.
pub Migrations is db.Schema {
  plain = access.functions
  steps = migrations.first_tables
    + migrations.fixed_records
    + migrations.core_names
    + migrations.series
    + migrations.limit_by_span
    + migrations.consecutive_ids
    + migrations.dots_on_i
}
