// Researchers ask for samples, and follow their own requests. Curators see everyone's.
import error
import json { Json }
import sql { Row }
import server/db { Page, Tx }
import server/http { Created, MaybeStaff }
import server/row
import server/row_ids { Id }
import server/verbs { Verbs }
import ./access { Core, Login, Requests, Researcher }
import ./cores
import ./fields { Paging, Remark }
import ./limit { Cut }
import ./measures { Fraction, Interval }
import ./query { KnownQuery }
import ./statuses { Status }

pub fn add_routes(edit router: http.Router<Login>) {
  router.change("POST /requests", add_request)
  router.read("GET /requests", list_requests)
  router.query("GET /requests/:id", show_request)
}

pub data Request is Json, Row {
  id: Id<Requests>,
  researcher_id: Int,
  core_id: Int,
  interval: Interval,
  fraction: Fraction,
  purpose: Text,
  requested_at: Moment,
  status: Status,
  decided_by: Int?,
  decided_at: Moment?,
  series_id: Int?,
}

// The cut that approving it would make.
pub fn Request.cut(self) -> Cut {
  Cut { researcher_id: @researcher_id, interval: @interval, fraction: @fraction }
}

// This keeps one researcher from filling the database before any curator has had a say.
const max_pending = 10_000

data NewRequest is Json {
  core_id: Int,
  interval: Interval,
  fraction: Fraction,
  purpose: Remark = "",
}

// The core's cuts aren't consulted, since the answer would tell of other researchers' requests.
fn add_request(researcher: Researcher, edit tx: Tx, new: NewRequest) -> Created<Request> {
  core = cores.find(edit tx, new.core_id)
  check_inside(core, new.interval)
  check_room(researcher, edit tx, 1)

  Created(row.required(tx.execute_one<Request>("""
    insert into {access.own_requests(researcher)} (core_id, top_mm, bottom_mm, fraction, purpose)
    values ({core.id}, {new.interval.top_mm}, {new.interval.bottom_mm}, {new.fraction}, {new.purpose})
    returning *
    """)))
}

// The error's message begins with `place`.
pub fn check_inside(core: Core, interval: Interval, place: error.Sentence = "") {
  if not core.interval.contains(interval) {
    fail error.bad_request(
      "{place}the core only runs from {core.interval.top_mm} to {core.interval.bottom_mm} mm",
      code: "outside_core",
    )
  }
}

// Fails unless the researcher may have `more` requests pending than they do.
pub fn check_room(researcher: Researcher, edit tx: Tx, more: Int) {
  own = access.own_requests(researcher)
  pending = row.required(tx.one<Int>("select count(*) from {own} where status = 'pending'"))
  if pending + more <= max_pending { return }

  reason: error.Sentence = if pending >= max_pending {
    "you already have {max_pending} requests pending"
  } else {
    "you may have {max_pending} requests pending, and already have {pending}"
  }

  fail error.conflict(reason, code: "too_many_pending")
}

data Filter is http.Query { core_id: Int? = none, series_id: Int? = none, status: Status? = none }

fn list_requests(
  user: MaybeStaff<Login>,
  _: KnownQuery,
  filter: Filter,
  paging: Paging,
) -> Page<Request> {
  var rows = access.visible_requests(user)
  if filter.core_id is some(core_id) { rows = rows.where("core_id = {core_id}") }
  if filter.series_id is some(series_id) { rows = rows.where("series_id = {series_id}") }
  if filter.status is some(status) { rows = rows.where("status = {status}") }
  db.page<Request>(rows, "id", paging.page())
}

// Another researcher's request gets 404, as if it didn't exist.
fn show_request(user: MaybeStaff<Login>, edit tx: Tx, _: KnownQuery, id: Int) -> Request {
  error.found(tx.find<Request>(access.visible_requests(user), id))
}
