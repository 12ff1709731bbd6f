// Researchers ask for a series of samples down one core. Each sample is an ordinary request.
import error
import format { Flat }
import json { Json }
import sql { Row }
import server/db { Page, Tx }
import server/http { Created, MaybeStaff }
import server/row
import server/row_ids { Id }
import server/verbs { Verbs }
import ./access { Curator, Login, Requests, Researcher, SeriesTable }
import ./cores
import ./fields { Paging, Remark }
import ./limit { Cut }
import ./measures { Fraction, Interval }
import ./query { KnownQuery }
import ./refusals
import ./requests { Request }
import ./statuses { Counted, Counts, Status, no_requests }

pub fn add_routes(edit router: http.Router<Login>) {
  router.change("POST /series", add_series)
  router.query("GET /series", list_series)
  router.query("GET /series/:id", show_series)
}

pub data Heading is Json, Row {
  id: Id<SeriesTable>,
  researcher_id: Int,
  core_id: Int,
  purpose: Text,
  requested_at: Moment,
}

pub Heading is statuses.HasRequests {
  fn key(self) -> Int {
    claim result == @id.value

    @id.value
  }

  fn column() -> sql.Fragment<statuses.Column> { "series_id" }
}

// The counts are of its samples.
pub type Series = Counted<Heading>

data NewSample is Json { interval: Interval, fraction: Fraction }
type NewSamples = List<NewSample> where 1 <= it.size <= 500, "must have 1 to 500 samples"
data NewSeries is Json { core_id: Int, purpose: Remark = "", samples: NewSamples }

data SampleRow is Row {
  id: Int,
  series_id: Int,
  core_id: Int,
  interval: Interval,
  fraction: Fraction,
  purpose: Text,
}

// As with a request, the core's cuts aren't consulted.
fn add_series(researcher: Researcher, edit tx: Tx, new: NewSeries) -> Created<Series> {
  core = cores.find(edit tx, new.core_id)
  for i, sample in new.samples {
    requests.check_inside(core, sample.interval, "samples[{i}]: ")
  }

  stretches = limit.over_limit([], new.samples.map(sample => Cut {
    researcher_id: researcher.id,
    interval: sample.interval,
    fraction: sample.fraction,
  }))

  if not stretches.is_empty() { fail refusals.over_limit(400, stretches) }
  requests.check_room(researcher, edit tx, new.samples.size)

  added = row.required(tx.execute_one<Heading>("""
    insert into {access.own_series(researcher)} (core_id, purpose) values ({core.id}, {new.purpose})
    returning *
    """))

  // No other request gets an id among the samples'. So until they're saved, no page of requests can
  // end among them, and the pages after it have all of them or none.
  first_id = access.take_request_ids(researcher, edit tx, new.samples.size)
  _ = tx.insert_all(
    access.own_requests(researcher),
    List.filled_by(new.samples.size, i => SampleRow {
      id: first_id + i,
      series_id: added.id.value,
      core_id: added.core_id,
      interval: new.samples[i].interval,
      fraction: new.samples[i].fraction,
      purpose: new.purpose,
    }),
  )

  counts = Counts { ..no_requests, pending: new.samples.size }
  Created(Series { item: Flat(added), counts: Flat(counts) })
}

data Filter is http.Query { core_id: Int? = none, status: Status? = none }

fn list_series(
  user: MaybeStaff<Login>,
  edit tx: Tx,
  _: KnownQuery,
  filter: Filter,
  paging: Paging,
) -> Page<Series> {
  var rows = access.visible_series(user)
  if filter.core_id is some(core_id) { rows = rows.where("core_id = {core_id}") }
  statuses.page(edit tx, rows, filter.status, paging, access.visible_requests(user))
}

// Another researcher's series gets 404, as if it didn't exist.
fn show_series(user: MaybeStaff<Login>, edit tx: Tx, _: KnownQuery, id: Int) -> Series {
  find_among(edit tx, id, access.visible_series(user), access.visible_requests(user))
}

pub fn find(curator: Curator, edit tx: Tx, id: Int) -> Series {
  find_among(edit tx, id, access.all_series(curator), access.all_requests(curator))
}

// Fails with 404 if `rows` has no such series.
fn find_among(
  edit tx: Tx,
  id: Int,
  rows: sql.Rows<SeriesTable>,
  asked: sql.Rows<Requests>,
) -> Series {
  heading = error.found(tx.find<Heading>(rows, id))
  statuses.with_counts(edit tx, [heading], asked)[0]
}

// Returns a series' samples in order of id. It has at least one, so this fails with 404 if there
// are none.
pub fn samples(curator: Curator, edit tx: Tx, id: Int) -> List<Request> {
  claim if succeeds {
    Tx.all<Request> returned result
  } else {
    Tx.all<Request> failed _ or any Tx.all<Request>(_, _) returned found { found.is_empty() }
  }

  found = tx.all<Request>(
    "select * from {access.all_requests(curator)} where series_id = {id} order by id"
  )
  if found.is_empty() { fail error.not_found() }
  found
}
