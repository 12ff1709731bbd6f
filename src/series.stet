// Researchers ask for a series of samples down one core. Each sample is an ordinary request.
import error
import format { Flat }
import json { Json }
import sql { Row }
import server/db { Page, Tx }
import server/http { Created, MaybeStaff }
import server/row
import server/row_ids { Id }
import server/verbs { Verbs }
import ./access { Curator, Login, Requests, Researcher, SeriesTable }
import ./cores { Counts, no_requests }
import ./database
import ./fields { Paging, Remark }
import ./limit { Cut }
import ./measures { Fraction, Interval }
import ./query { KnownQuery }
import ./refusals
import ./requests { Request, Status }

pub fn add_routes(edit router: http.Router<Login>) {
  router.change("POST /series", add_series)
  router.query("GET /series", list_series)
  router.query("GET /series/:id", show_series)
}

pub data Heading is Json, Row {
  id: Id<SeriesTable>,
  researcher_id: Int,
  core_id: Int,
  purpose: Text,
  requested_at: Moment,
}

// The counts are of its samples.
pub data Series is Json { heading: Flat<Heading>, counts: Flat<Counts> }

data NewSample is Json { interval: Interval, fraction: Fraction }
type NewSamples = List<NewSample> where 1 <= it.size <= 500, "must have 1 to 500 samples"
data NewSeries is Json { core_id: Int, purpose: Remark = "", samples: NewSamples }

data SampleRow is Row {
  id: Int,
  series_id: Int,
  core_id: Int,
  interval: Interval,
  fraction: Fraction,
  purpose: Text,
}

// As with a request, the core's cuts aren't consulted.
fn add_series(researcher: Researcher, edit tx: Tx, new: NewSeries) -> Created<Series> {
  core = cores.find(edit tx, new.core_id)
  for i, sample in new.samples {
    requests.check_inside(core, sample.interval, "samples[{i}]: ")
  }

  stretches = limit.over_limit([], new.samples.map(sample => Cut {
    researcher_id: researcher.id,
    interval: sample.interval,
    fraction: sample.fraction,
  }))

  if not stretches.is_empty() { fail refusals.over_limit(400, stretches) }
  requests.check_room(researcher, edit tx, new.samples.size)

  added = row.required(tx.execute_one<Heading>("""
    insert into {access.own_series(researcher)} (core_id, purpose) values ({core.id}, {new.purpose})
    returning *
    """))

  // No other request gets an id among the samples'. So until they're saved, no page of requests can
  // end among them, and the pages after it have all of them or none.
  first_id = access.take_request_ids(researcher, edit tx, new.samples.size)
  _ = tx.insert_all(
    access.own_requests(researcher),
    List.filled_by(new.samples.size, i => SampleRow {
      id: first_id + i,
      series_id: added.id.value,
      core_id: added.core_id,
      interval: new.samples[i].interval,
      fraction: new.samples[i].fraction,
      purpose: new.purpose,
    }),
  )

  counts = Counts { ..no_requests, pending: new.samples.size }
  Created(Series { heading: Flat(added), counts: Flat(counts) })
}

data Tally is Row { series_id: Int, counts: Counts }

// One pass counts for all of the series. With a subquery for each, Postgres may read the whole
// table once a series, if there were few when it last looked.
fn with_counts(edit tx: Tx, shown: [Heading], asked: sql.Rows<Requests>) -> List<Series> {
  // Each series is kept, in its place, with its own row's counts, or with zeros if it has no row.
  claim if succeeds {
    any Tx.all<Tally>(_, _) returned found {
      result.size == shown.size and every i in 0..shown.size {
        result[i].heading.value == shown[i]
          and if found.any(tally => tally.series_id == shown[i].id.value) {
            found.any(
              tally => tally.series_id == shown[i].id.value
                and tally.counts == result[i].counts.value
            )
          } else {
            result[i].counts.value == Counts { pending: 0, approved: 0, declined: 0 }
          }
      }
    }
  }

  ids = shown.map(heading => heading.id.value)
  tallies = tx.all<Tally>("""
    select series_id,
      count(*) filter (where status = 'pending') as pending,
      count(*) filter (where status = 'approved') as approved,
      count(*) filter (where status = 'declined') as declined
    from {asked} where series_id = any({ids}) group by series_id
    """)

  by_series = Map.of(tallies, tally => (tally.series_id, tally.counts))
  shown.map(heading => Series {
    heading: Flat(heading),
    counts: Flat(by_series.get(heading.id.value) else no_requests),
  })
}

data Filter is http.Query { core_id: Int? = none, status: Status? = none }

// The page and its counts are read from one snapshot, so they agree.
fn list_series(
  user: MaybeStaff<Login>,
  edit tx: Tx,
  _: KnownQuery,
  filter: Filter,
  paging: Paging,
) -> Page<Series> {
  asked = access.visible_requests(user)
  var rows = access.visible_series(user)
  if filter.core_id is some(core_id) { rows = rows.where("core_id = {core_id}") }
  if filter.status is some(status) {
    database.join_in_one_pass(edit tx)
    rows =
      rows.where("exists (select 1 from {asked} where series_id = series.id and status = {status})")
  }

  page = tx.page<Heading>(rows, "id", paging.page())
  Page { items: with_counts(edit tx, page.items, asked), next: page.next }
}

// Another researcher's series gets 404, as if it didn't exist.
fn show_series(user: MaybeStaff<Login>, edit tx: Tx, _: KnownQuery, id: Int) -> Series {
  heading = error.found(tx.find<Heading>(access.visible_series(user), id))
  with_counts(edit tx, [heading], access.visible_requests(user))[0]
}

// Fails with 404 if there's no such series.
pub fn find(curator: Curator, edit tx: Tx, id: Int) -> Series {
  heading = error.found(tx.find<Heading>(access.all_series(curator), id))
  with_counts(edit tx, [heading], access.all_requests(curator))[0]
}

// Returns a series' samples in order of id. It has at least one, so this fails with 404 if there
// are none.
pub fn samples(curator: Curator, edit tx: Tx, id: Int) -> List<Request> {
  claim if succeeds {
    Tx.all<Request> returned result
  } else {
    Tx.all<Request> failed _ or any Tx.all<Request>(_, _) returned found { found.is_empty() }
  }

  found = tx.all<Request>(
    "select * from {access.all_requests(curator)} where series_id = {id} order by id"
  )
  if found.is_empty() { fail error.not_found() }
  found
}
