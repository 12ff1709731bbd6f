// Curators record cores, and anyone who is signed in can look them up.
import error
import format { Flat }
import json { Json }
import sql { Row }
import server/db { Page, Tx }
import server/http { Created, MaybeStaff }
import server/row
import server/verbs { Verbs }
import ./access { ActingCurator, Core, Login, Requests }
import ./database
import ./fields { Name, Paging }
import ./measures { Interval }
import ./query { KnownQuery }
import ./requests { Status }

pub fn add_routes(edit router: http.Router<Login>) {
  router.change("POST /cores", add_core)
  router.query("GET /cores", list_cores)
  router.query("GET /cores/:id", show_core)
}

// How many of a core's or a series' requests are in each status, among those that the caller may
// see.
pub data Counts is Json, Row { pending: Int, approved: Int, declined: Int }

pub const no_requests = Counts { pending: 0, approved: 0, declined: 0 }

data CountedCore is Json { core: Flat<Core>, counts: Flat<Counts> }

data NewCore is Json { name: Name, interval: Interval }

// The database refuses a name that's taken: by core_name_key if it's spelled just the same, and
// otherwise by core_name_is_new.
fn add_core(acting: ActingCurator, edit tx: Tx, new: NewCore) -> Created<CountedCore> {
  added = tx.execute_one<Core>("""
    insert into {access.cores_to_record(acting)} (name, top_mm, bottom_mm)
    values ({new.name}, {new.interval.top_mm}, {new.interval.bottom_mm})
    returning *
    """) catch error.Error { cause: :duplicate("core_name_key" | "core_name_is_new"), .. } {
    fail error.conflict("another core has that name", code: "name_taken")
  }

  Created(CountedCore { core: Flat(row.required(added)), counts: Flat(no_requests) })
}

data Tally is Row { core_id: Int, counts: Counts }

// One pass counts for all of the cores. With a subquery for each, Postgres may read the whole table
// once a core, if most requests are on a few of them.
fn with_counts(edit tx: Tx, shown: [Core], asked: sql.Rows<Requests>) -> List<CountedCore> {
  // Each core is kept, in its place, with its own row's counts, or with zeros if it has no row.
  claim if succeeds {
    any Tx.all<Tally>(_, _) returned found {
      result.size == shown.size and every i in 0..shown.size {
        result[i].core.value == shown[i]
          and if found.any(tally => tally.core_id == shown[i].id.value) {
            found.any(
              tally => tally.core_id == shown[i].id.value and tally.counts == result[i].counts.value
            )
          } else {
            result[i].counts.value == Counts { pending: 0, approved: 0, declined: 0 }
          }
      }
    }
  }

  ids = shown.map(core => core.id.value)
  tallies = tx.all<Tally>("""
    select core_id,
      count(*) filter (where status = 'pending') as pending,
      count(*) filter (where status = 'approved') as approved,
      count(*) filter (where status = 'declined') as declined
    from {asked} where core_id = any({ids}) group by core_id
    """)

  by_core = Map.of(tallies, tally => (tally.core_id, tally.counts))
  shown.map(core => CountedCore {
    core: Flat(core),
    counts: Flat(by_core.get(core.id.value) else no_requests),
  })
}

data Filter { status: Status? = none }
Filter is http.Query { null_is_none = false }

// The page and its counts are read from one snapshot, so they agree.
fn list_cores(
  user: MaybeStaff<Login>,
  edit tx: Tx,
  _: KnownQuery,
  filter: Filter,
  paging: Paging,
) -> Page<CountedCore> {
  asked = access.visible_requests(user)
  var rows = access.cores()
  if filter.status is some(status) {
    database.join_in_one_pass(edit tx)
    rows =
      rows.where("exists (select 1 from {asked} where core_id = core.id and status = {status})")
  }

  page = tx.page<Core>(rows, "id", paging.page())
  Page { items: with_counts(edit tx, page.items, asked), next: page.next }
}

fn show_core(user: MaybeStaff<Login>, edit tx: Tx, _: KnownQuery, id: Int) -> CountedCore {
  core = find(edit tx, id)
  with_counts(edit tx, [core], access.visible_requests(user))[0]
}

// Fails with 404 if there's no such core.
pub fn find(edit tx: Tx, id: Int) -> Core {
  claim if succeeds {
    any Tx.find<Core>(_, _, _) returned found { found == result }
  }

  error.found(tx.find<Core>(access.cores(), id))
}
