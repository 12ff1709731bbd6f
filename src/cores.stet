// Curators record cores, and anyone who is signed in can look them up.
import error
import format { Flat }
import json { Json }
import server/db { Page, Tx }
import server/http { Created, MaybeStaff }
import server/row
import server/verbs { Verbs }
import ./access { ActingCurator, Core, Login }
import ./fields { Name, Paging }
import ./measures { Interval }
import ./query { KnownQuery }
import ./statuses { Counted, Status, no_requests }

pub fn add_routes(edit router: http.Router<Login>) {
  router.change("POST /cores", add_core)
  router.query("GET /cores", list_cores)
  router.query("GET /cores/:id", show_core)
}

data NewCore is Json { name: Name, interval: Interval }

// The database refuses a name that's taken: by core_name_key if it's spelled just the same, and
// otherwise by core_name_is_new.
fn add_core(acting: ActingCurator, edit tx: Tx, new: NewCore) -> Created<Counted<Core>> {
  added = tx.execute_one<Core>("""
    insert into {access.cores_to_record(acting)} (name, top_mm, bottom_mm)
    values ({new.name}, {new.interval.top_mm}, {new.interval.bottom_mm})
    returning *
    """) catch error.Error { cause: :duplicate("core_name_key" | "core_name_is_new"), .. } {
    fail error.conflict("another core has that name", code: "name_taken")
  }

  Created(Counted { item: Flat(row.required(added)), counts: Flat(no_requests) })
}

data Filter { status: Status? = none }
Filter is http.Query { null_is_none = false }

fn list_cores(
  user: MaybeStaff<Login>,
  edit tx: Tx,
  _: KnownQuery,
  filter: Filter,
  paging: Paging,
) -> Page<Counted<Core>> {
  statuses.page(edit tx, access.cores(), filter.status, paging, access.visible_requests(user))
}

fn show_core(user: MaybeStaff<Login>, edit tx: Tx, _: KnownQuery, id: Int) -> Counted<Core> {
  core = find(edit tx, id)
  statuses.with_counts(edit tx, [core], access.visible_requests(user))[0]
}

// Fails with 404 if there's no such core.
pub fn find(edit tx: Tx, id: Int) -> Core {
  claim if succeeds {
    any Tx.find<Core>(_, _, _) returned found { found == result }
  }

  error.found(tx.find<Core>(access.cores(), id))
}
