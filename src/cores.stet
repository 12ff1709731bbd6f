// Curators record cores, and anyone who is signed in can look them up.
import error
import json { Json }
import server/db { Page, Tx }
import server/http { Created, SignedIn }
import server/row
import server/verbs { Verbs }
import ./access { ActingCurator, Core, Login }
import ./fields { Name, Paging }
import ./measures { Interval }

pub fn add_routes(edit router: http.Router<Login>) {
  router.change("POST /cores", add_core)
  router.read("GET /cores", list_cores)
  router.query("GET /cores/:id", show_core)
}

data NewCore is Json { name: Name, interval: Interval }

// The database refuses a name that's taken: by core_name_key if it's spelled just the same, and
// otherwise by core_name_is_new.
fn add_core(acting: ActingCurator, edit tx: Tx, new: NewCore) -> Created<Core> {
  added = tx.execute_one<Core>("""
    insert into {access.cores_to_record(acting)} (name, top_mm, bottom_mm)
    values ({new.name}, {new.interval.top_mm}, {new.interval.bottom_mm})
    returning *
    """) catch error.Error { cause: :duplicate("core_name_key" | "core_name_is_new"), .. } {
    fail error.conflict("another core has that name", code: "name_taken")
  }

  Created(row.required(added))
}

fn list_cores(_: SignedIn<Login>, paging: Paging) -> Page<Core> {
  db.page<Core>(access.cores(), "id", paging.page())
}

fn show_core(_: SignedIn<Login>, edit tx: Tx, id: Int) -> Core { find(edit tx, id) }

// Fails with 404 if there's no such core.
pub fn find(edit tx: Tx, id: Int) -> Core {
  claim if succeeds {
    any Tx.find<Core>(_, _, _) returned found { found == result }
  }

  error.found(tx.find<Core>(access.cores(), id))
}
