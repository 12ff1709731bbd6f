// What curators can ask about a core's material.
import json { Json }
import sql { Row }
import server/db { Tx }
import server/http
import server/verbs { Verbs }
import ./access { Curator }
import ./cores
import ./cuts
import ./limit
import ./measures { Depth, Interval }

pub fn add_routes(edit router: http.Router<Text>) {
  router.query("GET /cores/:id/at-limit", list_at_limit)
}

type PageSize = Int where 1 <= it <= 100

// Stretches aren't rows, so they're paged by depth. A page has those that end below `after`.
data DepthPaging is http.Query { after: Depth = 0, limit: PageSize = 100 }

data Holder is Json, Row { id: Int, name: Text }
data FullStretch is Json { interval: Interval, holders: List<Holder> }
data FullStretches is Json { items: List<FullStretch>, next: Depth? }

fn list_at_limit(curator: Curator, edit tx: Tx, id: Int, paging: DepthPaging) -> FullStretches {
  core = cores.find(edit tx, id)
  made = cuts.overlapping(curator, edit tx, id, core.interval)
  remaining = limit.at_limit(made).filter(stretch => stretch.bottom_mm > paging.after)

  var items = List<FullStretch>()
  for interval in remaining.first_items(paging.limit) {
    ids = limit.holders(made, interval).keys()
    holders = tx.all<Holder>(
      "select id, name from {access.accounts(curator)} where id = any({ids}) order by id"
    )
    items.push(FullStretch { interval, holders })
  }

  has_more = remaining.size > paging.limit
  FullStretches { items, next: if has_more { remaining[paging.limit - 1].bottom_mm } else { none } }
}
