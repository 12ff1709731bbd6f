// What curators can ask about a core's material, and about what a series would take of it.
import error
import json { Json }
import sql { Row }
import server/db { Page, Tx }
import server/http
import server/verbs { Verbs }
import ./access { Curator, Login }
import ./cores
import ./cuts
import ./fields { Paging }
import ./limit
import ./measures { Depth, Fraction, Interval }
import ./query { KnownQuery }
import ./series

pub fn add_routes(edit router: http.Router<Login>) {
  router.with(cuts.whole_core_options, group => {
    group.query("GET /cores/:id/at-limit", list_at_limit)
    group.query("GET /series/:id/fit", show_fit)
  })

  router.query("GET /cores/:id/cuts", list_cuts)
}

type PageSize = Int where 1 <= it <= 100

// Stretches aren't rows, so they're paged by depth. A page has those that end below `after`.
data DepthPaging is http.Query { after: Depth = 0, limit: PageSize = 100 }

data Holder is Json, Row { id: Int, name: Text }
data FullStretch is Json { interval: Interval, holders: List<Holder> }
data FullStretches is Json { items: List<FullStretch>, next: Depth? }

fn list_at_limit(
  curator: Curator,
  edit tx: Tx,
  _: KnownQuery,
  id: Int,
  paging: DepthPaging,
) -> FullStretches {
  // Cuts are looked for along the whole core.
  claim before cuts.overlapping(_, _, _, searched) {
    any cores.find(_, sought) returned found { sought == id and searched == found.interval }
  }

  // The reply is the page that was asked for, of the stretches that the core's cuts have filled.
  claim if succeeds {
    any cuts.overlapping(_, _, core_id, _) returned made {
      any limit.at_limit(counted) returned full {
        any limit.page(paged, after, size) returned page {
          core_id == id
            and counted == made
            and paged == full
            and after == paging.after
            and size == paging.limit
            and result.items.map(item => item.interval) == page.stretches
            and result.next == page.next
        }
      }
    }
  }

  core = cores.find(edit tx, id)
  made = cuts.overlapping(curator, edit tx, id, core.interval)
  page = limit.page(limit.at_limit(made), paging.after, paging.limit)

  var items = List<FullStretch>()
  for interval in page.stretches {
    ids = limit.holders(made, interval).keys()
    holders = tx.all<Holder>(
      "select id, name from {access.accounts(curator)} where id = any({ids}) order by id"
    )
    items.push(FullStretch { interval, holders })
  }

  FullStretches { items, next: page.next }
}

data HeldCut is Json, Row {
  request_id: Int,
  researcher_id: Int,
  researcher_name: Text,
  interval: Interval,
  fraction: Fraction,
}

// If these are given, only the cuts that overlap them are listed.
data Window is http.Query { top_mm: Depth? = none, bottom_mm: Depth? = none }

// This says who holds a core's material, whether or not it's at its limit.
fn list_cuts(
  curator: Curator,
  edit tx: Tx,
  _: KnownQuery,
  id: Int,
  window: Window,
  paging: Paging,
) -> Page<HeldCut> {
  if window.top_mm is some(top) and window.bottom_mm is some(bottom) {
    error.check(top < bottom, "top_mm must be less than bottom_mm")
  }

  core = cores.find(edit tx, id)
  var rows: sql.Rows<HeldCut> = """
    select request_id, researcher_id, account.name as researcher_name, top_mm, bottom_mm, fraction
    from {access.cuts(curator)} join {access.accounts(curator)} on account.id = cut.researcher_id
    where core_id = {core.id}
    """
  if window.top_mm is some(top) { rows = rows.where("bottom_mm > {top}") }
  if window.bottom_mm is some(bottom) { rows = rows.where("top_mm < {bottom}") }
  tx.page<HeldCut>(rows, "top_mm, request_id", paging.page())
}

data Fit is Json { fits: List<Int> = [], blocked: List<Int> = [], stretches: List<Interval> = [] }

// Says which of a series' pending samples could be approved together.
fn show_fit(curator: Curator, edit tx: Tx, _: KnownQuery, id: Int) -> Fit {
  pending = series.samples(curator, edit tx, id).filter(sample => sample.status == :pending)
  if pending.is_empty() { return Fit {} }

  nearby = cuts.around(curator, edit tx, pending)
  wanted = pending.map(sample => sample.cut())
  var fit = Fit { stretches: limit.over_limit(nearby, wanted) }
  for i, does_fit in limit.which_fit(nearby, wanted) {
    edit ids = if does_fit { fit.fits } else { fit.blocked }
    ids.push(pending[i].id.value)
  }

  fit
}
