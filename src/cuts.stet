// The cuts that have been approved.
import server/db { Tx }
import ./access { Curator }
import ./limit { Cut }
import ./measures { Interval }
import ./requests { Request }

// Returns the core's cuts that share a depth with `interval`.
pub fn overlapping(curator: Curator, edit tx: Tx, core_id: Int, interval: Interval) -> List<Cut> {
  tx.all<Cut>("""
    select researcher_id, top_mm, bottom_mm, fraction from {access.cuts(curator)}
    where core_id = {core_id} and top_mm < {interval.bottom_mm} and bottom_mm > {interval.top_mm}
    """)
}

pub fn record(curator: Curator, edit tx: Tx, request: Request) {
  tx.execute("""
    insert into {access.cuts(curator)}
      (request_id, researcher_id, core_id, top_mm, bottom_mm, fraction)
    values (
      {request.id}, {request.researcher_id}, {request.core_id},
      {request.interval.top_mm}, {request.interval.bottom_mm}, {request.fraction})
    """)
}
