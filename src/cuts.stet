// The cuts that have been approved.
import server/db { Tx }
import server/http
import ./access { ActingCurator, Curator }
import ./limit { Cut }
import ./measures { Interval }
import ./requests { Request }

// For a route that may go through all of a core's cuts. With 100,000 of them, it comes near the
// usual limit on CPU time.
pub const whole_core_options = http.Options { cpu: 5s }

// Returns the core's cuts that share a depth with `interval`.
pub fn overlapping(curator: Curator, edit tx: Tx, core_id: Int, interval: Interval) -> List<Cut> {
  claim if succeeds {
    any Tx.all<Cut>(_, _) returned found { result == found }
  } else {
    Tx.all<Cut> failed _
  }

  tx.all<Cut>("""
    select researcher_id, top_mm, bottom_mm, fraction from {access.cuts(curator)}
    where core_id = {core_id} and top_mm < {interval.bottom_mm} and bottom_mm > {interval.top_mm}
    """)
}

pub fn record(acting: ActingCurator, edit tx: Tx, request: Request) {
  claim Tx.execute.calls.size == 1

  tx.execute("""
    insert into {access.cuts_to_record(acting)}
      (request_id, researcher_id, core_id, top_mm, bottom_mm, fraction)
    values (
      {request.id}, {request.researcher_id}, {request.core_id},
      {request.interval.top_mm}, {request.interval.bottom_mm}, {request.fraction})
    """)
}
