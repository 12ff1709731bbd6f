// The cuts that have been approved.
import server/db { Tx }
import server/http
import ./access { ActingCurator, Curator }
import ./limit { Cut }
import ./measures { Interval }
import ./requests { Request }

// For a route that may go through all of a core's cuts. With 100,000 of them, it comes near the
// usual limit on CPU time.
pub const whole_core_options = http.Options { cpu: 5s }

// Returns the core's cuts that share a depth with `interval`.
pub fn overlapping(curator: Curator, edit tx: Tx, core_id: Int, interval: Interval) -> List<Cut> {
  claim if succeeds {
    any Tx.all<Cut>(_, _) returned found { result == found }
  } else {
    Tx.all<Cut> failed _
  }

  tx.all<Cut>("""
    select researcher_id, top_mm, bottom_mm, fraction from {access.cuts(curator)}
    where core_id = {core_id} and top_mm < {interval.bottom_mm} and bottom_mm > {interval.top_mm}
    """)
}

// Returns the cuts between the top of the highest request and the bottom of the deepest.
pub fn around(curator: Curator, edit tx: Tx, wanted: [Request]) -> List<Cut> {
  require not wanted.is_empty() and wanted.all(request => request.core_id == wanted[0].core_id)
  claim if succeeds {
    any overlapping(_, _, core_id, searched) returned found {
      result == found and every request in wanted {
        request.core_id == core_id and searched.contains(request.interval)
      }
    }
  } else {
    overlapping failed _
  }

  var span = wanted[0].interval
  for done, request in wanted {
    invariant every earlier in wanted[..done] { span.contains(earlier.interval) }

    span = span.stretched_over(request.interval)
  }

  overlapping(curator, edit tx, wanted[0].core_id, span)
}

pub fn record(acting: ActingCurator, edit tx: Tx, approved: [Request]) {
  claim Tx.execute.calls.size == 1

  ids = approved.map(request => request.id.value)
  tx.execute("""
    insert into {access.cuts_to_record(acting)}
      (request_id, researcher_id, core_id, top_mm, bottom_mm, fraction)
    select id, researcher_id, core_id, top_mm, bottom_mm, fraction
    from {access.all_requests(acting.curator)} where id = any({ids})
    """)
}
