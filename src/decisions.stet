// Curators decide requests.
import error
import server/db { Tx }
import server/http
import server/row
import server/verbs { Verbs }
import ./access { Curator }
import ./cuts
import ./limit { Cut }
import ./refusals
import ./requests { Request, Status }

pub fn add_routes(edit router: http.Router<Text>) {
  router.with(cuts.whole_core_options, group => group.change("POST /requests/:id/approve", approve))
  router.change("POST /requests/:id/decline", decline)
}

// The transaction is serializable, so if another curator approves a cut that this one should have
// seen, one of the two runs again. A refused request stays pending.
fn approve(curator: Curator, edit tx: Tx, id: Int) -> Request {
  // Only a pending request is cut, and only if it fits with the cuts that were found around it.
  claim before cuts.record(_, _, recorded) {
    recorded.status == :pending and any cuts.overlapping(_, _, core_id, interval) returned found {
      core_id == recorded.core_id and interval == recorded.interval and fits(found, recorded)
    }
  }

  request = find_pending(curator, edit tx, id)
  nearby = cuts.overlapping(curator, edit tx, request.core_id, request.interval)
  wanted = Cut {
    researcher_id: request.researcher_id,
    interval: request.interval,
    fraction: request.fraction,
  }

  stretches = limit.over_limit(nearby, wanted)
  if not stretches.is_empty() { fail refusals.over_limit(stretches) }

  cuts.record(curator, edit tx, request)
  decide(curator, edit tx, request, :approved)
}

// At each depth that's asked for, the request and the cuts leave at least half of 10,000 units.
spec fn fits(made: [Cut], request: Request) -> Bool {
  every depth in request.interval.top_mm..request.interval.bottom_mm {
    limit.archived(made, depth) - request.fraction.units >= 5_000
  }
}

fn decline(curator: Curator, edit tx: Tx, id: Int) -> Request {
  decide(curator, edit tx, find_pending(curator, edit tx, id), :declined)
}

fn find_pending(curator: Curator, edit tx: Tx, id: Int) -> Request {
  claim if succeeds { result.status == :pending }

  request = error.found(tx.find<Request>(access.requests_to_decide(curator), id))
  if request.status != :pending {
    fail error.conflict("the request was already {request.status}", code: "already_decided")
  }

  request
}

fn decide(curator: Curator, edit tx: Tx, request: Request, status: Status) -> Request {
  row.required(tx.execute_one<Request>("""
    update {access.requests_to_decide(curator)}
    set status = {status}, decided_by = {access.account_id(curator)}, decided_at = now()
    where id = {request.id} returning *
    """))
}
