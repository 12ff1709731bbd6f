// Curators decide requests.
import error
import server/db { Tx }
import server/http
import server/row
import server/verbs { Verbs }
import ./access { ActingCurator, Login }
import ./cuts
import ./fields { NoFields }
import ./limit { Cut }
import ./measures { Interval }
import ./refusals
import ./requests { Request, Status }

pub fn add_routes(edit router: http.Router<Login>) {
  router.with(cuts.whole_core_options, group => group.change("POST /requests/:id/approve", approve))
  router.change("POST /requests/:id/decline", decline)
}

// The transaction is serializable, so if another curator approves a cut that this one should have
// seen, one of the two runs again. A refused request stays pending.
fn approve(
  acting: ActingCurator,
  edit tx: Tx,
  id: Int,
  call: http.Request,
  body: http.Body,
) -> Request {
  // Only a pending request is cut, and only if it fits with the cuts that were found around it.
  claim before cuts.record(_, _, recorded) {
    recorded.status == :pending and any cuts.overlapping(_, _, core_id, interval) returned found {
      core_id == recorded.core_id and interval == recorded.interval and fits(found, recorded)
    }
  }

  // A refusal names just the depths where less than half would be left, and there is one.
  claim before refusals.over_limit(named) {
    any find_pending(_, _, _) returned asked {
      any cuts.overlapping(_, _, core_id, interval) returned found {
        core_id == asked.core_id
          and interval == asked.interval
          and is_shortfall(named, found, asked)
      }
    }
  }

  // That's the only way that a pending request is refused, short of a field being sent or a
  // statement failing.
  claim if fails {
    refusals.over_limit called
      or fields.refuse_any failed _
      or find_pending failed _
      or cuts.overlapping failed _
      or decide failed _
  }

  // The refusal is the failure that the route ends with, and it has written nothing.
  claim every refusals.over_limit(_) returned refusal {
    fails error.Error(e)
      and identical(e, refusal)
      and cuts.record never called
      and decide never called
  }

  // Success means that the request with this id was cut, once, and was marked as approved.
  claim before find_pending(_, _, sought) { sought == id and find_pending never called }
  claim if succeeds {
    cuts.record.calls.size == 1 and any find_pending(_, _, _) returned asked {
      cuts.record(request: asked) called
        and decide(request: asked, status: Status.approved) returned _
    }
  }

  no_fields = fields.refuse_any(call, body)
  request = find_pending(acting, edit tx, id)
  nearby = cuts.overlapping(acting.curator, edit tx, request.core_id, request.interval)
  wanted = Cut {
    researcher_id: request.researcher_id,
    interval: request.interval,
    fraction: request.fraction,
  }

  stretches = limit.over_limit(nearby, wanted)
  if not stretches.is_empty() { fail refusals.over_limit(stretches) }

  cuts.record(acting, edit tx, request)
  decide(acting, edit tx, request, :approved, no_fields)
}

// At each depth that's asked for, the request and the cuts leave at least half of 10,000 units.
spec fn fits(made: [Cut], request: Request) -> Bool {
  every depth in request.interval.top_mm..request.interval.bottom_mm {
    limit.archived(made, depth) - request.fraction.units >= 5_000
  }
}

spec fn would_leave(made: [Cut], request: Request, depth: Int) -> Int {
  limit.archived(made, depth)
    - if limit.has_depth(request.interval, depth) { request.fraction.units } else { 0 }
}

spec fn is_shortfall(stretches: [Interval], made: [Cut], request: Request) -> Bool {
  not stretches.is_empty() and limit.are_apart(stretches) and every depth: Int {
    limit.names(stretches, depth) == (would_leave(made, request, depth) < 5_000)
  }
}

fn decline(
  acting: ActingCurator,
  edit tx: Tx,
  id: Int,
  call: http.Request,
  body: http.Body,
) -> Request {
  claim before decide(_, _, decided, status, _) {
    status == :declined and find_pending(id: id) returned decided
  }

  no_fields = fields.refuse_any(call, body)
  decide(acting, edit tx, find_pending(acting, edit tx, id), :declined, no_fields)
}

fn find_pending(acting: ActingCurator, edit tx: Tx, id: Int) -> Request {
  claim if succeeds { result.status == :pending }
  claim if succeeds {
    any Tx.find<Request>(_, _, _) returned found { found == result }
  }

  // It only turns away a request that's missing or decided.
  claim if fails {
    Tx.find<Request> failed _
      or any Tx.find<Request>(_, _, _) returned found { found?.status != Status.pending }
  }

  request = error.found(tx.find<Request>(access.requests_to_decide(acting), id))
  if request.status != :pending {
    fail error.conflict("the request was already {request.status}", code: "already_decided")
  }

  request
}

// A decision is on the whole request, as it was asked for. A field that came with it would be lost.
fn decide(
  acting: ActingCurator,
  edit tx: Tx,
  request: Request,
  status: Status,
  _: NoFields,
) -> Request {
  claim if succeeds {
    any Tx.execute_one<Request>(_, _) returned saved { saved == result }
  }

  claim if fails {
    Tx.execute_one<Request> failed _ or Tx.execute_one<Request> returned none
  }

  row.required(tx.execute_one<Request>("""
    update {access.requests_to_decide(acting)}
    set status = {status}, decided_by = {access.account_id(acting)}, decided_at = now()
    where id = {request.id} returning *
    """))
}
