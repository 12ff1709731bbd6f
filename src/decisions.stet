// Curators decide requests, alone or as a series.
import error
import server/db { Tx }
import server/http
import server/verbs { Verbs }
import ./access { ActingCurator, Login }
import ./cuts
import ./decision_input { NoStrayFields }
import ./limit { Cut }
import ./measures { Interval }
import ./refusals
import ./requests { Request }
import ./series { Series }
import ./statuses { Status }

pub fn add_routes(edit router: http.Router<Login>) {
  router.with(cuts.whole_core_options, group => {
    group.change("POST /requests/:id/approve", approve)
    group.change("POST /series/:id/approve", approve_series)
  })

  router.change("POST /requests/:id/decline", decline)
  router.change("POST /series/:id/decline", decline_series)
}

// ## One request

fn approve(
  acting: ActingCurator,
  edit tx: Tx,
  id: Int,
  call: http.Request,
  body: http.Body,
) -> Request {
  // Success means that the request with this id was approved, once, and no other.
  claim before find_pending(_, _, sought) { sought == id and find_pending never called }
  claim before approve_all(_, _, chosen, _) {
    approve_all never called and any find_pending(_, _, _) returned asked { chosen == [asked] }
  }

  claim if succeeds { approve_all returned _ }

  // A pending request is only refused if a field was sent, or by approve_all and with its failure.
  claim if fails {
    decision_input.refuse_any failed _ or find_pending failed _ or approve_all failed _
  }

  claim every refusals.over_limit(_, _) returned refusal {
    fails error.Error(e)
      and identical(e, refusal)
      and cuts.record never called
      and decide never called
  }

  checked = decision_input.refuse_any(call, body)
  approve_all(acting, edit tx, [find_pending(acting, edit tx, id)], checked)[0]
}

fn decline(
  acting: ActingCurator,
  edit tx: Tx,
  id: Int,
  call: http.Request,
  body: http.Body,
) -> Request {
  claim cuts.record never called
  claim before decide(_, _, decided, status, _) {
    status == :declined
      and any find_pending(_, _, sought) returned asked { sought == id and decided == [asked] }
  }

  checked = decision_input.refuse_any(call, body)
  decide(acting, edit tx, [find_pending(acting, edit tx, id)], :declined, checked)[0]
}

fn find_pending(acting: ActingCurator, edit tx: Tx, id: Int) -> Request {
  claim if succeeds { result.status == :pending }
  claim if succeeds {
    any Tx.find<Request>(_, _, _) returned found { found == result }
  }

  // It only turns away a request that's missing or decided.
  claim if fails {
    Tx.find<Request> failed _
      or any Tx.find<Request>(_, _, _) returned found { found?.status != Status.pending }
  }

  request = error.found(tx.find<Request>(access.requests_to_decide(acting), id))
  if request.status != :pending {
    fail already_decided("the request was already {request.status}")
  }

  request
}

// ## A series

fn approve_series(
  acting: ActingCurator,
  edit tx: Tx,
  id: Int,
  call: http.Request,
  body: http.Body,
) -> Series {
  // Success means that the samples that were chosen from this series were approved together.
  claim before approve_all(_, _, approved, _) {
    approve_all never called and any decision_input.read_choice(_, _) returned choice {
      any find_chosen(_, _, sought, only) returned chosen {
        sought == id and only == choice.0 and approved == chosen
      }
    }
  }

  claim if succeeds { approve_all returned _ }

  // They're only refused for the call's fields, by find_chosen, or by approve_all and with its
  // failure, short of the reply not being read.
  claim if fails {
    decision_input.read_choice failed _
      or find_chosen failed _
      or approve_all failed _
      or series.find failed _
  }

  claim every refusals.over_limit(_, _) returned refusal {
    fails error.Error(e)
      and identical(e, refusal)
      and cuts.record never called
      and decide never called
  }

  (only, checked) = decision_input.read_choice(call, body)
  _ = approve_all(acting, edit tx, find_chosen(acting, edit tx, id, only), checked)
  series.find(acting.curator, edit tx, id)
}

fn decline_series(
  acting: ActingCurator,
  edit tx: Tx,
  id: Int,
  call: http.Request,
  body: http.Body,
) -> Series {
  claim cuts.record never called
  claim before decide(_, _, decided, status, _) {
    status == :declined and any decision_input.read_choice(_, _) returned choice {
      any find_chosen(_, _, sought, only) returned chosen {
        sought == id and only == choice.0 and decided == chosen
      }
    }
  }

  claim if succeeds { decide returned _ }

  (only, checked) = decision_input.read_choice(call, body)
  _ = decide(acting, edit tx, find_chosen(acting, edit tx, id, only), :declined, checked)
  series.find(acting.curator, edit tx, id)
}

fn find_chosen(acting: ActingCurator, edit tx: Tx, id: Int, only: List<Int>?) -> List<Request> {
  claim if succeeds {
    any series.samples(_, _, sought) returned samples {
      sought == id and choose(samples: samples, only: only) returned result
    }
  } else {
    series.samples failed _ or choose failed _
  }

  choose(series.samples(acting.curator, edit tx, id), only)
}

// Returns the samples that `only` names, or without it those that are pending.
fn choose(samples: [Request], only: List<Int>?) -> List<Request> {
  // There's something to decide, and nothing is decided again.
  claim if succeeds {
    not result.is_empty() and every request in result { request.status == :pending }
  }

  // No sample is decided unless it was meant, and none that was meant is left out.
  claim if succeeds { result == samples.filter(sample => is_meant(sample, only)) }
  claim if succeeds and only is some(ids) {
    every id in ids {
      any request in result { request.id.value == id }
    }
  }

  // It only refuses an id from elsewhere, a sample that's decided, or having nothing to decide.
  claim if fails {
    (only is some(ids) and any id in ids {
      every sample in samples { sample.id.value != id }
    })
      or (any sample in samples { is_meant(sample, only) and sample.status != :pending })
      or every sample in samples { not is_meant(sample, only) }
  }

  if only is some(ids) {
    for id in ids {
      if not samples.any(sample => sample.id.value == id) {
        fail error.bad_request("request {id} isn't one of this series' samples")
      }
    }
  }

  chosen = samples.filter(sample => match only {
    some(ids) => ids.has(sample.id.value)
    none => sample.status == :pending
  })

  if chosen.first_where(sample => sample.status != :pending) is some(decided) {
    fail already_decided("request {decided.id.value} was already {decided.status}")
  }

  if chosen.is_empty() {
    fail already_decided("none of the series' samples is pending")
  }

  chosen
}

spec fn is_meant(sample: Request, only: List<Int>?) -> Bool {
  if only is some(ids) { ids.has(sample.id.value) } else { sample.status == :pending }
}

// ## The steps that they share

fn already_decided(reason: error.Sentence) -> error.Error {
  error.conflict(reason, code: "already_decided")
}

// Approves all of some requests for one core, or none. The transaction is serializable, so if
// another curator approves a cut that this one should have seen, one of the two runs again. Refused
// requests stay pending.
fn approve_all(
  acting: ActingCurator,
  edit tx: Tx,
  chosen: [Request],
  checked: NoStrayFields,
) -> List<Request> {
  // Only pending requests are cut, and only if they fit with the cuts that were found around them.
  proved require every request in chosen { request.status == :pending }
  claim before cuts.record(_, _, recorded) {
    recorded == chosen and any cuts.around(_, _, sought) returned found {
      sought == chosen and every depth: Int { would_leave(found, chosen, depth) >= 5_000 }
    }
  }

  // A refusal names just the depths where less than half would be left, and there is one.
  claim before refusals.over_limit(status, named) {
    status == 409 and any cuts.around(_, _, sought) returned found {
      sought == chosen and is_shortfall(named, found, chosen)
    }
  }

  // That's the only way that they're refused, short of a statement failing.
  claim if fails {
    refusals.over_limit called or cuts.around failed _ or decide failed _
  }

  // The refusal is the failure that this ends with, and it has written nothing.
  claim every refusals.over_limit(_, _) returned refusal {
    fails error.Error(e)
      and identical(e, refusal)
      and cuts.record never called
      and decide never called
  }

  // Success means that they were cut, once, and were marked as approved.
  claim if succeeds {
    cuts.record.calls.size == 1 and decide(chosen: chosen, status: Status.approved) returned _
  }

  nearby = cuts.around(acting.curator, edit tx, chosen)
  stretches = limit.over_limit(nearby, chosen.map(request => request.cut()))
  if not stretches.is_empty() { fail refusals.over_limit(409, stretches) }

  cuts.record(acting, edit tx, chosen)
  decide(acting, edit tx, chosen, :approved, checked)
}

// What the cuts and the requests would leave at a depth, out of 10,000 units.
spec fn would_leave(made: [Cut], chosen: [Request], depth: Int) -> Int {
  limit.archived(made, depth) - chosen.sum(request => {
    if limit.has_depth(request.interval, depth) { request.fraction.units } else { 0 }
  })
}

spec fn is_shortfall(stretches: [Interval], made: [Cut], chosen: [Request]) -> Bool {
  not stretches.is_empty() and limit.are_apart(stretches) and every depth: Int {
    limit.names(stretches, depth) == (would_leave(made, chosen, depth) < 5_000)
  }
}

// A decision is on the whole request, as it was asked for. A field that came with it would be lost.
fn decide(
  acting: ActingCurator,
  edit tx: Tx,
  chosen: [Request],
  status: Status,
  _: NoStrayFields,
) -> List<Request> {
  claim if succeeds {
    result.size == chosen.size
      and any Tx.execute_all<Request>(_, _) returned saved { saved == result }
  }

  claim if fails {
    Tx.execute_all<Request> failed _
      or any Tx.execute_all<Request>(_, _) returned saved { saved.size != chosen.size }
  }

  ids = chosen.map(request => request.id.value)
  saved = tx.execute_all<Request>("""
    update {access.requests_to_decide(acting)}
    set status = {status}, decided_by = {access.account_id(acting)}, decided_at = now()
    where id = any({ids}) returning *
    """)
  if saved.size != chosen.size { fail error.new(500, "a request that was found has gone") }
  saved
}
