// A plain model of the limit. It keeps what's taken at each millimetre of two short cores, and
// shares no code with the server. It checks what the proofs can't see: which rows the SQL finds,
// and what the replies say.
import server/scenarios { TestClient }
import ../main { with_server }
import ./helpers/calls { add_core, add_researcher, admin, ask_series, fit_of, only, sample }
import ./helpers/inputs { OneOfTwo }
import ./helpers/replies { ids_in, interval_at, intervals_at, is_over_limit, is_refused }
import ./helpers/rows { cut_count }

with main

const model_length = 8

type Place = Int where 0 <= it < model_length
type Eighths = Int where 1 <= it <= 4

data Wish { who: OneOfTwo, core: OneOfTwo, ends: (Place, Place), eighths: Eighths }
data Millimetre { eighths: Int = 0, holders: Set<Int> = Set() }

// Returns the top and bottom of each run of marked depths.
fn runs(is_marked: [Bool]) -> List<(Int, Int)> {
  size = is_marked.size
  tops =
    List.filled_by(size, at => at).filter(at => is_marked[at] and is_marked.get(at - 1) != true)
  tops.map(top => (top, top + (is_marked[top..].find(false) else size - top)))
}

fn expect_page(core_id: Int, model: [Millimetre], after: Int, limit: Int) {
  report = admin().get("/cores/{core_id}/at-limit?after={after}&limit={limit}")
  remaining = runs(model.map(here => here.eighths == 4)).filter(((_, bottom)) => bottom > after)
  full = remaining.first_items(limit)
  expect report.int_at("items.size") == full.size
  expect report.contains(`"next"`) == (remaining.size > limit)
  if remaining.size > limit { expect report.int_at("next") == full[limit - 1].1 }

  for i, (top, bottom) in full {
    expect interval_at(report, "items.{i}.interval") == (top, bottom)
    holders = "items.{i}.holders"
    listed = List.filled_by(report.int_at("{holders}.size"), j => report.int_at("{holders}.{j}.id"))
    expect listed
      == Set.of(model[top..bottom].flat_map(here => here.holders.keys())).keys().sorted()
  }
}

test "approvals, refusals and reports agree with a plain model" (wishes: [Wish; 12]) {
  set_time_limit(5m)
  with_server(() => {
    researchers = [add_researcher("Ann"), add_researcher("Bo")]
    core_ids = [add_core("KTB-1"), add_core("KTB-2")]
    var models = List.filled(2, List.filled(model_length, Millimetre {}))

    for wish in wishes {
      (top, bottom) = (min(wish.ends.0, wish.ends.1), max(wish.ends.0, wish.ends.1) + 1)
      edit model = models[wish.core]
      over = runs(
        List.filled_by(
          model_length,
          at => top <= at < bottom and model[at].eighths + wish.eighths > 4,
        )
      )

      reply =
        sample(researchers[wish.who], core_ids[wish.core], top, bottom, "0.{wish.eighths * 125}")
      if over.is_empty() {
        expect reply.status() == 200
        for at in top..bottom {
          model[at].eighths += wish.eighths
          model[at].holders.add(wish.who + 2)  // The admin's account comes before theirs.
        }
      } else {
        expect is_over_limit(reply, over)
      }
    }

    for i, model in models {
      expect_page(core_ids[i], model, 0, 100)
      for after in 0..=model_length { expect_page(core_ids[i], model, after, 1) }
    }
  })
}

// The same model, for series of the first core. Each round asks for one, and then takes one step
// on any of the series so far, so samples are left pending while others are decided around them.
type Step = approve_what_fits | approve | decline

type RoundIndex = Int where 0 <= it < 5

data Part { ends: (Place, Place), eighths: Eighths }
data Round { who: OneOfTwo, parts: [Part; 4], step: Step, on: RoundIndex, picks: [Bool; 4] }
data Pending { id: Int, part: Part }

fn Part.top(self) -> Int { min(@ends.0, @ends.1) }

fn Part.bottom(self) -> Int { max(@ends.0, @ends.1) + 1 }

// Returns the eighths taken at each depth once `parts` have been cut too.
fn with_parts(taken: [Int], parts: [Part]) -> List<Int> {
  List.filled_by(model_length, at => {
    taken[at] + parts.sum(part => if part.top() <= at < part.bottom() { part.eighths } else { 0 })
  })
}

fn over_half(taken: [Int], parts: [Part]) -> List<(Int, Int)> {
  runs(with_parts(taken, parts).map(eighths => eighths > 4))
}

// Asks for a series, with one part fewer each time that it's refused.
fn ask_for_parts(client: TestClient, parts: [Part]) -> List<Pending> {
  samples = parts.map(part => (part.top(), part.bottom(), "0.{part.eighths * 125}"))
  reply = ask_series(client, 1, samples)
  over = over_half(List.filled(model_length, 0), parts)
  if not over.is_empty() {
    expect is_refused(reply, 400, "over_limit") and intervals_at(reply, "stretches") == over
    return ask_for_parts(client, parts[..parts.size - 1])
  }

  ids = ids_in(client.get("/requests?series_id={reply.int_at("id")}"))
  expect ids.size == parts.size
  List.filled_by(parts.size, i => Pending { id: ids[i], part: parts[i] })
}

// Checks a series' fit, and returns the samples that fit.
fn expect_fit(id: Int, taken: [Int], pending: [Pending]) -> List<Pending> {
  var fits = List<Pending>(), blocked = List<Int>()
  for next in pending {
    parts = (fits + [next]).map(one => one.part)
    if over_half(taken, parts).is_empty() { fits.push(next) } else { blocked.push(next.id) }
  }

  stretches = over_half(taken, pending.map(one => one.part))
  expect fit_of(id) == (fits.map(one => one.id), blocked, stretches)
  fits
}

test "series, their fits and their decisions agree with a plain model" (rounds: [Round; 5]) {
  set_time_limit(5m)
  with_server(() => {
    researchers = [add_researcher("Ann"), add_researcher("Bo")]
    _ = add_core()
    var taken = List.filled(model_length, 0)
    var all_pending = List<List<Pending>>()
    var cut_ids = List<Int>()

    for round in rounds {
      all_pending.push(ask_for_parts(researchers[round.who], round.parts))
      at = min(round.on, all_pending.size - 1)
      (id, pending) = (at + 1, copy all_pending[at])
      fits = expect_fit(id, taken, pending)

      // If none is picked, the call has no body.
      picked = if round.step == :approve_what_fits {
        fits
      } else {
        pending.filter(one => round.picks[one.id % 4])
      }

      body = if picked.is_empty() { "" } else { only(picked.map(one => one.id).reversed()) }
      chosen = if picked.is_empty() { pending } else { picked }
      is_decline = round.step == :decline
      reply = admin().post("/series/{id}/{if is_decline { "decline" } else { "approve" }}", body)

      over = over_half(taken, chosen.map(one => one.part))
      if round.step == :approve_what_fits and not fits.is_empty() { expect reply.status() == 200 }
      if chosen.is_empty() {
        expect is_refused(reply, 409, "already_decided")
      } else if not is_decline and not over.is_empty() {
        expect is_over_limit(reply, over)
      } else {
        expect reply.status() == 200 and reply.int_at("pending") == pending.size - chosen.size
        all_pending[at].retain(one => not chosen.has(one))
        if not is_decline {
          taken = with_parts(taken, chosen.map(one => one.part))
          cut_ids += chosen.map(one => one.id)
        }
      }
    }

    for at, pending in all_pending { _ = expect_fit(at + 1, taken, pending) }
    expect ids_in(admin().get("/requests?status=approved")) == cut_ids.sorted()
    expect cut_count() == cut_ids.size
  })
}
