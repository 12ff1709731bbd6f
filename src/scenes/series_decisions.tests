// Checking and deciding a series.
import tasks
import server/scenarios { Reply, anonymous, wait }
import server/test_db
import ../main { with_server }
import ./helpers/calls {
  add_core, add_curator, add_one_of_each, add_researcher, admin, approve, approve_series, ask,
  ask_series, decline, decline_series, fit_of, only, sample, with_key,
}
import ./helpers/inputs { Millis, end_to_end, pollen, three_metres }
import ./helpers/replies { counts_in, has_error, ids_in, interval_at, is_over_limit, is_refused }
import ./helpers/rows { block_writes, cut_count, everything_saved }

with main

// Each stretch at its limit on core 1, with its holders' names.
fn held_stretches() -> List<((Int, Int), List<Text>)> {
  report = admin().get("/cores/1/at-limit")
  List.filled_by(report.int_at("items.size"), i => {
    holders = "items.{i}.holders"
    names =
      List.filled_by(report.int_at("{holders}.size"), j => report.text_at("{holders}.{j}.name"))
    (interval_at(report, "items.{i}.interval"), names)
  })
}

test "only a curator checks a series' fit, which changes nothing and holds nothing back" {
  with_server(() => {
    (ann, cy, core) = (add_researcher("Ann"), add_curator("Cy"), add_core())
    _ = ask_series(ann, core, pollen)
    at_first = everything_saved()
    expect cy.get("/series/1/fit").body == `{"fits":[1,2,3],"blocked":[],"stretches":[]}`
    expect ann.get("/series/1/fit").status() == 403
      and anonymous().get("/series/1/fit").status() == 401
    expect cy.get("/series/2/fit").status() == 404
    expect everything_saved() == at_first

    expect sample(add_researcher("Bo"), core, 1010, 1500, "0.5").status() == 200
    expect fit_of(1) == ([1, 3], [2], [(1010, 1020)])
  })
}

test "a curator approves a series once, and each sample has its own cut" {
  with_server(() => {
    (ann, cy) = (add_researcher("Ann"), add_curator("Cy"))
    id = ask_series(ann, add_core(), pollen, "pollen").int_at("id")
    for (client, status) in [(ann, 403), (anonymous(), 401)] {
      expect approve_series(client, id).status() == status
      expect decline_series(client, id).status() == status
    }

    approved = approve_series(cy, id)
    expect approved.status() == 200 and counts_in(approved) == (0, 3, 0)
    expect ann.get("/series/{id}").body == approved.body
    expect ann.get("/requests/3").int_at("decided_by") == 3
    expect test_db.rows("select cut::text from cut order by request_id")
      == [["(1,2,1,2000,2020,0.2500)"], ["(2,2,1,1000,1020,0.2500)"], ["(3,2,1,3000,3020,0.5000)"]]
    expect held_stretches() == [((3000, 3020), ["Ann"])]
    expect cy.get("/series/{id}/fit").body == `{"fits":[],"blocked":[],"stretches":[]}`

    for again in [approve_series(cy, id), decline_series(cy, id), approve(cy, 1)] {
      expect is_refused(again, 409, "already_decided")
    }
  })
}

test "a series that doesn't fit is refused whole, and what fits can be approved by itself" {
  with_server(() => {
    (ann, bo, cy) = (add_researcher("Ann"), add_researcher("Bo"), add_curator("Cy"))
    core = add_core()
    expect sample(bo, core, 1000, 2000, "0.25").status() == 200
    id = ask_series(ann, core, [
      (1000, 1100, "0.25"),
      (1050, 1150, "0.125"),
      (1100, 1200, "0.25"),
      (1990, 2010, "0.5"),
      (2010, 2030, "0.5"),
    ]).int_at("id")
    [a, b, c, d, e] = ids_in(ann.get("/requests?series_id={id}")) else panic("it has five samples")
    over: List<(Int, Int)> = [(1050, 1150), (1990, 2000)]

    expect fit_of(id) == ([a, c, e], [b, d], over)
    expect is_over_limit(approve_series(cy, id), over)
    expect is_over_limit(approve_series(cy, id, only([b, c])), [(1100, 1150)])
    expect counts_in(ann.get("/series/{id}")) == (5, 0, 0) and cut_count() == 1

    expect counts_in(approve_series(cy, id, only([e, a, c]))) == (2, 3, 0)
    expect fit_of(id) == ([], [b, d], over)
    expect is_refused(decline_series(cy, id, only([b, a])), 409, "already_decided")
    expect ids_in(ann.get("/requests?status=pending")) == [b, d]
    expect counts_in(decline_series(cy, id, `{}`)) == (0, 3, 2)
    expect held_stretches() == [((1000, 1200), ["Ann", "Bo"]), ((2010, 2030), ["Ann"])]
    expect ids_in(cy.get("/series?status=declined")) == [id]
    expect ids_in(cy.get("/series?status=pending")).is_empty()
  })
}

test "a sample can be decided alone, and the series then decides the rest" {
  with_server(() => {
    (ann, cy, core) = (add_researcher("Ann"), add_curator("Cy"), add_core())
    _ = (ask_series(ann, core, three_metres), ask(ann, core, 0, 10, "0.1"))
    expect decline(cy, 2).int_at("series_id") == 1
    expect counts_in(approve_series(cy, 1)) == (0, 2, 1)
    expect ids_in(ann.get("/requests?status=pending")) == [4]
  })
}

test "an id from elsewhere is refused before a decided sample, and that before the limit" {
  with_server(() => {
    (ann, core) = (add_researcher("Ann"), add_core())
    _ = ask_series(ann, core, three_metres)
    expect sample(ann, core, 0, 10, "0.5").status() == 200 and approve(admin(), 2).status() == 200

    expect approve_series(admin(), 1, only([1, 2, 4])).status() == 400
    expect is_refused(approve_series(admin(), 1, only([1, 2])), 409, "already_decided")
    expect is_over_limit(approve_series(admin(), 1, only([1])), [(0, 10)])
  })
}

fn is_already_decided(reply: Reply, message: Str) -> Bool {
  is_refused(reply, 409, "already_decided") and reply.text_at("error") == message
}

test "a decision that's refused says which request is in the way, and why" {
  with_server(() => {
    _ = add_one_of_each()
    cy = add_curator("Cy")
    expect approve(cy, 1).status() == 200 and decline(cy, 2).status() == 200

    expect is_already_decided(decline(cy, 1), "the request was already approved")
    expect is_already_decided(approve(cy, 2), "the request was already declined")
    stranger = approve_series(cy, 1, only([1]))
    expect has_error(stranger, 400, "request 1 isn't one of this series' samples")
    expect is_already_decided(approve_series(cy, 1, only([2, 3])), "request 2 was already declined")

    expect approve_series(cy, 1).status() == 200
    expect is_already_decided(approve_series(cy, 1), "none of the series' samples is pending")
  })
}

// ## A series is saved whole or not at all

test "of two rival series that are approved at once, one is cut whole and the other not at all" {
  with_server(() => {
    core = add_core()
    _ = ask_series(add_researcher("Ann"), core, end_to_end(200, "0.5"))
    _ = ask_series(add_researcher("Bo"), core, end_to_end(200, "0.5", from: 1995))
    curators = [add_curator("Cy"), add_curator("Di")]

    replies = tasks.map_index(2, i => approve_series(curators[i], i + 1))
    (winner, loser) = if replies[0].status() == 200 { (0, 1) } else { (1, 0) }
    expect counts_in(replies[winner]) == (0, 200, 0)
      and is_over_limit(replies[loser], [(1995, 2000)])
    expect cut_count() == 200 and counts_in(admin().get("/series/{loser + 1}")) == (200, 0, 0)
  })
}

test "of curators who name one sample at once, in a series or alone, only one decides anything" (
  sent_at: [Millis; 3],
  blocked_for: Millis,
) {
  set_time_limit(5m)
  with_server(() => {
    _ = ask_series(add_researcher("Ann"), add_core(), pollen)
    curators = [add_curator("Cy"), add_curator("Di"), add_curator("Ed")]

    (_, replies) = tasks.all(
      () => block_writes(1ms * blocked_for),
      () => tasks.map_index(3, i => {
        wait(1ms * sent_at[i])
        match i {
          0 => approve_series(curators[i], 1, only([1, 2]))
          1 => decline_series(curators[i], 1, only([3, 2]))
          else => approve(curators[i], 2)
        }
      }),
    )

    expect replies.count(reply => is_refused(reply, 409, "already_decided")) == 2
    winner = replies.find_where(reply => reply.status() == 200) else panic("nobody decided it")
    expected = [(1, 2, 0), (1, 0, 2), (2, 1, 0)][winner]
    expect counts_in(admin().get("/series/1")) == expected and cut_count() == expected.1
  })
}

// This runs many times, with other crashes, lost messages and orders of events.
test "whatever fails, a series is approved or declined whole or not at all" {
  set_time_limit(5m)
  with_server(() => {
    _ = ask_series(add_researcher("Ann"), add_core(), pollen)
    (cy, di) = (with_key(add_curator("Cy")), with_key(add_curator("Di")))
    (approval, refusal) =
      simulate(() => tasks.all(() => approve_series(cy, 1), () => decline_series(di, 1)))

    now = counts_in(admin().get("/series/1"))
    expect [(3, 0, 0), (0, 3, 0), (0, 0, 3)].has(now) and cut_count() == now.1
    if approval.end is :status(200) { expect now == (0, 3, 0) }
    if refusal.end is :status(200) { expect now == (0, 0, 3) }

    retries = [approve_series(cy, 1), decline_series(di, 1)]
    expect retries.map(reply => reply.status()) == if now.2 == 0 { [200, 409] } else { [409, 200] }
  })
}
