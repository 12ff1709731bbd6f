// Approving and declining one request.
import tasks
import server/scenarios { anonymous }
import server/test_db
import ../main { with_server }
import ./helpers/calls {
  add_core, add_curator, add_researcher, admin, approve, ask, decline, sample,
}
import ./helpers/replies { how_many_got }
import ./helpers/rows { cut_count }

with main

test "a curator declines a request once, and its researcher sees that" {
  with_server(() => {
    (ann, cy) = (add_researcher("Ann"), add_curator("Cy"))
    id = ask(ann, add_core(), 0, 10, "0.1").int_at("id")
    expect decline(ann, id).status() == 403 and decline(anonymous(), id).status() == 401
    expect decline(cy, id + 1).status() == 404

    declined = decline(cy, id)
    expect declined.text_at("status") == "declined" and declined.int_at("decided_by") == 3
    expect decline(admin(), id).text_at("code") == "already_decided"
    expect ann.get("/requests/{id}").body == declined.body
  })
}

test "a curator approves a request once, and a researcher never can" {
  with_server(() => {
    (ann, bo, cy) = (add_researcher("Ann"), add_researcher("Bo"), add_curator("Cy"))
    id = ask(ann, add_core(), 100, 200, "0.25").int_at("id")
    expect approve(ann, id).status() == 403 and approve(bo, id).status() == 403
    expect approve(anonymous(), id).status() == 401 and approve(cy, id + 1).status() == 404
    expect cut_count() == 0

    approved = approve(cy, id)
    expect approved.text_at("status") == "approved" and approved.int_at("decided_by") == 4
    expect approve(cy, id).text_at("code") == "already_decided"
    expect decline(cy, id).text_at("code") == "already_decided"
    expect ann.get("/requests/{id}").body == approved.body
    expect test_db.rows("select cut::text from cut") == [["(1,2,1,100,200,0.2500)"]]
  })
}

test "a refusal names the depths that would go over, and changes nothing" {
  with_server(() => {
    (ann, core) = (add_researcher("Ann"), add_core())
    for (top, bottom, fraction) in [(0, 300, "0.25"), (200, 500, "0.125"), (700, 900, "0.5")] {
      expect sample(ann, core, top, bottom, fraction).status() == 200
    }

    id = ask(ann, core, 100, 800, "0.25").int_at("id")
    refused = approve(admin(), id)
    expect refused.status() == 409 and refused.text_at("code") == "over_limit"
    expect refused.json_at("stretches")
      == `[{"top_mm":200,"bottom_mm":300},{"top_mm":700,"bottom_mm":800}]`
    expect refused.text_at("error")
      == "less than half would stay archived in the stretch from 200 to 300 mm, and in 1 more below that"

    expect ann.get("/requests/{id}").text_at("status") == "pending"
    expect cut_count() == 3
    expect decline(admin(), id).status() == 200
  })
}

test "only approved cuts of the same core that share a depth count against a request" {
  with_server(() => {
    (ann, core) = (add_researcher("Ann"), add_core())
    _ = ask(ann, core, 100, 200, "0.5")
    declined = ask(ann, core, 100, 200, "0.5").int_at("id")
    expect decline(admin(), declined).status() == 200
    expect approve(admin(), declined).text_at("code") == "already_decided"
    expect sample(ann, add_core("KTB-2"), 100, 200, "0.5").status() == 200

    expect sample(ann, core, 100, 200, "0.5").status() == 200
    expect sample(ann, core, 0, 101, "0.0001").json_at("stretches")
      == `[{"top_mm":100,"bottom_mm":101}]`
    expect sample(ann, core, 199, 300, "0.0001").json_at("stretches")
      == `[{"top_mm":199,"bottom_mm":200}]`
    expect sample(ann, core, 150, 160, "0.0001").text_at("error")
      == "less than half would stay archived in the stretch from 150 to 160 mm"
    expect sample(ann, core, 0, 100, "0.5").status() == 200
    expect sample(ann, core, 200, 300, "0.5").status() == 200
  })
}

// ## Curators who act at once

test "of six approvals at once, only the two that fit get through" {
  with_server(() => {
    (ann, core) = (add_researcher("Ann"), add_core())
    curators = [add_curator("Cy"), add_curator("Di")]
    ids = List.filled_by(6, i => ask(ann, core, i, 100 + i, "0.25").int_at("id"))

    replies = tasks.map_index(6, i => approve(curators[i % 2], ids[i]))
    expect how_many_got(replies, 200) == 2 and how_many_got(replies, 409) == 4
    expect cut_count() == 2
  })
}

test "a request that three curators decide at once is decided once" {
  with_server(() => {
    id = ask(add_researcher("Ann"), add_core(), 0, 10, "0.1").int_at("id")
    curators = [add_curator("Cy"), add_curator("Di"), add_curator("Ed")]

    replies = tasks.map_index(3, i => if i == 1 {
      decline(curators[i], id)
    } else {
      approve(curators[i], id)
    })

    expect how_many_got(replies, 200) == 1 and how_many_got(replies, 409) == 2
    expect cut_count() == if replies[1].status() == 200 { 0 } else { 1 }
  })
}

// This runs many times, with other crashes, lost messages and orders of events.
test "whatever fails, one of two rival approvals is saved, and its curator's retry says so" {
  set_time_limit(5m)
  with_server(() => {
    (ann, core) = (add_researcher("Ann"), add_core())
    curators = ["Cy", "Di"].map(name => add_curator(name).with_header("idempotency-key", "k"))
    ids = [ask(ann, core, 0, 60, "0.3").int_at("id"), ask(ann, core, 40, 100, "0.3").int_at("id")]

    replies = simulate(() => tasks.map_index(2, i => approve(curators[i], ids[i])))
    retries = tasks.map_index(2, i => approve(curators[i], ids[i]))
    expect how_many_got(retries, 200) == 1

    (winner, loser) = if retries[0].status() == 200 { (0, 1) } else { (1, 0) }
    expect replies[loser].end is not :status(200)
    expect retries[loser].json_at("stretches") == `[{"top_mm":40,"bottom_mm":60}]`
    expect test_db.rows("select request_id from cut") == [["{ids[winner]}"]]
  })
}
