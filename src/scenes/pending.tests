// A researcher may have 10,000 requests pending.
import sql
import tasks
import server/test_db
import ../main { with_database }
import ./helpers/calls {
  add_core, add_researcher, admin, approve, ask, ask_series, decline, sign_in,
}
import ./helpers/inputs { Sample, end_to_end }
import ./helpers/replies { has_error, how_many_got, ids_in, intervals_at, is_refused }
import ./helpers/rows { ann_and_core }

with main

// Runs a scene in which Ann has 9,999 requests pending, on core 1.
fn with_backlog(scene: fn()) {
  backlog: Sql = """
    insert into sample_request (researcher_id, core_id, top_mm, bottom_mm, fraction, purpose)
    select 2, 1, 0, 10, 0.1, '' from generate_series(1, 9999)
    """
  with_database([ann_and_core, backlog], scene)
}

test "a researcher can have 10,000 requests pending, and no more" {
  with_backlog(() => {
    ann = sign_in("Ann", 2)
    expect ask(ann, 1, 0, 10, "0.1").status() == 201
    expect ask(ann, 1, 0, 10, "0.1").text_at("code") == "too_many_pending"
    expect ask(ann, add_core("KTB-2"), 0, 10, "0.1").text_at("code") == "too_many_pending"
    expect ask(add_researcher("Bo"), 1, 0, 10, "0.1").status() == 201
  })
}

test "each decision makes room for one more request, even if several are sent at once" {
  with_backlog(() => {
    ann = sign_in("Ann", 2)
    expect ask(ann, 1, 0, 10, "0.1").status() == 201

    expect approve(admin(), 1).status() == 200
    expect ask(ann, 1, 0, 10, "0.1").status() == 201

    expect decline(admin(), 2).status() == 200
    replies = tasks.map_index(3, _ => ask(ann, 1, 0, 10, "0.1"))
    expect how_many_got(replies, 201) == 1 and how_many_got(replies, 409) == 2
  })
}

test "each sample counts towards the 10,000 pending" {
  with_backlog(() => {
    (ann, core) = (sign_in("Ann", 2), add_core("KTB-2"))
    expect decline(admin(), 1).status() == 200

    expect is_refused(ask_series(ann, core, end_to_end(3, "0.1")), 409, "too_many_pending")
    expect test_db.rows("select id from series").is_empty()
    expect ids_in(ann.get("/requests?core_id={core}")).is_empty()

    expect ask_series(ann, core, end_to_end(2, "0.1")).status() == 201
    expect is_refused(ask(ann, core, 0, 10, "0.1"), 409, "too_many_pending")
  })
}

test "series that are sent at once can't pass the 10,000 between them" {
  with_backlog(() => {
    (ann, core) = (sign_in("Ann", 2), add_core("KTB-2"))
    for id in [1, 2] { expect decline(admin(), id).status() == 200 }

    replies = tasks.map_index(3, _ => ask_series(ann, core, end_to_end(2, "0.1")))
    expect how_many_got(replies, 201) == 1 and how_many_got(replies, 409) == 2
  })
}

test "a series is refused for a sample, then for the limit, and only then for the number pending" {
  with_backlog(() => {
    ann = sign_in("Ann", 2)
    half: Sample = (0, 10, "0.5")
    expect is_refused(ask_series(ann, 1, [half, (5, 9001, "0.1")]), 400, "outside_core")

    over = ask_series(ann, 1, [half, (5, 15, "0.1")])
    expect is_refused(over, 400, "over_limit") and intervals_at(over, "stretches") == [(5, 10)]

    too_many = ask_series(ann, 1, [half, (10, 15, "0.1")])
    expect is_refused(too_many, 409, "too_many_pending")
    expect too_many.text_at("error") == "you may have 10000 requests pending, and already have 9999"

    expect ask(ann, 1, 0, 10, "0.1").status() == 201
    expect has_error(ask(ann, 1, 0, 10, "0.1"), 409, "you already have 10000 requests pending")
  })
}
