// Researchers' privacy. Each scene is played in two worlds that differ in Ann's requests, and Bo
// has to be sent the same bytes in both. Ids are given out in order, so both worlds use up as many.
import server/scenarios { Reply, TestClient, anonymous }
import server/two_worlds
import ../main { with_server }
import ./helpers/calls {
  add_core, add_researcher, admin, approve, approve_series, ask, ask_series, decline,
  decline_series, only, with_key,
}
import ./helpers/inputs { Fate, end_to_end }
import ./helpers/rows { refusing_rule }

with main

// Makes two requests for all that may be cut of the depths, and has the first decided.
fn ask_twice(client: TestClient, core: Int, fate: Fate) -> Reply {
  id = ask(client, core, 0, 100, "0.5").int_at("id")
  match fate {
    :pending => {}
    :approved => _ = approve(admin(), id)
    :declined => _ = decline(admin(), id)
  }

  _ = ask(with_key(client), core, 100, 200, "0.5")
  client.get("/requests/{id}")
}

fn skip_two_ids(client: TestClient) -> Reply {
  expect refusing_rule("select nextval('sample_request_id_seq') from generate_series(1, 2)") is none
  client.get("/requests")
}

test "nothing that Bo is sent depends on whether Ann has requests, or on their fate" {
  set_time_limit(5m)
  fate = each(Fate.all)
  two_worlds.run(with_server, worlds => {
    (ann, bo, core) = (add_researcher("Ann"), add_researcher("Bo"), add_core())
    _ = (ask(bo, core, 0, 100, "0.1"), ask(bo, core, 0, 100, "0.1"))
    _ = worlds.secretly_either(
      ann,
      [bo, anonymous()],
      () => ask_twice(ann, core, fate),
      () => skip_two_ids(ann),
    )

    // He tries her ids, which are 3 and 4, her depths and her key, and follows his own cursors.
    for id in [3, 4] {
      _ = (bo.get("/requests/{id}"), approve(bo, id), decline(bo, id))
    }

    _ = bo.get("/requests?limit=2")
    _ = (ask(bo, core, 0, 100, "0.5"), ask(bo, core, 0, 9001, "0.5"))
    _ = ask(with_key(bo), core, 100, 200, "0.5")
    for limit in 1..=4 {
      page = bo.get("/requests?limit={limit}")
      if page.contains(`"next"`) { _ = bo.get("/requests?limit=1&after={page.text_at("next")}") }
    }

    worlds.also_get(Fate.all.map(status => "/requests?core_id={core}&status={status}"))
    worlds.also_get(Fate.all.map(status => "/cores?status={status}"))
  })
}

// Asks for a series that would take all that may be cut, and has its first sample decided.
fn ask_for_pair(client: TestClient, core: Int, fate: Fate) -> Reply {
  id = ask_series(with_key(client), core, end_to_end(2, "0.5")).int_at("id")
  first = client.get("/requests?series_id={id}").int_at("items.0.id")
  match fate {
    :pending => {}
    :approved => _ = approve(admin(), first)
    :declined => _ = decline(admin(), first)
  }

  client.get("/series/{id}")
}

test "nothing that Bo is sent depends on whether Ann has a series, or on its fate" {
  set_time_limit(5m)
  fate = each(Fate.all)
  two_worlds.run(with_server, worlds => {
    (ann, bo, core) = (add_researcher("Ann"), add_researcher("Bo"), add_core())
    _ = ask_series(bo, core, end_to_end(2, "0.1"))
    _ = worlds.secretly_either(
      ann,
      [bo, anonymous()],
      () => ask_for_pair(ann, core, fate),
      () => {
        expect refusing_rule("select nextval('series_id_seq')") is none
        skip_two_ids(ann)
      },
    )

    // He tries her series, whose id is 2, her depths and her key.
    _ = (bo.get("/series/2"), bo.get("/requests?series_id=2"), bo.get("/series?limit=1"))
    _ = (approve_series(bo, 2), decline_series(bo, 2, only([3])))
    _ = ask_series(with_key(bo), core, end_to_end(2, "0.5"))
    _ = ask_series(bo, core, [(0, 20, "0.5"), (5, 10, "0.1")])
    worlds.also_get(Fate.all.map(status => "/series?core_id={core}&status={status}"))
    worlds.also_get(Fate.all.map(status => "/cores?status={status}"))
  })
}
