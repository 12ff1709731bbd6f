// Accounts and their tokens.
import tasks
import server/scenarios { Reply, TestClient, anonymous, wait }
import server/test_db
import ../main { with_server }
import ./helpers/calls {
  add_core, add_curator, add_researcher, admin, approve_series, ask, ask_series, decline_series,
  record_core, register, sign_in, with_token,
}
import ./helpers/inputs { Millis, pollen }
import ./helpers/replies { how_many_got }
import ./helpers/rows { block_writes, cut_count }

with main

test "the admin registers researchers and curators, and strangers can't" {
  with_server(() => {
    expect register(admin(), "Ann", "researcher").body
      == `{"id":2,"name":"Ann","role":"researcher"}`
    expect register(admin(), "Cy", "curator").status() == 201
    expect register(admin(), "Eve", "admin").status() == 400
    expect register(admin(), " ", "researcher").status() == 400
    expect register(anonymous(), "Eve", "curator").status() == 401
    expect register(with_token("eve", "a token that nobody issued"), "Eve", "curator").status()
      == 401
  })
}

test "two researchers may have the same name" {
  with_server(() => {
    for _ in 0..2 {
      expect register(admin(), "Ann", "researcher").status() == 201
    }
  })
}

test "only the admin makes accounts and tokens, and no stored token is the admin's" {
  with_server(() => {
    for client in [add_researcher("Ann"), add_curator("Cy")] {
      expect register(client, "Eve", "curator").status() == 403
      expect client.post("/accounts/2/token", "").status() == 403
    }

    expect admin().post("/accounts/1/token", "").status() == 404
    expect admin().post("/accounts/99/token", "").status() == 404
  })
}

test "a token signs in with its account's role, until the next one replaces it" {
  with_server(() => {
    (ann, cy) = (add_researcher("Ann"), add_curator("Cy"))
    expect ann.get("/accounts").status() == 403
    expect cy.get("/accounts").text_at("items.1.name") == "Ann"

    expect admin().post("/accounts/3/token", "").status() == 201
    expect cy.get("/accounts").status() == 401
  })
}

// ## Shutting someone out

test "an approval that's under way isn't saved once its curator's token has been replaced" {
  with_server(() => {
    (ann, cy) = (add_researcher("Ann"), add_curator("Cy"))
    id = ask(ann, add_core(), 0, 10, "0.5").int_at("id")

    (approval, _) = tasks.all(
      () => cy.with_slow_body(500ms).post("/requests/{id}/approve", `{}`),
      () => {
        wait(100ms)
        expect admin().post("/accounts/3/token", "").status() == 201
      },
    )

    expect approval.status() == 401 and cut_count() == 0
  })
}

type Write = ask | approve | decline | record_core | ask_series | approve_series | decline_series

// A write that's sent `sent_at` ms into the scene, and whose body takes `body` ms to arrive.
data TimedWrite { write: Write, sent_at: Millis, body: Millis }

// Request `n` is pending, and fits. So does series `n`, which has one other sample.
fn send(client: TestClient, write: Write, n: Int) -> Reply {
  match write {
    :ask => ask(client, 1, 0, 10, "0.1")
    :approve => client.post("/requests/{n}/approve", `{}`)
    :decline => client.post("/requests/{n}/decline", `{}`)
    :record_core => record_core(client, "core {n}", 0, 10)
    :ask_series => ask_series(client, 1, pollen[..1])
    :approve_series => approve_series(client, n, `{}`)
    :decline_series => decline_series(client, n, `{}`)
  }
}

// Each write that's saved adds one to this.
fn writes_saved() -> Int {
  test_db.rows("select id from core").size
    + test_db.rows("select id from sample_request").size
    + test_db.rows("select id from sample_request where status <> 'pending'").size
}

test "once a token has been replaced, nothing more is saved under it, whatever was under way" (
  writes: [TimedWrite; 4],
  replaced_at: Millis,
  blocked_for: Millis,
) {
  set_time_limit(5m)
  with_server(() => {
    (ann, cy, core) = (add_researcher("Ann"), add_curator("Cy"), add_core())
    for _ in writes { _ = ask(ann, core, 0, 10, "0.1") }
    for _ in writes { _ = ask_series(ann, core, [(10, 20, "0.1")]) }
    at_first = writes_saved()

    (_, replies, when_shut_out) = tasks.all(
      () => block_writes(1ms * blocked_for),
      () => tasks.map_index(writes.size, i => {
        TimedWrite { write, sent_at, body } = writes[i]
        wait(1ms * sent_at)
        sender = if write is :ask | :ask_series { ann } else { cy }
        send(sender.with_slow_body(1ms * body), write, i + 1)
      }),
      () => {
        wait(1ms * replaced_at)
        _ = (sign_in("Ann", 2), sign_in("Cy", 3))
        writes_saved()
      },
    )

    expect writes_saved() == when_shut_out
    accepted = how_many_got(replies, 200) + how_many_got(replies, 201)
    expect accepted == when_shut_out - at_first
      and how_many_got(replies, 401) == writes.size - accepted
  })
}

// Otherwise a steady stream of writes could keep the admin waiting for good.
test "a token's replacement waits for the writes that have begun, and later ones can't overtake it" {
  with_server(() => {
    (ann, core) = (add_researcher("Ann"), add_core())
    (_, statuses, _) = tasks.all(
      () => block_writes(400ms),
      () => tasks.map([100ms, 300ms], sent_at => {
        wait(sent_at)
        ask(ann, core, 0, 10, "0.1").status()
      }),
      () => {
        wait(200ms)
        sign_in("Ann", 2)
      },
    )

    expect statuses == [201, 401]
  })
}
