// The settings that the server needs before it starts.
import server/scenarios { becomes_true, checkpoint, start }
import ../main { with_database }

with main

fn expect_refusal_to_start(reason: Str) {
  with_database([], autostart: false, () => {
    since = checkpoint()
    start([])
    expect becomes_true(1m, () => since.exit_codes() == [2])
    expect since.was_logged(reason)
  })
}

test "the server doesn't start without ADMIN_TOKEN" {
  _ = Keys.known.swap_remove("ADMIN_TOKEN")
  expect_refusal_to_start("ADMIN_TOKEN: it isn't set")
}

test "the server doesn't start with an ADMIN_TOKEN of 15 bytes" {
  Keys.put("ADMIN_TOKEN", "x".repeat(15).bytes)
  expect_refusal_to_start("ADMIN_TOKEN: it's under 16 bytes, so it could be guessed")
}
