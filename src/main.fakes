// Starts the server for a scene, which runs it beside a database of its own. A file of scenes says
// `with main`, to get a simulated network and clock, and the server's secrets.
import keys { FakeKeys, KeyChecks, Keys }
import server/db { Schema }
import server/scenarios
import server/test_db

pub const admin_token: Str = "the admin's token for tests"

with scenarios

// The test database accepts any client, so its password is empty.
with Keys, KeyChecks =
  FakeKeys.with_keys([("DATABASE_URL", "".bytes), ("ADMIN_TOKEN", admin_token.bytes)])

pub fn with_server(scene: fn()) { test_db.run(main, database.Migrations.steps, scene) }
