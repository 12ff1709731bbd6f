// Starts the server for a scene, which runs it beside a database of its own. A file of scenes says
// `with main`, to get a simulated network and clock, and the server's secrets.
import keys { FakeKeys, KeyChecks, Keys }
import sql
import server/db { Schema }
import server/scenarios { anonymous, becomes_true, start }
import server/test_db

pub const admin_token: Str = "the admin's token for tests"

with scenarios

// The test database accepts any client, so its password is empty.
with Keys, KeyChecks =
  FakeKeys.with_keys([("DATABASE_URL", "".bytes), ("ADMIN_TOKEN", admin_token.bytes)])

pub fn with_server(scene: fn()) { with_database([], scene) }

// Runs a scene on a database that has had `steps`, and then `inserts`. The server runs any other
// steps as it starts.
pub fn with_database(
  inserts: [Sql],
  steps: [db.Step] = database.Migrations.steps,
  autostart: Bool = true,
  scene: fn(),
) {
  test_db.run(main, steps, autostart: autostart, inserts: inserts, scene)
}

// Returns the steps of a database that's older than one of the groups in migrations.stet.
pub fn steps_before(group: [db.Step]) -> List<db.Step> {
  steps = database.Migrations.steps
  at = steps.find_where(step => step.statement() == group[0].statement())
  steps[..at else panic("that group is one of the migrations")]
}

// For a scene that has no `autostart`.
pub fn start_server() {
  start([])
  expect becomes_true(1m, () => anonymous().get("/healthz").end is :status(200))
}
