import server/db { Schema }
import server/scenarios { anonymous }
import server/test_db
import ./desk { admin, register, with_token }

with scenarios
with Keys, KeyChecks = desk.server_keys()

fn with_server(scene: fn()) { test_db.run(main, database.Migrations.steps, scene) }

// ## Accounts

test "the admin registers researchers and curators, and strangers can't" {
  with_server(() => {
    expect register(admin(), "Ann", "researcher").body
      == `{"id":2,"name":"Ann","role":"researcher"}`
    expect register(admin(), "Cy", "curator").status() == 201
    expect register(admin(), "Eve", "admin").status() == 400
    expect register(admin(), " ", "researcher").status() == 400
    expect register(anonymous(), "Eve", "curator").status() == 401
    expect register(with_token("eve", "a token that nobody issued"), "Eve", "curator").status()
      == 401
  })
}
