import server/db { Schema }
import server/scenarios { anonymous }
import server/test_db
import ./desk { add_curator, add_researcher, admin, record_core, register, with_token }

with scenarios
with Keys, KeyChecks = desk.server_keys()

fn with_server(scene: fn()) { test_db.run(main, database.Migrations.steps, scene) }

// ## Accounts

test "the admin registers researchers and curators, and strangers can't" {
  with_server(() => {
    expect register(admin(), "Ann", "researcher").body
      == `{"id":2,"name":"Ann","role":"researcher"}`
    expect register(admin(), "Cy", "curator").status() == 201
    expect register(admin(), "Eve", "admin").status() == 400
    expect register(admin(), " ", "researcher").status() == 400
    expect register(anonymous(), "Eve", "curator").status() == 401
    expect register(with_token("eve", "a token that nobody issued"), "Eve", "curator").status()
      == 401
  })
}

test "a token signs in with its account's role, until the next one replaces it" {
  with_server(() => {
    (ann, cy) = (add_researcher("Ann"), add_curator("Cy"))
    expect ann.get("/accounts").status() == 403
    expect cy.get("/accounts").text_at("items.1.name") == "Ann"

    expect admin().post("/accounts/3/token", "").status() == 201
    expect cy.get("/accounts").status() == 401
  })
}

test "only the admin makes accounts and tokens, and no stored token is the admin's" {
  with_server(() => {
    for client in [add_researcher("Ann"), add_curator("Cy")] {
      expect register(client, "Eve", "curator").status() == 403
      expect client.post("/accounts/2/token", "").status() == 403
    }

    expect admin().post("/accounts/1/token", "").status() == 404
    expect admin().post("/accounts/99/token", "").status() == 404
  })
}

// ## Cores

test "curators record cores, and researchers look them up" {
  with_server(() => {
    (ann, cy) = (add_researcher("Ann"), add_curator("Cy"))
    core = `{"id":1,"name":"KTB-1","interval":{"top_mm":1000,"bottom_mm":9000}}`
    expect record_core(cy, "KTB-1", 1000, 9000).body == core
    expect ann.get("/cores/1").body == core and ann.get("/cores").json_at("items") == "[{core}]"
    expect ann.get("/cores/2").status() == 404 and anonymous().get("/cores").status() == 401
    expect record_core(ann, "KTB-2", 0, 10).status() == 403
    expect record_core(cy, "KTB-1", 0, 10).text_at("code") == "name_taken"
  })
}

test "a core runs downward, between the surface and 100 km" {
  with_server(() => {
    for (top, bottom) in [(5, 5), (6, 5), (-1, 5), (0, 100_000_001)] {
      expect record_core(admin(), "KTB-1", top, bottom).status() == 400
    }

    expect record_core(admin(), "KTB-1", 0, 100_000_000).status() == 201
  })
}
