// The calls that scenes make to the desk's routes.
import json
import server/scenarios { Reply, TestClient, as_user }
import ../../main { admin_token }
import ./inputs { Sample, pollen }
import ./replies { intervals_at, ints_at }

pub fn with_token(name: Str, token: Str) -> TestClient {
  as_user(name).with_header("authorization", "Bearer {token}")
}

pub fn with_key(client: TestClient) -> TestClient { client.with_header("idempotency-key", "k") }

pub fn admin() -> TestClient { with_token("admin", admin_token) }

pub fn register(client: TestClient, name: Str, role: Str) -> Reply {
  client.post("/accounts", json.object().text("name", name).text("role", role).finish())
}

// Returns a client with a new token for the account `id`.
pub fn sign_in(name: Str, id: Int) -> TestClient {
  with_token(name, admin().post("/accounts/{id}/token", "").text_at("token"))
}

fn add_person(name: Str, role: Str) -> TestClient {
  sign_in(name, register(admin(), name, role).int_at("id"))
}

pub fn add_researcher(name: Str) -> TestClient { add_person(name, "researcher") }

pub fn add_curator(name: Str) -> TestClient { add_person(name, "curator") }

fn interval(top_mm: Int, bottom_mm: Int) -> json.Writer {
  json.object().int("top_mm", top_mm).int("bottom_mm", bottom_mm)
}

pub fn record_core(client: TestClient, name: Str, top_mm: Int, bottom_mm: Int) -> Reply {
  body = json.object().text("name", name).object("interval", interval(top_mm, bottom_mm))
  client.post("/cores", body.finish())
}

pub fn record_name(name: Str) -> Reply { record_core(admin(), name, 0, 9000) }

// Adds a core that runs from 0 to 9000 mm, and returns its id.
pub fn add_core(name: Str = "KTB-1") -> Int { record_name(name).int_at("id") }

fn sample_fields(top_mm: Int, bottom_mm: Int, fraction: Str) -> json.Writer {
  number = json.parse(fraction).root().tree() catch _ { panic("a fraction is a JSON number") }
  json.object().object("interval", interval(top_mm, bottom_mm)).put("fraction", number)
}

pub fn ask(
  client: TestClient,
  core_id: Int,
  top_mm: Int,
  bottom_mm: Int,
  fraction: Str,
  purpose: Str? = none,
) -> Reply {
  body = sample_fields(top_mm, bottom_mm, fraction)
    .int("core_id", core_id)
    .text("purpose", purpose else "thin sections for {client.name}")
  client.post("/requests", body.finish())
}

pub fn decline(client: TestClient, id: Int) -> Reply { client.post("/requests/{id}/decline", "") }

pub fn approve(client: TestClient, id: Int) -> Reply { client.post("/requests/{id}/approve", "") }

// Asks for a sample, and returns the reply to the admin's approval of it.
pub fn sample(
  client: TestClient,
  core_id: Int,
  top_mm: Int,
  bottom_mm: Int,
  fraction: Str,
) -> Reply {
  approve(admin(), ask(client, core_id, top_mm, bottom_mm, fraction).int_at("id"))
}

pub fn ask_series(
  client: TestClient,
  core_id: Int,
  samples: [Sample],
  purpose: Str? = none,
) -> Reply {
  listed = samples.map(((top, bottom, fraction)) => sample_fields(top, bottom, fraction).finish())
  words = json.quote(purpose else "pollen for {client.name}")
  client.post(
    "/series",
    "\{\"core_id\":{core_id},\"purpose\":{words},\"samples\":[{listed.join(",")}]\}",
  )
}

// The body that decides just these samples of a series.
pub fn only(ids: [Int]) -> Text { json.object().put("only", copy ids).finish() }

pub fn approve_series(client: TestClient, id: Int, body: Str = "") -> Reply {
  client.post("/series/{id}/approve", body)
}

pub fn decline_series(client: TestClient, id: Int, body: Str = "") -> Reply {
  client.post("/series/{id}/decline", body)
}

// A series' `fits`, `blocked` and `stretches`.
pub fn fit_of(id: Int) -> (List<Int>, List<Int>, List<(Int, Int)>) {
  fit = admin().get("/series/{id}/fit")
  (ints_at(fit, "fits"), ints_at(fit, "blocked"), intervals_at(fit, "stretches"))
}

// Adds core 1, request 1, and series 1 with the samples 2 and 3. All three are pending, and fit.
// Returns their researcher, Ann.
pub fn add_one_of_each() -> TestClient {
  ann = add_researcher("Ann")
  _ = (ask(ann, add_core(), 0, 10, "0.1"), ask_series(ann, 1, pollen[..2]))
  ann
}
