// What the scenes share. A scene runs the real server beside an empty database, on a simulated
// network and a clock that starts on 2027-03-01.
import json
import server/db { Schema }
import server/scenarios { TestClient, as_user }
import server/test_db
import ./database
import ./main

const admin_token: Str = "the admin's token for tests"

pub fn with_server(scene: fn()) {
  test_db.run(main.main, database.Migrations.steps, settings: ["ADMIN_TOKEN={admin_token}"], scene)
}

pub fn with_token(name: Str, token: Str) -> TestClient {
  as_user(name).with_header("authorization", "Bearer {token}")
}

pub fn admin() -> TestClient { with_token("admin", admin_token) }

fn add_account(name: Str, body: Str) -> TestClient {
  id = admin().post("/accounts", body).int_at("id")
  with_token(name, admin().post("/accounts/{id}/token", "").text_at("token"))
}

pub fn add_person(role: Str) -> TestClient {
  add_account(role, json.object().put("name", role).put("role", role).finish())
}

pub data Donor { id: Int, client: TestClient }

pub fn new_donor(name: Str) -> Donor {
  id = admin().post("/donors", json.object().put("name", name).finish()).int_at("id")
  body = json.object().put("name", name).put("role", "donor").put("donor_id", id).finish()
  Donor { id, client: add_account(name, body) }
}
