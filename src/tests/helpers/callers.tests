// Those who call the server: people, and stations' links.
import json
import server/scenarios { Reply, TestClient, anonymous, as_user }
import /src/access { Role }

// ## Accounts

pub const password: Str = "a password for tests"

pub data Person { id: Text, client: TestClient }

pub fn try_log_in(name: Str, typed: Str) -> Reply {
  anonymous().post("/login", json.object().put("name", name).put("password", typed).finish())
}

pub fn log_in(name: Str) -> Person {
  reply = try_log_in(name, password)
  Person { id: reply.text_at("id"), client: as_user(name).with_login(reply) }
}

pub fn add_account(admin: TestClient, name: Str, role: Role) -> Reply {
  body = json.object().put("name", name).put("password", password).put("role", role.name)
  admin.post("/accounts", body.finish())
}

pub fn add_person(admin: TestClient, name: Str, role: Role) -> Person {
  expect add_account(admin, name, role).status() == 201
  log_in(name)
}

pub fn disable(admin: TestClient, id: Str, body: Str = "") -> Reply {
  admin.post("/accounts/{id}/disable", body)
}

pub const revoke_keys: Str = `{"keys":"revoke"}`
pub const keep_keys: Str = `{"keys":"keep"}`

pub table KeysBody | text: Str {
  none_sent        | ""
  revoke           | revoke_keys
  keep             | keep_keys
}

// ## Stations and their keys

pub fn add_station(admin: TestClient, name: Str) -> Int {
  admin.post("/stations", json.object().put("name", name).finish()).int_at("id")
}

pub fn ask_for_key(admin: TestClient, station_id: Int, typed: Str = password) -> Reply {
  admin.post("/stations/{station_id}/key", json.object().put("password", typed).finish())
}

pub fn new_link(admin: TestClient, station_id: Int) -> TestClient {
  key = ask_for_key(admin, station_id).text_at("key")
  as_user("link {station_id}").with_header("authorization", "Bearer {key}")
}

pub fn key_works(link: TestClient) -> Bool {
  status = link.get("/link").status()
  expect status is 200 | 401
  status == 200
}
