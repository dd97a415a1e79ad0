// These tests run the real server beside an empty database, on a simulated network and clock.
import json
import keys { FakeKeys }
import tasks
import server/db { Schema }
import server/scenarios { Reply, TestClient, anonymous, as_user }
import server/test_db

with scenarios

const password: Str = "a password for tests"

// The test database accepts any client, so its password is empty.
with Keys, KeyChecks = FakeKeys.with_keys([("DATABASE_URL", "".bytes)])

fn with_server(scene: fn()) {
  settings = ["OWNER_NAME=owner", "OWNER_PASSWORD=a password for tests"]
  test_db.run(main, database.Migrations.steps, settings: settings, scene)
}

fn try_log_in(name: Str, typed: Str) -> Reply {
  anonymous().post("/login", json.object().put("name", name).put("password", typed).finish())
}

fn log_in(name: Str) -> TestClient { as_user(name).with_login(try_log_in(name, password)) }

fn add_account(admin: TestClient, name: Str, role: Str) -> Reply {
  body = json.object().put("name", name).put("password", password).put("role", role).finish()
  admin.post("/accounts", body)
}

fn add_person(admin: TestClient, name: Str, role: Str) -> TestClient {
  expect add_account(admin, name, role).status() == 201
  log_in(name)
}

// ## People

test "only an admin adds accounts, and none above their own role" {
  with_server(() => {
    admin = add_person(log_in("owner"), "ada", "admin")
    supervisor = add_person(admin, "sam", "supervisor")
    expect add_account(supervisor, "eve", "operator").status() == 403
    expect add_account(admin, "eve", "owner").status() == 403
    expect add_account(admin, "sam", "operator").status() == 409

    listed = admin.get("/accounts")
    expect listed.int_at("items.size") == 3 and listed.contains(`"name":"sam","role":"supervisor"`)
  })
}

test "a session ends at a logout, at a new password, and when its account is disabled" {
  with_server(() => {
    owner = log_in("owner")
    id = add_account(owner, "ada", "admin").text_at("id")
    (first, second) = (log_in("ada"), log_in("ada"))
    expect first.post("/logout", "").status() == 204
    expect first.get("/accounts").status() == 401 and second.get("/accounts").status() == 200

    change = json.object().put("password", password).put("new_password", "another one").finish()
    third = as_user("ada").with_login(second.post("/password", change))
    expect second.get("/accounts").status() == 401 and third.get("/accounts").status() == 200

    expect owner.post("/accounts/{id}/disable", "").status() == 204
    expect third.get("/accounts").status() == 401
    expect try_log_in("ada", "another one").status() == 403
  })
}

// ## Stations and their keys

fn add_station(admin: TestClient, name: Str) -> Int {
  admin.post("/stations", json.object().put("name", name).finish()).int_at("id")
}

fn ask_for_key(admin: TestClient, station_id: Int, typed: Str = password) -> Reply {
  admin.post("/stations/{station_id}/key", json.object().put("password", typed).finish())
}

fn new_link(admin: TestClient, station_id: Int) -> TestClient {
  key = ask_for_key(admin, station_id).text_at("key")
  as_user("link {station_id}").with_header("authorization", "Bearer {key}")
}

test "the owner logs in and registers a station, whose name is its own" {
  with_server(() => {
    expect try_log_in("owner", "a wrong guess").status() == 401
    expect anonymous().post("/stations", `{"name":"North"}`).status() == 401

    owner = log_in("owner")
    expect owner.post("/stations", `{"name":"North"}`).text_at("name") == "North"
    expect owner.post("/stations", `{"name":"North"}`).status() == 409
    expect owner.post("/stations", `{"name":""}`).status() == 400
  })
}

test "a key signs in as its own station, until it's replaced or revoked" {
  with_server(() => {
    owner = log_in("owner")
    (north, south) = (add_station(owner, "North"), add_station(owner, "South"))
    (first, other) = (new_link(owner, north), new_link(owner, south))
    expect first.get("/link").text_at("name") == "North"

    second = new_link(owner, north)
    expect first.get("/link").status() == 401 and second.get("/link").status() == 200
    expect owner.delete("/stations/{north}/key").status() == 204
    expect second.get("/link").status() == 401 and other.get("/link").text_at("name") == "South"
  })
}

test "a key needs an admin and their password, and isn't a person's session" {
  with_server(() => {
    owner = log_in("owner")
    north = add_station(owner, "North")
    expect ask_for_key(add_person(owner, "sam", "supervisor"), north).status() == 403
    expect ask_for_key(owner, north, "a wrong guess").status() == 403
    expect ask_for_key(owner, north + 1).status() == 404

    expect new_link(owner, north).get("/stations").status() == 401
    expect owner.get("/link").status() == 401 and owner.get("/stations").int_at("items.size") == 1
  })
}

test "two replacements at once leave one key" {
  with_server(() => {
    owner = log_in("owner")
    north = add_station(owner, "North")
    links = tasks.map_index(2, _ => new_link(owner, north))
    expect links.map(link => link.get("/link").status()).sorted() == [200, 401]
  })
}
