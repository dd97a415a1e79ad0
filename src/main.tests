// These tests run the real server beside an empty database, on a simulated network and clock.
import json
import keys { FakeKeys }
import server/db { Schema }
import server/scenarios { Reply, TestClient, anonymous, as_user }
import server/test_db

with scenarios

const password: Str = "a password for tests"

// The test database accepts any client, so its password is empty.
with Keys, KeyChecks = FakeKeys.with_keys([("DATABASE_URL", "".bytes)])

fn with_server(scene: fn()) {
  settings = ["OWNER_NAME=owner", "OWNER_PASSWORD=a password for tests"]
  test_db.run(main, database.Migrations.steps, settings: settings, scene)
}

fn try_log_in(name: Str, typed: Str) -> Reply {
  anonymous().post("/login", json.object().put("name", name).put("password", typed).finish())
}

fn log_in(name: Str) -> TestClient { as_user(name).with_login(try_log_in(name, password)) }

test "the owner logs in and registers a station, whose name is its own" {
  with_server(() => {
    expect try_log_in("owner", "a wrong guess").status() == 401
    expect anonymous().post("/stations", `{"name":"North"}`).status() == 401

    owner = log_in("owner")
    expect owner.post("/stations", `{"name":"North"}`).text_at("name") == "North"
    expect owner.post("/stations", `{"name":"North"}`).status() == 409
    expect owner.post("/stations", `{"name":""}`).status() == 400
  })
}
