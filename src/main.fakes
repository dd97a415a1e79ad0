// Runs the real server beside an empty database, on a simulated network and clock. A file of tests
// gets all that by saying `with main`.
import keys { FakeKeys }
import sql
import server/db { Schema }
import server/scenarios
import server/test_db

with scenarios

// The test database accepts any client, so its password is empty.
with Keys, KeyChecks = FakeKeys.with_keys([("DATABASE_URL", "".bytes)])

pub fn with_server(scene: fn()) {
  settings = ["OWNER_NAME=owner", "OWNER_PASSWORD=a password for tests"]

  // No channel has the id of a station or the number 1, so mixing those up can't go unnoticed.
  inserts: List<Sql> = ["alter sequence channel_id_seq restart with 1001"]
  test_db.run(main, database.Migrations.steps, settings: settings, inserts: inserts, scene)
}
