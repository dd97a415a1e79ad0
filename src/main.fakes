// Runs the real server beside an empty database, on a simulated network and clock. A file of tests
// gets all that by saying `with main`.
import keys { FakeKeys }
import sql
import server/db { Schema }
import server/scenarios
import server/test_db

with scenarios

// The test database accepts any client, so its password is empty.
with Keys, KeyChecks = FakeKeys.with_keys([("DATABASE_URL", "".bytes)])

pub fn with_server(scene: fn()) {
  // No channel has the id of a station or the number 1, so mixing those up can't go unnoticed.
  inserts: List<Sql> = ["alter sequence channel_id_seq restart with 1001"]
  with_server_on(database.Migrations.steps, inserts, scene)
}

// Starts on a database that has had just these migrations, and then these statements.
pub fn with_server_on(migrations: [db.Step], inserts: [Sql], scene: fn()) {
  settings = ["OWNER_NAME=owner", "OWNER_PASSWORD=a password for tests"]
  test_db.run(main, migrations, settings: settings, inserts: inserts, scene)
}
