// A relay that carries control messages from plant supervisors to remote stations. Any number of
// copies can share the database. NOTES.md lists the rules that must always hold.

import backoff
import cores
import settings
import system
import server/config
import server/db { Db }
import server/http
import server/members
import server/session
import server/session_sql
import ./access { Link, Role }
import ./accounts
import ./channels
import ./database
import ./fate
import ./history
import ./links
import ./station_keys
import ./stations
import ./watch
import ./window { Window }
import ./window_store

// Only these write the relay's own tables, so no route changes a window without keeping its rules.
claim never uses Db.write except [
  window_store.take_turn,
  window_store.update,
  channels.add_channel,
  channels.save_message,
  fate.record_expiries,
  fate.supersede,
  fate.withdraw,
  fate.cancel,
  fate.record_acknowledgement,
  stations.add_station,
  station_keys.record_key,
]

// Messages are only sent or acknowledged in a request that has locked a station's key.
claim before Window.fetch(_, _, _, _) inside http.run_route { Link.for_change returned _ }
claim before Window.acknowledge(_, _) inside http.run_route { Link.for_change returned _ }

// A window is only resized by the route for that, whose caller has to be an admin or an owner.
claim never uses Window.resize except [channels.resize]

// An account's role is only set when it's made.
claim never uses members.set_role except [accounts.add_account]

// No account is disabled without a look at the keys that it made.
claim never uses members.disable except [accounts.disable]

// Nothing else gets past the library's rule about ranks.
claim never uses members.allowed_by_app except [accounts.disable]

fn add_routes(edit router: http.Router<Text>) {
  accounts.add_routes(edit router)
  stations.add_routes(edit router)
  station_keys.add_routes(edit router)
  channels.add_routes(edit router)
  links.add_routes(edit router)
  watch.add_routes(edit router)
  history.add_routes(edit router)
  router.health("/healthz", () => true)
}

// This asks the database at every start, and a dropped connection mustn't keep the relay down. It's
// safe to repeat, since a name is only ever added once.
fn add_owner() {
  backoff.retry(
    () => members.add_admin_from_env(
      "OWNER_NAME",
      "OWNER_PASSWORD",
      access.people,
      Int(Role.owner),
    ),
    should_retry: failure => failure.retry_advice() is :retry | :outcome_unknown,
    max_attempts: 10,
  )
}

// HOSTS lists the names that the server answers to, and DATABASE_URL names the database.
fn main() {
  system.private_file_modes()  // so that this machine's other users can't read what it saves
  host = settings.host("HOST") else "127.0.0.1"
  port = settings.port("PORT") else 8080
  http_config = http.Config { max_body: 65_536, staff_role: Int(Role.admin) }

  // Check the settings first, since a migration can't be undone.
  http_config.validate(host)

  // A channel's writes all change one row, so they take turns under its lock. At serializable, they
  // would keep aborting each other instead.
  var opened = db.open_from_settings(db.all_read_committed())
  opened.migrate<database.Migrations>()

  session.bearer_only()
  with Db = opened, session.Sessions = session_sql.in_db() {
    add_owner()
    cores.each(config.core_count(port), _ => {
      http.serve(host, port, http_config, access.sign_in, http.json_errors, add_routes)
    })
  }
}
