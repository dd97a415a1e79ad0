// Goes behind the server's back, to change its rows or to hold its locks.
import sql
import tasks
import server/db
import server/scenarios { Reply, wait }
import server/test_db

pub fn run_sql(statement: sql.Statement) {
  with db.Pool = db.new_pool(), db.Db = test_db.of_scene() {
    db.transaction(tx => tx.execute(statement))
  }
}

pub fn breaks(rule: Str, statement: sql.Statement) -> Bool {
  run_sql(statement) catch failure { return "{failure.detail()}".contains(rule) }
  false
}

// Stores messages and flights from the highest number down. Once Postgres knows how small the
// tables are, it scans them without an index, so rows come in that order unless something sorts
// them.
pub fn store_backwards() {
  run_sql("create index message_backwards on message (number desc)")
  run_sql("cluster message using message_backwards")
  run_sql("create index in_flight_backwards on in_flight (number desc)")
  run_sql("cluster in_flight using in_flight_backwards")
  run_sql("drop index message_backwards, in_flight_backwards")
  run_sql("analyze message, in_flight")
}

// Keeps the locks that `statement` takes for `delay`. Only a bulk transaction may sleep.
pub fn hold_locks(statement: sql.Statement, delay: Duration) {
  var holder = test_db.of_scene()
  holder.idle_transaction_timeout = none  // Postgres would count it by the real clock.
  with db.Pool = db.new_pool(), db.Db = holder {
    db.bulk_transaction(tx => {
      _ = tx.execute_and_count(statement)
      _ = tasks.sleep(delay)
    })
  }
}

// A request needs its channel's row, and a lock of db_group's that other channels may share.
pub type Lock = row | group

// Makes a request while another transaction holds that lock of every channel, for `delay`.
pub fn held_up(lock: Lock, delay: Duration, request: concurrent fn() -> Reply) -> Reply {
  turn = Clock.now() + delay
  replies = tasks.map_index(2, task => {
    if task == 0 {
      match lock {
        :row => hold_locks("update channel set name = name", delay)
        :group => hold_locks("update st_group set count = count", delay)
      }

      return none
    }

    wait(200ms)
    reply = request()
    expect Clock.now() >= turn
    some(reply)
  })

  replies[1] else panic("the second task has the reply")
}
