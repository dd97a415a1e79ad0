// The rules that the database keeps by itself, and its migrations.
import sql
import server/db { Schema }
import server/jobs_sql
import server/test_db
import /src/database { Migrations }
import /src/main { with_server, with_server_on }
import ./helpers/callers { log_in, new_link }
import ./helpers/plant { Plant, new_plant, sets, wait_until }
import ./helpers/postgres { breaks, run_sql }
import ./helpers/replies { carries, counts_in, flights_in }

with main

// ## Rules

test "the database refuses a gap, a changed message and an overfull window" {
  with_server(() => {
    new_plant().post_up_to(5)
    run_sql("update channel set name = 'renamed'")
    expect breaks("last_message_is_counted", "update channel set posted = 6")
    expect breaks("window_fits", "update channel set sent = 4")
    expect breaks("shrinks_while_full", "update channel set shrinking_to = 1")
    expect breaks("counts_in_order", "update channel set acknowledged = 1")
    expect breaks("counts_in_order", "update channel set window_size = 9, sent = 6")
    expect breaks("number_fkey", "insert into in_flight select id, 6, 1, now() from channel")
    expect breaks("message_is_final", "update message set body = 'other'")
    expect breaks("message_is_kept", "delete from message where number = 2")
    expect breaks(
      "message_is_kept",
      """
        with counted as (update channel set posted = 4) delete from message where number = 5
        """,
    )

    expect breaks(
      "last_message_is_counted",
      """
        insert into message select channel_id, 6, body, posted_by from message where number = 1
        """,
    )

    expect breaks(
      "messages_are_consecutive",
      """
        with counted as (update channel set posted = 7)
        insert into message select channel_id, 7, body, posted_by from message where number = 1
        """,
    )
  })
}

test "the database refuses to change why a message is stale, or to undo its cancelling" {
  with_server(() => {
    plant = new_plant().by_new("sam", :supervisor)
    plant.post_each(["a"])
    expect counts_in(plant.withdraw(1, 1)) == [1, 0, 0]
    expect breaks("stale_is_only_cancelled", "update stale_message set is_cancelled = false")
    expect breaks("stale_is_only_cancelled", "update stale_message set withdrawn_by = 'other'")
    expect breaks("stale_is_only_cancelled", "update stale_message set number = 2")
    expect breaks(
      "stale_is_only_cancelled",
      "update stale_message set reason = 'expired', withdrawn_by = null",
    )
    expect breaks("stale_is_kept", "delete from stale_message")
  })
}

// ## Data from older builds

// The migrations up to `add_serial`, with all that the job for resending once used.
fn steps_with_leftovers() -> List<db.Step> {
  Migrations.steps[..26] + [jobs_sql.create_calls_table]
}

test "a window that an older build saved goes by its deadlines, and that build's marks are dropped" {
  // In these, `now()` is an hour before the scene begins.
  saved: List<Sql> = [
    """
      insert into st_member (id, name, stamp) values ('sam', 'sam', '');
      insert into station (name) values ('North');
      with added as (
        insert into channel (station_id, name, window_size, ack_timeout_ms, posted, sent, next_deadline)
        values (1, 'pumps', 3, 120000, 1, 1, now()) returning id)
      insert into message (channel_id, number, body, posted_by) select id, 1, 'set 1', 'sam' from added;
      insert into in_flight (channel_id, number, sends, deadline, is_overdue)
      values (1, 1, 1, now() + interval '61 minutes', true)
      """,
  ]

  with_server_on(steps_with_leftovers(), saved, () => {
    owner = log_in("owner").client
    plant = Plant { link: new_link(owner, 1), caller: copy owner, owner, station_id: 1, channel: 1 }
    expect carries(plant.fetch(0), []) and flights_in(plant.show()) == [(1, false)]
    wait_until(plant.deadline())
    expect carries(plant.fetch(0), sets([1])) and carries(plant.fetch(0), [])

    left = test_db.rows("""
      select attname from pg_attribute where attname in ('is_overdue', 'next_deadline')
      union select relname from pg_class where relname = 'channel_by_deadline'
      """)

    expect left.is_empty()
  })
}

test "an upgrade drops the tables for jobs, and the record of their steps" {
  with_server_on(steps_with_leftovers(), [], () => {
    left = test_db.rows("""
      select relname from pg_class where relname ~ '^st_(call|cause|line|timer|jobs|database)'
      union select name from st_step where name ~ 'st_(call|timer|jobs)'
      """)

    expect left.is_empty() and log_in("owner").client.get("/channels").status() == 200
  })
}

test "a message that an older build saw acknowledged is delivered, at no known time" {
  with_server(() => {
    plant = new_plant()
    plant.post_up_to(2)
    _ = plant.fetch(0)
    run_sql(
      "with done as (delete from in_flight where number = 1) update channel set acknowledged = 1"
    )
    expect plant.ack(2).status() == 200
    expect plant.history("state") == ["delivered", "delivered"]
    expect plant.history("acknowledged_at").map(shown => shown == "null") == [true, false]
  })
}
