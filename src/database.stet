// The tables. Every statement in the program is checked against them.
import server/api_keys_sql
import server/db
import server/db_group
import server/db_rules
import server/idempotency_sql
import server/members_sql
import server/session_sql

pub type Migrations {}

// At startup the server runs any of these that it hasn't run before. To change a table, add a step
// at the end, and never edit one that has run.
pub Migrations is db.Schema {
  steps = [
    // Another app has another id, so neither starts on the other's database.
    db.app_id("ded3bb44978abaaf"),
    idempotency_sql.create_table,
    members_sql.create_table,
    session_sql.create_table,
    db.step(
      "create_station",
      "create table station (id bigserial primary key, name text not null unique)",
    ),
    api_keys_sql.create_table,
    db_group.create_table,
    db.step(
      "create_channel",
      """
        create table channel (
          id bigserial primary key,
          station_id bigint not null references station,
          name text not null,
          window_size bigint not null,
          ack_timeout_ms bigint not null,
          posted bigint not null default 0,
          sent bigint not null default 0,
          acknowledged bigint not null default 0,
          unique (station_id, name),
          constraint counts_in_order check (0 <= acknowledged and acknowledged <= sent and sent <= posted),
          constraint window_fits check (sent - acknowledged <= window_size));
        create table message (
          channel_id bigint not null references channel,
          number bigint not null,
          body text not null,
          posted_by text not null references st_member,
          posted_at timestamptz not null default now(),
          primary key (channel_id, number));
        create table in_flight (
          channel_id bigint not null,
          number bigint not null,
          sends bigint not null,
          deadline timestamptz not null,
          is_overdue boolean not null,
          primary key (channel_id, number),
          foreign key (channel_id, number) references message)
        """,
    ),

    // A channel has too many messages to load with its window, so these tie the two together.
    db_rules.always(
      "last_message_is_counted",
      "channel",
      "posted = (select coalesce(max(number), 0) from message where channel_id = channel.id)",
    ),
    db_rules.on_insert(
      "messages_are_consecutive",
      "message",
      """
        new.number = 1 or exists (
          select 1 from message where channel_id = new.channel_id and number = new.number - 1)
        """,
    ),
    db_rules.on_update("message_is_final", "message", "false"),
    db_rules.on_delete("message_is_kept", "message", "false"),
    db.step(
      "add_next_deadline",
      """
        alter table channel add column next_deadline timestamptz;
        create index channel_by_deadline on channel (next_deadline, id) where next_deadline is not null
        """,
    ),

    // The library can only list keys one station at a time, and no statement may name its table.
    db.step(
      "create_station_key",
      """
        create table station_key (
          station_id bigint primary key references station,
          key_id text not null unique references st_key on delete cascade,
          made_by text not null references st_member,
          made_at timestamptz not null);
        create index station_key_by_maker on station_key (made_by)
        """,
    ),

    // The rule comes first, so an older build that's still serving can't add a key that's missed.
    db_rules.on_insert(
      "key_is_listed",
      "st_key",
      "exists (select 1 from station_key where key_id = new.id)",
    ),
    db.step(
      "list_earlier_keys",
      """
        insert into station_key (station_id, key_id, made_by, made_at)
        select station.id, st_key.id, st_key.maker, st_key.made
        from station join st_key on st_key.holder = 'tenant:device:' || station.id
        """,
    ),

    // This let a build leave the column out, until `drop_is_overdue` below.
    db.step("default_is_overdue", "alter table in_flight alter is_overdue set default false"),

    // A message that was acknowledged before there were receipts has none.
    db.step(
      "create_receipt",
      """
        create table receipt (
          channel_id bigint not null references channel,
          number bigint not null,
          acknowledged_at timestamptz not null,
          primary key (channel_id, number))
        """,
    ),

    // There are no foreign keys, which would be checked for each row of a large withdrawal while
    // the channel waits. Rows are only made from messages, and no message or account is deleted.
    // An older build would send a stale message's body, so it mustn't start again.
    db.step(
      "create_stale_message",
      """
        create table stale_message (
          channel_id bigint not null,
          number bigint not null,
          reason text not null check (reason in ('expired', 'superseded', 'withdrawn')),
          withdrawn_by text,
          is_cancelled boolean not null,
          primary key (channel_id, number),
          constraint withdrawer_is_named check ((reason = 'withdrawn') = (withdrawn_by is not null)))
        """,
    ).block_rollback(),
    db_rules.on_update(
      "stale_is_only_cancelled",
      "stale_message",
      """
        new.is_cancelled
          and new.channel_id = old.channel_id and new.number = old.number and new.reason = old.reason
          and new.withdrawn_by is not distinct from old.withdrawn_by
        """,
    ),
    db_rules.on_delete("stale_is_kept", "stale_message", "false"),
    db.step("add_subject", "alter table message add column subject text"),
    db.step(
      "index_message_by_subject",
      """
        create index concurrently if not exists message_by_subject
        on message (channel_id, subject, number) where subject is not null
        """,
    ),
    db.step("add_expires_at", "alter table message add column expires_at timestamptz"),

    // The check refuses an older build's acknowledgement while a window is shrinking, since that
    // wouldn't lower its size. So such a build mustn't start again.
    db.step(
      "add_shrinking_to",
      """
        alter table channel add column shrinking_to bigint,
          add constraint shrinks_while_full check (
            shrinking_to is null or (shrinking_to < window_size and window_size = sent - acknowledged))
        """,
    ).block_rollback(),
    db.step("add_serial", "alter table channel add column serial bigint not null default 0"),

    // No build that can still start uses these columns, so one may go on serving while they're
    // dropped. The index channel_by_deadline goes with its column.
    db.step("drop_is_overdue", "alter table in_flight drop column is_overdue").ignorable(),
    db.step("drop_next_deadline", "alter table channel drop column next_deadline").ignorable(),

    // The relay has no jobs, but older builds listed `jobs_sql.create_calls_table`. That can't stay
    // in the list, since an upgrade of Stet may add steps that expect these tables. Forgetting its
    // steps lets a later build list it again at the end, and get new tables.
    db.step(
      "drop_jobs",
      """
        drop view if exists st_jobs;
        drop table if exists st_call, st_call_done, st_cause, st_line, st_timer, st_database;
        delete from st_step where name ~ '^stet/.*_st_(call|timer|jobs)'
        """,
    ).ignorable(),
  ]
}
