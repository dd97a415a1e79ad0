// Admins open channels to stations and resize their windows. Supervisors post messages to them, and
// withdraw those.
import error
import json { Json }
import sql { Row }
import server/db { Db, Tx }
import server/http { Created }
import server/row
import server/row_ids { Id }
import server/verbs { Verbs }
import ./access { Admin, Channels, Supervisor }
import ./fate { Counts }
import ./inputs { Name }
import ./window { Number, TimeoutMs, Window, WindowSize }
import ./window_store

pub fn add_routes(edit router: http.Router<Text>) {
  router.change("POST /channels", add_channel)
  router.change("POST /channels/:id/resize", resize)
  router.change("POST /channels/:id/messages", post_message)
  router.change("POST /channels/:id/withdraw", withdraw)
}

data NewChannel is Json {
  station_id: Int,
  name: Name,
  window_size: WindowSize = window.default_size,
  ack_timeout_ms: TimeoutMs = window.default_timeout_ms,
}

// What an admin is shown of a channel. An operator's view of one begins with these too.
pub data Settings {
  id: Id<Channels>,
  station_id: Int,
  name: Text,
  window_size: Int,
  shrinking_to: Int?,
  ack_timeout_ms: Int,
}

pub Settings is Row
pub Settings is Json { writes_null = true }

fn add_channel(admin: Admin, edit tx: Tx, new: NewChannel) -> Created<Settings> {
  all_stations = access.stations_to_manage(admin)
  _ = error.found(tx.one<Int>("select id from {all_stations} where id = {new.station_id}"))
  added = tx.execute_one<Settings>("""
    insert into {access.channels_to_manage(admin)} (station_id, name, window_size, ack_timeout_ms)
    values ({new.station_id}, {new.name}, {new.window_size}, {new.ack_timeout_ms})
    on conflict (station_id, name) do nothing returning *
    """)

  Created(added else fail error.conflict("The station has such a channel.", code: "name_taken"))
}

data NewSize is Json { window_size: WindowSize }

fn resize(admin: Admin, edit tx: Tx, id: Int, new: NewSize) -> Settings {
  // It gives the size that was asked for to the channel that was named, and to no other.
  claim if succeeds { Window.resize returned _ }
  claim before Window.resize(_, size) { size == new.window_size }
  claim before window_store.update(_, turn, _) { turn.channel_id == id }

  // It writes nothing but the window, so it leaves the record of each message's fate alone.
  claim never uses Db.write except [window_store.take_turn, window_store.update]

  channels = access.channels_to_manage(admin)
  turn = window_store.take_turn(edit tx, channels, id)
  _ = window_store.update(edit tx, turn, (window, _) => window.resize(new.window_size))
  row.required(tx.find<Settings>(channels, id))
}

// The relay doesn't look inside a message.
type Body = Text where 1 <= it.size <= 4_096

type Subject = Text where 1 <= it.char_count() <= 100

// From a second to a week.
type LifetimeMs = Int where 1_000 <= it <= 604_800_000

data NewMessage { body: Body, subject: Subject? = none, expires_in_ms: LifetimeMs? = none }
NewMessage is Json { null_is_none = false }

data Posted is Json { number: Number }

// A request that's repeated under its idempotency key gets the same number, and adds nothing.
fn post_message(sender: Supervisor, edit tx: Tx, id: Int, new: NewMessage) -> Created<Posted> {
  // The sender is only given a number once their own message has been saved under it.
  claim if succeeds {
    last Window.post returned number
      and number == result.value.number
      and save_message(channel_id: id, number: number, new: new) returned _
  }

  // It supersedes the messages with its own subject, and no others.
  claim before fate.supersede(_, _, subject) { new.subject == subject }
  claim if succeeds and new.subject is not none { fate.supersede returned _ }

  turn = window_store.take_turn(edit tx, access.channels_to_post_to(sender), id)
  (number, _) = window_store.update(edit tx, turn, (window, _) => window.post())
  save_message(edit tx, sender, id, number, new, turn.now)
  if new.subject is some(subject) { fate.supersede(edit tx, turn, subject) }
  Created(Posted { number })
}

fn save_message(
  edit tx: Tx,
  sender: Supervisor,
  channel_id: Int,
  number: Number,
  new: NewMessage,
  posted_at: Moment,
) {
  expires_at = new.expires_in_ms.map(ms => posted_at + Duration.from_ms(ms))
  tx.execute("""
    insert into {access.messages_to_post(sender)}
      (channel_id, number, body, posted_by, posted_at, subject, expires_at)
    values ({channel_id}, {number}, {new.body}, {sender.caller.id}, {posted_at}, {new.subject}, {expires_at})
    """)
}

data Range is Json { from: Int, through: Int }

fn withdraw(supervisor: Supervisor, edit tx: Tx, id: Int, range: Range) -> Counts {
  // It calls back just the range that was asked for, and only if all of that has been posted.
  claim if succeeds { fate.withdraw called }
  claim before fate.withdraw(_, turn, _, first, last) {
    first == range.from
      and last == range.through
      and turn.channel_id == id
      and 1 <= first <= last <= turn.channel.posted
  }

  // It sends nothing, and moves no deadline.
  claim never uses window_store.update

  Range { from, through } = range
  if not (1 <= from <= through) {
    fail error.bad_request("`from` must be from 1 to `through`.")
  }

  turn = window_store.take_turn(edit tx, access.channels_to_post_to(supervisor), id)
  if through > turn.channel.posted {
    fail error.conflict("That's beyond the last message posted.", code: "beyond_posted")
  }

  fate.withdraw(edit tx, turn, supervisor, from, through)
  fate.count_withdrawn(edit tx, turn, from, through)
}
