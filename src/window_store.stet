// The one way to change a channel's window. Its rows are locked, loaded, changed and saved as a
// group, and the rules here are proved for every change that the program makes.
import error
import sql
import server/db { Tx }
import server/db_group
import server/row
import ./access { Channels }
import ./window { Channel, Window }

fn keep_rules<T: Owned, E>(
  edit window: Window,
  now: Moment,
  change: pure fn(edit Window, Moment) -> T fails E,
) -> T {
  spec before = (old window).channel
  claim if succeeds and (old window).is_valid() { window.is_valid() }

  // A channel's timeout never changes.
  claim if succeeds { window.channel.ack_timeout_ms == before.ack_timeout_ms }

  // A resize posts nothing, sends nothing, acknowledges nothing and moves no deadline.
  claim if succeeds and window.channel.chosen_size() != before.chosen_size() {
    window.channel == Channel {
      ..before,
      window_size: window.channel.window_size,
      shrinking_to: window.channel.shrinking_to,
    } and identical(window.in_flight, (old window).in_flight)
  }

  // A fetch that has been overtaken stays so.
  claim if succeeds { window.channel.serial >= before.serial }

  // No number is used twice or skipped.
  claim if succeeds { before.posted <= window.channel.posted <= before.posted + 1 }

  // No acknowledgement is undone, and none covers a message that hadn't been sent.
  claim if succeeds and (old window).is_valid() {
    before.acknowledged <= window.channel.acknowledged <= before.sent <= window.channel.sent
  }

  // A resend is never put off. Until a message is acknowledged, only sending it again moves its
  // deadline.
  claim if succeeds and (old window).is_valid() {
    every number, was in (old window).in_flight {
      number <= window.channel.acknowledged
        or (window.in_flight.get(number) is some(flight)
          and (flight.sends == was.sends + 1 or flight == was))
    }
  }

  // Nothing is sent again before some deadline in the window has come, or is further ahead than
  // the timeout.
  claim if succeeds
      and (old window).is_valid()
      and (old window).in_flight.all(
        (_, flight) => now < flight.deadline <= now + Duration.from_ms(before.ack_timeout_ms)
      ) {
    every number, was in (old window).in_flight {
      number <= window.channel.acknowledged or window.in_flight.get(number) == was
    }
  }

  change(edit window, now)
}

data Locked is sql.Row { id: Int }

// A group is locked by its first table, so this has a window's lock without loading its messages.
fn channel_alone(edit channel: Channel, edit group: db_group.Tables) {
  group.required_row("channel (id)", edit channel)
}

// A transaction has this channel to itself, until it ends. `now` is when its turn came, and
// `channel` is as it was then.
pub check Turn {
  pub readonly channel_id: Int,
  pub readonly now: Moment,
  pub readonly channel: Channel,
}

// Waits for the channel `id`, and fails with 404 unless that's one of `channels`.
pub fn take_turn(edit tx: Tx, channels: sql.Writable<Channels, sql.Everyone>, id: Int) -> Turn {
  _ = error.found(tx.find_for_update<Locked>(channels, id))

  // The turn hasn't come until this has the group's lock too, which another channel may share.
  key = db_group.key(["{id}"])
  (_, channel) = db_group.update(edit tx, key, Channel {}, channel_alone, _ => true, _ => {})

  // Every copy of the server shares the database's clock. SQL's `now()` won't do, since that's when
  // the transaction began, before it waited for the locks.
  now = row.required(tx.one<Moment>("select clock_timestamp()"))
  Turn { channel_id: id, now, channel }
}

// Changes a channel's window. `change` is given the time at which its turn came. Returns what
// `change` returns, and the window as it's now stored.
pub fn update<T: Owned, E>(
  edit tx: Tx,
  turn: Turn,
  change: pure fn(edit Window, Moment) -> T fails E,
) -> (T, Window) {
  key = db_group.key(["{turn.channel_id}"])
  db_group.update(edit tx, key, Window.empty(), Window.tables, Window.is_valid, window => {
    keep_rules(edit window, turn.now, change)
  })
}
