// Watches the deadlines. The relay can't call a station, so it sends a message again by marking it
// overdue, and the link's next fetch picks it up.
import server/db { Tx }
import ./access
import ./window_store

pub fn run() { access.channel_deadlines().when_due(mark_overdue) }

fn mark_overdue(_: Text, edit tx: Tx, key: Str) {
  id = key.to_int() else panic("a channel's key is its id")
  _ = window_store.update(
    edit tx,
    access.channels_for_job(),
    id,
    (window, now) => window.mark_overdue(now),
  )
}
