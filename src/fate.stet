// What becomes of a message once it's posted. All of it is recorded in a turn of the message's
// channel, so it can't cross with a fetch or an acknowledgement.
import json { Json }
import server/db { Tx }
import ./access
import ./window_store { Turn }

pub type State = waiting | in_flight | delivered | cancelled
pub State is Json

pub table state(is_acknowledged: Bool, is_sent: Bool) -> State {
  true  | _     => :delivered
  false | true  => :in_flight
  false | false => :waiting
}

// Records the time of an acknowledgement, for the messages that it's the first to cover.
pub fn record_acknowledgement(edit tx: Tx, turn: Turn, through: Int) {
  if through <= turn.channel.acknowledged { return }
  tx.execute("""
    insert into {access.receipts_in(turn)} (channel_id, number, acknowledged_at)
    select {turn.channel_id}, number, {turn.now}
    from generate_series({turn.channel.acknowledged + 1}::bigint, {through}::bigint) as number
    """)
}
