// What becomes of a message once it's posted. All of it is recorded in a turn of the message's
// channel, so it can't cross with a fetch or an acknowledgement.
import json { Json }
import sql
import server/db { Tx }
import server/row
import ./access { Supervisor }
import ./window_store { Turn }

pub type State = waiting | in_flight | delivered | cancelled
pub State is Json

// Why a message is stale.
pub type Reason = expired | superseded | withdrawn
pub Reason is Json
pub Reason is sql.Row

pub table state(is_cancelled: Bool, is_acknowledged: Bool, is_sent: Bool) -> State {
  true  | _     | _     => :cancelled
  false | true  | _     => :delivered
  false | false | true  => :in_flight
  false | false | false => :waiting
}

// Records which of the messages `from` to `through` have expired, unless they're acknowledged or
// stale already. Those that haven't been sent are cancelled.
//
// A message is stale from its `expires_at` on, whether or not this has been called. So whatever
// shows, sends, acknowledges or calls back a message that's due has to call this in its turn.
pub fn record_expiries(edit tx: Tx, turn: Turn, from: Int, through: Int) {
  tx.execute("""
    insert into {access.stale_in(turn)} (channel_id, number, reason, is_cancelled)
    select channel_id, number, 'expired', number > {turn.channel.sent}
    from {unacknowledged(turn, from, through)} where expires_at <= {turn.now}
    on conflict (channel_id, number) do nothing
    """)
}

// Like `record_expiries`, but makes the rest stale too, for another reason.
fn call_back(edit tx: Tx, turn: Turn, from: Int, through: Int, reason: Reason, by: Text?) {
  record_expiries(edit tx, turn, from, through)
  tx.execute("""
    insert into {access.stale_in(turn)} (channel_id, number, reason, withdrawn_by, is_cancelled)
    select channel_id, number, {reason}, {by}, number > {turn.channel.sent}
    from {unacknowledged(turn, from, through)}
    on conflict (channel_id, number) do nothing
    """)
}

fn unacknowledged(turn: Turn, from: Int, through: Int) -> sql.Rows<access.Messages> {
  first = max(from, turn.channel.acknowledged + 1)
  access.messages_in(turn).where("number between {first} and {through}")
}

// Supersedes the messages with this subject that were posted before the turn. It only has to look
// at the latest, whose own post did the same for the rest.
pub fn supersede(edit tx: Tx, turn: Turn, subject: Str) {
  latest = tx.one<Int>("""
    select number from {access.messages_in(turn)}
    where subject = {subject} and number <= {turn.channel.posted} order by number desc limit 1
    """)
    else return

  call_back(edit tx, turn, latest, latest, :superseded, none)
}

pub fn withdraw(edit tx: Tx, turn: Turn, by: Supervisor, from: Int, through: Int) {
  call_back(edit tx, turn, from, through, :withdrawn, by.caller.id)
}

// Cancels stale messages that are going as blanks to a station that says it hasn't got them.
pub fn cancel(edit tx: Tx, turn: Turn, numbers: [Int]) {
  if numbers.is_empty() { return }
  tx.execute("""
    update {access.stale_in(turn)} set is_cancelled = true
    where number = any({numbers}) and not is_cancelled
    """)
}

pub data Counts { cancelled: Int, in_flight: Int, delivered: Int }
pub Counts is Json

data Cancelled is sql.Row { total: Int, acknowledged: Int }

// Counts the messages in a range that has been withdrawn, so that none of them is still waiting.
pub fn count_withdrawn(edit tx: Tx, turn: Turn, from: Int, through: Int) -> Counts {
  cancelled = row.required(tx.one<Cancelled>("""
    select count(*) as total, count(*) filter (where number <= {turn.channel.acknowledged}) as acknowledged
    from {access.stale_in(turn)} where number between {from} and {through} and is_cancelled
    """))

  acknowledged = max(min(through, turn.channel.acknowledged) + 1 - from, 0)
  delivered = acknowledged - cancelled.acknowledged
  in_flight = through + 1 - from - cancelled.total - delivered
  Counts { cancelled: cancelled.total, in_flight, delivered }
}

// Records the time of an acknowledgement, for the messages that it's the first to cover.
pub fn record_acknowledgement(edit tx: Tx, turn: Turn, through: Int) {
  if through <= turn.channel.acknowledged { return }
  record_expiries(edit tx, turn, 1, through)
  tx.execute("""
    insert into {access.receipts_in(turn)} (channel_id, number, acknowledged_at)
    select {turn.channel_id}, number, {turn.now}
    from generate_series({turn.channel.acknowledged + 1}::bigint, {through}::bigint) as number
    """)
}
