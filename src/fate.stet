// What becomes of a message once it's posted. All of it is recorded in a turn of the message's
// channel, so it can't cross with a fetch or an acknowledgement.
import json { Json }
import sql
import server/db { Tx }
import server/row
import ./access { Supervisor }
import ./numbered
import ./window { Batch }
import ./window_store { Turn }

pub type State = waiting | in_flight | delivered | cancelled
pub State is Json

// Why a message is stale.
pub type Reason = expired | superseded | withdrawn
pub Reason is Json
pub Reason is sql.Row

pub table state(is_cancelled: Bool, is_acknowledged: Bool, is_sent: Bool) -> State {
  true  | _     | _     => :cancelled
  false | true  | _     => :delivered
  false | false | true  => :in_flight
  false | false | false => :waiting
}

// ## Expiring
//
// A message that isn't acknowledged is stale from its `expires_at` on, unless it was stale already.
// Nothing watches the clock for that. So whatever shows, sends, acknowledges or calls back a
// message that's due has to record its expiry, in its own turn.
//
// The rule is written twice, and the two have to agree. `is_due` is in Stet, so that it can be
// proved that no expired body goes out. `record_expiries` is in SQL, since a withdrawal may cover
// far more messages than could be loaded. The claims below spell it out again, as a check on
// `is_due`, so they mustn't call that.

// Whether an unacknowledged message has expired, though that hasn't been recorded yet.
pub fn is_due(recorded: Reason?, expires_at: Moment?, now: Moment) -> Bool {
  recorded is none and expires_at is some(moment) and moment <= now
}

// Records the expiry of each message from `from` to `through` that's due. One that hadn't been sent
// when the turn began is cancelled, since no station has had its body.
pub fn record_expiries(edit tx: Tx, turn: Turn, from: Int, through: Int) {
  tx.execute("""
    insert into {access.stale_in(turn)} (channel_id, number, reason, is_cancelled)
    select channel_id, number, 'expired', number > {turn.channel.sent}
    from {unacknowledged(turn, from, through)} where expires_at <= {turn.now}
    on conflict (channel_id, number) do nothing
    """)
}

fn unacknowledged(turn: Turn, from: Int, through: Int) -> sql.Rows<access.Messages> {
  first = max(from, turn.channel.acknowledged + 1)
  access.messages_in(turn).where("number between {first} and {through}")
}

// ## Being fetched

// Returns the `messages` and the `copies` for a batch that the window has just counted as sent, and
// records what sending them does to their fates.
pub fn send(edit tx: Tx, turn: Turn, batch: Batch) -> (List<Message>, List<Message>) {
  messages = load_messages(edit tx, turn, batch.fresh)
  copies = load_messages(edit tx, turn, batch.copies)

  // A link that's told of an expiry has to find it on record ever after. Most fetches tell of none,
  // and skip this. `turn.channel` is from before the fetch, so the batch may go beyond its `sent`.
  if [messages, copies].any(list => list.any(message => message.stale == :expired)) {
    last_in_flight = max(turn.channel.sent, batch.fresh.last() else 0)
    record_expiries(edit tx, turn, 1, last_in_flight)
  }

  // Each blank has a record by now. One among the copies says nothing about what the station got.
  blanks = messages.filter(message => message.stale is not none)
  cancel(edit tx, turn, blanks.map(blank => blank.number))
  (messages, copies)
}

data MessageRow is sql.Row {
  number: Int,
  body: Text,
  posted_at: Moment,
  expires_at: Moment?,
  stale: Reason?,
}

// A message as a link gets it. One that's stale is a blank, which has no body.
pub data Message {
  number: Int,
  body: Text?,
  posted_at: Moment,
  expires_at: Moment?,
  stale: Reason?,
}

pub Message is Json { writes_null = true }

fn Message.of(stored: MessageRow, now: Moment) -> Message {
  claim result.number == stored.number and result.expires_at == stored.expires_at

  // The first reason stands, and a message that has none goes out with its own body.
  claim if stored.stale is not none {
    result.stale == stored.stale and result.body is none
  } else if stored.expires_at is some(moment) and now >= moment {
    result.stale == :expired and result.body is none
  } else {
    result.stale is none and result.body == stored.body
  }

  MessageRow { number, body, posted_at, expires_at, .. } = stored
  stale: Reason? = if is_due(stored.stale, expires_at, now) { :expired } else { stored.stale }
  Message { number, body: if stale is none { body } else { none }, posted_at, expires_at, stale }
}

// It has a body unless it's stale, and none from the moment that it expires.
pub spec fn Message.is_fit_to_send(self, now: Moment) -> Bool {
  (@body is none) == (@stale is not none)
    and if @expires_at is some(moment) and moment <= now { @body is none }
}

// A foreign key sees to it that each number in flight has its message.
fn load_messages(edit tx: Tx, turn: Turn, numbers: [Int]) -> List<Message> {
  claim if succeeds {
    result.size == numbers.size and every at, message in result { message.number == numbers[at] }
  }

  claim if succeeds {
    every message in result { message.is_fit_to_send(turn.now) }
  }

  if numbers.is_empty() { return [] }
  rows = tx.all<MessageRow>("""
    select number, body, posted_at, expires_at,
      (select reason from {access.stale_in(turn)} where stale_message.number = message.number) as stale
    from {access.messages_in(turn)} where number = any({numbers})
    """)

  numbered.pick(rows, numbers, stored => stored.number).map(stored => Message.of(stored, turn.now))
}

// Cancels stale messages that are going as blanks to a station that says it hasn't got them.
pub fn cancel(edit tx: Tx, turn: Turn, numbers: [Int]) {
  if numbers.is_empty() { return }
  tx.execute("""
    update {access.stale_in(turn)} set is_cancelled = true
    where number = any({numbers}) and not is_cancelled
    """)
}

// ## Being called back

// Like `record_expiries`, but makes the rest stale too, for another reason.
fn call_back(edit tx: Tx, turn: Turn, from: Int, through: Int, reason: Reason, by: Text?) {
  record_expiries(edit tx, turn, from, through)
  tx.execute("""
    insert into {access.stale_in(turn)} (channel_id, number, reason, withdrawn_by, is_cancelled)
    select channel_id, number, {reason}, {by}, number > {turn.channel.sent}
    from {unacknowledged(turn, from, through)}
    on conflict (channel_id, number) do nothing
    """)
}

// Supersedes the messages with this subject that were posted before the turn. It only has to look
// at the latest, whose own post did the same for the rest.
pub fn supersede(edit tx: Tx, turn: Turn, subject: Str) {
  latest = tx.one<Int>("""
    select number from {access.messages_in(turn)}
    where subject = {subject} and number <= {turn.channel.posted} order by number desc limit 1
    """)
    else return

  call_back(edit tx, turn, latest, latest, :superseded, none)
}

pub fn withdraw(edit tx: Tx, turn: Turn, by: Supervisor, from: Int, through: Int) {
  call_back(edit tx, turn, from, through, :withdrawn, by.caller.id)
}

pub data Counts { cancelled: Int, in_flight: Int, delivered: Int }
pub Counts is Json

data Cancelled is sql.Row { total: Int, acknowledged: Int }

// Counts the messages in a range that has been withdrawn, so that none of them is still waiting.
pub fn count_withdrawn(edit tx: Tx, turn: Turn, from: Int, through: Int) -> Counts {
  cancelled = row.required(tx.one<Cancelled>("""
    select count(*) as total, count(*) filter (where number <= {turn.channel.acknowledged}) as acknowledged
    from {access.stale_in(turn)} where number between {from} and {through} and is_cancelled
    """))

  acknowledged = max(min(through, turn.channel.acknowledged) + 1 - from, 0)
  delivered = acknowledged - cancelled.acknowledged
  in_flight = through + 1 - from - cancelled.total - delivered
  Counts { cancelled: cancelled.total, in_flight, delivered }
}

// ## Being acknowledged

// Records the time of an acknowledgement, for the messages that it's the first to cover.
pub fn record_acknowledgement(edit tx: Tx, turn: Turn, through: Int) {
  if through <= turn.channel.acknowledged { return }
  record_expiries(edit tx, turn, 1, through)
  tx.execute("""
    insert into {access.receipts_in(turn)} (channel_id, number, acknowledged_at)
    select {turn.channel_id}, number, {turn.now}
    from generate_series({turn.channel.acknowledged + 1}::bigint, {through}::bigint) as number
    """)
}
