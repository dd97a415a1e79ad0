// Operators look up a channel's messages, and what became of each.
import error
import json { Json }
import sql { Row }
import server/db { Page }
import server/http { SignedIn }
import server/verbs { Verbs }
import ./access
import ./fate { Reason, State }
import ./inputs { Paging }
import ./window_store

pub fn add_routes(edit router: http.Router<Text>) {
  router.read("GET /channels/:id/messages", list_messages)
  router.read("GET /channels/:id/messages/:number", show_message)
}

data Stored is Row {
  number: Int,
  body: Text,
  posted_by: Text,
  posted_by_name: Text,
  posted_at: Moment,
  subject: Text?,
  expires_at: Moment?,
  stale: Reason?,
  withdrawn_by_name: Text?,
  acknowledged_at: Moment?,
  is_cancelled: Bool,
  is_sent: Bool,
  is_acknowledged: Bool,
  is_due: Bool,  // Its time has run out, but that hasn't been recorded.
}

// One statement reads all of this, so it's as it was at one moment. The subqueries look up each
// message by its key, where a plain join might scan the channel up to the page.
fn stored_messages(person: SignedIn<Text>, channel_id: Int) -> sql.Rows<Stored> {
  """
    select message.number, body, posted_by, sender.name as posted_by_name, posted_at, subject, expires_at,
      stale.reason as stale, coalesce(stale.is_cancelled, false) as is_cancelled,
      (select name from {access.names(person)} withdrawer where withdrawer.id = stale.withdrawn_by)
        as withdrawn_by_name,
      (select acknowledged_at from {access.all_receipts(person)}
        where receipt.channel_id = message.channel_id and receipt.number = message.number),
      message.number <= channel.sent as is_sent,
      message.number <= channel.acknowledged as is_acknowledged,
      coalesce(expires_at <= statement_timestamp(), false)
        and stale.reason is null and message.number > channel.acknowledged as is_due
    from {access.all_messages(person)}
    join {access.all_channels(person)} on channel.id = message.channel_id
    join {access.names(person)} sender on sender.id = posted_by
    left join lateral (
      select reason, withdrawn_by, is_cancelled from {access.all_stale(person)}
      where stale_message.channel_id = message.channel_id and stale_message.number = message.number
      limit 1) stale on true
    where message.channel_id = {channel_id}
    """
}

data Entry {
  number: Int,
  body: Text,
  posted_by: Text,
  posted_by_name: Text,
  posted_at: Moment,
  subject: Text?,
  expires_at: Moment?,
  stale: Reason?,
  withdrawn_by_name: Text?,
  acknowledged_at: Moment?,
  state: State,
}

Entry is Json { writes_null = true }

fn Entry.of(stored: Stored) -> Entry {
  Entry {
    number: stored.number,
    body: stored.body,
    posted_by: stored.posted_by,
    posted_by_name: stored.posted_by_name,
    posted_at: stored.posted_at,
    subject: stored.subject,
    expires_at: stored.expires_at,
    stale: stored.stale,
    withdrawn_by_name: stored.withdrawn_by_name,
    acknowledged_at: stored.acknowledged_at,
    state: fate.state(stored.is_cancelled, stored.is_acknowledged, stored.is_sent),
  }
}

// The clock alone can't say what became of a message that's due to expire. A fetch or an
// acknowledgement may have had its turn just in time, and not have been committed yet. So this
// waits for the channel and records what has expired. Returns whether `rows` have to be read again.
fn settle(person: SignedIn<Text>, channel_id: Int, rows: [Stored]) -> Bool {
  claim never uses window_store.update

  if not rows.any(row => row.is_due) { return false }
  db.beside_the_request(() => db.transaction(tx => {
    turn = window_store.take_turn(edit tx, access.channels_to_look_into(person), channel_id)
    fate.record_expiries(edit tx, turn, rows[0].number, rows[rows.size - 1].number)
  }))

  true
}

fn list_messages(person: SignedIn<Text>, id: Int, paging: Paging) -> Page<Entry> {
  _ = error.found(db.one<Int>("select id from {access.all_channels(person)} where id = {id}"))
  var page = load_page(person, id, paging)
  if settle(person, id, page.items) { page = load_page(person, id, paging) }
  Page { items: page.items.map(stored => Entry.of(stored)), next: page.next }
}

fn load_page(person: SignedIn<Text>, channel_id: Int, paging: Paging) -> Page<Stored> {
  db.page<Stored>(stored_messages(person, channel_id), "number", paging.page())
}

fn show_message(person: SignedIn<Text>, id: Int, number: Int) -> Entry {
  var stored = load_message(person, id, number)
  if settle(person, id, [stored]) { stored = load_message(person, id, number) }
  Entry.of(stored)
}

fn load_message(person: SignedIn<Text>, channel_id: Int, number: Int) -> Stored {
  rows = stored_messages(person, channel_id).where("number = {number}")
  error.found(db.one<Stored>("select * from {rows}"))
}
