// Operators look up a channel's messages, and what became of each.
import error
import format
import json { Json }
import sql { Row }
import server/db { Page }
import server/http { SignedIn }
import server/verbs { Verbs }
import ./access
import ./fate { Reason, State }
import ./inputs { Paging }
import ./window_store

pub fn add_routes(edit router: http.Router<Text>) {
  router.read("GET /channels/:id/messages", list_messages)
  router.read("GET /channels/:id/messages/:number", show_message)
}

// What's shown of a message just as the database has it.
data Details is Row {
  number: Int,
  body: Text,
  posted_by: Text,
  posted_by_name: Text,
  posted_at: Moment,
  subject: Text?,
  expires_at: Moment?,
  stale: Reason?,
  withdrawn_by_name: Text?,
  acknowledged_at: Moment?,
}

Details is Json { writes_null = true }

data Entry is Json { details: format.Flat<Details>, state: State }

data EntryRow is Row {
  details: Details,
  is_cancelled: Bool,
  is_sent: Bool,
  is_acknowledged: Bool,
  now: Moment,
}

fn EntryRow.is_due(self) -> Bool {
  not @is_acknowledged and fate.is_due(@details.stale, @details.expires_at, @now)
}

fn Entry.of(row: EntryRow) -> Entry {
  state = fate.state(row.is_cancelled, row.is_acknowledged, row.is_sent)
  Entry { details: format.Flat(row.details), state }
}

// One statement reads all of this, so it's as it was at one moment. The subqueries look up each
// message by its key, where a plain join might scan the channel up to the page.
fn entry_rows(person: SignedIn<Text>, channel_id: Int) -> sql.Rows<EntryRow> {
  """
    select message.number, body, posted_by, sender.name as posted_by_name, posted_at, subject, expires_at,
      stale.reason as stale, coalesce(stale.is_cancelled, false) as is_cancelled,
      (select name from {access.names(person)} withdrawer where withdrawer.id = stale.withdrawn_by)
        as withdrawn_by_name,
      (select acknowledged_at from {access.all_receipts(person)}
        where receipt.channel_id = message.channel_id and receipt.number = message.number),
      message.number <= channel.sent as is_sent,
      message.number <= channel.acknowledged as is_acknowledged,
      statement_timestamp() as now
    from {access.all_messages(person)}
    join {access.all_channels(person)} on channel.id = message.channel_id
    join {access.names(person)} sender on sender.id = posted_by
    left join lateral (
      select reason, withdrawn_by, is_cancelled from {access.all_stale(person)}
      where stale_message.channel_id = message.channel_id and stale_message.number = message.number
      limit 1) stale on true
    where message.channel_id = {channel_id}
    """
}

// Returns the entries for the rows that `load` reads, which have to be in order.
//
// The clock alone can't say what became of a message that's due to expire. A fetch or an
// acknowledgement may have had its turn just in time, and not have been committed yet. So if any is
// due, this waits for the channel, records what has expired, and reads the rows again.
fn settled_entries(
  person: SignedIn<Text>,
  channel_id: Int,
  load: fn() -> Page<EntryRow> fails error.Error,
) -> Page<Entry> {
  claim never uses window_store.update

  var page = load()
  if page.items.any(row => row.is_due()) {
    numbers = page.items.map(row => row.details.number)
    db.beside_the_request(() => db.transaction(tx => {
      turn = window_store.take_turn(edit tx, access.channels_to_look_into(person), channel_id)
      fate.record_expiries(edit tx, turn, numbers[0], numbers[numbers.size - 1])
    }))

    page = load()
  }

  Page { items: page.items.map(row => Entry.of(row)), next: page.next }
}

fn list_messages(person: SignedIn<Text>, id: Int, paging: Paging) -> Page<Entry> {
  _ = error.found(db.one<Int>("select id from {access.all_channels(person)} where id = {id}"))
  rows = entry_rows(person, id)
  settled_entries(person, id, () => db.page<EntryRow>(rows, "number", paging.page()))
}

fn show_message(person: SignedIn<Text>, id: Int, number: Int) -> Entry {
  rows = entry_rows(person, id).where("number = {number}")
  page = settled_entries(person, id, () => {
    Page { items: [error.found(db.one<EntryRow>("select * from {rows}"))], next: none }
  })

  page.items[0]
}
