// A station's link fetches what to send, and reports the station's acknowledgements.
import error
import json { Json }
import sql { Row }
import server/db { Page, Tx }
import server/http { SignedIn }
import server/verbs { Verbs }
import ./access { Link }
import ./fate { Reason }
import ./inputs { Paging }
import ./numbered
import ./window { Number, Refusal, Serial, Window }
import ./window_store { Turn }

pub fn add_routes(edit router: http.Router<Text>) {
  router.with(access.for_links, group => {
    group.read("GET /link/channels", list_channels)

    // Both are safe to repeat as they are. A stored reply to a fetch would be a duplicate.
    group.change("POST /link/channels/:id/fetch", fetch, key: :ignored)
    group.change("POST /link/channels/:id/ack", acknowledge, key: :ignored)
  })
}

data OwnChannel is Json, Row { id: Int, name: Text, acknowledged: Int, serial: Int }

fn list_channels(caller: SignedIn<Text>, paging: Paging) -> Page<OwnChannel> {
  db.page<OwnChannel>(access.own_channels(Link.of(caller)).read_only(), "id", paging.page())
}

table explain(refusal: Refusal) -> error.Error {
  :overtaken           => error.conflict("A fetch has already given that serial, or a higher one.", code: "overtaken")
  :beyond_sent         => error.conflict("That's beyond the highest number sent.", code: "beyond_sent")
  :behind_acknowledged => error.conflict("The station has acknowledged more than that.", code: "behind_acknowledged")
}

// `received` is the last message that the station holds.
data Position { received: Number, serial: Serial? = none }
Position is Json { null_is_none = false }

data Stored is Row {
  number: Int,
  body: Text,
  posted_at: Moment,
  expires_at: Moment?,
  stale: Reason?,
}

// One that's stale is a blank, which has no body.
data Message { number: Int, body: Text?, posted_at: Moment, expires_at: Moment?, stale: Reason? }
Message is Json { writes_null = true }

fn Message.of(stored: Stored, now: Moment) -> Message {
  claim result.number == stored.number and result.expires_at == stored.expires_at

  // The first reason stands, and a message that has none goes out with its own body.
  claim if stored.stale is not none {
    result.stale == stored.stale and result.body is none
  } else if stored.expires_at is some(moment) and now >= moment {
    result.stale == :expired and result.body is none
  } else {
    result.stale is none and result.body == stored.body
  }

  Stored { number, body, posted_at, expires_at, .. } = stored
  has_expired = expires_at is some(moment) and moment <= now
  stale: Reason? = if stored.stale is none and has_expired { :expired } else { stored.stale }
  Message { number, body: if stale is none { body } else { none }, posted_at, expires_at, stale }
}

// It has a body unless it's stale, and none from the moment that it expires.
spec fn Message.is_fit_to_send(self, now: Moment) -> Bool {
  (@body is none) == (@stale is not none)
    and if @expires_at is some(moment) and moment <= now { @body is none }
}

data Fetched is Json { messages: List<Message>, copies: List<Message>, acknowledged: Number }

fn fetch(caller: SignedIn<Text>, edit tx: Tx, id: Int, position: Position) -> http.Response {
  claim if succeeds {
    last respond returned response and identical(result, response)
  }

  // `messages` carries on from the last one that the station holds, and `copies` leads up to it.
  claim before respond(reply) {
    every at, message in reply.messages { message.number == position.received + 1 + at }
  }

  claim before respond(reply) {
    every at, message in reply.copies {
      message.number == position.received + 1 - reply.copies.size + at
    }
  }

  // It only cancels or sends anything once the window has accepted the link's own serial.
  claim before Window.fetch(_, _, _, serial) { serial == position.serial }
  claim before fate.cancel(_, _, _) { Window.fetch returned _ }

  // The reply has all that the window counted as sent.
  claim before respond(reply) {
    last Window.fetch returned batch
      and reply.messages.size == batch.fresh.size
      and reply.copies.size == batch.copies.size
  }

  // No body goes out that's stale when the fetch's turn comes.
  claim before respond(reply) {
    last window_store.take_turn returned turn
      and (every message in reply.messages { message.is_fit_to_send(turn.now) })
      and every message in reply.copies { message.is_fit_to_send(turn.now) }
  }

  // It cancels the blanks in `messages`, and nothing else.
  claim fate.cancel.calls.size <= 1
  claim before respond(reply) {
    any fate.cancel(_, _, numbers) returned _ {
      numbers
        == reply.messages.filter(message => message.stale is not none).map(blank => blank.number)
    }
  }

  link = Link.for_change(edit tx, caller)
  turn = window_store.take_turn(edit tx, access.own_channels(link), id)
  (batch, saved) = window_store.update(edit tx, turn, (window, now) => {
    window.fetch(position.received, now, position.serial)
  }) catch Refusal(refusal) {
    fail explain(refusal)
  }

  messages = load_messages(edit tx, turn, batch.fresh)
  copies = load_messages(edit tx, turn, batch.copies)
  if [messages, copies].any(list => list.any(message => message.stale == :expired)) {
    fate.record_expiries(edit tx, turn, 1, saved.channel.sent)
  }

  // A blank among the copies says nothing about what the station got before.
  blanks = messages.filter(message => message.stale is not none)
  fate.cancel(edit tx, turn, blanks.map(blank => blank.number))
  respond(Fetched { messages, copies, acknowledged: saved.channel.acknowledged })
}

fn respond(reply: Fetched) -> http.Response {
  claim result.status == 200 and result.bytes() is some(body) and json.spells(body, reply)

  http.json(200, json.encode(reply))
}

// A foreign key sees to it that each number in flight has its message.
fn load_messages(edit tx: Tx, turn: Turn, numbers: [Int]) -> List<Message> {
  claim if succeeds {
    result.size == numbers.size and every at, message in result { message.number == numbers[at] }
  }

  claim if succeeds {
    every message in result { message.is_fit_to_send(turn.now) }
  }

  if numbers.is_empty() { return [] }
  rows = tx.all<Stored>("""
    select number, body, posted_at, expires_at,
      (select reason from {access.stale_in(turn)} where stale_message.number = message.number) as stale
    from {access.messages_in(turn)} where number = any({numbers})
    """)

  numbered.pick(rows, numbers, row => row.number).map(row => Message.of(row, turn.now))
}

data Acknowledgement is Json { through: Number }
data Acknowledged is Json { acknowledged: Number }

fn acknowledge(caller: SignedIn<Text>, edit tx: Tx, id: Int, ack: Acknowledgement) -> Acknowledged {
  // It acknowledges what the station reported, and nothing else.
  claim before Window.acknowledge(_, through) { through == ack.through }
  claim if succeeds { Window.acknowledge returned _ }
  claim if succeeds { fate.record_acknowledgement(through: ack.through) called }

  channels = access.own_channels(Link.for_change(edit tx, caller))
  turn = window_store.take_turn(edit tx, channels, id)
  (_, saved) = window_store.update(edit tx, turn, (window, _) => {
    window.acknowledge(ack.through)
  }) catch Refusal(refusal) {
    fail explain(refusal)
  }

  fate.record_acknowledgement(edit tx, turn, ack.through)
  Acknowledged { acknowledged: saved.channel.acknowledged }
}
