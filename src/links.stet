// A station's link fetches what to send, and reports the station's acknowledgements.
import error
import json { Json }
import sql { Row }
import server/db { Page, Tx }
import server/http { SignedIn }
import server/verbs { Verbs }
import ./access { Link }
import ./fate { Message }
import ./inputs { Paging }
import ./window { Number, Refusal, Serial, Window }
import ./window_store

pub fn add_routes(edit router: http.Router<Text>) {
  router.with(access.for_links, group => {
    group.read("GET /link/channels", list_channels)

    // Both are safe to repeat as they are. A stored reply to a fetch would be a duplicate.
    group.change("POST /link/channels/:id/fetch", fetch, key: :ignored)
    group.change("POST /link/channels/:id/ack", acknowledge, key: :ignored)
  })
}

data OwnChannel is Json, Row { id: Int, name: Text, acknowledged: Int, serial: Int }

fn list_channels(caller: SignedIn<Text>, paging: Paging) -> Page<OwnChannel> {
  db.page<OwnChannel>(access.own_channels(Link.of(caller)).read_only(), "id", paging.page())
}

table explain(refusal: Refusal) -> error.Error {
  :overtaken           => error.conflict("A fetch has already given that serial, or a higher one.", code: "overtaken")
  :beyond_sent         => error.conflict("That's beyond the highest number sent.", code: "beyond_sent")
  :behind_acknowledged => error.conflict("The station has acknowledged more than that.", code: "behind_acknowledged")
}

// `received` is the last message that the station holds.
data Position { received: Number, serial: Serial? = none }
Position is Json { null_is_none = false }

data Fetched is Json { messages: List<Message>, copies: List<Message>, acknowledged: Number }

fn fetch(caller: SignedIn<Text>, edit tx: Tx, id: Int, position: Position) -> http.Response {
  claim if succeeds {
    last respond returned response and identical(result, response)
  }

  // `messages` carries on from the last one that the station holds, and `copies` leads up to it.
  claim before respond(reply) {
    every at, message in reply.messages { message.number == position.received + 1 + at }
  }

  claim before respond(reply) {
    every at, message in reply.copies {
      message.number == position.received + 1 - reply.copies.size + at
    }
  }

  // It only cancels or sends anything once the window has accepted the link's own serial.
  claim before Window.fetch(_, _, _, serial) { serial == position.serial }
  claim before fate.cancel(_, _, _) { Window.fetch returned _ }

  // The reply has all that the window counted as sent.
  claim before respond(reply) {
    last Window.fetch returned batch
      and reply.messages.size == batch.fresh.size
      and reply.copies.size == batch.copies.size
  }

  // No body goes out that's stale when the fetch's turn comes.
  claim before respond(reply) {
    last window_store.take_turn returned turn
      and (every message in reply.messages { message.is_fit_to_send(turn.now) })
      and every message in reply.copies { message.is_fit_to_send(turn.now) }
  }

  // It cancels the blanks in `messages`, and nothing else.
  claim fate.cancel.calls.size <= 1
  claim before respond(reply) {
    any fate.cancel(_, _, numbers) returned _ {
      numbers
        == reply.messages.filter(message => message.stale is not none).map(blank => blank.number)
    }
  }

  link = Link.for_change(edit tx, caller)
  turn = window_store.take_turn(edit tx, access.own_channels(link), id)
  (batch, saved) = window_store.update(edit tx, turn, (window, now) => {
    window.fetch(position.received, now, position.serial)
  }) catch Refusal(refusal) {
    fail explain(refusal)
  }

  (messages, copies) = fate.send(edit tx, turn, batch)
  respond(Fetched { messages, copies, acknowledged: saved.channel.acknowledged })
}

fn respond(reply: Fetched) -> http.Response {
  claim result.status == 200 and result.bytes() is some(body) and json.spells(body, reply)

  http.json(200, json.encode(reply))
}

data Acknowledgement is Json { through: Number }
data Acknowledged is Json { acknowledged: Number }

fn acknowledge(caller: SignedIn<Text>, edit tx: Tx, id: Int, ack: Acknowledgement) -> Acknowledged {
  // It acknowledges what the station reported, and nothing else.
  claim before Window.acknowledge(_, through) { through == ack.through }
  claim if succeeds { Window.acknowledge returned _ }
  claim if succeeds { fate.record_acknowledgement(through: ack.through) called }

  channels = access.own_channels(Link.for_change(edit tx, caller))
  turn = window_store.take_turn(edit tx, channels, id)
  (_, saved) = window_store.update(edit tx, turn, (window, _) => {
    window.acknowledge(ack.through)
  }) catch Refusal(refusal) {
    fail explain(refusal)
  }

  fate.record_acknowledgement(edit tx, turn, ack.through)
  Acknowledged { acknowledged: saved.channel.acknowledged }
}
