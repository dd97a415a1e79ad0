// What a link gets when it fetches, and what its acknowledgements do.
import tasks
import server/scenarios { Reply, day, kill, start, wait }
import server/test_db
import /src/main { with_server }
import ./helpers/callers { new_link }
import ./helpers/plant { Plant, new_plant, sets, wait_until }
import ./helpers/postgres { store_backwards }
import ./helpers/replies { carries, counts_in, flights_in, is_conflict, items_in }

with main

// ## Fetching and acknowledging

test "a link gets a window of messages, and more as the station acknowledges them" {
  with_server(() => {
    plant = new_plant()
    expect carries(plant.fetch(0), [])
    plant.post_up_to(7)
    expect carries(plant.fetch(0), sets([1, 2, 3])) and carries(plant.fetch(3), [])

    expect plant.ack(1).int_at("acknowledged") == 1
    expect carries(plant.fetch(3), sets([4]))
    expect plant.ack(4).int_at("acknowledged") == 4
    expect carries(plant.fetch(4), sets([5, 6, 7]))
    expect plant.link.get("/link/channels").int_at("items.0.acknowledged") == 4
  })
}

test "a station gets a body just as it was posted, with the time of its posting" {
  with_server(() => {
    plant = new_plant()
    bodies = [" \"Mode\" = 'A';\\\r\n", "é".repeat(2_048), " "]
    for body in bodies { expect plant.post(body).status() == 201 }

    expect plant.post("é".repeat(2_049)).status() == 400

    kill()
    wait(7 * day)
    start([])
    reply = plant.fetch(0)
    for at, body in bodies {
      expect reply.text_at("messages.{at}.body") == body
      expect reply.text_at("messages.{at}.posted_at").starts_with("2027-03-01T09:00")
    }
  })
}

test "a fetch that reuses an idempotency key isn't given the same messages again" {
  with_server(() => {
    north = new_plant()
    plant = Plant { ..copy north, link: north.link.with_header("idempotency-key", "always this") }
    plant.post_up_to(4)
    expect carries(plant.fetch(0), sets([1, 2, 3])) and carries(plant.fetch(0), [])
    expect plant.ack(1).int_at("acknowledged") == 1 and plant.ack(2).int_at("acknowledged") == 2
    expect carries(plant.fetch(3), sets([4]))
  })
}

test "a number beyond those sent is refused, and an older acknowledgement changes nothing" {
  with_server(() => {
    plant = new_plant()
    plant.post_up_to(5)
    expect plant.ack(1).status() == 409
    _ = plant.fetch(0)
    _ = plant.ack(2)

    before = test_db.rows("select * from channel, in_flight")
    for refused in [plant.ack(4), plant.fetch(4)] {
      expect refused.status() == 409 and refused.contains("beyond_sent")
    }

    expect plant.fetch(1).contains("behind_acknowledged")
    expect plant.ack(-1).status() == 400 and plant.ack(Int.max_value()).status() == 400
    for older in 0..=2 { expect plant.ack(older).int_at("acknowledged") == 2 }
    expect test_db.rows("select * from channel, in_flight") == before
  })
}

test "a station whose reply was lost isn't sent what comes after the gap" {
  with_server(() => {
    plant = new_plant()
    plant.post_up_to(1)
    _ = plant.fetch(0)
    plant.post_up_to(2, from: 2)
    expect carries(plant.fetch(0), [])
  })
}

test "only a station's own key reaches its channels" {
  with_server(() => {
    (north, south) = (new_plant("North"), new_plant("South"))
    north.post_up_to(1)
    intruder = Plant { ..copy north, link: south.link }
    person = Plant { ..copy north, link: north.owner }
    expect intruder.fetch(0).status() == 404 and person.fetch(0).status() == 401
    expect carries(north.fetch(0), sets([1]))
    expect intruder.ack(1).status() == 404 and person.ack(1).status() == 401

    listed = south.link.get("/link/channels")
    expect listed.int_at("items.size") == 1 and listed.int_at("items.0.id") == south.channel

    _ = north.owner.delete("/stations/{north.station_id}/key")
    expect north.ack(1).status() == 401 and north.fetch(1).status() == 401
  })
}

test "a link pages through its own channels" {
  with_server(() => {
    north = new_plant("North")
    _ = new_plant("South")
    for name in ["valves", "fans"] { _ = north.another_channel(name) }

    first = north.link.get("/link/channels?limit=2")
    expect first.int_at("items.size") == 2
    expect [0, 1].map(at => first.text_at("items.{at}.name")) == ["pumps", "valves"]

    last = north.link.get("/link/channels?limit=2&after={first.text_at("next")}")
    expect last.int_at("items.size") == 1 and last.text_at("items.0.name") == "fans"
    expect not last.contains(`"next"`)
    for limit in [0, 101] {
      expect north.link.get("/link/channels?limit={limit}").status() == 400
    }
  })
}

test "of several fetches at the same time, one gets the messages" {
  with_server(() => {
    plant = new_plant()
    plant.post_up_to(5)
    replies = tasks.map_index(4, _ => plant.fetch(0))
    expect replies.flat_map(reply => items_in(reply, "messages")) == sets([1, 2, 3])
  })
}

test "a fetch's messages and copies are in order, however they're stored" {
  with_server(() => {
    plant = new_plant(window_size: 4)
    plant.post_up_to(5)
    store_backwards()
    expect carries(plant.fetch(0), sets([1, 2, 3, 4]))
    wait(11s)
    expect carries(plant.fetch(2), sets([3, 4]), copies: sets([1, 2]))
  })
}

// ## Fetches that arrive late

test "a fetch that was overtaken can't cancel a message that the station got" {
  with_server(() => {
    plant = new_plant(timeout_ms: 1_000).by_new("sam", :supervisor)
    _ = plant.another_channel("valves")  // Its serial stays at 0.
    plant.post_each(["OPEN"])
    expect carries(plant.fetch(0, serial: 2), ["1 OPEN"])
      and counts_in(plant.withdraw(1, 1)) == [0, 1, 0]
    wait_until(plant.deadline())
    kill()
    start([])

    before = test_db.rows("select * from channel, in_flight, stale_message")
    for serial in [1, 2] { expect is_conflict(plant.fetch(0, serial), "overtaken") }
    expect test_db.rows("select * from channel, in_flight, stale_message") == before
    expect plant.ack(1).status() == 200 and plant.fate_of(1) == "delivered, withdrawn"
    expect plant.serials() == [2, 0]
  })
}

test "a later serial still cancels what the station missed, and a refused one isn't counted" {
  with_server(() => {
    plant = new_plant(timeout_ms: 1_000).by_new("sam", :supervisor)
    _ = plant.another_channel("valves")  // Its serial stays at 0.
    plant.post_each(["OPEN"])
    expect plant.fetch(0, serial: 1).status() == 200
      and counts_in(plant.withdraw(1, 1)) == [0, 1, 0]
    wait_until(plant.deadline())
    expect carries(plant.fetch(0, serial: 3), ["1 (withdrawn)"])
    expect plant.fate_of(1) == "cancelled, withdrawn"

    for serial in ["0", "null", `"4"`, "9007199254740992", "-1", "4.5"] {
      body = `{"received":1,"serial":` + serial + "}"
      expect plant.link.post("/link/channels/{plant.channel}/fetch", body).status() == 400
    }

    expect is_conflict(plant.fetch(5, serial: 9), "beyond_sent")
    expect plant.fetch(1).status() == 200 and plant.serials() == [3, 0]
  })
}

test "a serial is judged after the body and the channel, and before `received`" {
  with_server(() => {
    (plant, other) = (new_plant("North"), new_plant("South"))
    plant.post_up_to(1)
    highest = 9_007_199_254_740_991
    expect carries(plant.fetch(0, highest), sets([1])) and plant.ack(1).status() == 200
    expect plant.fetch(-1, serial: 1).status() == 400
    expect Plant { ..copy plant, link: other.link }.fetch(1, serial: 1).status() == 404
    for received in 0..=2 {
      expect is_conflict(plant.fetch(received, highest), "overtaken")
    }

    // The serial is the channel's, whichever key gave it.
    rekeyed = Plant { ..copy plant, link: new_link(plant.owner, plant.station_id) }
    expect rekeyed.serials() == [highest] and other.fetch(0, serial: 1).status() == 200
  })
}

test "in any order of several fetches, no serial is accepted twice or after a higher one" {
  set_time_limit(2m)
  with_server(() => {
    plant = new_plant()
    plant.post_up_to(1)
    var replies = List<Reply>()
    simulate(only: [], () => {
      replies = tasks.map_index(3, task => plant.fetch(0, serial: min(task + 1, 2)))
    })

    accepted = replies.map(reply => not is_conflict(reply, "overtaken"))
    expect accepted[1] != accepted[2] and plant.serials() == [2]
    expect carries(replies[if accepted[0] { 0 } else if accepted[1] { 1 } else { 2 }], sets([1]))
    expect flights_in(plant.show()) == [(1, false)]
  })
}
