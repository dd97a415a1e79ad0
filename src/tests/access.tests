// Tries every route as every kind of caller.
import server/access_test { Customer }
import server/scenarios { anonymous }
import server/test_db
import server/two_worlds
import /src/main { with_server }
import ./helpers/callers { add_person }
import ./helpers/plant { Plant, add_channel, new_plant }

with main

// A customer here is one station's link. People see the whole plant, so they're listed as staff.
fn set_up_station(name: Str) -> Customer {
  plant = new_plant(name)
  _ = add_channel(plant.owner, plant.station_id, name)
  for _ in 0..2 { _ = plant.post("for {name}") }
  _ = plant.fetch(0)
  _ = plant.ack(1)
  _ = plant.post("for {name}")
  _ = plant.withdraw(3, 3)

  operator = add_person(plant.owner, "{name}-operator", :operator).client
  supervisor = add_person(plant.owner, "{name}-supervisor", :supervisor).client
  Customer {
    people: [plant.link],
    staff: [plant.owner, copy supervisor, copy operator],
    staff_only: ["/accounts/*", "/stations/*", "/channels/*", "/keys", "/logout", "/password"],
    refused: [
      (operator, "POST DELETE /accounts/* /stations/* /channels/*"),
      (supervisor, "POST DELETE /accounts/* /stations/* /channels /channels/:id/resize"),
      (operator, "/keys"),
      (supervisor, "/keys"),
    ],
    never_changes: [
      ([copy plant.link, copy operator], "select * from message"),
      ([copy plant.link, copy operator], "select channel_id, number, reason from stale_message"),
      (
        [copy plant.link, copy supervisor, copy operator],
        "select id, coalesce(shrinking_to, window_size) from channel",
      ),
      ([copy plant.owner, copy supervisor, copy operator], "select * from receipt"),
      (
        [copy plant.owner, copy supervisor, copy operator],
        "select id, sent, acknowledged from channel where sent > 0",
      ),
    ],
  }
}

// This finds each route by itself, including any that are added later.
test "each route keeps stations apart, and people to their roles" {
  set_time_limit(5m)
  access_test.run(with_server, set_up_station, read_rows: test_db.rows, except: [
    // These are messages' numbers, which every channel counts from one, and not anyone's ids.
    :shared_input("POST /link/channels/:id/fetch", "received"),
    :shared_input("POST /link/channels/:id/ack", "through"),
  ])
}

test "a link can't tell that another station has a channel" {
  two_worlds.run(with_server, worlds => {
    (north, south) = (new_plant("North"), new_plant("South"))
    south.post_up_to(1)
    added = worlds.secretly(owner: north.link, outsiders: [copy south.link, anonymous()], () => {
      reply = add_channel(north.owner, north.station_id, "valves")
      valves = Plant { ..copy north, channel: reply.int_at("id") }
      valves.post_up_to(2)
      _ = valves.fetch(0)
      _ = valves.ack(1)
      reply
    })

    // Below what's acknowledged, in the window, and beyond what's sent.
    intruder = Plant { ..copy south, channel: added.int_at("id") }
    for number in 0..=3 {
      expect intruder.fetch(number).status() == 404 and intruder.ack(number).status() == 404
    }
  })
}
