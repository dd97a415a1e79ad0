// Adding channels, and posting messages to them.
import json
import tasks
import server/scenarios { kill, start, wait }
import /src/main { with_server }
import ./helpers/plant { Plant, add_channel, new_plant }
import ./helpers/replies { sizes_in }

with main

test "a channel needs a station, a name of its own there, and a window of 1 to 256" {
  with_server(() => {
    Plant { owner, station_id, .. } = new_plant()
    expect add_channel(owner, station_id, "pumps").status() == 409
    expect add_channel(owner, station_id + 1, "valves").status() == 404
    for size in [-1, 0, 257] {
      expect add_channel(owner, station_id, "valves", size).status() == 400
    }

    plain = owner.post("/channels", `{"station_id":1,"name":"valves"}`)
    expect sizes_in(plain) == (16, none) and plain.int_at("ack_timeout_ms") == 30_000
  })
}

test "a timeout is a second to a day, and a name has 1 to 100 characters" {
  with_server(() => {
    Plant { owner, station_id, .. } = new_plant()
    for (ms, status) in [(999, 400), (1_000, 201), (86_400_000, 201), (86_400_001, 400)] {
      body =
        json.object().put("station_id", station_id).put("name", "{ms}").put("ack_timeout_ms", ms)
      expect owner.post("/channels", body.finish()).status() == status
    }

    for (length, status) in [(0, 400), (1, 201), (100, 201), (101, 400)] {
      name = "é".repeat(length)
      expect owner.post("/stations", json.object().put("name", name).finish()).status() == status
      expect add_channel(owner, station_id, name).status() == status
    }
  })
}

test "each channel numbers its messages from one, and a refused post uses no number" {
  with_server(() => {
    plant = new_plant()
    valves = plant.another_channel("valves")
    plant.post_up_to(2)
    expect valves.post("open").int_at("number") == 1
    expect Plant { ..copy plant, channel: valves.channel + 1 }.post("open").status() == 404

    for body in ["", "x".repeat(4_097), "a\0b"] { expect plant.post(body).status() == 400 }

    plant.post_up_to(3, from: 3)
    listed = plant.list_messages()
    expect listed.int_at("items.size") == 3 and listed.text_at("items.2.body") == "set 3"
  })
}

test "a supervisor posts, and an operator or a link can't" {
  with_server(() => {
    plant = new_plant().by_new("sam", :supervisor)
    expect plant.by_new("olga", :operator).post("stop").status() == 403
    expect plant.by(plant.link).post("stop").status() == 401
    expect plant.post("stop").int_at("number") == 1
    expect add_channel(plant.caller, plant.station_id, "valves").status() == 403
  })
}

test "posts at the same time get consecutive numbers, and a repeat gets its first one" {
  with_server(() => {
    plant = new_plant()
    numbers = tasks.map_index(8, i => plant.under_key("key {i % 4}").post("stop").int_at("number"))
    expect numbers[..4] == numbers[4..] and numbers[..4].sorted() == [1, 2, 3, 4]
  })
}

test "a post is a repeat for a day, and only if it's the same message to the same channel" {
  with_server(() => {
    sender = new_plant().under_key("first")
    valves = sender.another_channel("valves")
    expect sender.post("stop").int_at("number") == 1
    expect sender.post("start").status() == 409
    expect valves.post("stop").status() == 409

    other = sender.by_new("sam", :supervisor).under_key("first")
    expect other.post("stop").int_at("number") == 2

    kill()
    wait(23h)
    start([])
    expect sender.post("stop").int_at("number") == 1
  })
}
