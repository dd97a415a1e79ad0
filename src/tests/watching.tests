// What operators see of channels and their messages.
import server/scenarios { wait }
import /src/main { with_server }
import ./helpers/callers { add_person, log_in }
import ./helpers/plant { new_plant, sets, wait_until }
import ./helpers/postgres { Lock, held_up, store_backwards }
import ./helpers/replies { field, items_in, time_at, window_in }

with main

// ## Channels and their windows

test "an operator sees each channel's window, and how far behind it is" {
  with_server(() => {
    (plant, idle) = (new_plant("North"), new_plant("South"))
    operator = add_person(plant.owner, "olga", :operator).client
    plant.post_up_to(1)
    wait(5s)
    posted_at = Clock.now()
    plant.post_up_to(7, from: 2)
    _ = plant.fetch(0)
    _ = plant.ack(1)
    wait(11s)
    _ = plant.fetch(3)
    _ = plant.ack(2)
    wait_until(posted_at + 23s)

    shown = operator.get("/channels/{plant.channel}")
    counts = ["posted", "sent", "acknowledged", "in_flight", "waiting", "behind", "behind_seconds"]
    expect counts.map(name => shown.int_at(name)) == [7, 4, 2, 2, 3, 5, 23]
    expect shown.int_at("window.size") == 2 and shown.json_at("window.0.is_overdue") == "true"
    expect shown.int_at("window.0.number") == 3 and shown.int_at("window.0.sends") == 2
    expect shown.int_at("window.1.number") == 4 and shown.int_at("window.1.sends") == 1

    listed = operator.get("/channels")
    expect listed.int_at("items.0.behind") == 5 and listed.int_at("items.1.id") == idle.channel
    expect counts.all(name => listed.int_at("items.1.{name}") == 0)
    expect operator.get("/channels/99").status() == 404
    expect plant.link.get("/channels").status() == 401
  })
}

test "a channel whose link has never fetched is behind by its oldest message" {
  with_server(() => {
    (idle, plant) = (new_plant("South"), new_plant("North"))
    idle.post_up_to(1)
    wait(5s)
    plant.post_up_to(1)
    wait(5s)
    plant.post_up_to(2, from: 2)

    listed = plant.owner.get("/channels")
    expect listed.int_at("items.size") == 2 and listed.int_at("items.1.behind") == 2
    expect [0, 1].map(at => listed.int_at("items.{at}.behind_seconds")) == [10, 5]
  })
}

test "an operator sees the oldest unacknowledged message first, however they're stored" {
  with_server(() => {
    plant = new_plant()
    plant.post_up_to(5)
    _ = plant.fetch(0)
    _ = plant.ack(1)
    _ = plant.fetch(3)
    store_backwards()
    expect window_in(plant.show()) == [2, 3, 4]
  })
}

// ## What became of a message

test "an operator pages through a channel's messages in order, even those acknowledged" {
  with_server(() => {
    (plant, other) = (new_plant("North"), new_plant("South"))
    other.post_up_to(1)
    plant.post_up_to(3)
    _ = plant.fetch(0)
    _ = plant.ack(3)
    store_backwards()

    path = "/channels/{plant.channel}/messages?limit=2"
    first = plant.owner.get(path)
    expect items_in(first, "items") == sets([1, 2])
    expect items_in(plant.owner.get("{path}&after={first.text_at("next")}"), "items") == sets([3])
    expect plant.owner.get("/channels/99/messages").status() == 404
  })
}

test "an operator looks up one message, which is as the history shows it" {
  with_server(() => {
    plant = new_plant().by_new("sam", :supervisor)
    other = plant.another_channel("valves")
    other.post_each(["another channel's"])
    plant.post_each(["open"])
    plant.by(plant.owner).post_each(["close"])

    path = "/channels/{plant.channel}/messages"
    shown = add_person(plant.owner, "olga", :operator).client.get("{path}/1")
    expect shown.body == plant.owner.get(path).json_at("items.0")
    expect ["body", "posted_by_name", "state", "acknowledged_at"].map(name => field(shown, name))
      == ["open", "sam", "waiting", "null"]
    expect shown.text_at("posted_by") == log_in("sam").id
    expect plant.history("posted_by_name") == ["sam", "owner"]

    for number in [-1, 0, 3, Int.max_value()] { expect plant.look(number).status() == 404 }
    expect plant.owner.get("/channels/99/messages/1").status() == 404
    expect plant.link.get("{path}/1").status() == 401
  })
}

test "a message and a channel are shown with just these fields, even those that are null" {
  with_server(() => {
    plant = new_plant()
    plant.post_each(["open"])
    shown = plant.look(1)
    expect shown.body
      == `{"number":1,"body":"open","posted_by":`
        + shown.json_at("posted_by")
        + `,"posted_by_name":"owner","posted_at":`
        + shown.json_at("posted_at")
        + `,"subject":null,"expires_at":null,"stale":null,"withdrawn_by_name":null,`
        + `"acknowledged_at":null,"state":"waiting"}`

    idle = plant.another_channel("valves")
    status = `{"id":1002,"station_id":1,"name":"valves","window_size":3,"shrinking_to":null,`
      + `"ack_timeout_ms":10000,"posted":0,"sent":0,"acknowledged":0,"in_flight":0,"waiting":0,`
      + `"behind":0,"behind_seconds":0`
    expect plant.owner.get("/channels").json_at("items.1") == status + "}"
    expect idle.show().body == status + `,"window":[]}`
  })
}

test "a message is acknowledged when the first acknowledgement that covers it has its turn" {
  with_server(() => {
    plant = new_plant()
    plant.post_up_to(4)
    _ = plant.fetch(0)
    turn = Clock.now() + 2s
    expect held_up(each(Lock.all), 2s, () => plant.ack(2)).status() == 200
    first = time_at(plant.look(1), "acknowledged_at")
    expect turn <= first <= Clock.now()
    expect plant.history("state") == ["delivered", "delivered", "in_flight", "waiting"]

    wait(1s)
    expect [2, 1, 4, 3].map(through => plant.ack(through).status()) == [200, 200, 409, 200]
    times = [1, 2, 3].map(number => time_at(plant.look(number), "acknowledged_at"))
    expect times[..2] == [first, first] and times[2] > first + 1s
    expect field(plant.look(4), "acknowledged_at") == "null"
  })
}
