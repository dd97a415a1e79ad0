// An admin changes a window's size.
import tasks
import server/scenarios { Reply, kill, start, wait }
import server/test_db
import /src/access { Role }
import /src/main { with_server }
import ./helpers/callers { add_person }
import ./helpers/plant { Plant, from_to, new_plant, sets, wait_until }
import ./helpers/postgres { hold_locks }
import ./helpers/replies { carries, flights_in, sizes_in, window_in }

with main

// ## Growing and shrinking

test "a resize shows in the reply and to operators, and is of just the channel that it names" {
  with_server(() => {
    plant = new_plant().another_channel("fans", window_size: 16).by_new("ada", :admin)
    expect plant.caller.post("/channels", `{"station_id":1,"name":"valves"}`).status() == 201
    plant.post_up_to(40)
    for _ in 0..2 {
      reply = plant.resize(32)
      expect reply.status() == 200
      expect reply.body
        == `{"id":1002,"station_id":1,"name":"fans","window_size":32,"shrinking_to":null,"ack_timeout_ms":10000}`
    }

    operator = add_person(plant.owner, "olga", :operator).client
    (listed, shown) = (operator.get("/channels"), operator.get("/channels/{plant.channel}"))
    for (name, value) in [("window_size", 32), ("sent", 0), ("waiting", 40)] {
      expect listed.int_at("items.1.{name}") == value and shown.int_at(name) == value
    }

    expect [0, 2].map(at => listed.int_at("items.{at}.window_size")) == [3, 16]
    expect carries(plant.fetch(0), sets(from_to(1, 32)))
  })
}

test "a larger window leaves what's in flight alone, and the next fetch fills it" {
  with_server(() => {
    plant = new_plant(window_size: 2).by_new("ada", :admin)
    plant.post_up_to(5)
    expect carries(plant.fetch(0), sets([1, 2]))
    before = plant.show().json_at("window")
    wait(1s)
    expect plant.resize(4).status() == 200

    shown = plant.show()
    expect window_in(shown) == [1, 2] and flights_in(shown) == [(1, false), (1, false)]
    expect shown.json_at("window") == before and plant.fate_of(3) == "waiting, null"
    expect carries(plant.fetch(2), sets([3, 4])) and carries(plant.fetch(4), [])
  })
}

test "a station whose reply was lost gets the larger window at the deadline, and nothing before" {
  with_server(() => {
    plant = new_plant(window_size: 2, timeout_ms: 2_000).by_new("ada", :admin)
    plant.post_up_to(5)
    _ = plant.fetch(0)
    deadline = plant.deadline()
    expect plant.resize(4).status() == 200 and carries(plant.fetch(0), [])
    wait_until(deadline)
    expect carries(plant.fetch(0), sets([1, 2, 3, 4]))
    expect flights_in(plant.show()).map(flight => flight.0) == [2, 2, 1, 1]
  })
}

test "a smaller window lasts through a restart" {
  with_server(() => {
    plant = new_plant(window_size: 8).by_new("ada", :admin)
    plant.post_up_to(10)
    expect carries(plant.fetch(0), sets(from_to(1, 8))) and plant.ack(8).status() == 200
    expect plant.resize(1).status() == 200
    kill()
    start([])
    expect carries(plant.fetch(8), sets([9])) and plant.ack(9).status() == 200
    expect carries(plant.fetch(9), sets([10]))
  })
}

test "the largest window takes a STOP past 300 blanks in two fetches" {
  set_time_limit(2m)
  with_server(() => {
    plant = new_plant(window_size: 16).by_new("ada", :admin)
    plant.post_up_to(300)
    expect plant.withdraw(1, 300).int_at("cancelled") == 300
    expect plant.post("STOP").int_at("number") == 301
    expect plant.resize(256).status() == 200

    blanks = from_to(1, 300).map(number => "{number} (withdrawn)")
    expect carries(plant.fetch(0), blanks[..256]) and plant.ack(256).status() == 200
    expect carries(plant.fetch(256), blanks[256..] + ["301 STOP"])
  })
}

test "a resize needs an admin, a channel and a size of 1 to 256, and a refusal changes nothing" {
  with_server(() => {
    plant = new_plant(window_size: 16).by_new("ada", :admin)
    for size in [0, 257] { expect plant.resize(size).status() == 400 }
    for body in [
      `{"window_size":null}`,
      `{"window_size":"4"}`,
      `{"window_size":4.5}`,
      `{"window_size":4,"ack_timeout_ms":5000}`,
      `{}`,
      "",
    ] {
      expect plant.caller.post("/channels/{plant.channel}/resize", body).status() == 400
    }

    for role in [Role.supervisor, :operator] {
      expect plant.by_new(role.name, role).resize(4).status() == 403
    }

    expect plant.by(plant.link).resize(4).status() == 401
    missing = Plant { ..copy plant, channel: 99 }
    expect missing.resize(4).status() == 404 and missing.resize(0).status() == 400
    expect plant.show().int_at("window_size") == 16
    expect plant.by(plant.owner).resize(4).int_at("window_size") == 4
  })
}

test "a shrink that's undone changes nothing, and one that's finished leaves a plain window" {
  with_server(() => {
    plant = new_plant(window_size: 4).by_new("ada", :admin)
    plant.post_up_to(6)
    _ = plant.fetch(0)
    before = test_db.rows("select * from channel, in_flight")
    expect sizes_in(plant.resize(3)) == (4, 3)
    expect plant.resize(4).status() == 200
    expect test_db.rows("select * from channel, in_flight") == before

    expect plant.ack(1).status() == 200 and sizes_in(plant.resize(3)) == (3, none)
    expect carries(plant.fetch(4), [])
    wait_until(plant.deadline())
    expect carries(plant.fetch(2), sets([3, 4]), copies: sets([2]))
  })
}

test "a window that's too large for its link shrinks, and a STOP gets through" {
  set_time_limit(2m)
  with_server(() => {
    plant = new_plant(window_size: 16, timeout_ms: 2_000).by_new("ada", :admin)
    expect plant.post("STOP").status() == 201
    plant.post_up_to(300, from: 2)
    expect plant.resize(256).status() == 200 and plant.fetch(0).int_at("messages.size") == 256
    reply = plant.resize(4)
    expect reply.status() == 200 and sizes_in(reply) == (256, 4)

    wait_until(plant.deadline())
    expect carries(plant.fetch(0), ["1 STOP", "2 set 2", "3 set 3", "4 set 4"])
    expect flights_in(plant.show()) == List.filled(4, (2, false)) + List.filled(252, (1, true))
    expect carries(plant.fetch(0), []) and carries(plant.fetch(4), [])
    expect plant.ack(4).status() == 200 and sizes_in(plant.show()) == (252, 4)
    for received in 4..300 by 4 {
      expect carries(plant.fetch(received), sets(from_to(received + 1, received + 4)))
      expect plant.ack(received + 4).status() == 200
    }

    expect sizes_in(plant.show()) == (4, none) and plant.show().int_at("behind") == 0
  })
}

test "a window shrinks with each acknowledgement, even after a restart" {
  with_server(() => {
    plant = new_plant(window_size: 16).by_new("ada", :admin)
    plant.post_up_to(40)
    expect carries(plant.fetch(0), sets(from_to(1, 16))) and plant.resize(4).status() == 200
    kill()
    start([])

    expect plant.ack(10).status() == 200
    expect sizes_in(plant.owner.get("/channels"), "items.0.") == (6, 4)
      and carries(plant.fetch(16), [])
    expect plant.ack(14).status() == 200
    expect sizes_in(plant.owner.get("/channels"), "items.0.") == (4, none)
    expect carries(plant.fetch(16), sets([17, 18]))
  })
}

test "a later resize replaces the size that a window is shrinking to" {
  with_server(() => {
    plant = new_plant(window_size: 16).by_new("ada", :admin)
    plant.post_up_to(40)
    expect carries(plant.fetch(0), sets(from_to(1, 16))) and plant.ack(10).status() == 200
    expect sizes_in(plant.resize(2)) == (6, 2) and sizes_in(plant.resize(8)) == (8, none)
    expect carries(plant.fetch(16), sets([17, 18]))
  })
}

test "a resize that's repeated under its idempotency key doesn't undo a later one" {
  with_server(() => {
    plant = new_plant(window_size: 16).by_new("ada", :admin)
    keyed = plant.under_key("first")
    first = keyed.resize(32)
    expect first.status() == 200 and plant.resize(8).status() == 200
    expect keyed.resize(32).body == first.body and plant.show().int_at("window_size") == 8
  })
}

// ## Races and failures

test "in any order of a fetch and a resize, no more is in flight than the window's size" {
  set_time_limit(2m)
  with_server(() => {
    plant = new_plant()
    plant.post_up_to(4)
    var replies = List<Reply>()
    simulate(only: [], () => {
      replies = tasks.map_index(3, task => match task {
        0 => plant.fetch(0)
        1 => plant.resize(1)
        else => plant.post("set 5")
      })
    })

    size = replies[1].int_at("window_size")
    expect [(3, some(1)), (1, none)].has(sizes_in(replies[1]))
    expect carries(replies[0], sets(from_to(1, size))) and replies[2].int_at("number") == 5
    shown = plant.show()
    expect sizes_in(shown) == sizes_in(replies[1])
    expect ["sent", "posted"].map(name => shown.int_at(name)) == [size, 5]
  })
}

test "a fetch that's waiting for its channel goes by a resize that's ahead of it" {
  with_server(() => {
    plant = new_plant()
    plant.post_up_to(3)
    _ = tasks.map_index(3, task => {
      wait(1s * task)
      match task {
        0 => hold_locks("update st_group set count = count", 3s)
        1 => expect plant.resize(1).status() == 200
        else => expect carries(plant.fetch(0), sets([1]))
      }
    })
  })
}

test "a resize that's waiting for its channel counts what a fetch ahead of it has sent" {
  with_server(() => {
    plant = new_plant()
    plant.post_up_to(3)
    _ = tasks.map_index(3, task => {
      wait(1s * task)
      match task {
        0 => hold_locks("update st_group set count = count", 3s)
        1 => expect carries(plant.fetch(0), sets([1, 2, 3]))
        else => expect sizes_in(plant.resize(1)) == (3, 1)
      }
    })
  })
}

test "whatever fails, a resize that was accepted lasts, and none touches what's in flight" {
  set_time_limit(5m)
  with_server(() => {
    plant = new_plant(window_size: 1, timeout_ms: 86_400_000)
    plant.post_up_to(3)
    _ = plant.fetch(0)
    before = plant.show().json_at("window")
    var was_accepted = false
    simulate(() => was_accepted = plant.resize(2).end is :status(200))

    shown = plant.show()
    size = shown.int_at("window_size")
    expect size == 2 or (size == 1 and not was_accepted)
    expect shown.json_at("window") == before and carries(plant.fetch(1), sets(from_to(2, size)))
  })
}
