// A supervisor calls a range of messages back.
import tasks
import server/scenarios { Reply, kill, start }
import /src/main { with_server }
import ./helpers/plant { Plant, new_plant, wait_until }
import ./helpers/replies { carries, counts_in, flights_in, is_conflict }

with main

test "a withdrawal cancels what hasn't been sent, and its blanks take room in the window" {
  with_server(() => {
    plant = new_plant(window_size: 2).by_new("sam", :supervisor)
    plant.post_each(["a", "b", "c", "d", "e"])
    expect carries(plant.fetch(0), ["1 a", "2 b"]) and plant.ack(1).status() == 200
    for _ in 0..2 {
      expect plant.withdraw(1, 4).body == `{"cancelled":2,"in_flight":1,"delivered":1}`
    }

    expect plant.history("stale") == ["null", "withdrawn", "withdrawn", "withdrawn", "null"]
    expect plant.history("withdrawn_by_name") == ["null", "sam", "sam", "sam", "null"]
    expect carries(plant.fetch(2), ["3 (withdrawn)"]) and plant.ack(3).status() == 200
    expect carries(plant.fetch(3), ["4 (withdrawn)", "5 e"])
    expect plant.history("state")
      == ["delivered", "delivered", "cancelled", "cancelled", "in_flight"]

    // The first to withdraw a message is the one who's named.
    expect plant.by(plant.owner).withdraw(1, 5).status() == 200
    expect plant.history("withdrawn_by_name") == ["null", "sam", "sam", "sam", "owner"]
    expect plant.look(2).text_at("stale") == "withdrawn"
      and counts_in(plant.withdraw(2, 3)) == [1, 0, 1]
  })
}

// A message has been fetched and then withdrawn, and nothing was sent again until its deadline.
fn withdrawn_in_flight() -> Plant {
  plant = new_plant(timeout_ms: 2_000).by_new("sam", :supervisor)
  plant.post_each(["setpoint 900"])
  expect carries(plant.fetch(0), ["1 setpoint 900"])
  deadline = plant.deadline()
  expect counts_in(plant.withdraw(1, 1)) == [0, 1, 0]
  expect carries(plant.fetch(0), []) and plant.deadline() == deadline
  wait_until(deadline)
  plant
}

test "a withdrawn message that the station missed is cancelled when it's sent again" {
  with_server(() => {
    plant = withdrawn_in_flight()
    expect carries(plant.fetch(0), ["1 (withdrawn)"]) and flights_in(plant.show()) == [(2, false)]
    expect plant.history("state") == ["cancelled"]
    expect plant.ack(1).status() == 200 and plant.history("state") == ["cancelled"]
    kill()
    start([])
    expect plant.history("state") == ["cancelled"]
  })
}

test "a withdrawn message that the station got isn't cancelled by a blank copy" {
  with_server(() => {
    plant = withdrawn_in_flight()
    expect carries(plant.fetch(1), [], copies: ["1 (withdrawn)"])
    expect plant.history("state") == ["in_flight"]
    expect plant.ack(1).status() == 200 and plant.history("state") == ["delivered"]
  })
}

test "a withdrawal that's repeated gets its first counts under its key, and otherwise new ones" {
  with_server(() => {
    plant = new_plant()
    plant.post_each(["a"])
    expect carries(plant.fetch(0), ["1 a"])
    plant.post_each(["b"])

    keyed = plant.under_key("first")
    expect counts_in(keyed.withdraw(1, 2)) == [1, 1, 0] and plant.ack(1).status() == 200
    expect counts_in(keyed.withdraw(1, 2)) == [1, 1, 0]
    expect counts_in(plant.withdraw(1, 2)) == [1, 0, 1]
  })
}

test "a withdrawn message that's out of a shrinking window's reach stays in flight until it's sent" {
  with_server(() => {
    plant = new_plant(window_size: 3, timeout_ms: 1_000)
    plant.post_each(["a", "b", "c"])
    expect carries(plant.fetch(0), ["1 a", "2 b", "3 c"])  // This reply is lost.
    expect plant.resize(1).status() == 200 and counts_in(plant.withdraw(2, 3)) == [0, 2, 0]

    wait_until(plant.deadline())
    expect carries(plant.fetch(0), ["1 a"])
    expect plant.history("state") == ["in_flight", "in_flight", "in_flight"]
    expect plant.ack(1).status() == 200 and carries(plant.fetch(1), ["2 (withdrawn)"])
    expect plant.history("state") == ["delivered", "cancelled", "in_flight"]
  })
}

test "a withdrawal needs a supervisor and a range that was posted, and a refusal changes nothing" {
  with_server(() => {
    plant = new_plant().by_new("sam", :supervisor)
    plant.post_each(["a", "b"])
    for (from, through) in [(0, 1), (2, 1), (4, 3), (-1, -1)] {
      expect plant.withdraw(from, through).status() == 400
    }

    for body in [`{"from":1}`, `{"from":null,"through":1}`, `{"from":1,"through":1.5}`] {
      expect plant.caller.post("/channels/{plant.channel}/withdraw", body).status() == 400
    }

    for through in [3, Int.max_value()] {
      expect is_conflict(plant.withdraw(1, through), "beyond_posted")
    }

    expect plant.by_new("olga", :operator).withdraw(1, 2).status() == 403
    expect plant.by(plant.link).withdraw(1, 2).status() == 401
    missing = Plant { ..copy plant, channel: 99 }
    expect missing.withdraw(1, 2).status() == 404 and missing.withdraw(0, 2).status() == 400
    expect plant.history("state") == ["waiting", "waiting"]
  })
}

test "in any order of a first fetch, a withdrawal and some looks, `cancelled` means a blank" {
  set_time_limit(2m)
  with_server(() => {
    plant = new_plant().by_new("sam", :supervisor)
    plant.post_each(["open"])
    var replies = List<Reply>()
    simulate(only: [], () => {
      replies = tasks.map_index(4, task => match task {
        0 => plant.fetch(0)
        1 => plant.withdraw(1, 1)
        else => plant.look(1)
      })
    })

    is_cancelled = replies[1].int_at("cancelled") == 1
    expect carries(replies[0], [if is_cancelled { "1 (withdrawn)" } else { "1 open" }])
    expect is_cancelled or replies[2..].all(look => look.text_at("state") != "cancelled")
    expect plant.history("state") == [if is_cancelled { "cancelled" } else { "in_flight" }]
  })
}

test "whatever fails, a withdrawal is all or nothing" {
  set_time_limit(5m)
  with_server(() => {
    plant = new_plant()
    plant.post_up_to(2)
    var was_accepted = false
    simulate(() => was_accepted = plant.withdraw(1, 2).end is :status(200))

    reply = plant.fetch(0)
    expect carries(reply, ["1 (withdrawn)", "2 (withdrawn)"])
      or (not was_accepted and carries(reply, ["1 set 1", "2 set 2"]))
  })
}
