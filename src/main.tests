// These tests run the real server beside an empty database, on a simulated network and clock.
import tasks
import server/scenarios { Reply, day, kill, move_clock, start, wait }
import server/test_db
import ./tests/helpers/callers { add_person, log_in, password, try_log_in }
import ./tests/helpers/plant { Plant, from_to, new_plant, sets, wait_until }
import ./tests/helpers/postgres { Lock, held_up, hold_locks }
import ./tests/helpers/replies {
  carries, counts_in, field, flights_in, is_conflict, sizes_in, time_at, window_in,
}

with main

// ## Disabling an owner

test "a start with another password, or with an account's name, changes no account" {
  with_server(() => {
    owner = log_in("owner").client
    _ = add_person(owner, "ada", :admin)
    before = owner.get("/accounts").body
    for name in ["owner", "ada"] {
      kill()
      start(["OWNER_NAME={name}", "OWNER_PASSWORD=another password"])
      expect [password, "another password"].map(typed => try_log_in(name, typed).status())
        == [200, 401]
    }

    expect owner.get("/accounts").body == before
  })
}

// ## Withdrawing

test "a withdrawal cancels what hasn't been sent, and its blanks take room in the window" {
  with_server(() => {
    plant = new_plant(window_size: 2).by_new("sam", :supervisor)
    plant.post_each(["a", "b", "c", "d", "e"])
    expect carries(plant.fetch(0), ["1 a", "2 b"]) and plant.ack(1).status() == 200
    for _ in 0..2 {
      expect plant.withdraw(1, 4).body == `{"cancelled":2,"in_flight":1,"delivered":1}`
    }

    expect plant.history("stale") == ["null", "withdrawn", "withdrawn", "withdrawn", "null"]
    expect plant.history("withdrawn_by_name") == ["null", "sam", "sam", "sam", "null"]
    expect carries(plant.fetch(2), ["3 (withdrawn)"]) and plant.ack(3).status() == 200
    expect carries(plant.fetch(3), ["4 (withdrawn)", "5 e"])
    expect plant.history("state")
      == ["delivered", "delivered", "cancelled", "cancelled", "in_flight"]

    // The first to withdraw a message is the one who's named.
    expect plant.by(plant.owner).withdraw(1, 5).status() == 200
    expect plant.history("withdrawn_by_name") == ["null", "sam", "sam", "sam", "owner"]
    expect plant.look(2).text_at("stale") == "withdrawn"
      and counts_in(plant.withdraw(2, 3)) == [1, 0, 1]
  })
}

// A message has been fetched and then withdrawn, and nothing was sent again until its deadline.
fn withdrawn_in_flight() -> Plant {
  plant = new_plant(timeout_ms: 2_000).by_new("sam", :supervisor)
  plant.post_each(["setpoint 900"])
  expect carries(plant.fetch(0), ["1 setpoint 900"])
  deadline = plant.deadline()
  expect counts_in(plant.withdraw(1, 1)) == [0, 1, 0]
  expect carries(plant.fetch(0), []) and plant.deadline() == deadline
  wait_until(deadline)
  plant
}

test "a withdrawn message that the station missed is cancelled when it's sent again" {
  with_server(() => {
    plant = withdrawn_in_flight()
    expect carries(plant.fetch(0), ["1 (withdrawn)"]) and flights_in(plant.show()) == [(2, false)]
    expect plant.history("state") == ["cancelled"]
    expect plant.ack(1).status() == 200 and plant.history("state") == ["cancelled"]
    kill()
    start([])
    expect plant.history("state") == ["cancelled"]
  })
}

test "a withdrawn message that the station got isn't cancelled by a blank copy" {
  with_server(() => {
    plant = withdrawn_in_flight()
    expect carries(plant.fetch(1), [], copies: ["1 (withdrawn)"])
    expect plant.history("state") == ["in_flight"]
    expect plant.ack(1).status() == 200 and plant.history("state") == ["delivered"]
  })
}

test "a withdrawal needs a supervisor and a range that was posted, and a refusal changes nothing" {
  with_server(() => {
    plant = new_plant().by_new("sam", :supervisor)
    plant.post_each(["a", "b"])
    for (from, through) in [(0, 1), (2, 1), (4, 3), (-1, -1)] {
      expect plant.withdraw(from, through).status() == 400
    }

    for body in [`{"from":1}`, `{"from":null,"through":1}`, `{"from":1,"through":1.5}`] {
      expect plant.caller.post("/channels/{plant.channel}/withdraw", body).status() == 400
    }

    for through in [3, Int.max_value()] {
      expect is_conflict(plant.withdraw(1, through), "beyond_posted")
    }

    expect plant.by_new("olga", :operator).withdraw(1, 2).status() == 403
    expect plant.by(plant.link).withdraw(1, 2).status() == 401
    missing = Plant { ..copy plant, channel: 99 }
    expect missing.withdraw(1, 2).status() == 404 and missing.withdraw(0, 2).status() == 400
    expect plant.history("state") == ["waiting", "waiting"]
  })
}

// ## Superseding

test "a post supersedes its own channel's earlier messages with that subject" {
  with_server(() => {
    plant = new_plant(window_size: 16).by_new("sam", :supervisor)
    for (subject, body) in [("flow", "40"), ("flow", "41"), ("mode", "auto"), ("flow", "42")] {
      expect plant.post(body, subject).status() == 201
    }

    plant.post_each(["STOP"])
    other = plant.another_channel("valves")
    expect other.post("7", subject: "flow").status() == 201
    expect plant.history("state") == ["cancelled", "cancelled", "waiting", "waiting", "waiting"]
    expect plant.history("subject") == ["flow", "flow", "mode", "flow", "null"]
    expect plant.show().int_at("behind") == 5

    expect carries(plant.fetch(0), ["1 (superseded)", "2 (superseded)", "3 auto", "4 42", "5 STOP"])
    expect plant.ack(5).status() == 200
    expect plant.history("state")
      == ["cancelled", "cancelled", "delivered", "delivered", "delivered"]
    acknowledged_at = plant.look(1).text_at("acknowledged_at")
    wait(1s)
    expect plant.ack(5).status() == 200
    expect plant.history("acknowledged_at") == List.filled(5, acknowledged_at)
    expect plant.look(1).text_at("body") == "40"
      and plant.look(1).text_at("posted_by_name") == "sam"

    // One that has been acknowledged can't go stale.
    expect plant.post("43", subject: "flow").status() == 201
      and field(plant.look(4), "stale") == "null"
  })
}

test "a subject has 1 to 100 characters, and is compared exactly" {
  with_server(() => {
    plant = new_plant().by_new("sam", :supervisor)
    for subject in ["", "é".repeat(101), "a\0b"] { expect plant.post("x", subject).status() == 400 }

    expect plant.post_json(`{"body":"x","subject":null}`).status() == 400

    subjects = ["é".repeat(100), "flow", "Flow", "flow ", "fl%", "é", "e\u{301}"]
    for subject in subjects { expect plant.post("x", subject).status() == 201 }
    expect plant.history("subject") == subjects
    expect plant.history("state").all(state => state == "waiting")
  })
}

test "of several posts with one subject at the same time, only the last isn't superseded" {
  with_server(() => {
    plant = new_plant().by_new("sam", :supervisor)
    _ = tasks.map_index(4, task => plant.post("{task}", subject: "flow"))
    expect plant.history("stale") == ["superseded", "superseded", "superseded", "null"]
  })
}

// ## Expiring

test "a message expires with no call from the link, unless it has been acknowledged" {
  with_server(() => {
    plant = new_plant().by_new("sam", :supervisor)
    expires_at = plant.post_expiring("open", 1_000)
    _ = plant.post_expiring("close", 60_000)
    expect plant.fate_of(1) == "waiting, null"
    wait_until(expires_at + 50ms)
    expect plant.fate_of(1) == "cancelled, expired"

    reply = plant.fetch(0)
    expect carries(reply, ["1 (expired)", "2 close"])
    expect time_at(reply, "messages.0.expires_at") == expires_at
    expect time_at(reply, "messages.1.expires_at") == time_at(reply, "messages.1.posted_at") + 60s

    _ = plant.post_expiring("open", 1_000)
    expect carries(plant.fetch(2), ["3 open"]) and plant.ack(3).status() == 200
    wait(2s)
    expect plant.fate_of(3) == "delivered, null"
  })
}

test "a lifetime is a second to a week, and a message with none has a null `expires_at`" {
  with_server(() => {
    plant = new_plant().by_new("sam", :supervisor)
    plant.post_each(["a", "b"])
    for ms in ["999", "604800001", "null", "-1", "1000.5", `"1000"`] {
      expect plant.post_json(`{"body":"x","expires_in_ms":` + ms + "}").status() == 400
    }

    expect plant.history("state") == ["waiting", "waiting"]
    expect plant.history("expires_at") == ["null", "null"]
    expect plant.post_expiring("c", 604_800_000) == time_at(plant.look(3), "posted_at") + 7 * day
    expect field(plant.fetch(0), "messages.0.expires_at") == "null"
  })
}

test "a repeated post supersedes nothing more and keeps its expiry, and the first reason stands" {
  with_server(() => {
    plant = new_plant().by_new("sam", :supervisor)
    keyed = plant.under_key("first")
    first = `{"body":"a","subject":"flow","expires_in_ms":60000}`
    expect keyed.post_json(first).int_at("number") == 1
    expires_at = plant.look(1).text_at("expires_at")
    expect plant.post("b", subject: "flow").status() == 201
      and plant.post("c", subject: "Flow").status() == 201

    wait(1s)
    expect keyed.post_json(first).int_at("number") == 1
    expect plant.look(1).text_at("expires_at") == expires_at
    expect plant.history("state") == ["cancelled", "waiting", "waiting"]
    expect counts_in(plant.withdraw(1, 1)) == [1, 0, 0]
    wait(60s)
    expect plant.fate_of(1) == "cancelled, superseded"
    expect field(plant.look(1), "withdrawn_by_name") == "null"
    expect carries(plant.fetch(0), ["1 (superseded)", "2 b", "3 c"])
  })
}

type FirstToNotice = history | withdrawal | post | resend | copy_sent | ack

test "whatever first meets an expired message in flight, its reason is `expired`" {
  first = each(FirstToNotice.all)
  with_server(() => {
    plant = new_plant(timeout_ms: 2_000).by_new("sam", :supervisor)
    expect plant.post("a", subject: "flow", expires_in_ms: 1_000).status() == 201
    expect carries(plant.fetch(0), ["1 a"])
    wait(3s)
    expect match first {
      :history => plant.history("stale") == ["expired"]
      :withdrawal => counts_in(plant.withdraw(1, 1)) == [0, 1, 0]
      :post => plant.post("b", subject: "flow").status() == 201
      :resend => carries(plant.fetch(0), ["1 (expired)"])
      :copy_sent => carries(plant.fetch(1), [], copies: ["1 (expired)"])
      :ack => plant.ack(1).status() == 200
    }

    // It's on record, so it no longer depends on the clock.
    expect test_db.rows("select number from stale_message where reason = 'expired'").size == 1
    state = match first {
      :resend => "cancelled"
      :ack => "delivered"
      else => "in_flight"
    }

    expect plant.fate_of(1) == "{state}, expired"
  })
}

test "a message that's first sent after it expired is cancelled, though nobody had looked at it" {
  with_server(() => {
    plant = new_plant().by_new("sam", :supervisor)
    wait_until(plant.post_expiring("open", 1_000))
    expect carries(plant.fetch(0), ["1 (expired)"]) and plant.ack(1).status() == 200
    expect plant.fate_of(1) == "cancelled, expired"
  })
}

test "a fetch that waits for its turn until a message has expired gets a blank" {
  with_server(() => {
    plant = new_plant().by_new("sam", :supervisor)
    _ = plant.post_expiring("open", 1_000)
    expect carries(held_up(each(Lock.all), 2s, () => plant.fetch(0)), ["1 (expired)"])
  })
}

// A lock on the table stops the link's request after its turn has come, and before it commits.
test "a look at an expired message waits for a fetch or an acknowledgement that was in time" {
  (is_ack, is_listed) = (each(false, true), each(false, true))
  with_server(() => {
    plant = new_plant().by_new("sam", :supervisor)
    _ = plant.post_expiring("open", 1_000)
    if is_ack { _ = plant.fetch(0) }
    _ = tasks.map_index(3, task => match task {
      0 => hold_locks("lock table in_flight in exclusive mode", 2s)
      1 => {
        wait(200ms)
        expect if is_ack {
          plant.ack(1).status() == 200
        } else {
          carries(plant.fetch(0), ["1 open"])
        }
      }
      else => {
        wait(1_500ms)
        (state, stale) = if is_ack { ("delivered", "null") } else { ("in_flight", "expired") }
        if is_listed { expect plant.history("state") == [state] }
        expect plant.fate_of(1) == "{state}, {stale}"
      }
    })
  })
}

test "a look doesn't wait for its channel unless there's an expiry to record" {
  with_server(() => {
    plant = new_plant().by_new("sam", :supervisor)
    wait_until(plant.post_expiring("open", 1_000))
    _ = plant.post_expiring("close", 60_000)
    expect plant.fate_of(1) == "cancelled, expired"
    released_at = Clock.now() + 2s
    _ = tasks.map_index(2, task => {
      if task == 0 { return hold_locks("update channel set name = name", 2s) }
      wait(200ms)
      expect plant.history("state") == ["cancelled", "waiting"] and Clock.now() < released_at
    })
  })
}

test "setting the clock back puts off an expiry that nobody has seen, and no other" {
  with_server(() => {
    plant = new_plant().by_new("sam", :supervisor)
    _ = plant.post_expiring("seen", 1_000)
    wait_until(plant.post_expiring("unseen", 1_000))
    expect plant.fate_of(1) == "cancelled, expired"
    move_clock(-1h)
    expect carries(plant.fetch(0), ["1 (expired)", "2 unseen"])
  })
}

// ## Resizing

test "a resize shows in the reply and to operators, and is of just the channel that it names" {
  with_server(() => {
    plant = new_plant().another_channel("fans", window_size: 16).by_new("ada", :admin)
    expect plant.caller.post("/channels", `{"station_id":1,"name":"valves"}`).status() == 201
    plant.post_up_to(40)
    for _ in 0..2 {
      reply = plant.resize(32)
      expect reply.status() == 200
      expect reply.body
        == `{"id":1002,"station_id":1,"name":"fans","window_size":32,"shrinking_to":null,"ack_timeout_ms":10000}`
    }

    operator = add_person(plant.owner, "olga", :operator).client
    (listed, shown) = (operator.get("/channels"), operator.get("/channels/{plant.channel}"))
    for (name, value) in [("window_size", 32), ("sent", 0), ("waiting", 40)] {
      expect listed.int_at("items.1.{name}") == value and shown.int_at(name) == value
    }

    expect [0, 2].map(at => listed.int_at("items.{at}.window_size")) == [3, 16]
    expect carries(plant.fetch(0), sets(from_to(1, 32)))
  })
}

test "a larger window leaves what's in flight alone, and the next fetch fills it" {
  with_server(() => {
    plant = new_plant(window_size: 2).by_new("ada", :admin)
    plant.post_up_to(5)
    expect carries(plant.fetch(0), sets([1, 2]))
    before = plant.show().json_at("window")
    wait(1s)
    expect plant.resize(4).status() == 200

    shown = plant.show()
    expect window_in(shown) == [1, 2] and flights_in(shown) == [(1, false), (1, false)]
    expect shown.json_at("window") == before and plant.fate_of(3) == "waiting, null"
    expect carries(plant.fetch(2), sets([3, 4])) and carries(plant.fetch(4), [])
  })
}

test "a station whose reply was lost gets the larger window at the deadline, and nothing before" {
  with_server(() => {
    plant = new_plant(window_size: 2, timeout_ms: 2_000).by_new("ada", :admin)
    plant.post_up_to(5)
    _ = plant.fetch(0)
    deadline = plant.deadline()
    expect plant.resize(4).status() == 200 and carries(plant.fetch(0), [])
    wait_until(deadline)
    expect carries(plant.fetch(0), sets([1, 2, 3, 4]))
    expect flights_in(plant.show()).map(flight => flight.0) == [2, 2, 1, 1]
  })
}

test "a smaller window lasts through a restart" {
  with_server(() => {
    plant = new_plant(window_size: 8).by_new("ada", :admin)
    plant.post_up_to(10)
    expect carries(plant.fetch(0), sets(from_to(1, 8))) and plant.ack(8).status() == 200
    expect plant.resize(1).status() == 200
    kill()
    start([])
    expect carries(plant.fetch(8), sets([9])) and plant.ack(9).status() == 200
    expect carries(plant.fetch(9), sets([10]))
  })
}

test "the largest window takes a STOP past 300 blanks in two fetches" {
  set_time_limit(2m)
  with_server(() => {
    plant = new_plant(window_size: 16).by_new("ada", :admin)
    plant.post_up_to(300)
    expect plant.withdraw(1, 300).int_at("cancelled") == 300
    expect plant.post("STOP").int_at("number") == 301
    expect plant.resize(256).status() == 200

    blanks = from_to(1, 300).map(number => "{number} (withdrawn)")
    expect carries(plant.fetch(0), blanks[..256]) and plant.ack(256).status() == 200
    expect carries(plant.fetch(256), blanks[256..] + ["301 STOP"])
  })
}

test "a resize needs an admin, a channel and a size of 1 to 256, and a refusal changes nothing" {
  with_server(() => {
    plant = new_plant(window_size: 16).by_new("ada", :admin)
    for size in [0, 257] { expect plant.resize(size).status() == 400 }
    for body in [
      `{"window_size":null}`,
      `{"window_size":"4"}`,
      `{"window_size":4.5}`,
      `{"window_size":4,"ack_timeout_ms":5000}`,
      `{}`,
      "",
    ] {
      expect plant.caller.post("/channels/{plant.channel}/resize", body).status() == 400
    }

    for role in [Role.supervisor, :operator] {
      expect plant.by_new(role.name, role).resize(4).status() == 403
    }

    expect plant.by(plant.link).resize(4).status() == 401
    missing = Plant { ..copy plant, channel: 99 }
    expect missing.resize(4).status() == 404 and missing.resize(0).status() == 400
    expect plant.show().int_at("window_size") == 16
    expect plant.by(plant.owner).resize(4).int_at("window_size") == 4
  })
}

test "a shrink that's undone changes nothing, and one that's finished leaves a plain window" {
  with_server(() => {
    plant = new_plant(window_size: 4).by_new("ada", :admin)
    plant.post_up_to(6)
    _ = plant.fetch(0)
    before = test_db.rows("select * from channel, in_flight")
    expect sizes_in(plant.resize(3)) == (4, 3)
    expect plant.resize(4).status() == 200
    expect test_db.rows("select * from channel, in_flight") == before

    expect plant.ack(1).status() == 200 and sizes_in(plant.resize(3)) == (3, none)
    expect carries(plant.fetch(4), [])
    wait_until(plant.deadline())
    expect carries(plant.fetch(2), sets([3, 4]), copies: sets([2]))
  })
}

test "a window that's too large for its link shrinks, and a STOP gets through" {
  set_time_limit(2m)
  with_server(() => {
    plant = new_plant(window_size: 16, timeout_ms: 2_000).by_new("ada", :admin)
    expect plant.post("STOP").status() == 201
    plant.post_up_to(300, from: 2)
    expect plant.resize(256).status() == 200 and plant.fetch(0).int_at("messages.size") == 256
    reply = plant.resize(4)
    expect reply.status() == 200 and sizes_in(reply) == (256, 4)

    wait_until(plant.deadline())
    expect carries(plant.fetch(0), ["1 STOP", "2 set 2", "3 set 3", "4 set 4"])
    expect flights_in(plant.show()) == List.filled(4, (2, false)) + List.filled(252, (1, true))
    expect carries(plant.fetch(0), []) and carries(plant.fetch(4), [])
    expect plant.ack(4).status() == 200 and sizes_in(plant.show()) == (252, 4)
    for received in 4..300 by 4 {
      expect carries(plant.fetch(received), sets(from_to(received + 1, received + 4)))
      expect plant.ack(received + 4).status() == 200
    }

    expect sizes_in(plant.show()) == (4, none) and plant.show().int_at("behind") == 0
  })
}

test "a window shrinks with each acknowledgement, even after a restart" {
  with_server(() => {
    plant = new_plant(window_size: 16).by_new("ada", :admin)
    plant.post_up_to(40)
    expect carries(plant.fetch(0), sets(from_to(1, 16))) and plant.resize(4).status() == 200
    kill()
    start([])

    expect plant.ack(10).status() == 200
    expect sizes_in(plant.owner.get("/channels"), "items.0.") == (6, 4)
      and carries(plant.fetch(16), [])
    expect plant.ack(14).status() == 200
    expect sizes_in(plant.owner.get("/channels"), "items.0.") == (4, none)
    expect carries(plant.fetch(16), sets([17, 18]))
  })
}

test "a later resize replaces the size that a window is shrinking to" {
  with_server(() => {
    plant = new_plant(window_size: 16).by_new("ada", :admin)
    plant.post_up_to(40)
    expect carries(plant.fetch(0), sets(from_to(1, 16))) and plant.ack(10).status() == 200
    expect sizes_in(plant.resize(2)) == (6, 2) and sizes_in(plant.resize(8)) == (8, none)
    expect carries(plant.fetch(16), sets([17, 18]))
  })
}

test "a resize that's repeated under its idempotency key doesn't undo a later one" {
  with_server(() => {
    plant = new_plant(window_size: 16).by_new("ada", :admin)
    keyed = plant.under_key("first")
    first = keyed.resize(32)
    expect first.status() == 200 and plant.resize(8).status() == 200
    expect keyed.resize(32).body == first.body and plant.show().int_at("window_size") == 8
  })
}

// ## Races and failures

test "in any order of a first fetch, a withdrawal and some looks, `cancelled` means a blank" {
  set_time_limit(2m)
  with_server(() => {
    plant = new_plant().by_new("sam", :supervisor)
    plant.post_each(["open"])
    var replies = List<Reply>()
    simulate(only: [], () => {
      replies = tasks.map_index(4, task => match task {
        0 => plant.fetch(0)
        1 => plant.withdraw(1, 1)
        else => plant.look(1)
      })
    })

    is_cancelled = replies[1].int_at("cancelled") == 1
    expect carries(replies[0], [if is_cancelled { "1 (withdrawn)" } else { "1 open" }])
    expect is_cancelled or replies[2..].all(look => look.text_at("state") != "cancelled")
    expect plant.history("state") == [if is_cancelled { "cancelled" } else { "in_flight" }]
  })
}

test "whatever fails, a withdrawal is all or nothing" {
  set_time_limit(5m)
  with_server(() => {
    plant = new_plant()
    plant.post_up_to(2)
    var was_accepted = false
    simulate(() => was_accepted = plant.withdraw(1, 2).end is :status(200))

    reply = plant.fetch(0)
    expect carries(reply, ["1 (withdrawn)", "2 (withdrawn)"])
      or (not was_accepted and carries(reply, ["1 set 1", "2 set 2"]))
  })
}

test "in any order of a fetch and a resize, no more is in flight than the window's size" {
  set_time_limit(2m)
  with_server(() => {
    plant = new_plant()
    plant.post_up_to(4)
    var replies = List<Reply>()
    simulate(only: [], () => {
      replies = tasks.map_index(3, task => match task {
        0 => plant.fetch(0)
        1 => plant.resize(1)
        else => plant.post("set 5")
      })
    })

    size = replies[1].int_at("window_size")
    expect [(3, some(1)), (1, none)].has(sizes_in(replies[1]))
    expect carries(replies[0], sets(from_to(1, size))) and replies[2].int_at("number") == 5
    shown = plant.show()
    expect sizes_in(shown) == sizes_in(replies[1])
    expect ["sent", "posted"].map(name => shown.int_at(name)) == [size, 5]
  })
}

test "a fetch that's waiting for its channel goes by a resize that's ahead of it" {
  with_server(() => {
    plant = new_plant()
    plant.post_up_to(3)
    _ = tasks.map_index(3, task => {
      wait(1s * task)
      match task {
        0 => hold_locks("update st_group set count = count", 3s)
        1 => expect plant.resize(1).status() == 200
        else => expect carries(plant.fetch(0), sets([1]))
      }
    })
  })
}

test "a resize that's waiting for its channel counts what a fetch ahead of it has sent" {
  with_server(() => {
    plant = new_plant()
    plant.post_up_to(3)
    _ = tasks.map_index(3, task => {
      wait(1s * task)
      match task {
        0 => hold_locks("update st_group set count = count", 3s)
        1 => expect carries(plant.fetch(0), sets([1, 2, 3]))
        else => expect sizes_in(plant.resize(1)) == (3, 1)
      }
    })
  })
}

test "whatever fails, a resize that was accepted lasts, and none touches what's in flight" {
  set_time_limit(5m)
  with_server(() => {
    plant = new_plant(window_size: 1, timeout_ms: 86_400_000)
    plant.post_up_to(3)
    _ = plant.fetch(0)
    before = plant.show().json_at("window")
    var was_accepted = false
    simulate(() => was_accepted = plant.resize(2).end is :status(200))

    shown = plant.show()
    size = shown.int_at("window_size")
    expect size == 2 or (size == 1 and not was_accepted)
    expect shown.json_at("window") == before and carries(plant.fetch(1), sets(from_to(2, size)))
  })
}

// A long search found these faults: several power losses, and then a reset of every connection
// during the next start. The scene fails if the server exits.
test "the server carries on if it loses its database connection as it starts" {
  with_server(() => {
    plant = new_plant()
    sender = plant.under_key("the second")
    plant.post_up_to(1)
    simulate(
      replay: "random_fault(step, 1), random_fault(step, 4), random_fault(step, 5), order(4115017472), dice(223448)",
      () => {
        _ = sender.post("set 2")
        _ = plant.fetch(0)
      },
    )

    expect sender.post("set 2").int_at("number") == 2
  })
}

// A lock keeps the server at its check for the owner's account until its connection has been ended.
test "the server carries on if it loses its connection while it checks for the owner" {
  with_server(() => {
    kill()
    _ = tasks.map_index(3, task => {
      wait(1s * task)
      match task {
        0 => hold_locks("lock table st_added_admin", 3s)
        1 => start([])
        else => {
          ended = test_db.rows("""
            select pg_terminate_backend(pid, 60000) from pg_stat_activity
            where datname = current_database() and wait_event_type = 'Lock'
            """)

          expect ended.size == 1
        }
      }
    })

    expect try_log_in("owner", password).status() == 200
  })
}
