// A message goes stale when its time runs out.
import tasks
import server/scenarios { day, move_clock, wait }
import server/test_db
import /src/main { with_server }
import ./helpers/plant { new_plant, wait_until }
import ./helpers/postgres { Lock, held_up, hold_locks }
import ./helpers/replies { carries, counts_in, field, time_at }

with main

test "a message expires with no call from the link, unless it has been acknowledged" {
  with_server(() => {
    plant = new_plant().by_new("sam", :supervisor)
    expires_at = plant.post_expiring("open", 1_000)
    _ = plant.post_expiring("close", 60_000)
    expect plant.fate_of(1) == "waiting, null"
    wait_until(expires_at + 50ms)
    expect plant.fate_of(1) == "cancelled, expired"

    reply = plant.fetch(0)
    expect carries(reply, ["1 (expired)", "2 close"])
    expect time_at(reply, "messages.0.expires_at") == expires_at
    expect time_at(reply, "messages.1.expires_at") == time_at(reply, "messages.1.posted_at") + 60s

    _ = plant.post_expiring("open", 1_000)
    expect carries(plant.fetch(2), ["3 open"]) and plant.ack(3).status() == 200
    wait(2s)
    expect plant.fate_of(3) == "delivered, null"
  })
}

test "a lifetime is a second to a week, and a message with none has a null `expires_at`" {
  with_server(() => {
    plant = new_plant().by_new("sam", :supervisor)
    plant.post_each(["a", "b"])
    for ms in ["999", "604800001", "null", "-1", "1000.5", `"1000"`] {
      expect plant.post_json(`{"body":"x","expires_in_ms":` + ms + "}").status() == 400
    }

    expect plant.history("state") == ["waiting", "waiting"]
    expect plant.history("expires_at") == ["null", "null"]
    expect plant.post_expiring("c", 604_800_000) == time_at(plant.look(3), "posted_at") + 7 * day
    expect field(plant.fetch(0), "messages.0.expires_at") == "null"
  })
}

test "a repeated post supersedes nothing more and keeps its expiry, and the first reason stands" {
  with_server(() => {
    plant = new_plant().by_new("sam", :supervisor)
    keyed = plant.under_key("first")
    first = `{"body":"a","subject":"flow","expires_in_ms":60000}`
    expect keyed.post_json(first).int_at("number") == 1
    expires_at = plant.look(1).text_at("expires_at")
    expect plant.post("b", subject: "flow").status() == 201
      and plant.post("c", subject: "Flow").status() == 201

    wait(1s)
    expect keyed.post_json(first).int_at("number") == 1
    expect plant.look(1).text_at("expires_at") == expires_at
    expect plant.history("state") == ["cancelled", "waiting", "waiting"]
    expect counts_in(plant.withdraw(1, 1)) == [1, 0, 0]
    wait(60s)
    expect plant.fate_of(1) == "cancelled, superseded"
    expect field(plant.look(1), "withdrawn_by_name") == "null"
    expect carries(plant.fetch(0), ["1 (superseded)", "2 b", "3 c"])
  })
}

type FirstToNotice = history | withdrawal | post | resend | copy_sent | ack

test "whatever first meets an expired message in flight, its reason is `expired`" {
  first = each(FirstToNotice.all)
  with_server(() => {
    plant = new_plant(timeout_ms: 2_000).by_new("sam", :supervisor)
    expect plant.post("a", subject: "flow", expires_in_ms: 1_000).status() == 201
    expect carries(plant.fetch(0), ["1 a"])
    wait(3s)
    expect match first {
      :history => plant.history("stale") == ["expired"]
      :withdrawal => counts_in(plant.withdraw(1, 1)) == [0, 1, 0]
      :post => plant.post("b", subject: "flow").status() == 201
      :resend => carries(plant.fetch(0), ["1 (expired)"])
      :copy_sent => carries(plant.fetch(1), [], copies: ["1 (expired)"])
      :ack => plant.ack(1).status() == 200
    }

    // It's on record, so it no longer depends on the clock.
    expect test_db.rows("select number from stale_message where reason = 'expired'").size == 1
    state = match first {
      :resend => "cancelled"
      :ack => "delivered"
      else => "in_flight"
    }

    expect plant.fate_of(1) == "{state}, expired"
  })
}

test "a message that's first sent after it expired is cancelled, though nobody had looked at it" {
  with_server(() => {
    plant = new_plant().by_new("sam", :supervisor)
    wait_until(plant.post_expiring("open", 1_000))
    expect carries(plant.fetch(0), ["1 (expired)"]) and plant.ack(1).status() == 200
    expect plant.fate_of(1) == "cancelled, expired"
  })
}

test "a fetch that sends one expired message records every expiry in flight, and no other" {
  with_server(() => {
    plant = new_plant(window_size: 2)
    _ = plant.post_expiring("sent before", 1_000)
    expect carries(plant.fetch(0), ["1 sent before"])
    _ = plant.post_expiring("sent now", 1_000)
    wait_until(plant.post_expiring("waiting", 1_000))
    expect carries(plant.fetch(1), ["2 (expired)"])

    move_clock(-1h)  // Only what's on record is still stale.
    expect [1, 2, 3].map(number => plant.fate_of(number))
      == ["in_flight, expired", "cancelled, expired", "waiting, null"]
  })
}

test "a fetch that waits for its turn until a message has expired gets a blank" {
  with_server(() => {
    plant = new_plant().by_new("sam", :supervisor)
    _ = plant.post_expiring("open", 1_000)
    expect carries(held_up(each(Lock.all), 2s, () => plant.fetch(0)), ["1 (expired)"])
  })
}

// A lock on the table stops the link's request after its turn has come, and before it commits.
test "a look at an expired message waits for a fetch or an acknowledgement that was in time" {
  (is_ack, is_listed) = (each(false, true), each(false, true))
  with_server(() => {
    plant = new_plant().by_new("sam", :supervisor)
    _ = plant.post_expiring("open", 1_000)
    if is_ack { _ = plant.fetch(0) }
    _ = tasks.map_index(3, task => match task {
      0 => hold_locks("lock table in_flight in exclusive mode", 2s)
      1 => {
        wait(200ms)
        expect if is_ack {
          plant.ack(1).status() == 200
        } else {
          carries(plant.fetch(0), ["1 open"])
        }
      }
      else => {
        wait(1_500ms)
        (state, stale) = if is_ack { ("delivered", "null") } else { ("in_flight", "expired") }
        if is_listed { expect plant.history("state") == [state] }
        expect plant.fate_of(1) == "{state}, {stale}"
      }
    })
  })
}

test "a look doesn't wait for its channel unless there's an expiry to record" {
  with_server(() => {
    plant = new_plant().by_new("sam", :supervisor)
    wait_until(plant.post_expiring("open", 1_000))
    _ = plant.post_expiring("close", 60_000)
    expect plant.fate_of(1) == "cancelled, expired"
    released_at = Clock.now() + 2s
    _ = tasks.map_index(2, task => {
      if task == 0 { return hold_locks("update channel set name = name", 2s) }
      wait(200ms)
      expect plant.history("state") == ["cancelled", "waiting"] and Clock.now() < released_at
    })
  })
}

test "setting the clock back puts off an expiry that nobody has seen, and no other" {
  with_server(() => {
    plant = new_plant().by_new("sam", :supervisor)
    _ = plant.post_expiring("seen", 1_000)
    wait_until(plant.post_expiring("unseen", 1_000))
    expect plant.fate_of(1) == "cancelled, expired"
    move_clock(-1h)
    expect carries(plant.fetch(0), ["1 (expired)", "2 unseen"])
  })
}
