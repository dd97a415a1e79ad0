// When a message is sent again.
import server/scenarios { day, kill, move_clock, start, wait }
import server/test_db
import /src/main { with_server }
import ./helpers/plant { Plant, new_plant, sets, wait_until }
import ./helpers/postgres { Lock, held_up }
import ./helpers/replies { carries, flights_in, time_at, window_in }

with main

// ## Sending again

test "what isn't acknowledged by its deadline is sent again, once for each deadline" {
  with_server(() => {
    plant = new_plant()
    plant.post_up_to(5)
    _ = plant.fetch(0)
    _ = plant.ack(1)

    // The station got 1 and 2, but 3 was lost.
    wait(9s)
    expect carries(plant.fetch(2), [])
    wait(2s)
    expect carries(plant.fetch(2), sets([3, 4]), copies: sets([2]))
    wait(9s)
    expect carries(plant.fetch(4), [])
    wait(2s)
    expect carries(plant.fetch(4), [], copies: sets([2, 3, 4]))

    _ = plant.ack(4)
    wait(11s)
    expect carries(plant.fetch(4), sets([5]))
  })
}

test "each message has its own deadline" {
  with_server(() => {
    plant = new_plant()
    plant.post_up_to(1)
    _ = plant.fetch(0)
    wait(6s)
    plant.post_up_to(2, from: 2)
    _ = plant.fetch(1)

    // The first is acknowledged late, but before anyone has fetched it again.
    wait(5s)
    _ = plant.ack(1)
    expect carries(plant.fetch(2), [])
    wait(6s)
    expect carries(plant.fetch(2), [], copies: sets([2]))
  })
}

test "a deadline that passes while the server is down isn't forgotten" {
  with_server(() => {
    plant = new_plant()
    plant.post_up_to(2)
    _ = plant.fetch(0)
    kill()
    wait(day)
    start([])
    expect carries(plant.fetch(0), sets([1, 2]))
  })
}

test "a fetch just after a deadline is sent the message again, once" {
  with_server(() => {
    plant = new_plant(timeout_ms: 1_000)
    plant.post_up_to(1)
    _ = plant.fetch(0)
    wait_until(plant.deadline() + 50ms)
    expect carries(plant.fetch(0), sets([1]))
    expect flights_in(plant.show()) == [(2, false)]
    expect carries(plant.fetch(0), [])
  })
}

test "just after a deadline an operator sees what's overdue, and the rest of the window is resent" {
  with_server(() => {
    plant = new_plant(window_size: 2, timeout_ms: 1_000)
    plant.post_up_to(3)
    expect carries(plant.fetch(0), sets([1, 2]))
    wait_until(plant.deadline() + 50ms)
    expect flights_in(plant.show()) == [(1, true), (1, true)]
    expect plant.ack(1).status() == 200
    expect carries(plant.fetch(2), sets([3]), copies: sets([2]))
  })
}

test "nothing is sent again before its deadline, or once it's acknowledged just after it" {
  with_server(() => {
    plant = new_plant()
    plant.post_up_to(1)
    _ = plant.fetch(0)
    deadline = plant.deadline()
    wait(9s)
    expect carries(plant.fetch(0), []) and flights_in(plant.show()) == [(1, false)]

    wait_until(deadline + 50ms)
    expect plant.ack(1).status() == 200
    expect carries(plant.fetch(1), [])
  })
}

test "setting the clock back doesn't hold up a STOP" {
  with_server(() => {
    plant = new_plant(window_size: 16, timeout_ms: 2_000)
    plant.post_up_to(1)
    _ = plant.fetch(0)
    move_clock(-1h)
    expect plant.post("STOP").status() == 201
    expect flights_in(plant.show()) == [(1, true)]
    expect carries(plant.fetch(0), ["1 set 1", "2 STOP"]) and carries(plant.fetch(0), [])
    expect flights_in(plant.show()) == [(2, false), (1, false)]
  })
}

test "whatever fails as a deadline passes, the message is sent again" {
  set_time_limit(5m)
  with_server(() => {
    plant = new_plant()
    plant.post_up_to(1)
    _ = plant.fetch(0)
    wait(9_500ms)
    simulate(() => wait(1_500ms))
    expect carries(plant.fetch(0), sets([1]))
  })
}

// ## Requests that have to wait for their channel

test "a fetch that had to wait for its channel still gives its messages a full timeout" {
  with_server(() => {
    plant = new_plant()
    plant.post_up_to(1)
    expect carries(held_up(:row, 12s, () => plant.fetch(0)), sets([1]))
    wait(2s)
    expect carries(plant.fetch(1), [])
  })
}

test "a fetch that waits past a deadline for another channel's lock is sent the message again" {
  with_server(() => {
    plant = new_plant()
    plant.post_up_to(1)
    _ = plant.fetch(0)
    expect test_db.rows("select name from st_group").size == 1  // A channel only has the one.
    wait(9s)
    expect carries(held_up(:group, 2s, () => plant.fetch(0)), sets([1]))
  })
}

// Each time that's been saved, by what it's the time of: a posting, or a message's latest send.
fn Plant.saved_times(self) -> Map<Text, Moment> {
  var times = Map<Text, Moment>()
  listed = @list_messages()
  for at in 0..listed.int_at("items.size") {
    times["post {at + 1}"] = time_at(listed, "items.{at}.posted_at")
  }

  shown = @show()
  for at, number in window_in(shown) {
    sends = shown.int_at("window.{at}.sends")
    times["send {sends} of {number}"] = time_at(shown, "window.{at}.deadline") - 10s
  }

  times
}

type Call = post | fetch | ack
type DelaySeconds = Int where 1 <= it <= 12
type DelayedCalls = List<(Call, DelaySeconds, Lock)> where it.size <= 5

test "however long a request waits for its channel, its times are from when its turn came" (
  calls: DelayedCalls,
) {
  set_time_limit(5m)
  with_server(() => {
    plant = new_plant()
    plant.post_up_to(2)
    for (call, seconds, lock) in calls {
      sent = plant.show().int_at("sent")
      before = plant.saved_times()
      delay = Duration.from_seconds(seconds)
      turn = Clock.now() + delay
      reply = held_up(lock, delay, () => match call {
        :post => plant.post("stop")
        :fetch => plant.fetch(sent)
        :ack => plant.ack(sent)
      })

      expect reply.status() == if call == :post { 201 } else { 200 }
      for event, saved in plant.saved_times() {
        if before.get(event) is some(earlier) {
          expect saved == earlier
        } else {
          expect turn <= saved <= Clock.now()
        }
      }
    }
  })
}

// How long after a deadline a request's turn comes, and how long it has waited for that.
type LateMs = Int where -600 <= it <= 600
type WaitSeconds = Int where 0 <= it <= 3
type Turns = List<(LateMs, WaitSeconds, Lock)> where 3 <= it.size <= 5

test "a message is overdue and sent again from its deadline on, and never before" (turns: Turns) {
  set_time_limit(5m)
  with_server(() => {
    plant = new_plant()
    plant.post_up_to(1)
    _ = plant.fetch(0)
    for (late_ms, seconds, lock) in turns {
      deadline = plant.deadline()
      turn = deadline + Duration.from_ms(late_ms)
      delay = Duration.from_seconds(seconds)
      wait_until(turn - delay)
      reply = if seconds == 0 { plant.fetch(0) } else { held_up(lock, delay, () => plant.fetch(0)) }
      expect if carries(reply, sets([1])) { Clock.now() >= deadline } else { turn < deadline }

      next = plant.deadline()
      looked_at = next + Duration.from_ms(late_ms)
      wait_until(looked_at)
      expect if flights_in(plant.show())[0].1 { Clock.now() >= next } else { looked_at < next }

      wait_until(next + 1s)
      expect carries(plant.fetch(0), sets([1]))
    }
  })
}
