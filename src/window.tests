const start = Moment.epoch()

// A window of three, with five messages posted and a timeout of ten seconds.
fn five_posted() -> Window {
  var window = Window { channel: Channel { window_size: 3, ack_timeout_ms: 10_000 } }
  for number in 1..=5 { expect window.post() == number }
  window
}

test "the window fills, and slides as it's acknowledged" {
  var window = five_posted()
  expect window.fetch(0, start) == Batch { fresh: [1, 2, 3] }
  expect window.fetch(3, start) == Batch {}

  window.acknowledge(1)
  expect window.fetch(3, start) == Batch { fresh: [4] }
  expect window.in_flight.keys().sorted() == [2, 3, 4]
}

test "an acknowledgement of what wasn't sent is refused, and an older one changes nothing" {
  var window = five_posted()
  expect window.acknowledge(1) fails :beyond_sent
  _ = window.fetch(0, start)
  expect window.acknowledge(4) fails :beyond_sent

  window.acknowledge(2)
  before = copy window
  window.acknowledge(each(0, 1, 2))
  expect window == before
}

test "a fetch can't be from beyond what was sent, or from before what was acknowledged" {
  var window = five_posted()
  _ = window.fetch(0, start)
  window.acknowledge(2)
  expect window.fetch(4, start) fails :beyond_sent
  expect window.fetch(1, start) fails :behind_acknowledged
}

test "a station that missed a message gets nothing until its deadline, and then the window once" {
  var window = five_posted()
  _ = window.fetch(0, start)
  window.acknowledge(1)

  expect window.fetch(2, start + 9_999ms) == Batch {}

  expect window.fetch(2, start + 10s) == Batch { copies: [2], fresh: [3, 4] }
  expect window.fetch(2, start + 10s) == Batch {}
  expect window.in_flight.get(3) == Flight { sends: 2, deadline: start + 20s }
}

test "a deadline that's any further ahead than the timeout has come" {
  var window = five_posted()
  _ = window.fetch(0, start)
  expect window.fetch(0, start) == Batch {}
  expect window.fetch(0, start - 1us) == Batch { fresh: [1, 2, 3] }
  expect window.fetch(0, start - 1us) == Batch {}
}

test "a late acknowledgement calls off the resend" {
  var window = five_posted()
  _ = window.fetch(0, start)
  window.acknowledge(1)
  _ = window.fetch(3, start + 5s)

  // The deadlines of 2 and 3 have passed by the next fetch.
  window.acknowledge(3)
  expect window.fetch(4, start + 11s) == Batch { fresh: [5] }
}

test "the relay never gives up on a message, and its timeout doesn't grow" {
  var window = five_posted(), now = start
  for sends in 1..=1_000 {
    expect window.fetch(0, now) == Batch { fresh: [1, 2, 3] }
    now += 10s
    expect window.in_flight.get(1) == Flight { sends, deadline: now }
  }

  expect window.channel == Channel { ..five_posted().channel, sent: 3 }
}

test "a window shrinks as far as what's in flight, and further as that's acknowledged" {
  var window = five_posted()
  _ = window.fetch(0, start)
  window.resize(1)
  for (through, size, goal) in [(0, 3, some(1)), (1, 2, some(1)), (2, 1, none), (3, 1, none)] {
    window.acknowledge(through)
    expect window.channel.window_size == size and window.channel.shrinking_to == goal
  }
}

test "a window that has shrunk to what's in flight is still sent again whole" {
  var window = five_posted()
  _ = window.fetch(0, start)
  window.acknowledge(1)
  window.resize(2)
  expect window.fetch(3, start) == Batch {}
  expect window.fetch(2, start + 10s) == Batch { copies: [2], fresh: [3] }
}

test "a message that's out of reach starts no resend, and is only sent as a copy" {
  var window = five_posted()
  _ = window.fetch(0, start)
  window.resize(1)
  expect window.fetch(2, start + 10s) == Batch { copies: [1, 2] }
  expect [1, 2, 3].map(number => window.in_flight.get(number)?.sends else 0) == [2, 2, 1]
  expect window.fetch(2, start + 10s) == Batch {}

  window.acknowledge(2)
  expect window.fetch(2, start + 10s) == Batch { fresh: [3] }
}

test "a window that grows has room at once, but not for a station that has missed a message" {
  var window = five_posted()
  _ = window.fetch(0, start)
  window.resize(4)
  expect window.fetch(2, start) == Batch {}
  expect window.fetch(3, start) == Batch { fresh: [4] }
}

type Event =
  | post
  | fetch
  | lost_fetch
  | acknowledge(behind: u8)
  | wait(seconds: u8)
  | resize(size: u8)

// The station acts on all that it's given as fresh, and filters nothing itself.
test "over a lossy link, a station acts on each message once, in order" (
  size: u8,
  events: List<Event>,
) {
  var window_size = 1 + Int(size) % 5
  var window = Window { channel: Channel { window_size, ack_timeout_ms: 100_000 } }
  var now = start, acted_on = List<Int>(), posted = List<Int>()
  for event in events {
    (had, was_in_flight) = (acted_on.size, window.in_flight.size)
    match event {
      :post => posted.push(window.post())
      :fetch => acted_on.append(window.fetch(acted_on.size, now).fresh)
      :lost_fetch => _ = window.fetch(acted_on.size, now)
      :acknowledge(behind) => window.acknowledge(max(acted_on.size - Int(behind) % 4, 0))
      :wait(seconds) => now += Duration.from_seconds(seconds)
      :resize(drawn) => {
        window_size = 1 + Int(drawn) % 5
        window.resize(window_size)
      }
    }

    expect window.is_valid()
      and window.channel.window_size == max(window_size, window.in_flight.size)
    expect window.in_flight.size <= max(window_size, was_in_flight)
    expect acted_on.size - had <= window_size
    expect acted_on == posted[..acted_on.size]
  }

  // Once the link is mended, everything arrives, and only the first fetch waits for a deadline.
  for _ in 0..=posted.size {
    acted_on.append(window.fetch(acted_on.size, now + 100s).fresh)
    window.acknowledge(acted_on.size)
  }

  expect acted_on == posted and window.in_flight.is_empty()
}
