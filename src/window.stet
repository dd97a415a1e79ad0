// One channel's sliding window, as a plain value. Its messages fall into three runs:
//
//     1 ..= acknowledged          done
//     acknowledged + 1 ..= sent   in flight, and at most `window_size` of them
//     sent + 1 ..= posted         waiting for room, or for the link to fetch them
//
// What has been sent can't be taken back. So a window that's resized below what's in flight shrinks
// as that's acknowledged, and meanwhile a fetch only reaches as far as the new size.

import sql
import server/db_group
import ./numbered

// A message's number, or 0 for none. The limit is what any JSON reader holds exactly.
pub type Number = Int where 0 <= it < 1 << 53

// A link raises this with each fetch, so that one which arrives late can be told from a new one.
pub type Serial = Int where 1 <= it < 1 << 53

// A window is loaded whole for each change, and a fetch may return all of it.
pub type WindowSize = Int where 1 <= it <= 256

// From a second to a day.
pub type TimeoutMs = Int where 1_000 <= it <= 86_400_000

pub const default_size: WindowSize = 16
pub const default_timeout_ms: TimeoutMs = 30_000

pub data Channel {
  // The size that an admin chose, unless more than that are in flight. Then it's the number in
  // flight, and `shrinking_to` has the size that was chosen. `chosen_size` gives that either way.
  window_size: WindowSize = default_size,
  shrinking_to: WindowSize? = none,
  ack_timeout_ms: TimeoutMs = default_timeout_ms,
  posted: Number = 0,
  sent: Number = 0,
  acknowledged: Number = 0,
  serial: Number = 0,  // The highest that a successful fetch has given.
}

pub Channel is sql.Row

// The size that an admin last gave the window.
pub fn Channel.chosen_size(self) -> WindowSize { @shrinking_to else @window_size }

// Gives the window that size, or gets as near to it as what's in flight allows.
fn Channel.fit_to(edit self, size: WindowSize) {
  in_flight = @sent - @acknowledged
  @window_size = max(size, in_flight)
  @shrinking_to = if in_flight > size { size } else { none }
}

// A message that has been sent, and not yet acknowledged.
pub data Flight { sends: Int, deadline: Moment }
pub Flight is sql.Row

// A deadline that's further ahead than the timeout counts as having come. The clock has been set
// back, so there's no telling how long the message has waited.
pub fn Flight.is_overdue(self, now: Moment, timeout_ms: Int) -> Bool {
  @deadline <= now or @deadline - now > Duration.from_ms(timeout_ms)
}

// Only the methods here change it, so no route can send or acknowledge a message in another way.
pub type Window {
  pub readonly channel: Channel = Channel {},
  pub readonly in_flight: Map<Int, Flight> = Map(),  // Keyed by the messages' numbers.
}
  // Only a resize chooses its size. `tables` is what loads it.
  claim every method except [resize, tables] {
    @channel.chosen_size() == old @channel.chosen_size()
  }

pub fn Window.empty() -> Window { Window {} }

pub fn Window.tables(edit self, edit group: db_group.Tables) {
  group.required_row("channel (id)", edit @channel)
  group.rows("in_flight (channel_id, number)", edit @in_flight)
}

pub type Refusal = overtaken | beyond_sent | behind_acknowledged

// What's in flight is exactly the run after the last acknowledgement, and fits the window.
pub fn Window.is_valid(self) -> Bool {
  // Other claims and the check before a save rest on this, so it's held to the spec's own words.
  claim if result { @in_flight.size <= @channel.window_size } by {
    pigeonhole_in_range(
      @in_flight.keys(),
      number => number,
      @channel.acknowledged + 1,
      @channel.sent + 1,
    )
  }

  claim if result and not @in_flight.is_empty() {
    oldest = @channel.acknowledged + 1
    @in_flight.has(oldest) and every number, _ in @in_flight { number >= oldest }
  }

  // A new channel's window is valid, whatever its settings.
  claim if @channel.sent == 0
      and @channel.acknowledged == 0
      and @channel.shrinking_to is none
      and @in_flight.is_empty() {
    result
  }

  Channel { window_size, shrinking_to, posted, sent, acknowledged, .. } = @channel
  acknowledged <= sent <= posted
    and sent - acknowledged <= window_size
    and (shrinking_to is not some(size) or size < window_size == sent - acknowledged)
    and (every number in acknowledged + 1..sent + 1 { @in_flight.has(number) })
    and every number, _ in @in_flight { acknowledged < number <= sent }
}

spec fn Window.sends_of(self, number: Int) -> Int {
  if @in_flight.get(number) is some(flight) { flight.sends } else { 0 }
}

// It's as `before` was, but for its size. That's `size`, unless more are in flight, and then it's
// the number in flight and is shrinking to `size`.
spec fn Channel.is_sized(self, before: Channel, size: Int) -> Bool {
  self == Channel { ..before, window_size: @window_size, shrinking_to: @shrinking_to }
    and if @sent - @acknowledged > size {
      @window_size == @sent - @acknowledged and @shrinking_to is some(goal) and goal == size
    } else {
      @window_size == size and @shrinking_to is none
    }
}

// Returns the new message's number.
pub fn Window.post(edit self) -> Number {
  claim result == old @channel.posted + 1
  claim @channel == Channel { ..old @channel, posted: result }
  claim identical(@in_flight, old @in_flight)

  @channel.posted += 1
  @channel.posted
}

// Records that the station is done with every message up to `through`.
pub fn Window.acknowledge(edit self, through: Number) {
  claim fails == (through > old @channel.sent)
  claim if fails or through <= old @channel.acknowledged { identical(self, old self) }
  claim if succeeds and through > old @channel.acknowledged {
    @channel.is_sized(Channel { ..old @channel, acknowledged: through }, old @channel.chosen_size())
      and every number: Int {
        @in_flight.get(number)
          == if number <= through { none } else { (old @in_flight).get(number) }
      }
  }

  if through > @channel.sent { fail Refusal.beyond_sent }
  if through <= @channel.acknowledged { return }
  @channel.acknowledged = through
  @channel.fit_to(@channel.chosen_size())
  @in_flight.retain((number, _) => number > through)
}

pub fn Window.resize(edit self, size: WindowSize) {
  claim succeeds and @channel.is_sized(old @channel, size) and @channel.chosen_size() == size
  claim identical(@in_flight, old @in_flight)

  @channel.fit_to(size)
}

// The numbers of the messages that a fetch sends. The station already holds those in `copies`.
pub data Batch { copies: List<Int> = [], fresh: List<Int> = [] }

// Sends what's due to a station that holds every message up to `received`.
//
// A station can't use what comes after a gap. So once any message is overdue, the whole window is
// sent again (go-back-N), and until then a station that has missed one is sent nothing. A message
// that's beyond the chosen size is out of reach: it starts no resend, and only goes as a copy.
pub fn Window.fetch(edit self, received: Number, now: Moment, serial: Serial? = none) -> Batch {
  spec before = old self
  spec within_reach = before.channel.acknowledged + before.channel.chosen_size()
  spec is_resend = before.in_flight.any(
    (number, flight) => number <= within_reach
      and flight.is_overdue(now, before.channel.ack_timeout_ms)
  )
  spec is_late = serial is some(given) and given <= before.channel.serial
  claim fails
    == (is_late or received > before.channel.sent or received < before.channel.acknowledged)
  claim (fails Refusal.overtaken) == is_late
  claim if fails { identical(self, before) }

  // It posts nothing, acknowledges nothing, and leaves the channel's settings alone.
  claim @channel == Channel { ..before.channel, sent: @channel.sent, serial: @channel.serial }

  // Its serial is remembered, even if it sends nothing.
  claim if succeeds { @channel.serial == (serial else before.channel.serial) }

  // The station gets no gap, nothing that it has, and nothing that's out of reach or wasn't posted.
  claim if succeeds {
    every at, number in result.fresh {
      number == received + 1 + at and number <= within_reach and number <= before.channel.posted
    }
  }

  // Any copies are of all that it holds and hasn't acknowledged, oldest first and each once.
  claim if succeeds and not result.copies.is_empty() {
    result.copies.size == received - before.channel.acknowledged
      and every at, number in result.copies { number == before.channel.acknowledged + 1 + at }
  }

  // Whatever it's sent is in flight, so it may be acknowledged. It's counted, and has a full
  // timeout.
  claim if succeeds and before.is_valid() {
    every number: Int {
      if result.fresh.has(number) or result.copies.has(number) {
        @in_flight.get(number) is some(flight)
          and flight.sends == before.sends_of(number) + 1
          and flight.deadline == now + Duration.from_ms(before.channel.ack_timeout_ms)
      } else {
        @in_flight.get(number) == before.in_flight.get(number)
      }
    }
  }

  // Every message within reach whose deadline has come is sent again, and nothing is sent again
  // until one is overdue.
  claim if succeeds and before.is_valid() {
    every number, flight in before.in_flight {
      if number <= within_reach and flight.deadline <= now {
        result.fresh.has(number) or result.copies.has(number)
      }
    }
  }

  claim if succeeds and not is_resend {
    result.copies.is_empty() and every number in result.fresh { number > before.channel.sent }
  }

  // Whatever the clock has done, it leaves nothing within reach to wait for more than a timeout.
  claim if succeeds and before.is_valid() {
    every number, flight in @in_flight {
      if number <= within_reach {
        flight.deadline <= now + Duration.from_ms(before.channel.ack_timeout_ms)
      }
    }
  }

  // A station that has missed nothing is sent all that there's room for.
  spec last_with_room = max(received, min(before.channel.posted, within_reach))
  claim if succeeds and before.is_valid() and received == before.channel.sent {
    received + result.fresh.size == last_with_room
  }

  // In a resend it gets all its copies and all that's within reach, whatever it has missed.
  claim if succeeds and before.is_valid() and is_resend {
    before.channel.acknowledged + result.copies.size == received
      and received + result.fresh.size == last_with_room
  }

  Channel { ack_timeout_ms, posted, sent, acknowledged, .. } = copy @channel
  if serial is some(given) and given <= @channel.serial { fail Refusal.overtaken }
  if received > sent { fail Refusal.beyond_sent }
  if received < acknowledged { fail Refusal.behind_acknowledged }
  if serial is some(given) { @channel.serial = given }

  reach = acknowledged + @channel.chosen_size()
  goes_back =
    @in_flight.any((number, flight) => number <= reach and flight.is_overdue(now, ack_timeout_ms))
  if received < sent and not goes_back { return Batch {} }

  first = if goes_back { acknowledged + 1 } else { sent + 1 }
  last = max(received, min(posted, reach))
  deadline = now + Duration.from_ms(ack_timeout_ms)
  for number in first..last + 1 {
    invariant every other: Int {
      if first <= other < number {
        @in_flight.get(other) is some(flight)
          and flight.sends == before.sends_of(other) + 1
          and flight.deadline == deadline
      } else {
        @in_flight.get(other) == before.in_flight.get(other)
      }
    }

    earlier_sends = @in_flight.get(number)?.sends else 0
    @in_flight[number] = Flight { sends: earlier_sends + 1, deadline }
  }

  @channel.sent = max(sent, last)
  Batch { copies: numbered.run(first, received), fresh: numbered.run(received + 1, last) }
}

// A station is never stuck, however little its link can carry. Whatever was lost, once the window
// has been resized to suit the link and the deadlines have passed, a station that acknowledges what
// it holds and then fetches is sent its next message, in a reply that fits. Nothing calls this.
pub fn next_message_gets_through(
  edit window: Window,
  link_carries: WindowSize,
  received: Number,
  now: Moment,
) -> Bool {
  claim succeeds and result

  Channel { posted, sent, acknowledged, .. } = copy window.channel
  is_waiting = window.is_valid() and acknowledged <= received <= sent and received < posted
  if not is_waiting or window.in_flight.any((_, flight) => flight.deadline > now) { return true }

  window.resize(link_carries)
  window.acknowledge(received)
  prove if received < sent {
    window.in_flight.get(received + 1) is some(next) and next.deadline <= now
  }

  batch = window.fetch(received, now)
  batch.fresh.first() == received + 1 and batch.copies.size + batch.fresh.size <= link_carries
}
