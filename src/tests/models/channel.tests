// Plays drawn steps on the server and on a plain model of a channel, which have to agree.
import server/scenarios { kill, move_clock, start, wait }
import /src/main { with_server }
import /src/tests/helpers/plant { Plant, new_plant }
import /src/tests/helpers/replies { field, is_conflict, items_in, sizes_in, window_in }

with main

// ## The model

// A channel as the spec and the docs describe it. It shares no code with the server. Time passes
// in waits of 20 s, and a timeout or a lifetime is 30 s, so it's over after two of them. The other
// actions take less than 10 s in all.
data ModelMessage {
  body: Text,
  subject: Text? = none,
  waits_to_live: Int? = none,
  sends: Int = 0,
  waits: Int = 0,
  is_acknowledged: Bool = false,
  stale: Text? = none,
  was_stale_unsent: Bool = false,
  was_blank_in_messages: Bool = false,
}

// `window_size` is the one that was last asked for.
data Model {
  plant: Plant,
  window_size: Int,
  messages: List<ModelMessage> = [],
  serials: List<Int> = [],
}

fn Model.sent(self) -> Int { @messages.count(message => message.sends > 0) }
fn Model.acknowledged(self) -> Int { @messages.count(message => message.is_acknowledged) }

fn ModelMessage.is_overdue(self) -> Bool { @sends > 0 and not @is_acknowledged and @waits >= 2 }

fn ModelMessage.go_stale(edit self, reason: Str) {
  if @is_acknowledged or @stale is not none { return }
  @stale = reason
  @was_stale_unsent = @sends == 0
}

fn ModelMessage.state(self) -> Text {
  if @was_stale_unsent or @was_blank_in_messages { return "cancelled" }
  if @is_acknowledged { "delivered" } else if @sends > 0 { "in_flight" } else { "waiting" }
}

fn Model.post(edit self, subject: Text? = none, expires: Bool = false) {
  body = "channel {@plant.channel}, message {@messages.size + 1}"
  if subject is not none {
    for edit earlier in @messages {
      if earlier.subject == subject { earlier.go_stale("superseded") }
    }
  }

  reply = @plant.post(body, subject, expires_in_ms: if expires { 30_000 } else { none })
  expect reply.int_at("number") == @messages.size + 1
  @messages.push(ModelMessage { body, subject, waits_to_live: if expires { 2 } else { none } })
}

fn Model.count_wait(edit self) {
  for edit message in @messages {
    message.waits += 1
    message.waits_to_live = message.waits_to_live.map(waits => waits - 1)
    if message.waits_to_live == 0 { message.go_stale("expired") }
  }
}

fn Model.withdraw(edit self, from: Int, through: Int) {
  reply = @plant.withdraw(from, through)
  if through > @messages.size {
    expect is_conflict(reply, "beyond_posted")
    return
  }

  for number in from..=through { @messages[number - 1].go_stale("withdrawn") }
  for state in ["cancelled", "in_flight", "delivered"] {
    expect reply.int_at(state)
      == @messages[from - 1..through].count(message => message.state() == state)
  }
}

fn Model.expect_history(self) {
  listed = @plant.list_messages()
  expect listed.int_at("items.size") == @messages.size
  for at, message in @messages {
    names = ["body", "subject", "state", "stale", "withdrawn_by_name"]
    expect names.map(name => field(listed, "items.{at}.{name}")) == [
      copy message.body,
      message.subject else "null",
      message.state(),
      message.stale else "null",
      if message.stale == "withdrawn" { "owner" } else { "null" },
    ]

    expect (field(listed, "items.{at}.acknowledged_at") != "null") == message.is_acknowledged
  }
}

fn Model.ack(edit self, through: Int) {
  reply = @plant.ack(through)
  if through > @sent() {
    expect is_conflict(reply, "beyond_sent")
    return
  }

  for at in 0..through { @messages[at].is_acknowledged = true }
  expect reply.int_at("acknowledged") == @acknowledged()
}

// The `window_size` and `shrinking_to` that are shown.
fn Model.sizes(self) -> (Int, Int?) {
  in_flight = @messages.count(message => message.sends > 0 and not message.is_acknowledged)
  if in_flight > @window_size { (in_flight, @window_size) } else { (@window_size, none) }
}

fn Model.resize(edit self, size: Int) {
  reply = @plant.resize(size)
  @window_size = size
  expect reply.int_at("id") == @plant.channel and sizes_in(reply) == @sizes()
}

fn Model.fetch(edit self, received: Int, serial: Int? = none) {
  reply = @plant.fetch(received, serial)
  if serial is some(given) and not @serials.all(earlier => given > earlier) {
    expect is_conflict(reply, "overtaken")
    return
  }

  if received > @sent() or received < @acknowledged() {
    expect is_conflict(
      reply,
      if received > @sent() { "beyond_sent" } else { "behind_acknowledged" },
    )
    return
  }

  if serial is some(given) { @serials.push(given) }
  is_resend =
    @messages.first_items(@acknowledged() + @window_size).any(message => message.is_overdue())
  has_missed_one = received < @sent()
  var room = @window_size, going = List<(Int, Text)>()
  for at, edit message in @messages {
    is_held = at < received
    if message.is_acknowledged or (room <= 0 and not is_held) { continue }
    room -= 1
    if is_resend or (message.sends == 0 and not has_missed_one) {
      message.sends += 1
      message.waits = 0
      if message.stale is some(reason) {
        going.push((at + 1, "{at + 1} ({reason})"))
        if at + 1 > received { message.was_blank_in_messages = true }
      } else {
        going.push((at + 1, "{at + 1} {message.body}"))
      }
    }
  }

  expect items_in(reply, "copies") == going.filter(item => item.0 <= received).map(item => item.1)
  expect items_in(reply, "messages") == going.filter(item => item.0 > received).map(item => item.1)
  expect reply.int_at("acknowledged") == @acknowledged()
}

fn Model.expect_operators_view(self) {
  shown = @plant.show()
  in_flight = @messages.filter(message => message.sends > 0 and not message.is_acknowledged)
  expect sizes_in(shown) == @sizes() and shown.int_at("ack_timeout_ms") == 30_000
  expect shown.int_at("posted") == @messages.size
  expect shown.int_at("sent") == @sent() and shown.int_at("acknowledged") == @acknowledged()
  expect shown.int_at("waiting") == @messages.count(message => message.sends == 0)
  expect shown.int_at("behind") == @messages.count(message => not message.is_acknowledged)
  expect shown.int_at("in_flight") == in_flight.size
  expect window_in(shown) == List.filled_by(in_flight.size, at => @acknowledged() + 1 + at)
  for at, message in in_flight {
    expect shown.int_at("window.{at}.sends") == message.sends
    expect shown.json_at("window.{at}.is_overdue") == "{message.is_overdue()}"
  }
}

// ## Windows

// Two channels of one station, which have messages of the same numbers.
fn two_models() -> List<Model> {
  wide = new_plant(window_size: 3, timeout_ms: 30_000)
  narrow = wide.another_channel("valves", window_size: 1, timeout_ms: 30_000)
  var models: List<Model> = [
    Model { plant: wide, window_size: 3 },
    Model { plant: narrow, window_size: 1 },
  ]

  for edit model in models {
    for _ in 0..2 { model.post() }
  }

  models
}

// How far a number is below the highest one sent, so -1 is just beyond it.
pub type Lag = Int where -1 <= it <= 4

pub type SmallSize = Int where 1 <= it <= 4
type SmallSerial = Int where 1 <= it <= 5

type Which = wide | narrow

type Action =
  | post(Which)
  | fetch(Which, Lag)
  | serial_fetch(Which, Lag, SmallSerial)
  | ack(Which, Lag)
  | resize(Which, SmallSize)
  | wait
  | set_clock_back
  | crash

type Actions = List<Action> where it.size <= 24

fn play(actions: [Action]) {
  var models = two_models()
  for action in actions {
    match action {
      :post(which) => models[Int(which)].post()
      :fetch(which, lag) => models[Int(which)].fetch(max(models[Int(which)].sent() - lag, 0))
      :serial_fetch(which, lag, serial) =>
        models[Int(which)].fetch(max(models[Int(which)].sent() - lag, 0), serial)
      :ack(which, lag) => models[Int(which)].ack(max(models[Int(which)].sent() - lag, 0))
      :resize(which, size) => models[Int(which)].resize(size)
      :wait => {
        wait(20s)
        for edit model in models { model.count_wait() }
      }
      :set_clock_back => {
        move_clock(-1h)
        for edit model in models {
          for edit message in model.messages { message.waits = 2 }  // Every deadline has come.
        }
      }
      :crash => {
        kill()
        start([])
      }
    }

    for model in models { model.expect_operators_view() }
    expect models[0].plant.serials() == models.map(model => model.serials.max() else 0)
  }
}

test "the server agrees with a plain model" (actions: Actions) {
  set_time_limit(5m)
  with_server(() => play(actions))
}

// Drawn actions seldom get this far.
test "the server agrees with the model when a window is partly overdue" {
  with_server(() => play([
    :fetch(:wide, 0),
    :fetch(:narrow, 0),
    :wait,
    :post(:wide),
    :post(:wide),
    :fetch(:wide, 0),
    :crash,
    :wait,
    :ack(:wide, 2),
    :post(:wide),
    :fetch(:wide, 1),
    :fetch(:narrow, 1),
    :wait,
    :fetch(:wide, 0),
    :ack(:wide, 0),
    :ack(:narrow, -1),
    :wait,
    :fetch(:wide, 1),
    :fetch(:wide, 0),
    :fetch(:narrow, 0),
  ]))
}

test "the server agrees with the model when an overdue window is resized" {
  with_server(() => play([
    :post(:wide),
    :post(:wide),
    :fetch(:wide, 0),
    :fetch(:narrow, 0),
    :wait,
    :wait,
    :resize(:wide, 2),
    :resize(:narrow, 2),
    :ack(:wide, 2),
    :resize(:wide, 2),
    :crash,
    :fetch(:wide, 1),
    :fetch(:narrow, 1),
    :resize(:narrow, 1),
    :resize(:wide, 4),
    :fetch(:wide, 1),
    :fetch(:wide, 0),
  ]))
}

test "the server agrees with the model when a shrinking window is sent again" {
  with_server(() => play([
    :post(:wide),
    :post(:wide),
    :fetch(:wide, 0),
    :resize(:wide, 1),
    :fetch(:wide, 0),
    :wait,
    :wait,
    :fetch(:wide, 1),
    :fetch(:wide, 1),
    :ack(:wide, 2),
    :fetch(:wide, 1),
    :resize(:wide, 3),
    :fetch(:wide, 1),
  ]))
}

// ## Stale messages

pub type Topic = flow | mode | none_given

// A range's ends are counted back from the last message posted, so -1 is just beyond it.
type Step =
  | post(Topic, expires: Bool)
  | withdraw(Lag, Lag)
  | fetch(has_all: Bool)
  | ack(has_all: Bool)
  | resize(SmallSize)
  | wait
  | look

type Steps = List<Step> where 20 <= it.size <= 30

// A look records what has expired, so it's a step of its own, which the others can't count on.
test "messages go stale as they do in the model" (steps: Steps) {
  set_time_limit(5m)
  with_server(() => {
    var model = Model { plant: new_plant(timeout_ms: 30_000), window_size: 3 }
    for topic in Topic.all { model.post(topic.name, expires: topic == :flow) }
    for step in steps {
      (acknowledged, sent) = (model.acknowledged(), model.sent())
      match step {
        :post(topic, expires) =>
          model.post(if topic == :none_given { none } else { topic.name }, expires)
        :withdraw(one, other) => {
          ends = [one, other].map(lag => max(model.messages.size - lag, 1)).sorted()
          model.withdraw(ends[0], ends[1])
        }
        :fetch(has_all) => model.fetch(if has_all { sent } else { (acknowledged + sent) / 2 })
        :ack(has_all) => model.ack(if has_all { sent } else { min(acknowledged + 1, sent) })
        :resize(size) => model.resize(size)
        :wait => {
          wait(20s)
          model.count_wait()
        }
        :look => model.expect_history()
      }
    }

    model.expect_history()
    model.expect_operators_view()
  })
}
