// A station with a channel, and the requests that are made of that channel.
import json
import server/scenarios { Reply, TestClient, wait }
import /src/access { Role }
import ./callers { add_person, add_station, log_in, new_link }
import ./replies { field, time_at }

// A station, with its link and one of its channels. `caller` is who posts, withdraws and resizes,
// and is the owner at first.
pub data Plant {
  owner: TestClient,
  caller: TestClient,
  link: TestClient,
  station_id: Int,
  channel: Int,
}

pub fn add_channel(
  admin: TestClient,
  station_id: Int,
  name: Str,
  window_size: Int = 3,
  timeout_ms: Int = 10_000,
) -> Reply {
  body = json.object()
    .put("station_id", station_id)
    .put("name", name)
    .put("window_size", window_size)
    .put("ack_timeout_ms", timeout_ms)

  admin.post("/channels", body.finish())
}

// Adds a station with just one channel. Many tests count on this window and timeout.
pub fn new_plant(name: Str = "North", window_size: Int = 3, timeout_ms: Int = 10_000) -> Plant {
  owner = log_in("owner").client
  station_id = add_station(owner, name)
  channel = add_channel(owner, station_id, "pumps", window_size, timeout_ms).int_at("id")
  Plant { link: new_link(owner, station_id), caller: copy owner, owner, station_id, channel }
}

// Adds a channel to the same station, and returns the plant whose requests go to that one.
pub fn Plant.another_channel(
  self,
  name: Str,
  window_size: Int = 3,
  timeout_ms: Int = 10_000,
) -> Plant {
  added = add_channel(@owner, @station_id, name, window_size, timeout_ms)
  Plant { ..copy self, channel: added.int_at("id") }
}

// The same plant, with someone else to post, withdraw and resize.
pub fn Plant.by(self, caller: TestClient) -> Plant { Plant { ..copy self, caller } }

// Likewise, for someone whose account it adds.
pub fn Plant.by_new(self, name: Str, role: Role) -> Plant {
  @by(add_person(@owner, name, role).client)
}

// The same plant, with this idempotency key on each post, withdrawal and resize.
pub fn Plant.under_key(self, key: Str) -> Plant { @by(@caller.with_header("idempotency-key", key)) }

// ## What the caller does

pub fn Plant.post(self, body: Str, subject: Str? = none, expires_in_ms: Int? = none) -> Reply {
  var message = json.object().put("body", body)
  if subject is some(text) { message = message.put("subject", text) }
  if expires_in_ms is some(ms) { message = message.put("expires_in_ms", ms) }
  @post_json(message.finish())
}

pub fn Plant.post_json(self, message: Str) -> Reply {
  @caller.post("/channels/{@channel}/messages", message)
}

pub fn Plant.post_each(self, bodies: [Str]) {
  for body in bodies { expect @post(body).status() == 201 }
}

// Returns when the message expires.
pub fn Plant.post_expiring(self, body: Str, ms: Int) -> Moment {
  time_at(@look(@post(body, expires_in_ms: ms).int_at("number")), "expires_at")
}

// Posts messages whose bodies are "set 1", "set 2" and so on.
pub fn Plant.post_up_to(self, last: Int, from: Int = 1) {
  for number in from..=last { expect @post("set {number}").int_at("number") == number }
}

// Some of those messages, as `items_in` shows them.
pub fn sets(numbers: [Int]) -> List<Text> { numbers.map(number => "{number} set {number}") }

pub fn from_to(first: Int, last: Int) -> List<Int> {
  List.filled_by(last + 1 - first, at => first + at)
}

pub fn Plant.withdraw(self, from: Int, through: Int) -> Reply {
  range = json.object().put("from", from).put("through", through).finish()
  @caller.post("/channels/{@channel}/withdraw", range)
}

pub fn Plant.resize(self, size: Int) -> Reply {
  @caller.post("/channels/{@channel}/resize", json.object().put("window_size", size).finish())
}

// ## What the link does

pub fn Plant.fetch(self, received: Int, serial: Int? = none) -> Reply {
  var position = json.object().put("received", received)
  if serial is some(given) { position = position.put("serial", given) }
  @link.post("/link/channels/{@channel}/fetch", position.finish())
}

pub fn Plant.ack(self, through: Int) -> Reply {
  @link.post("/link/channels/{@channel}/ack", json.object().put("through", through).finish())
}

// The highest serial of each of the station's channels.
pub fn Plant.serials(self) -> List<Int> {
  listed = @link.get("/link/channels")
  List.filled_by(listed.int_at("items.size"), at => listed.int_at("items.{at}.serial"))
}

// ## What an operator sees

pub fn Plant.show(self) -> Reply { @owner.get("/channels/{@channel}") }

// The deadline of the first message in the window.
pub fn Plant.deadline(self) -> Moment { time_at(@show(), "window.0.deadline") }

pub fn Plant.look(self, number: Int) -> Reply {
  @owner.get("/channels/{@channel}/messages/{number}")
}

pub fn Plant.fate_of(self, number: Int) -> Text {
  shown = @look(number)
  "{shown.text_at("state")}, {field(shown, "stale")}"
}

pub fn Plant.list_messages(self) -> Reply { @owner.get("/channels/{@channel}/messages") }

// One field of each message in the history.
pub fn Plant.history(self, name: Str) -> List<Text> {
  listed = @list_messages()
  List.filled_by(listed.int_at("items.size"), at => field(listed, "items.{at}.{name}"))
}

pub fn wait_until(moment: Moment) { wait(moment - Clock.now()) }
