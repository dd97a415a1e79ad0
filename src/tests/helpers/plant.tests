// A station with a channel, and the requests that are made of that channel.
import json
import server/scenarios { Reply, TestClient, wait }
import ./callers { add_person, add_station, log_in, new_link }
import ./replies { field, time_at }

// A station, with its link and one of its channels.
pub data Plant { owner: TestClient, link: TestClient, station_id: Int, channel: Int }

pub fn add_channel(
  admin: TestClient,
  station_id: Int,
  name: Str,
  window_size: Int = 3,
  timeout_ms: Int = 10_000,
) -> Reply {
  body = json.object()
    .put("station_id", station_id)
    .put("name", name)
    .put("window_size", window_size)
    .put("ack_timeout_ms", timeout_ms)

  admin.post("/channels", body.finish())
}

// Adds a station with just one channel. Many tests count on this window and timeout.
pub fn new_plant(name: Str = "North", window_size: Int = 3, timeout_ms: Int = 10_000) -> Plant {
  owner = log_in("owner").client
  station_id = add_station(owner, name)
  channel = add_channel(owner, station_id, "pumps", window_size, timeout_ms).int_at("id")
  Plant { link: new_link(owner, station_id), owner, station_id, channel }
}

// Adds a channel to the same station, and returns the plant whose requests go to that one.
pub fn Plant.another_channel(
  self,
  name: Str,
  window_size: Int = 3,
  timeout_ms: Int = 10_000,
) -> Plant {
  added = add_channel(@owner, @station_id, name, window_size, timeout_ms)
  Plant { ..copy self, channel: added.int_at("id") }
}

// The supervisor sam, and a channel of his plant's.
pub data Desk { plant: Plant, sam: TestClient }

pub fn new_desk(timeout_ms: Int = 30_000, window_size: Int = 16) -> Desk {
  plant = new_plant(window_size: window_size, timeout_ms: timeout_ms)
  Desk { sam: add_person(plant.owner, "sam", :supervisor).client, plant }
}

// The admin ada, and a channel of her plant's.
pub data Office { plant: Plant, ada: TestClient }

pub fn new_office(timeout_ms: Int = 30_000, window_size: Int = 16) -> Office {
  plant = new_plant(window_size: window_size, timeout_ms: timeout_ms)
  Office { ada: add_person(plant.owner, "ada", :admin).client, plant }
}

pub fn post(sender: TestClient, channel: Int, body: Str) -> Reply {
  sender.post("/channels/{channel}/messages", json.object().put("body", body).finish())
}

// Posts messages whose bodies are "set 1", "set 2" and so on.
pub fn Plant.post_up_to(self, last: Int, from: Int = 1) {
  for number in from..=last {
    expect post(@owner, @channel, "set {number}").int_at("number") == number
  }
}

// Some of those messages, as `items_in` shows them.
pub fn sets(numbers: [Int]) -> List<Text> { numbers.map(number => "{number} set {number}") }

pub fn from_to(first: Int, last: Int) -> List<Int> {
  List.filled_by(last + 1 - first, at => first + at)
}

pub fn Desk.post_each(self, bodies: [Str]) {
  for body in bodies { expect post(@sam, @plant.channel, body).status() == 201 }
}

pub fn Desk.post_json(self, message: Str) -> Reply {
  @sam.post("/channels/{@plant.channel}/messages", message)
}

pub fn Desk.post_about(self, subject: Str, body: Str) -> Reply {
  @post_json(json.object().put("body", body).put("subject", subject).finish())
}

// Returns when the message expires.
pub fn Desk.post_expiring(self, body: Str, ms: Int) -> Moment {
  reply = @post_json(json.object().put("body", body).put("expires_in_ms", ms).finish())
  time_at(@plant.look(reply.int_at("number")), "expires_at")
}

pub fn withdraw(client: TestClient, channel: Int, from: Int, through: Int) -> Reply {
  range = json.object().put("from", from).put("through", through).finish()
  client.post("/channels/{channel}/withdraw", range)
}

// How many of the range are then cancelled, in flight and delivered.
pub fn Desk.withdraw(self, from: Int, through: Int) -> List<Int> {
  reply = withdraw(@sam, @plant.channel, from, through)
  expect reply.status() == 200
  ["cancelled", "in_flight", "delivered"].map(state => reply.int_at(state))
}

pub fn resize(client: TestClient, channel: Int, size: Int) -> Reply {
  client.post("/channels/{channel}/resize", json.object().put("window_size", size).finish())
}

pub fn Office.resize(self, size: Int) -> Reply { resize(@ada, @plant.channel, size) }

pub fn Plant.fetch(self, received: Int) -> Reply {
  @link.post("/link/channels/{@channel}/fetch", json.object().put("received", received).finish())
}

pub fn Plant.fetch_with(self, received: Int, serial: Int) -> Reply {
  body = json.object().put("received", received).put("serial", serial).finish()
  @link.post("/link/channels/{@channel}/fetch", body)
}

pub fn Plant.ack(self, through: Int) -> Reply {
  @link.post("/link/channels/{@channel}/ack", json.object().put("through", through).finish())
}

// The highest serial of each of the station's channels.
pub fn Plant.serials(self) -> List<Int> {
  listed = @link.get("/link/channels")
  List.filled_by(listed.int_at("items.size"), at => listed.int_at("items.{at}.serial"))
}

pub fn Plant.show(self) -> Reply { @owner.get("/channels/{@channel}") }

// The deadline of the first message in the window.
pub fn Plant.deadline(self) -> Moment { time_at(@show(), "window.0.deadline") }

pub fn Plant.look(self, number: Int) -> Reply {
  @owner.get("/channels/{@channel}/messages/{number}")
}

pub fn Plant.fate_of(self, number: Int) -> Text {
  shown = @look(number)
  "{shown.text_at("state")}, {field(shown, "stale")}"
}

// One field of each message in the history.
pub fn Plant.history(self, name: Str) -> List<Text> {
  listed = @owner.get("/channels/{@channel}/messages")
  List.filled_by(listed.int_at("items.size"), at => field(listed, "items.{at}.{name}"))
}

pub fn wait_until(moment: Moment) { wait(moment - Clock.now()) }
