// Holds the states that people are shown to what a station really got, over a bad network.
import server/scenarios { Reply, wait }
import /src/main { with_server }
import /src/tests/helpers/plant { Plant, new_plant }
import /src/tests/helpers/replies { items_in }
import ./channel { Lag, SmallSize, Topic }

with main

type FetchesAgo = Int where 0 <= it <= 3

type Mishap =
  | post(Topic, expires: Bool)
  | withdraw(Lag)
  | resize(SmallSize)
  | poll
  | lose_reply
  | lose_ack
  | hold_up_fetch
  | late_fetch(FetchesAgo)
  | wait

type Mishaps = List<Mishap> where 12 <= it.size <= 20

// A link that reports truly, and counts its serials from one. `fetches` has the `received` of each
// one that it has made.
data TrueLink { plant: Plant, got: List<Text> = [], fetches: List<Int> = [] }

// Makes a fetch, which has yet to arrive, and returns its position in `fetches`.
fn TrueLink.make_fetch(edit self) -> Int {
  @fetches.push(@got.size)
  @fetches.size - 1
}

// The network may deliver a fetch at any time, and more than once.
fn TrueLink.arrive(self, at: Int) -> Reply { @plant.fetch(@fetches[at], serial: at + 1) }

// This knows none of the rules for states. It holds what people are told to what a station did.
test "a station has had every delivered message and no cancelled one, and those never change" (
  mishaps: Mishaps,
) {
  set_time_limit(5m)
  with_server(() => {
    plant = new_plant(timeout_ms: 2_000).by_new("sam", :supervisor)
    plant.post_each(["set 1", "set 2"])
    var link = TrueLink { plant }, told = plant.history("state")
    _ = link.make_fetch()

    // In the end, the last few messages are withdrawn, and the last few fetches arrive again.
    var ending: List<Mishap> = [:withdraw(4)]
    for back in 0..=3 { ending.append([:wait, :late_fetch(back)]) }
    for mishap in mishaps + ending {
      match mishap {
        :post(topic, expires) => {
          lifetime: Int? = if expires { 1_000 } else { none }
          expect plant.post("set {told.size + 1}", topic.name, lifetime).status() == 201
        }
        :withdraw(lag) =>
          expect plant.withdraw(max(told.size - lag - 1, 1), told.size).status() == 200
        :resize(size) => expect plant.by(plant.owner).resize(size).status() == 200
        :poll | :lose_ack => {
          at = link.make_fetch()
          link.got.append(items_in(link.arrive(at), "messages"))
          if mishap is :poll { expect plant.ack(link.got.size).status() == 200 }
        }
        :lose_reply => {
          at = link.make_fetch()
          expect link.arrive(at).status() == 200
        }
        :hold_up_fetch => _ = link.make_fetch()
        :late_fetch(back) => _ = link.arrive(max(link.fetches.size - 1 - back, 0))
        :wait => wait(2s)
      }

      states = plant.history("state")
      for at, item in link.got { expect item.starts_with("{at + 1} ") }
      for at, state in states {
        had_body = link.got.has("{at + 1} set {at + 1}")
        if state == "delivered" { expect had_body }
        if state == "cancelled" { expect not had_body }
        if told.get(at) is some(was) and was is "cancelled" | "delivered" { expect state == was }
      }

      told = states
    }
  })
}
