// Whatever overlaps or fails, a station acts on each message once, in order.
import tasks
import server/scenarios { Reply, wait }
import server/test_db
import /src/main { with_server }
import ./helpers/plant { Plant, new_plant, sets }
import ./helpers/replies { carries, items_in, window_in }

with main

// One turn of a station that acts on every one of a reply's `messages`, and filters nothing itself.
// Either call may get no answer. Returns whether its acknowledgement was accepted.
fn Plant.poll(self, edit acted_on: List<Text>) -> Bool {
  reply = @fetch(acted_on.size)
  if reply.end is not :status(200) { return false }
  for at in 0..reply.int_at("messages.size") { acted_on.push(reply.text_at("messages.{at}.body")) }
  @ack(acted_on.size).end is :status(200)
}

test "while senders post, deadlines pass and old acknowledgements arrive, the order holds" {
  with_server(() => {
    plant = new_plant()
    results = tasks.map_index(4, task => {
      var acted_on = List<Text>()
      for turn in 0..12 {
        match task {
          0 => if turn == 1 {
            _ = plant.fetch(acted_on.size)
          } else {
            _ = plant.poll(edit acted_on)
          }
          1 => expect plant.ack(0).status() == 200
          else => if turn < 4 { expect plant.post("{task}.{turn}").status() == 201 }
        }

        wait(2s)
      }

      acted_on
    })

    posted = test_db.rows("select body from message order by number").filter_map(row => row[0])
    expect posted.size == 8 and results[0] == posted
  })
}

test "an operator who looks while the window slides sees it whole" {
  with_server(() => {
    plant = new_plant()
    plant.post_up_to(12)
    _ = tasks.map_index(4, task => {
      var acted_on = List<Text>()
      for _ in 0..4 {
        if task == 0 {
          _ = plant.poll(edit acted_on)
          continue
        }

        for _ in 0..4 {
          shown = plant.show()
          (acknowledged, sent) = (shown.int_at("acknowledged"), shown.int_at("sent"))
          expect window_in(shown)
            == List.filled_by(sent - acknowledged, at => acknowledged + 1 + at)
        }
      }
    })

    expect plant.show().int_at("acknowledged") == 12
  })
}

test "a resend, two acknowledgements and a post at the same time lose nothing" {
  set_time_limit(2m)
  with_server(() => {
    plant = new_plant()
    plant.post_up_to(4)
    _ = plant.fetch(0)
    wait(11s)

    var replies = List<Reply>()
    simulate(only: [], () => {
      replies = tasks.map_index(4, task => match task {
        0 => plant.fetch(2)
        1 => plant.ack(1)
        2 => plant.ack(2)
        else => plant.post("set 5")
      })
    })

    expect replies.map(reply => reply.status()) == [200, 200, 200, 201]
    resent = replies[0]
    expect match resent.int_at("acknowledged") {
      0 => carries(resent, sets([3]), copies: sets([1, 2]))
      1 => carries(resent, sets([3, 4]), copies: sets([2]))
      else => carries(resent, sets([3, 4])) or carries(resent, sets([3, 4, 5]))
    }

    shown = plant.show()
    expect shown.int_at("acknowledged") == 2 and shown.int_at("posted") == 5
    acted_on = items_in(resent, "messages")
    expect acted_on + items_in(plant.fetch(2 + acted_on.size), "messages") == sets([3, 4, 5])
  })
}

// This runs many times, with a different crash, outage or lost reply inside `simulate` each time.
test "whatever fails, the station acts on each message once, in order" {
  set_time_limit(5m)
  with_server(() => {
    plant = new_plant()
    sender = plant.under_key("the second")
    plant.post_up_to(1)
    var acted_on = List<Text>(), was_posted = false, was_acknowledged = false
    simulate(() => {
      was_posted = sender.post("set 2").end is :status(201)
      was_acknowledged = plant.poll(edit acted_on)
    })

    // What was accepted is there already, before a retry could make up for its loss.
    shown = plant.show()
    if was_posted { expect shown.int_at("posted") == 2 }
    if was_acknowledged { expect shown.int_at("acknowledged") == acted_on.size }
    expect shown.int_at("acknowledged") <= acted_on.size <= shown.int_at("sent")

    expect sender.post("set 2").int_at("number") == 2
    _ = plant.poll(edit acted_on)
    wait(12s)
    _ = plant.poll(edit acted_on)
    expect acted_on == ["set 1", "set 2"]
    expect plant.show().int_at("behind") == 0
  })
}
