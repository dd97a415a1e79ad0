// A post calls back the earlier messages with its subject.
import tasks
import server/scenarios { wait }
import /src/main { with_server }
import ./helpers/plant { new_plant }
import ./helpers/replies { carries, field }

with main

test "a post supersedes its own channel's earlier messages with that subject" {
  with_server(() => {
    plant = new_plant(window_size: 16).by_new("sam", :supervisor)
    for (subject, body) in [("flow", "40"), ("flow", "41"), ("mode", "auto"), ("flow", "42")] {
      expect plant.post(body, subject).status() == 201
    }

    plant.post_each(["STOP"])
    other = plant.another_channel("valves")
    expect other.post("7", subject: "flow").status() == 201
    expect plant.history("state") == ["cancelled", "cancelled", "waiting", "waiting", "waiting"]
    expect plant.history("subject") == ["flow", "flow", "mode", "flow", "null"]
    expect plant.show().int_at("behind") == 5

    expect carries(plant.fetch(0), ["1 (superseded)", "2 (superseded)", "3 auto", "4 42", "5 STOP"])
    expect plant.ack(5).status() == 200
    expect plant.history("state")
      == ["cancelled", "cancelled", "delivered", "delivered", "delivered"]
    acknowledged_at = plant.look(1).text_at("acknowledged_at")
    wait(1s)
    expect plant.ack(5).status() == 200
    expect plant.history("acknowledged_at") == List.filled(5, acknowledged_at)
    expect plant.look(1).text_at("body") == "40"
      and plant.look(1).text_at("posted_by_name") == "sam"

    // One that has been acknowledged can't go stale.
    expect plant.post("43", subject: "flow").status() == 201
      and field(plant.look(4), "stale") == "null"
  })
}

test "a message stays superseded when the one that superseded it is withdrawn" {
  with_server(() => {
    plant = new_plant()
    for body in ["40", "41"] { expect plant.post(body, subject: "flow").status() == 201 }
    expect plant.withdraw(2, 2).status() == 200
      and plant.post("42", subject: "flow").status() == 201
    expect carries(plant.fetch(0), ["1 (superseded)", "2 (withdrawn)", "3 42"])
    expect [1, 2, 3].map(number => plant.fate_of(number))
      == ["cancelled, superseded", "cancelled, withdrawn", "in_flight, null"]
  })
}

test "a subject has 1 to 100 characters, and is compared exactly" {
  with_server(() => {
    plant = new_plant().by_new("sam", :supervisor)
    for subject in ["", "é".repeat(101), "a\0b"] { expect plant.post("x", subject).status() == 400 }

    expect plant.post_json(`{"body":"x","subject":null}`).status() == 400

    subjects = ["é".repeat(100), "flow", "Flow", "flow ", "fl%", "é", "e\u{301}"]
    for subject in subjects { expect plant.post("x", subject).status() == 201 }
    expect plant.history("subject") == subjects
    expect plant.history("state").all(state => state == "waiting")
  })
}

test "of several posts with one subject at the same time, only the last isn't superseded" {
  with_server(() => {
    plant = new_plant().by_new("sam", :supervisor)
    _ = tasks.map_index(4, task => plant.post("{task}", subject: "flow"))
    expect plant.history("stale") == ["superseded", "superseded", "superseded", "null"]
  })
}
