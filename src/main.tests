// How the server starts. Its other tests are in src/tests, where each subject has a file. The plain
// models are in src/tests/models, and what tests share is in src/tests/helpers.
import tasks
import server/scenarios { anonymous, kill, start, wait }
import server/test_db
import ./tests/helpers/callers { add_person, log_in, password, try_log_in }
import ./tests/helpers/plant { new_plant }
import ./tests/helpers/postgres { hold_locks }

with main

test "anyone can ask whether the server is running" {
  with_server(() => expect anonymous().get("/healthz").status() == 200)
}

test "a start with another password, or with an account's name, changes no account" {
  with_server(() => {
    owner = log_in("owner").client
    _ = add_person(owner, "ada", :admin)
    before = owner.get("/accounts").body
    for name in ["owner", "ada"] {
      kill()
      start(["OWNER_NAME={name}", "OWNER_PASSWORD=another password"])
      expect [password, "another password"].map(typed => try_log_in(name, typed).status())
        == [200, 401]
    }

    expect owner.get("/accounts").body == before
  })
}

// A long search found these faults: several power losses, and then a reset of every connection
// during the next start. The scene fails if the server exits.
test "the server carries on if it loses its database connection as it starts" {
  with_server(() => {
    plant = new_plant()
    sender = plant.under_key("the second")
    plant.post_up_to(1)
    simulate(
      replay: "random_fault(step, 1), random_fault(step, 4), random_fault(step, 5), order(4115017472), dice(223448)",
      () => {
        _ = sender.post("set 2")
        _ = plant.fetch(0)
      },
    )

    expect sender.post("set 2").int_at("number") == 2
  })
}

// A lock keeps the server at its check for the owner's account until its connection has been ended.
test "the server carries on if it loses its connection while it checks for the owner" {
  with_server(() => {
    kill()
    _ = tasks.map_index(3, task => {
      wait(1s * task)
      match task {
        0 => hold_locks("lock table st_added_admin", 3s)
        1 => start([])
        else => {
          ended = test_db.rows("""
            select pg_terminate_backend(pid, 60000) from pg_stat_activity
            where datname = current_database() and wait_event_type = 'Lock'
            """)

          expect ended.size == 1
        }
      }
    })

    expect try_log_in("owner", password).status() == 200
  })
}
