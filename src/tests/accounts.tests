// People's accounts and sessions, and who may disable whom.
import json
import tasks
import server/scenarios { Reply, as_user, kill, start, wait }
import /src/access { Role }
import /src/main { with_server }
import ./helpers/callers {
  Person, add_account, add_person, add_station, disable, key_works, log_in, new_link, password,
  revoke_keys, try_log_in,
}
import ./helpers/postgres { hold_locks }
import ./helpers/replies { is_conflict }

with main

// ## Accounts and sessions

test "only an admin adds accounts, and none above their own role" {
  with_server(() => {
    admin = add_person(log_in("owner").client, "ada", :admin).client
    supervisor = add_person(admin, "sam", :supervisor).client
    expect add_account(supervisor, "eve", :operator).status() == 403
    expect add_account(admin, "eve", :owner).status() == 403
    expect add_account(admin, "sam", :operator).status() == 409

    listed = admin.get("/accounts")
    expect listed.int_at("items.size") == 3 and listed.contains(`"name":"sam","role":"supervisor"`)
  })
}

test "an admin can give their own role, and only disables someone lower" {
  with_server(() => {
    owner = log_in("owner")
    admin = add_person(owner.client, "ada", :admin).client
    peer_id = add_account(admin, "abe", :admin).text_at("id")
    supervisor_id = add_account(admin, "sam", :supervisor).text_at("id")
    for id in [owner.id, peer_id] { expect disable(admin, id).status() == 403 }

    expect disable(admin, supervisor_id).status() == 204

    statuses = ["owner", "abe", "sam"].map(name => try_log_in(name, password).status())
    expect statuses == [200, 200, 403]
  })
}

test "a session ends at a logout, at a new password, and when its account is disabled" {
  with_server(() => {
    owner = log_in("owner").client
    id = add_account(owner, "ada", :admin).text_at("id")
    (first, second) = (log_in("ada").client, log_in("ada").client)
    expect first.post("/logout", "").status() == 204
    expect first.get("/accounts").status() == 401 and second.get("/accounts").status() == 200

    change = json.object().put("password", password).put("new_password", "another one").finish()
    third = as_user("ada").with_login(second.post("/password", change))
    expect second.get("/accounts").status() == 401 and third.get("/accounts").status() == 200

    expect disable(owner, id).status() == 204
    expect third.get("/accounts").status() == 401
    expect try_log_in("ada", "another one").status() == 403
  })
}

test "a wrong password changes neither the password nor the session" {
  with_server(() => {
    sam = add_person(log_in("owner").client, "sam", :supervisor)
    change = `{"password":"a wrong guess","new_password":"another one"}`
    refused = sam.client.post("/password", change)
    expect refused.status() == 403 and refused.contains("bad_password")
    expect sam.client.get("/stations").status() == 200
    expect try_log_in("sam", password).status() == 200
  })
}

// ## Disabling an owner

fn is_outranked(reply: Reply) -> Bool { reply.status() == 403 and reply.contains("outranked") }

test "an owner who was added by a slip is shut out for good, with their keys" {
  with_server(() => {
    kill()
    start(["OWNER_NAME=ownr"])
    (owner, ownr) = (log_in("owner"), log_in("ownr"))
    link = new_link(ownr.client, add_station(owner.client, "North"))
    expect is_outranked(disable(add_person(owner.client, "ada", :admin).client, ownr.id))
    expect is_outranked(disable(owner.client, owner.id))

    expect is_conflict(disable(owner.client, ownr.id), "has_keys")
    expect key_works(link) and ownr.client.get("/accounts").status() == 200
    expect disable(owner.client, ownr.id, revoke_keys).status() == 204
    expect not key_works(link) and ownr.client.get("/accounts").status() == 401
    expect try_log_in("ownr", password).status() == 403

    for name in ["ownr", "OWNR"] {
      kill()
      start(["OWNER_NAME={name}"])
      expect try_log_in(name, password).status() == 403
    }
  })
}

// Three owners, two admins and one of each other role.
fn everyone() -> List<(Person, Role)> {
  owner = log_in("owner")
  roles: List<Role> = [:owner, :owner, :admin, :admin, :supervisor, :operator]
  var people: List<(Person, Role)> = [(copy owner, :owner)]
  for at, role in roles {
    people.push((add_person(owner.client, "person{at}", role), role))
  }

  people
}

fn Person.has_access(self) -> Bool {
  status = @client.get("/stations").status()
  expect status is 200 | 401
  status == 200
}

type Anybody = Int where 0 <= it < 7
type Disablings = List<(Anybody, Anybody)> where 4 <= it.size <= 10

test "whoever has disabled whom, an owner remains, and can shut out everyone else" (
  disablings: Disablings,
) {
  set_time_limit(5m)
  with_server(() => {
    people = everyone()
    var disabled = List<Int>()
    for (by, whom) in disablings {
      ((caller, rank), (target, target_rank)) = (people[by], people[whom])
      may = by != whom
        and (rank == :owner or (rank == :admin and target_rank is :supervisor | :operator))
      status = disable(caller.client, target.id).status()
      expect status == if disabled.has(by) { 401 } else if may { 204 } else { 403 }
      if status == 204 { disabled.push(whom) }
    }

    for at, (one, _) in people { expect one.has_access() == not disabled.has(at) }
    (last, rank) = people.first_where(((one, _)) => one.has_access()) else panic("someone remains")
    expect rank == :owner
    for (one, _) in people {
      expect disable(last.client, one.id).status() == if one.id == last.id { 403 } else { 204 }
      expect one.has_access() == (one.id == last.id)
    }
  })
}

test "of two owners who disable each other at once, just one succeeds" {
  set_time_limit(5m)
  with_server(() => {
    first = log_in("owner")
    owners = [copy first, add_person(first.client, "other", :owner)]
    var statuses = List<Int>()
    simulate(only: [], () => {
      statuses =
        tasks.map_index(2, at => Int(disable(owners[at].client, owners[1 - at].id).status()))
    })

    expect statuses.sorted() == [204, 401]
    expect owners.map(one => one.has_access()) == statuses.map(status => status == 204)
  })
}

// A lock stops the requests once they've all been let in: before they disable anyone, or after.
test "owners who each disable the next at once never all succeed" {
  set_time_limit(2m)
  (count, is_after) = (each(2, 3), each(false, true))
  with_server(() => {
    owners = everyone().map(((one, _)) => one)[..count]
    statuses = tasks.map_index(count + 1, task => {
      if task == count {
        if is_after {
          hold_locks("lock table station_key", 2s)
        } else {
          hold_locks("lock table st_member in share mode", 2s)
        }

        return none
      }

      wait(200ms)
      some(disable(owners[task].client, owners[(task + 1) % count].id).status())
    })

    for at, one in owners {
      expect statuses[at] == 204 or (statuses[at] == 401 and not one.has_access())
      expect owners[(at + 1) % count].has_access() == (statuses[at] != 204)
    }

    expect owners.any(one => one.has_access())
  })
}
