// Stations, their links' keys, and what becomes of a key when its maker is disabled.
import json
import tasks
import server/scenarios { Reply, TestClient, anonymous, as_user, kill, start, wait }
import /src/main { with_server }
import ./helpers/callers {
  KeysBody, Person, add_account, add_person, add_station, ask_for_key, disable, keep_keys,
  key_works, log_in, new_link, password, revoke_keys, try_log_in,
}
import ./helpers/plant { Plant, add_channel, new_plant, sets }
import ./helpers/postgres { breaks, hold_locks, run_sql }
import ./helpers/replies { carries, is_conflict, keys_in, time_at }

with main

// ## Stations and their keys

test "the owner logs in and registers a station, whose name is its own" {
  with_server(() => {
    expect try_log_in("owner", "a wrong guess").status() == 401
    expect anonymous().post("/stations", `{"name":"North"}`).status() == 401

    owner = log_in("owner").client
    expect owner.post("/stations", `{"name":"North"}`).text_at("name") == "North"
    expect owner.post("/stations", `{"name":"North"}`).status() == 409
    expect owner.post("/stations", `{"name":""}`).status() == 400
  })
}

test "a key signs in as its own station, until it's replaced or revoked" {
  with_server(() => {
    owner = log_in("owner").client
    (north, south) = (add_station(owner, "North"), add_station(owner, "South"))
    (first, other) = (new_link(owner, north), new_link(owner, south))
    expect first.get("/link").text_at("name") == "North"

    second = new_link(owner, north)
    expect first.get("/link").status() == 401 and second.get("/link").status() == 200
    expect owner.delete("/stations/{north}/key").status() == 204
    expect second.get("/link").status() == 401 and other.get("/link").text_at("name") == "South"
  })
}

test "revoking a key needs a station, but not that it has one" {
  with_server(() => {
    owner = log_in("owner").client
    north = add_station(owner, "North")
    expect owner.delete("/stations/{north}/key").status() == 204
    expect owner.delete("/stations/{north + 1}/key").status() == 404
  })
}

test "a key needs an admin and their password, and isn't a person's session" {
  with_server(() => {
    owner = log_in("owner").client
    north = add_station(owner, "North")
    expect ask_for_key(add_person(owner, "sam", :supervisor).client, north).status() == 403
    expect ask_for_key(owner, north, "a wrong guess").status() == 403
    expect ask_for_key(owner, north + 1).status() == 404

    expect new_link(owner, north).get("/stations").status() == 401
    expect owner.get("/link").status() == 401 and owner.get("/stations").int_at("items.size") == 1
  })
}

test "two replacements at once leave one key" {
  with_server(() => {
    owner = log_in("owner").client
    north = add_station(owner, "North")
    links = tasks.map_index(2, _ => new_link(owner, north))
    expect links.map(link => link.get("/link").status()).sorted() == [200, 401]
  })
}

// ## Who made each key

// Ann has made keys for North and South, and then Bob has replaced South's. East has none.
data TwoAdmins { north: Plant, south: TestClient, ann: Person, bob: Person }

fn two_admins() -> TwoAdmins {
  owner = log_in("owner").client
  (ann, bob) = (add_person(owner, "ann", :admin), add_person(owner, "bob", :admin))
  (north, south) = (add_station(owner, "North"), add_station(owner, "South"))
  _ = add_station(owner, "East")
  channel = add_channel(owner, north, "pumps").int_at("id")
  link = new_link(ann.client, north)
  _ = new_link(ann.client, south)
  TwoAdmins {
    north: Plant { caller: copy owner, owner, link, station_id: north, channel },
    south: new_link(bob.client, south),
    ann,
    bob,
  }
}

test "an admin sees who made each working key, and a supervisor or a link doesn't" {
  with_server(() => {
    TwoAdmins { north, ann, bob, .. } = two_admins()
    listed = ann.client.get("/keys")
    expect keys_in(listed) == ["North by ann", "South by bob"]
    expect listed.text_at("items.1.made_by") == bob.id

    first = north.owner.get("/keys?limit=1")
    second = north.owner.get("/keys?limit=1&after={first.text_at("next")}")
    expect keys_in(first) == ["North by ann"] and keys_in(second) == ["South by bob"]

    expect add_person(north.owner, "sam", :supervisor).client.get("/keys").status() == 403
    expect north.link.get("/keys").status() == 401
  })
}

test "keys are listed by station id, with when they were made and nothing secret" {
  with_server(() => {
    owner = log_in("owner").client
    for number in 1..=10 { expect add_station(owner, "s{number}") == number }
    _ = new_link(owner, 10)
    wait(1m)
    asked_at = Clock.now()
    _ = new_link(owner, 9)
    answered_at = Clock.now()
    wait(1m)

    listed = owner.get("/keys")
    expect keys_in(listed) == ["s9 by owner", "s10 by owner"]
    expect asked_at <= time_at(listed, "items.0.made_at") <= answered_at
    expect listed.json_at("items.0")
      == json.object()
        .put("station_id", 9)
        .put("station_name", "s9")
        .put("made_by", log_in("owner").id)
        .put("made_by_name", "owner")
        .put("made_at", listed.text_at("items.0.made_at"))
        .put("maker_is_disabled", false)
        .finish()
  })
}

test "keys from before there was a list are added to it, and go on working" {
  with_server(() => {
    TwoAdmins { north, south, .. } = two_admins()
    listed = north.owner.get("/keys").body

    kill()
    run_sql("delete from station_key")
    run_sql("delete from st_step where name = 'list_earlier_keys'")
    start([])
    expect north.owner.get("/keys").body == listed
    expect north.link.get("/link").status() == 200 and south.get("/link").status() == 200
  })
}

test "the database refuses a key that isn't listed" {
  with_server(() => {
    _ = new_plant()
    expect breaks(
      "key_is_listed",
      """
        insert into st_key (id, sum, holder, maker, kind, scopes, name, made)
        select 'other', 'other', holder, maker, kind, scopes, name, made from st_key
        """,
    )
  })
}

// ## Disabling a key's maker

test "whoever disables a key's maker has to choose, and a refusal changes nothing" {
  with_server(() => {
    TwoAdmins { north, ann, bob, .. } = two_admins()
    expect is_conflict(disable(north.owner, ann.id), "has_keys")
    expect is_conflict(disable(north.owner, ann.id, "\{}"), "has_keys")
    for body in ["", revoke_keys] { expect disable(bob.client, ann.id, body).status() == 403 }
    for body in [`{"keys":"all"}`, `{"keys":null}`, `{"keys":""}`, `{"key":"keep"}`, "keep"] {
      expect disable(north.owner, ann.id, body).status() == 400
    }

    expect disable(north.owner, "nobody", revoke_keys).status() == 404
    expect keys_in(ann.client.get("/keys")) == ["North by ann", "South by bob"]
    expect key_works(north.link)
  })
}

test "an admin who's disabled with `revoke` can't swallow a message, which waits for a new key" {
  with_server(() => {
    TwoAdmins { north, south, ann, .. } = two_admins()
    expect north.post("STOP").status() == 201
    expect disable(north.owner, ann.id, revoke_keys).status() == 204
    expect north.fetch(0).status() == 401 and north.ack(1).status() == 401 and key_works(south)
    expect keys_in(north.owner.get("/keys")) == ["South by bob"]
    expect north.show().int_at("behind") == 1

    mended = Plant { ..copy north, link: new_link(north.owner, north.station_id) }
    expect carries(mended.fetch(0), ["1 STOP"])
  })
}

test "keys that were kept go on working, and can be revoked later" {
  with_server(() => {
    TwoAdmins { north, south, bob, .. } = two_admins()
    owner = north.owner
    expect disable(owner, bob.id, keep_keys).status() == 204
    expect try_log_in("bob", password).status() == 403 and key_works(south)
    expect keys_in(owner.get("/keys")) == ["North by ann", "South by bob, disabled"]

    expect is_conflict(disable(owner, bob.id), "has_keys")
    expect disable(owner, bob.id, revoke_keys).status() == 204
    expect not key_works(south) and key_works(north.link)
    expect disable(owner, add_account(owner, "sam", :supervisor).text_at("id")).status() == 204
  })
}

test "a key that's kept outlasts the admin who made it, and a message outlasts its sender" {
  with_server(() => {
    north = new_plant()
    Person { id, client: admin } = add_person(north.owner, "ada", :admin)
    plant = Plant { ..copy north, link: new_link(admin, north.station_id) }
    expect plant.by(admin).post("set 1").status() == 201

    change = json.object().put("password", password).put("new_password", "another one").finish()
    expect admin.post("/password", change).status() == 200
    expect disable(north.owner, id, keep_keys).status() == 204
    expect carries(plant.fetch(0), sets([1])) and plant.ack(1).int_at("acknowledged") == 1
    expect north.list_messages().text_at("items.0.posted_by") == id
  })
}

// ## Disabling them while a key is being made

// Returns the links for the keys that were given out.
fn links_in(replies: [Reply]) -> List<TestClient> {
  replies.filter(reply => reply.status() == 201).map(reply => {
    as_user("link").with_header("authorization", "Bearer {reply.text_at("key")}")
  })
}

test "keys that an admin makes as she's disabled with `revoke` don't work, and another's does" {
  set_time_limit(2m)
  with_server(() => {
    TwoAdmins { north, ann, bob, .. } = two_admins()
    var replies = List<Reply>()
    simulate(only: [], () => {
      replies = tasks.map_index(5, task => match task {
        0 => disable(north.owner, ann.id, revoke_keys)
        1 => ask_for_key(bob.client, 1)
        else => ask_for_key(ann.client, 2 + task % 2)
      })
    })

    expect replies[0].status() == 204
      and links_in(replies[1..2]).map(link => key_works(link)) == [true]

    // If she's disabled between signing in and the check of her password, that check refuses her.
    for reply in replies[2..] {
      expect reply.status() is 201 | 401
        or (reply.status() == 403 and reply.contains("bad_password"))
    }

    expect not key_works(north.link) and not links_in(replies[2..]).any(link => key_works(link))
    expect not north.owner.get("/keys").contains(ann.id)
  })
}

// A lock on the station stops her request partway, once it has been let in.
test "a key that's half made when its maker is disabled is counted as theirs" {
  body = each(KeysBody.all)
  with_server(() => {
    Plant { owner, station_id, .. } = new_plant()
    ann = add_person(owner, "ann", :admin)
    replies = tasks.map_index(3, task => {
      wait(1s * task)
      match task {
        0 => {
          hold_locks("update station set name = name", 3s)
          owner.get("/keys")
        }
        1 => ask_for_key(ann.client, station_id)
        else => disable(owner, ann.id, body.text)
      }
    })

    expect replies[2].status() == if body == :none_sent { 409 } else { 204 }
    expect links_in(replies[1..2]).map(link => key_works(link)) == [body != :revoke]
  })
}

// A lock on North's key stops the disable once it has found Ann's keys, and Bob replaces East's.
test "a key that's replaced while its maker's keys are being revoked is left to its new maker" {
  with_server(() => {
    TwoAdmins { north, ann, bob, .. } = two_admins()
    east = new_link(ann.client, 3)
    replies = tasks.map_index(3, task => {
      wait(1s * task)
      match task {
        0 => {
          hold_locks("update st_key set name = name where holder = 'tenant:device:1'", 3s)
          north.owner.get("/keys")
        }
        1 => disable(north.owner, ann.id, revoke_keys)
        else => ask_for_key(bob.client, 3)
      }
    })

    expect replies[1].status() == 204 and not key_works(north.link) and not key_works(east)
    expect links_in(replies[2..]).map(link => key_works(link)) == [true]
  })
}

test "whatever fails, an account is disabled and all its keys are revoked, or nothing changes" {
  set_time_limit(5m)
  with_server(() => {
    TwoAdmins { north, south, ann, .. } = two_admins()
    east = new_link(ann.client, 3)
    var was_accepted = false
    simulate(() => was_accepted = disable(north.owner, ann.id, revoke_keys).end is :status(204))

    is_disabled = ann.client.get("/keys").status() == 401
    expect is_disabled or not was_accepted
    expect [north.link, east, south].map(link => key_works(link))
      == [not is_disabled, not is_disabled, true]
  })
}
