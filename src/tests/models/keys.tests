// Plays drawn steps on the server and on a plain model of keys and their makers, which have to
// agree.
import server/scenarios { TestClient }
import /src/main { with_server }
import /src/tests/helpers/callers {
  KeysBody, Person, add_person, add_station, ask_for_key, disable, key_works, log_in, new_link,
}
import /src/tests/helpers/replies { is_conflict, keys_in }

with main

type Maker = owner | ann | bob
type Site = north | south | east

type KeyAction =
  | make(Maker, Site)
  | delete(Site)
  | owner_disables(Maker, KeysBody)
  | bob_disables(Maker, KeysBody)

type KeyActions = List<KeyAction> where 8 <= it.size <= 12

// Keys and accounts as docs/API.md describes them. `keys` has every one that was ever given out.
data ModelKey { link: TestClient, maker: Maker, site: Site, works: Bool = true }
data KeysModel { people: List<Person>, disabled: List<Maker> = [], keys: List<ModelKey> = [] }

fn KeysModel.new() -> KeysModel {
  owner = log_in("owner")
  for site in Site.all { expect add_station(owner.client, site.name) == Int(site) + 1 }
  admins = ["ann", "bob"].map(name => add_person(owner.client, name, :admin))
  var model = KeysModel { people: [owner] + admins }
  model.make(:ann, :north)
  model.make(:bob, :south)
  model
}

fn KeysModel.end_keys(edit self, is_ended: fn(ModelKey) -> Bool) {
  for edit key in @keys {
    if is_ended(key) { key.works = false }
  }
}

fn KeysModel.make(edit self, maker: Maker, site: Site) {
  if @disabled.has(maker) {
    expect ask_for_key(@people[Int(maker)].client, Int(site) + 1).status() == 401
    return
  }

  @end_keys(key => key.site == site)
  @keys.push(ModelKey { link: new_link(@people[Int(maker)].client, Int(site) + 1), maker, site })
}

fn KeysModel.delete(edit self, site: Site) {
  expect @people[0].client.delete("/stations/{Int(site) + 1}/key").status() == 204
  @end_keys(key => key.site == site)
}

fn KeysModel.disable(edit self, by: Maker, whom: Maker, body: KeysBody) {
  reply = disable(@people[Int(by)].client, @people[Int(whom)].id, body.text)
  if by != :owner or whom == :owner {
    expect reply.status() == if @disabled.has(by) { 401 } else { 403 }
  } else if body == :none_sent and @keys.any(key => key.maker == whom and key.works) {
    expect is_conflict(reply, "has_keys")
  } else {
    expect reply.status() == 204
    @disabled.push(whom)
    if body == :revoke { @end_keys(key => key.maker == whom) }
  }
}

fn KeysModel.expect_same_access(self) {
  for key in @keys { expect key_works(key.link) == key.works }

  working = @keys.filter(key => key.works).sorted_by(key => Int(key.site)).map(key => {
    "{key.site.name} by {key.maker.name}{if @disabled.has(key.maker) { ", disabled" } else { "" }}"
  })

  for maker in Maker.all {
    listed = @people[Int(maker)].client.get("/keys")
    expect if @disabled.has(maker) { listed.status() == 401 } else { keys_in(listed) == working }
  }
}

test "just the keys and accounts that a plain model allows go on working" (actions: KeyActions) {
  set_time_limit(5m)
  with_server(() => {
    var model = KeysModel.new()
    for action in actions {
      match action {
        :make(maker, site) => model.make(maker, site)
        :delete(site) => model.delete(site)
        :owner_disables(whom, body) => model.disable(:owner, whom, body)
        :bob_disables(whom, body) => model.disable(:bob, whom, body)
      }

      model.expect_same_access()
    }
  })
}
