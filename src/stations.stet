// Admins register the remote stations, and give each one's link a key.
import error
import json { Json }
import sql { Row }
import server/account
import server/api_keys_sql
import server/auth
import server/db { Page, Tx }
import server/http { Created, Request, Response, SignedIn }
import server/idempotency_sql
import server/members
import server/members_sql
import server/row_ids { Id }
import server/verbs { Verbs }
import ./access { Admin, Link, Stations, people }
import ./inputs { Name, Paging }

pub fn add_routes(edit router: http.Router<Text>) {
  router.change("POST /stations", add_station)
  router.read("GET /stations", list_stations)
  router.with(members.slow, group => group.write("POST /stations/:id/key", replace_key))
  router.change("DELETE /stations/:id/key", revoke_key)
  router.read("GET /keys", list_keys)
  router.with(access.for_links, group => group.read("GET /link", show_own_station))
}

data NewStation is Json { name: Name }
data Station is Json, Row { id: Id<Stations>, name: Text }

fn add_station(admin: Admin, edit tx: Tx, new: NewStation) -> Created<Station> {
  added = tx.execute_one<Station>("""
    insert into {access.stations_to_manage(admin)} (name) values ({new.name})
    on conflict (name) do nothing returning *
    """)

  Created(added else fail error.conflict("A station already has that name.", code: "name_taken"))
}

fn list_stations(person: SignedIn<Text>, paging: Paging) -> Page<Station> {
  db.page<Station>(access.all_stations(person), "id", paging.page())
}

fn show_own_station(caller: SignedIn<Text>) -> Station {
  error.found(db.one<Station>("select * from {access.own_station(Link.of(caller))}"))
}

data Confirmation is Json { password: account.Password }

// A station has one key at a time, which is only shown here. It outlasts the admin's session, so a
// stolen session mustn't be enough to make one.
fn replace_key(admin: Admin, request: Request, id: Int, form: Confirmation) -> Response {
  caller = http.caller_of_staff(admin)
  members.confirm_caller(request, caller, form.password, people)
  idempotency_sql.write(request, caller, tx => {
    revoke_key(admin, edit tx, id)
    token = auth.new_prefixed_token("link_")
    options = api_keys_sql.Options { sessions: people.sessions() }
    rights = api_keys_sql.device_key_rights("{id}")
    key = api_keys_sql.add(edit tx, caller, "link", token, options, rights)
    record_key(admin, edit tx, id, key)
    http.json_with_token(201, "key", token)
  })
}

fn record_key(admin: Admin, edit tx: Tx, station_id: Int, key: api_keys_sql.Key) {
  tx.execute("""
    insert into {access.keys_to_manage(admin)} (station_id, key_id, made_by, made_at)
    values ({station_id}, {key.id}, {key.creator}, {key.created_at})
    """)
}

// The station is locked, so that two replacements at once can't leave it with two keys.
fn revoke_key(admin: Admin, edit tx: Tx, id: Int) {
  _ = error.found(tx.find_for_update<Station>(access.stations_to_manage(admin), id))
  api_keys_sql.revoke_device_keys(edit tx, "{id}")
}

pub type MadeKey { station_id: Int, key_id: Text }
MadeKey is Row

// Returns the keys that an account made, and that still work.
pub fn keys_made_by(admin: Admin, edit tx: Tx, account_id: Str) -> List<MadeKey> {
  tx.all<MadeKey>("select * from {access.keys_to_manage(admin)} where made_by = {account_id}")
}

// This goes by the key's own id, so one that has just replaced it is untouched.
pub fn revoke_made_key(_: Admin, edit tx: Tx, key: MadeKey) {
  api_keys_sql.revoke_device_keys(edit tx, "{key.station_id}", key.key_id)
}

data KeyRow is Row { station_id: Int, station_name: Text, made_by: Text, made_at: Moment }

data ListedKey is Json {
  station_id: Int,
  station_name: Text,
  made_by: Text,
  made_by_name: Text,
  made_at: Moment,
  maker_is_disabled: Bool,
}

fn list_keys(admin: Admin, paging: Paging) -> Page<ListedKey> {
  rows: sql.Rows<KeyRow> = """
    select station_id, station.name as station_name, made_by, made_at
    from {access.keys_to_manage(admin)}
    join {access.stations_to_manage(admin)} on station.id = station_key.station_id
    """

  page = db.page<KeyRow>(rows, "station_id", paging.page())
  var makers = Map<Text, members.Member>()
  items = page.items.map(row => {
    KeyRow { station_id, station_name, made_by, made_at } = row
    maker = makers.get_or_insert_by(made_by, () => {
      members_sql.get(made_by) else panic("a foreign key keeps a key's maker")
    })

    ListedKey {
      station_id,
      station_name,
      made_by,
      made_by_name: maker.name,
      made_at,
      maker_is_disabled: maker.disabled,
    }
  })

  Page { items, next: page.next }
}
