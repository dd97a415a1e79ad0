// Admins give each station's link a key, revoke it, and see who made each one.
import json { Json }
import sql { Row }
import server/account
import server/api_keys_sql
import server/auth
import server/db { Page, Tx }
import server/http { Request, Response }
import server/idempotency_sql
import server/members
import server/members_sql
import server/verbs { Verbs }
import ./access { Admin, people }
import ./inputs { Paging }
import ./stations

pub fn add_routes(edit router: http.Router<Text>) {
  router.with(members.slow, group => group.write("POST /stations/:id/key", replace_key))
  router.change("DELETE /stations/:id/key", revoke_key)
  router.read("GET /keys", list_keys)
}

data Confirmation is Json { password: account.Password }

// A station has one key at a time, which is only shown here. It outlasts the admin's session, so a
// stolen session mustn't be enough to make one.
fn replace_key(admin: Admin, request: Request, id: Int, form: Confirmation) -> Response {
  caller = http.caller_of_staff(admin)
  members.confirm_caller(request, caller, form.password, people)
  idempotency_sql.write(request, caller, tx => {
    revoke_key(admin, edit tx, id)
    token = auth.new_prefixed_token("link_")
    options = api_keys_sql.Options { sessions: people.sessions() }
    rights = api_keys_sql.device_key_rights("{id}")
    key = api_keys_sql.add(edit tx, caller, "link", token, options, rights)
    record_key(admin, edit tx, id, key)
    http.json_with_token(201, "key", token)
  })
}

fn record_key(admin: Admin, edit tx: Tx, station_id: Int, key: api_keys_sql.Key) {
  tx.execute("""
    insert into {access.keys_to_manage(admin)} (station_id, key_id, made_by, made_at)
    values ({station_id}, {key.id}, {key.creator}, {key.created_at})
    """)
}

// The station is locked, so that two replacements at once can't leave it with two keys.
fn revoke_key(admin: Admin, edit tx: Tx, id: Int) {
  stations.lock(admin, edit tx, id)
  api_keys_sql.revoke_device_keys(edit tx, "{id}")
}

pub type MadeKey { station_id: Int, key_id: Text }
MadeKey is Row

// Returns the keys that an account made, and that still work.
pub fn keys_made_by(admin: Admin, edit tx: Tx, account_id: Str) -> List<MadeKey> {
  tx.all<MadeKey>("select * from {access.keys_to_manage(admin)} where made_by = {account_id}")
}

// This goes by the key's own id, so one that has just replaced it is untouched.
pub fn revoke_made_key(_: Admin, edit tx: Tx, key: MadeKey) {
  api_keys_sql.revoke_device_keys(edit tx, "{key.station_id}", key.key_id)
}

data KeyRow is Row { station_id: Int, station_name: Text, made_by: Text, made_at: Moment }

data ListedKey is Json {
  station_id: Int,
  station_name: Text,
  made_by: Text,
  made_by_name: Text,
  made_at: Moment,
  maker_is_disabled: Bool,
}

fn list_keys(admin: Admin, paging: Paging) -> Page<ListedKey> {
  rows: sql.Rows<KeyRow> = """
    select station_id, station.name as station_name, made_by, made_at
    from {access.keys_to_manage(admin)}
    join {access.stations_to_manage(admin)} on station.id = station_key.station_id
    """

  page = db.page<KeyRow>(rows, "station_id", paging.page())
  var makers = Map<Text, members.Member>()
  items = page.items.map(row => {
    KeyRow { station_id, station_name, made_by, made_at } = row
    maker = makers.get_or_insert_by(made_by, () => {
      members_sql.get(made_by) else panic("a foreign key keeps a key's maker")
    })

    ListedKey {
      station_id,
      station_name,
      made_by,
      made_by_name: maker.name,
      made_at,
      maker_is_disabled: maker.disabled,
    }
  })

  Page { items, next: page.next }
}
