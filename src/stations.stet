// Admins register the remote stations.
import error
import json { Json }
import sql { Row }
import server/db { Page, Tx }
import server/http { Created, SignedIn }
import server/row_ids { Id }
import server/verbs { Verbs }
import ./access { Admin, Link, Stations }
import ./inputs { Name, Paging }

pub fn add_routes(edit router: http.Router<Text>) {
  router.change("POST /stations", add_station)
  router.read("GET /stations", list_stations)
  router.with(access.for_links, group => group.read("GET /link", show_own_station))
}

data NewStation is Json { name: Name }
data Station is Json, Row { id: Id<Stations>, name: Text }

fn add_station(admin: Admin, edit tx: Tx, new: NewStation) -> Created<Station> {
  added = tx.execute_one<Station>("""
    insert into {access.stations_to_manage(admin)} (name) values ({new.name})
    on conflict (name) do nothing returning *
    """)

  Created(added else fail error.conflict("A station already has that name.", code: "name_taken"))
}

fn list_stations(person: SignedIn<Text>, paging: Paging) -> Page<Station> {
  db.page<Station>(access.all_stations(person), "id", paging.page())
}

fn show_own_station(caller: SignedIn<Text>) -> Station {
  error.found(db.one<Station>("select * from {access.own_station(Link.of(caller))}"))
}

// Holds a station until the transaction ends, or fails with 404.
pub fn lock(admin: Admin, edit tx: Tx, id: Int) {
  _ = error.found(tx.find_for_update<Station>(access.stations_to_manage(admin), id))
}
