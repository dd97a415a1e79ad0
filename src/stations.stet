// Admins register the remote stations.
import error
import json { Json }
import sql { Row }
import server/db { Tx }
import server/http { Created }
import server/row_ids { Id }
import server/verbs { Verbs }
import ./access { Admin, Stations }

pub fn add_routes(edit router: http.Router<Text>) { router.change("POST /stations", add_station) }

pub type Name = Text where 1 <= it.char_count() <= 100

data NewStation is Json { name: Name }
data Station is Json, Row { id: Id<Stations>, name: Text }

fn add_station(admin: Admin, edit tx: Tx, new: NewStation) -> Created<Station> {
  added = tx.execute_one<Station>("""
    insert into {access.stations_to_manage(admin)} (name) values ({new.name})
    on conflict (name) do nothing returning *
    """)

  Created(added else fail error.conflict("A station already has that name.", code: "name_taken"))
}
