// Who is calling, and which rows they may reach. A statement takes each table from one of these
// functions, so a handler can't forget whose the rows are.

import json { Json }
import sql
import server/auth
import server/http { Staff }
import server/members
import server/members_sql
import server/row_ids
import server/tables

// ## Callers

// In order of rank, since the library knows a role by its number. Each may do all that those before
// it may. The owner is the account that the settings name.
pub type Role = operator | supervisor | admin | owner
pub Role is Json

// The server's staff are its admins and owners.
pub type Admin = Staff<Text>

pub const people = members_sql.Accounts { options: members.Options {} }

pub fn sign_in(request: http.SignInRequest) -> auth.SignIn<Text> {
  members_sql.identify_caller(request, people)
}

// ## Tables

pub type Stations {}
Stations is tables.Shared { name = "station" }

pub Stations is row_ids.Table {
  Key = Int
  fn column() -> row_ids.Column { Stations.whole().ids_in("id") }
}

pub fn stations_to_manage(_: Admin) -> sql.Writable<Stations, sql.Everyone> { Stations.rows() }
