// Who is calling, and which rows they may reach. A statement takes each table from one of these
// functions, so a handler can't forget whose the rows are.

import json { Json }
import sql
import server/api_keys_sql
import server/auth
import server/db { Tx }
import server/http { SignedIn, Staff }
import server/members
import server/members_sql
import server/row_ids
import server/tables
import server/verbs
import ./window_store { Turn }

// ## Callers

// In order of rank, since the library knows a role by its number. Each may do all that those before
// it may. A start makes an owner of the OWNER_NAME that it's given, if that has no account yet.
pub type Role = operator | supervisor | admin | owner
pub Role is Json

pub type Supervisor = verbs.HasRole<Text, 1>
expect Int(Role.supervisor) == 1

// The server's staff are its admins and owners.
pub type Admin = Staff<Text>

pub const people = members_sql.Accounts { options: members.Options {} }

// A person's session and a station's key are both bearer tokens.
pub fn sign_in(request: http.SignInRequest) -> auth.SignIn<Text> {
  by_key = api_keys_sql.by_api_key(request.bearer(), members_sql.account_of)
  if by_key is :unknown { members_sql.identify_caller(request, people) } else { by_key }
}

// A station's key works only on routes with these options, and a person's session doesn't.
pub const for_links = http.Options { caller_kinds: ["device"] }

// A station's link, signed in with that station's key.
pub check Link { pub readonly station_id: Int }

pub fn Link.of(caller: SignedIn<Text>) -> Link { Link.of_device(api_keys_sql.device_of(caller)) }

// This holds the key until the transaction ends, so nothing is saved after it's revoked.
pub fn Link.for_change(edit tx: Tx, caller: SignedIn<Text>) -> Link {
  Link.of_device(api_keys_sql.lock_device(edit tx, caller))
}

fn Link.of_device(device_id: Str) -> Link {
  Link { station_id: device_id.to_int() else panic("a key's device is a station's id") }
}

// ## Tables

// For showing who did something to a message.
pub fn names(_: SignedIn<Text>) -> sql.Rows<members_sql.MemberName> { members_sql.member_names() }

pub type Stations {}
Stations is tables.Shared { name = "station" }

pub Stations is row_ids.Table {
  Key = Int
  fn column() -> row_ids.Column { Stations.whole().ids_in("id") }
}

pub fn stations_to_manage(_: Admin) -> sql.Writable<Stations, sql.Everyone> { Stations.rows() }

pub fn all_stations(_: SignedIn<Text>) -> sql.Rows<Stations> { Stations.rows().read_only() }

pub fn own_station(link: Link) -> sql.Rows<Stations> {
  Stations.rows().where("id = {link.station_id}").read_only()
}

// Who made each key that works. A row is deleted with its key.
pub type StationKeys {}
StationKeys is tables.Shared { name = "station_key" }

pub fn keys_to_manage(_: Admin) -> sql.Writable<StationKeys, sql.Everyone> { StationKeys.rows() }

pub type Channels {}

// No statement may set these. A window's size is only changed through window_store.stet.
Channels is tables.Shared {
  name = "channel"
  fixed = ["station_id", "window_size", "shrinking_to", "ack_timeout_ms"]
}

pub Channels is row_ids.Table {
  Key = Int
  fn column() -> row_ids.Column { Channels.whole().ids_in("id") }
}

pub fn channels_to_manage(_: Admin) -> sql.Writable<Channels, sql.Everyone> { Channels.rows() }

pub fn channels_to_post_to(_: Supervisor) -> sql.Writable<Channels, sql.Everyone> {
  Channels.rows()
}

// Anyone who looks at a message may have to take its channel's turn, to record that it has expired.
pub fn channels_to_look_into(_: SignedIn<Text>) -> sql.Writable<Channels, sql.Everyone> {
  Channels.rows()
}

pub fn all_channels(_: SignedIn<Text>) -> sql.Rows<Channels> { Channels.rows().read_only() }

pub fn own_channels(link: Link) -> sql.Writable<Channels, sql.Everyone> {
  Channels.rows().where("station_id = {link.station_id}")
}

pub type Messages {}
Messages is tables.Shared { name = "message" }

pub fn messages_to_post(_: Supervisor) -> sql.Writable<Messages, sql.Everyone> { Messages.rows() }

pub fn all_messages(_: SignedIn<Text>) -> sql.Rows<Messages> { Messages.rows().read_only() }

pub fn messages_in(turn: Turn) -> sql.Rows<Messages> {
  Messages.rows().where("channel_id = {turn.channel_id}").read_only()
}

// Why each stale message is stale, and whether it's cancelled.
pub type Stale {}

Stale is tables.Shared {
  name = "stale_message"
  fixed = ["channel_id", "number", "reason", "withdrawn_by"]
}

pub fn stale_in(turn: Turn) -> sql.Writable<Stale, sql.Everyone> {
  Stale.rows().where("channel_id = {turn.channel_id}")
}

pub fn all_stale(_: SignedIn<Text>) -> sql.Rows<Stale> { Stale.rows().read_only() }

// When each message was acknowledged.
pub type Receipts {}
Receipts is tables.Shared { name = "receipt" }

pub fn receipts_in(turn: Turn) -> sql.Writable<Receipts, sql.Everyone> {
  Receipts.rows().where("channel_id = {turn.channel_id}")
}

pub fn all_receipts(_: SignedIn<Text>) -> sql.Rows<Receipts> { Receipts.rows().read_only() }

// Only window_store.stet writes these.
pub type Flights {}
Flights is tables.Shared { name = "in_flight" }

pub fn all_in_flight(_: SignedIn<Text>) -> sql.Rows<Flights> { Flights.rows().read_only() }
