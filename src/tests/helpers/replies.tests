// Reads the server's replies.
import time
import server/scenarios { Reply }

pub fn is_conflict(reply: Reply, code: Str) -> Bool {
  reply.status() == 409 and reply.contains(code)
}

// A field as text, which is "null" for a null.
pub fn field(reply: Reply, path: Str) -> Text {
  if reply.json_at(path) == "null" { "null" } else { reply.text_at(path) }
}

pub fn time_at(reply: Reply, path: Str) -> Moment {
  time.parse(reply.text_at(path)) else panic("it's a time")
}

// Each message in one of a reply's lists, as its number and then its body, or why it's a blank. So
// it's like "1 open" or "2 (withdrawn)".
pub fn items_in(reply: Reply, list: Str) -> List<Text> {
  List.filled_by(reply.int_at("{list}.size"), at => {
    (body, stale) = (field(reply, "{list}.{at}.body"), field(reply, "{list}.{at}.stale"))
    expect (body == "null") != (stale == "null")
    "{reply.int_at("{list}.{at}.number")} {if stale == "null" { body } else { "({stale})" }}"
  })
}

// Whether a fetch's reply has just these items.
pub fn carries(reply: Reply, messages: List<Text>, copies: List<Text> = []) -> Bool {
  items_in(reply, "messages") == messages and items_in(reply, "copies") == copies
}

// How many of a withdrawal's range are cancelled, in flight and delivered.
pub fn counts_in(reply: Reply) -> List<Int> {
  expect reply.status() == 200
  ["cancelled", "in_flight", "delivered"].map(state => reply.int_at(state))
}

// The `window_size` and `shrinking_to` of a channel in a reply.
pub fn sizes_in(reply: Reply, prefix: Str = "") -> (Int, Int?) {
  (reply.int_at("{prefix}window_size"), reply.json_at("{prefix}shrinking_to").to_int())
}

pub fn window_in(shown: Reply) -> List<Int> {
  List.filled_by(shown.int_at("window.size"), at => shown.int_at("window.{at}.number"))
}

// How often each message in an operator's view has been sent, and whether it's overdue.
pub fn flights_in(shown: Reply) -> List<(Int, Bool)> {
  List.filled_by(shown.int_at("window.size"), at => {
    (shown.int_at("window.{at}.sends"), shown.json_at("window.{at}.is_overdue") == "true")
  })
}

// Each item of `GET /keys`, as its station's name, its maker's name and whether they're disabled.
pub fn keys_in(listed: Reply) -> List<Text> {
  List.filled_by(listed.int_at("items.size"), at => {
    station = listed.text_at("items.{at}.station_name")
    maker = listed.text_at("items.{at}.made_by_name")
    is_disabled = listed.json_at("items.{at}.maker_is_disabled") == "true"
    if is_disabled { "{station} by {maker}, disabled" } else { "{station} by {maker}" }
  })
}
