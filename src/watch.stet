// Operators watch each channel's window, and how far behind it is.
import error
import format
import json { Json }
import sql { Row }
import server/db { Page, Tx }
import server/http { SignedIn }
import server/verbs { Verbs }
import ./access
import ./channels { Settings }
import ./inputs { Paging }
import ./numbered
import ./window { Flight }

pub fn add_routes(edit router: http.Router<Text>) {
  router.read("GET /channels", list_channels)
  router.query("GET /channels/:id", show_channel)
}

data Status is Row {
  settings: format.Flat<Settings>,
  posted: Int,
  sent: Int,
  acknowledged: Int,
  in_flight: Int,
  waiting: Int,         // Posted, and not sent yet.
  behind: Int,          // Posted, and not acknowledged yet.
  behind_seconds: Int,  // The age of the oldest of those, or 0 if there's none.
}

Status is Json { writes_null = true }

fn statuses(person: SignedIn<Text>) -> sql.Rows<Status> {
  """
    select id, station_id, name, window_size, shrinking_to, ack_timeout_ms, posted, sent, acknowledged,
      sent - acknowledged as in_flight, posted - sent as waiting, posted - acknowledged as behind,
      coalesce(extract(epoch from now() - message.posted_at)::bigint, 0) as behind_seconds
    from {access.all_channels(person)}
    left join {access.all_messages(person)}
      on message.channel_id = channel.id and message.number = channel.acknowledged + 1
    """
}

fn list_channels(person: SignedIn<Text>, paging: Paging) -> Page<Status> {
  db.page<Status>(statuses(person), "id", paging.page())
}

data FlightRow is Row { number: Int, flight: Flight, now: Moment }
data InFlight is Json { number: Int, sends: Int, deadline: Moment, is_overdue: Bool }
data Detail is Json { status: format.Flat<Status>, window: List<InFlight> }

// The counts and the rows only agree because a `query` reads them as they were at one moment.
fn show_channel(person: SignedIn<Text>, edit tx: Tx, id: Int) -> Detail {
  // The window starts at the oldest message that's unacknowledged, and runs to the last one sent.
  claim if succeeds {
    shown = result.status.value
    result.window.size == max(shown.sent - shown.acknowledged, 0)
      and every at, flight in result.window { flight.number == shown.acknowledged + 1 + at }
  }

  status = error.found(tx.find<Status>(statuses(person), id))

  // The subquery reads the clock once, for the whole window.
  rows = tx.all<FlightRow>("""
    select number, sends, deadline, (select clock_timestamp()) as now
    from {access.all_in_flight(person)} where channel_id = {id}
    """)

  numbers = numbered.run(status.acknowledged + 1, status.sent)
  window = numbered.pick(rows, numbers, row => row.number).map(row => {
    FlightRow { number, flight, now } = row
    is_overdue = flight.is_overdue(now, status.settings.value.ack_timeout_ms)
    InFlight { number, sends: flight.sends, deadline: flight.deadline, is_overdue }
  })

  Detail { status: format.Flat(status), window }
}
