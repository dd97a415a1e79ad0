# The relay's API

README.md shows the main job, and the steps that a link has to take. This page has the rest.

## Routes

Callers send a bearer token. The roles are `operator`, `supervisor`, `admin` and `owner`, and each may
do all that those before it may. Lists of stations, keys, channels and messages take a `limit` of up to 100,
and an `after`, which is the `next` of the page before.

| Who | Route | Body, or what it does |
|-|-|-|
| Anyone | `POST /login` | `name`, `password` |
| | `GET /healthz` | Whether the server is running. It doesn't ask the database |
| Operator | `GET /channels` | Each channel's counts, with `behind` (messages unacknowledged) and `behind_seconds` (the age of the oldest) |
| | `GET /channels/:id` | The same, and its `window`, with each message's `sends`, `deadline` and `is_overdue` |
| | `GET /channels/:id/messages` | The channel's history, with what became of each message |
| | `GET /channels/:id/messages/:number` | One of those, or 404 |
| | `GET /stations` | |
| | `POST /password`, `POST /logout` | `password`, `new_password` for the first |
| Supervisor | `POST /channels/:id/messages` | `body`, of 1 to 4,096 bytes, and optionally `subject` and `expires_in_ms`. Send an `Idempotency-Key`, so that a retry within a day isn't posted twice |
| | `POST /channels/:id/withdraw` | `from`, `through` |
| Admin | `POST /stations` | `name` |
| | `POST /stations/:id/key` | The admin's `password`. It replaces the station's key, and shows the new one once |
| | `DELETE /stations/:id/key` | Revokes it |
| | `GET /keys` | Each station that has a working key: `station_id`, `station_name`, `made_by`, `made_by_name`, `made_at` and `maker_is_disabled` |
| | `POST /channels` | `station_id`, `name`, `window_size` (1 to 256, or else 16), `ack_timeout_ms` (a second to a day, or else 30,000) |
| | `POST /channels/:id/resize` | `window_size` (1 to 256), and no other field |
| | `POST /accounts` | `name`, `password`, `role` |
| | `GET /accounts` | |
| | `POST /accounts/:id/disable` | Optionally `keys`, which is `revoke` or `keep` (see below) |
| A link | `GET /link`, `GET /link/channels` | Its own station, and its channels with their `acknowledged` and `serial` |
| | `POST /link/channels/:id/fetch` | `received`, and optionally `serial` |
| | `POST /link/channels/:id/ack` | `through` |

## Fetching and acknowledging

Each item of a fetch has `number`, `body`, `posted_at`, `expires_at` and `stale`. The last two are null if there's
no expiry, or the message isn't stale. One that's stale when the fetch's turn comes is sent as a blank,
in `messages` or in `copies`, and `stale` says why. A blank keeps its number, takes room in the window,
has deadlines and counts toward `behind`.

A message is overdue from its deadline on. It's also overdue if that's further ahead than the channel's
timeout, as after the database's clock is set back. Once any is, the next fetch sends the whole window
again, or as much as is within reach if it's shrinking (see "Resizing a window"). Until then, a station that has missed
a message is sent nothing that comes after it. If messages can be lost or repeated between the link and
the station too, the station has to act only on the number after its last.

A `serial` is from 1 to 9,007,199,254,740,991. Unless it's above every serial that a successful fetch of
that channel has given, the fetch gets 409 `overtaken` and changes nothing. That's judged after 400 and
404, and before `received`. `GET /link/channels` shows each channel's highest `serial`, or 0. A fetch
that's still on its way may have a higher one, so save each serial on disk before you use it.

A `received` or a `through` beyond the highest number sent gets 409 `beyond_sent`. A `received` below
the last acknowledgement gets 409 `behind_acknowledged`, and `GET /link/channels` says where that is.

## Calling a message back

A message that isn't acknowledged yet can go stale in three ways. That's permanent, and the first reason
stands. Going stale never causes a send or moves a deadline.

- `expired`: its post gave `expires_in_ms`, from 1,000 to 604,800,000. It's stale from its `expires_at`
  on, which is that long after its `posted_at`.
- `superseded`: a later post to its channel gave the same `subject`, which has 1 to 100 characters and is
  compared exactly. A post that's repeated under its idempotency key supersedes nothing more.
- `withdrawn`: a supervisor sent `POST /channels/:id/withdraw` with a range such as
  `{"from": 2, "through": 5}`. That's all or nothing, and safe to repeat. The reply counts the range by
  state, as in `{"cancelled": 2, "in_flight": 1, "delivered": 1}`. `from` must be from 1 to `through`, and
  a `through` beyond the last message posted gets 409 `beyond_posted`.

A bad value, null included, gets 400.

## Resizing a window

An admin sends `POST /channels/:id/resize` with a body such as `{"window_size": 64}`, from 1 to 256, and
gets the channel as `POST /channels` gives it. A larger window shortens the wait behind a backlog: a STOP
behind 1,440 blanks takes 91 fetches at the default size, and 6 at 256. A smaller one makes each resend
cheaper.

A resize itself sends nothing, acknowledges nothing, moves no deadline and changes no message's state.
The link has nothing to do, and its next fetch goes by the new size.

What has been sent can't be taken back. So if more are in flight than the new size, `window_size`
becomes the number in flight, and falls with each acknowledgement until it reaches the new size. Until
then `shrinking_to` gives that size, wherever `window_size` is shown, and otherwise it's null. A later
resize replaces it.

The new size holds for fetches at once: their `messages` go no further than the last acknowledgement
plus that size. A message beyond that point is *out of reach*. It stays in flight, but its deadline
starts no resend until it's within reach. A resend's `copies` are still all that the station holds and
hasn't acknowledged, so a link on a poor line should acknowledge before it fetches again. Only what a
reply carries counts as sent.

## What became of a message

A message in the history, or looked up by its number, has `number`, `body` (as it was posted),
`posted_by`, `posted_by_name`, `posted_at`, `subject`, `expires_at`, `stale`, `withdrawn_by_name` and
`acknowledged_at`, each null where it doesn't apply. Its `state` is the first of these that fits:

| State | The message |
|-|-|
| `cancelled` | Went stale before it was first sent, or has been sent as a blank in `messages`. A blank in `copies` doesn't count |
| `delivered` | Is acknowledged. If that was before the relay recorded such times, `acknowledged_at` is null |
| `in_flight` | Has been sent. Even if it's stale, the station may have acted on it |
| `waiting` | Hasn't been sent |

`cancelled` and `delivered` never change. **A state relies on the link's reporting truly.** If `received`
is too low, a message that the station acted on can be shown as `cancelled`. **For a link that gives no
`serial`,** that includes a fetch that it gave up on, which reaches the relay after a later one. If
`received` or `through` is too high, a message that the station never got can be shown as `delivered`.

## Disabling someone

An admin can disable a supervisor or an operator, and an owner can disable anyone else, even another
owner. Anything else gets 403 `outranked`, so nobody can disable themselves. If two owners disable each
other at once, just one succeeds, so one owner always remains.

Whoever made a station's key may have kept a copy, and could fetch and acknowledge its messages. So
while any key of theirs works, disabling them gets 409 `has_keys` and changes nothing, unless the body
says what to do:

- `{"keys": "revoke"}` also revokes every working key that they made, including one that they're
  making just then. Those stations' messages wait for a new key.
- `{"keys": "keep"}` leaves their keys working, and `GET /keys` marks them with `maker_is_disabled`.
  To revoke those later, disable the account again.
