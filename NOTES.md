# Notes

## Open questions
- **Should disabling an admin also account for the accounts that they added?** An admin can add
  another admin, and so knows that one's password. `revoke` leaves that account and its keys alone,
  and nothing records who added an account. So look through `GET /accounts` when an admin leaves.

## What must always hold
1. A channel's messages are numbered 1, 2, 3 and so on, and one that was accepted is never lost or
   changed.
2. No more messages are in flight than the window's size, and the first in the window is the oldest
   one unacknowledged.
3. An acknowledgement of n covers every message up to n, and no other. One beyond the highest number
   sent is refused, and an older one changes nothing.
4. A fetch at or after a message's deadline sends it again unless it has been acknowledged, and
   nothing is sent again before some deadline in its window has come.
5. A station is given messages to act on in order, with no gaps, and never one that it already has.
6. Only a station's own key fetches or acknowledges its messages, and only a supervisor, or someone
   above one, posts them.
7. Once an account has been disabled with `revoke`, no key that it made works, and every other key
   works as before.

## Other rules
- A message's deadline runs from the fetch that sends it.
- If a request has to wait for its channel, a deadline or a `posted_at` counts from when its turn
  came. So a later number never has an earlier `posted_at`, unless the database's clock is set back.
- `behind_seconds` is rounded to the nearest second.
- The relay doesn't remember `received`, so a fetch that gives too low a one can get `messages` that
  the station has.
- The relay never gives up on a message, and its timeout doesn't grow.
- Messages are kept after they're acknowledged. Nothing deletes one.
- A channel's station, window size and timeout can't be changed, and nor can an account's role.
- A station's name is unique, and a channel's is unique within its station. Each has 1 to 100
  characters.
- A station's key outlasts its maker's sessions and password, and a message is still delivered after
  its sender has been disabled.
- A disable's body is judged first (400), then who may disable whom (403), and then `has_keys`. A body
  of `{}` is the same as none, but a `keys` of null is refused.
- A request for a key that loses a race with its maker's being disabled gets 401, or 403
  `bad_password` if it had got as far as the check of their password.
- An admin can give any role up to their own, and can only disable someone whose role is lower.
- A link that names another station's channel gets 404, as if it didn't exist.
- If the database drops out just as the server is checking for the owner's account, it tries up to ten
  times before it exits.
