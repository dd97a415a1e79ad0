# Notes

## Open questions
None.

## What must always hold
A restore from a backup takes the relay back in time, and README.md says what that undoes.

1. A channel's messages are numbered 1, 2, 3 and so on, and one that was accepted is never lost or
   changed.
2. No more messages are in flight than the `window_size` shown, and the first in the window is the
   oldest one unacknowledged.
3. An acknowledgement of n covers every message up to n, and no other. One beyond the highest number
   sent is refused, and an older one changes nothing.
4. A fetch at or after a message's deadline sends it again unless it has been acknowledged or is out
   of a shrinking window's reach. Nothing is sent again before some deadline within reach has come.
   A deadline that's further ahead than the channel's timeout counts as having come.
5. A station is given every number in order, with no gaps, and never one that it already has. A blank
   counts like any other message.
6. Only a station's own key fetches or acknowledges its messages, and only a supervisor, or someone
   above one, posts or withdraws them.
7. Once an account has been disabled with `revoke`, no key that it made works, and every other key
   works as before.
8. Only a message that isn't acknowledged yet goes stale, by being expired, superseded or withdrawn.
   That's permanent, and the first reason stands. It never causes a send or moves a deadline.
9. No fetch whose turn comes once a message is stale carries its body. Every other message goes out
   with its own.
10. Once anyone has been told that a message is `cancelled` or `delivered`, that never changes. If its
    link raises its serial and reports truly, a station has had the body of every delivered message,
    and never gets that of a cancelled one, however late its fetches arrive.
11. A withdrawal is all or nothing, and a refused request changes nothing.
12. A resize itself sends nothing, acknowledges nothing, moves no deadline and changes no message's
    state.
13. Only an admin or an owner chooses a window's size, and only that of the channel that they named.
14. Every size from 1 to 256 is accepted, and from then on a fetch's `messages` go no further than the
    last acknowledgement plus that size.
15. Only an owner disables an owner, nobody disables themselves, and one owner always remains.
16. After a restore, the relay still refuses a station that's ahead of it. README.md's steps bring that
    station back without its lowering `received`, and give it no body from before the restore.

## Other rules
- A message's deadline runs from the fetch that sends it.
- If a request has to wait for its channel, a deadline or a `posted_at` counts from when its turn
  came. So a later number never has an earlier `posted_at`, unless the database's clock is set back.
- A message that has been shown or sent as expired stays so, even if the database's clock is set back.
- The first look at a message that has expired waits its turn for the channel, as a post does. No
  other look waits.
- A withdrawal's body is judged first (400), then its channel (404), and then `beyond_posted`.
- A withdrawal that's repeated under an idempotency key gets its first reply. Without one, it gets the
  counts as they are now.
- A message that's posted with a subject supersedes the earlier ones for good, even if it's then
  withdrawn or expires itself.
- `behind_seconds` is rounded to the nearest second.
- The relay doesn't remember `received`, so a fetch that gives too low a one can get `messages` that
  the station has.
- A channel's highest serial outlasts its station's key, and a fetch that sends nothing still raises it.
- The relay never gives up on a message, and its timeout doesn't grow.
- Messages are kept after they're acknowledged. Nothing deletes one.
- A channel's station, name and timeout can't be changed, and nor can an account's role.
- A resize's body is judged first (400), and then its channel (404).
- A message that's out of a shrinking window's reach is still shown with `is_overdue` from its deadline on.
- A resize that's repeated under an idempotency key gets its first reply, and doesn't undo a later one.
- A station's name is unique, and a channel's is unique within its station. Each has 1 to 100
  characters.
- A station's key outlasts its maker's sessions and password, and a message is still delivered after
  its sender has been disabled.
- A disable's body is judged first (400), then who may disable whom (403), and then `has_keys`. A body
  of `{}` is the same as none, but a `keys` of null is refused.
- A request for a key that loses a race with its maker's being disabled gets 401, or 403
  `bad_password` if it had got as far as the check of their password.
- An admin or an owner can give any role up to their own.
- Of two owners who disable each other at once, the one who loses gets 401. That can take a second.
- A link that names another station's channel gets 404, as if it didn't exist.
- If the database drops out just as the server is checking for the owner's account, it tries up to ten
  times before it exits.
