# Notes

## Open questions
None.

## What must always hold
A restore from a backup takes the relay back in time, and docs/RESTORE.md says what that undoes.

1. A channel's messages are numbered 1, 2, 3 and so on. One that was accepted is never changed, lost or
   deleted, even once it's acknowledged.
2. No more messages are in flight than the `window_size` shown, and the first in the window is the
   oldest one unacknowledged. Every size from 1 to 256 is accepted, and from then on a fetch's
   `messages` go no further than the last acknowledgement plus that size.
3. An acknowledgement of n covers every message up to n, and no other. One beyond the highest number
   sent is refused, and an older one changes nothing.
4. A fetch at or after a message's deadline sends it again unless it has been acknowledged or is out
   of a shrinking window's reach. Nothing is sent again before some deadline within reach has come.
   A deadline that's further ahead than the channel's timeout counts as having come.
5. Only a fetch sends a message or moves a deadline. Going stale or being resized causes neither, and a
   resize acknowledges nothing and changes no message's state.
6. A station is given every number in order, with no gaps, and never one that it already has. A blank
   counts like any other message.
7. Only a message that isn't acknowledged yet goes stale, by being expired, superseded or withdrawn.
   That's permanent, and the first reason stands. No fetch whose turn comes after that carries its
   body, and every other message goes out with its own.
8. Once anyone has been told that a message is `cancelled` or `delivered`, that never changes. If its
   link raises its serial and reports truly, a station has had the body of every delivered message,
   and never gets that of a cancelled one, however late its fetches arrive.
9. A withdrawal is all or nothing, and a refused request changes nothing.
10. Only a station's own key fetches or acknowledges its messages, and only a supervisor, or someone
    above one, posts or withdraws them. Only an admin or an owner chooses a window's size, and only
    that of the channel that they named.
11. Disabling an account with `revoke` ends every key that it made, and no other.
12. Only an owner disables an owner, nobody disables themselves, and one owner always remains.
13. After a restore, the relay refuses a station that's ahead of it. The steps in
    docs/RESTORE.md bring that station back without its lowering `received`, and give it no body
    from before the restore.

## Other rules
These are in neither SPEC.md nor README.md and its pages in docs/.

**Times**
- A deadline runs from the fetch that sends the message. The timeout never grows, and the relay never
  gives up.
- If a request has to wait for its channel, a deadline or a `posted_at` counts from when its turn
  came. So a later number never has an earlier `posted_at`, unless the database's clock is set back.
- The first look at a message that has expired waits its turn for the channel, as a post does. No
  other look waits.
- `behind_seconds` is rounded to the nearest second.

**Channels and messages**
- A station's name is unique, and a channel's is unique within its station. Each has 1 to 100
  characters.
- A channel's station, name and timeout can't be changed.
- A message that's posted with a subject supersedes the earlier ones for good, even if it's then
  withdrawn or expires itself.
- A channel's highest serial outlasts its station's key, and a fetch that sends nothing raises it too.
- A withdrawal or a resize that's repeated under an idempotency key gets its first reply, so it doesn't
  undo a later resize. Without a key, a withdrawal gets the counts as they are now.

**Accounts and keys**
- An admin or an owner can give any role up to their own, and an account's role can't be changed.
- A station's key outlasts its maker's sessions and password, and a message is delivered even if its
  sender has since been disabled.
- If the database drops out just as the server is checking for the owner's account, it tries up to ten
  times before it exits.

**Refusals**
- A withdrawal's or a resize's body is judged first (400), then its channel (404), and then a
  withdrawal's `beyond_posted`.
- A disable's body is judged first (400), then who may disable whom (403), and then `has_keys`. A body
  of `{}` is the same as none, but a `keys` of null is refused.
- A link that names another station's channel gets 404, as if it didn't exist.
- A request for a key that loses a race with its maker's being disabled gets 401, or 403
  `bad_password` if it had got as far as the check of their password.
- Of two owners who disable each other at once, the one who loses gets 401. That can take a second.
