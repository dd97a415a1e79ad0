# Notes

## Open questions
- **What does "never receives a duplicate twice" allow?** The spec also says that a message which
  isn't acknowledged is sent again, and that a station may receive copies. So each fetch says how far
  the station has received, and the reply has two lists. `messages` carries on from exactly there, and
  is all that a station acts on. `copies` has all that it holds and hasn't acknowledged, each time
  that any message in the window misses its deadline. The relay doesn't remember `received`, so a
  fetch that gives too low a one can get `messages` that the station has.
- **May any supervisor post to any channel?** The spec doesn't divide them up, so yes: one relay
  serves one plant.
- **Should an old setpoint expire?** Dropping one would leave a gap, so none does. A station that
  comes back after a week gets the whole week, in order, each message with the time of its posting.
  Nor can a message be withdrawn, even once its sender has been disabled.
- **Should it be possible to disable an owner, or to recover an account?** Nobody can disable an
  owner, enable an account again or reset a password.
- **Should a link be able to ask for less than a window?** It can't, and a window can't be resized.
  The largest is a reply of about 6 MB, and a link that never carries a whole reply gets nothing.
- **Should a backlog have a limit?** It has none, so a supervisor can fill the database.
- **How long may a copy of the server that freezes hold up a channel?** Now it's about 3 s for each
  of its requests that's waiting for that channel. A limit on waits for a lock would shorten that,
  but would also refuse requests when a channel is just busy.
- **Should `/healthz` fail while the database is down?** It only says that the server is running.
- **Should "North" and "north " be one name?** They're two stations, and a name may be all spaces.

## What must always hold
1. A channel's messages are numbered 1, 2, 3 and so on, and one that was accepted is never lost or
   changed.
2. No more messages are in flight than the window's size, and the first in the window is the oldest
   one unacknowledged.
3. An acknowledgement of n covers every message up to n, and no other. One beyond the highest number
   sent is refused, and an older one changes nothing.
4. A fetch at or after a message's deadline sends it again unless it has been acknowledged, and
   nothing is sent again before some deadline in its window has come.
5. A station is given messages to act on in order, with no gaps, and never one that it already has.
6. Only a station's own key fetches or acknowledges its messages, and only a supervisor, or someone
   above one, posts them.
7. Once an account has been disabled with `revoke`, no key that it made works, and every other key
   works as before.

## Other rules
- A message's deadline runs from the fetch that sends it.
- If a request has to wait for its channel, a deadline or a `posted_at` counts from when its turn
  came. So a later number never has an earlier `posted_at`, unless the database's clock is set back.
- `behind_seconds` is rounded to the nearest second.
- The relay never gives up on a message, and its timeout doesn't grow.
- Messages are kept after they're acknowledged. Nothing deletes one, or limits a channel's backlog.
- A channel's station, window size and timeout can't be changed, and nor can an account's role.
- A station's name is unique, and a channel's is unique within its station. Each has 1 to 100
  characters.
- A station's key outlasts its maker's sessions and password, and a message is still delivered after
  its sender has been disabled.
- A disable's body is judged first (400), then who may disable whom (403), and then `has_keys`. A body
  of `{}` is the same as none, but a `keys` of null is refused.
- An admin can give any role up to their own, and can only disable someone whose role is lower.
- A link that names another station's channel gets 404, as if it didn't exist. But ids count up across
  the plant, so a link's own ids show how many stations and channels were added before them.
- If the database drops out just as the server is checking for the owner's account, it tries up to ten
  times before it exits.
