# Reviews

## 2027-01-07, of b1a66c8

**No bug found.** The gaps below are all named in README.md or NOTES.md, and are for the owner to decide.

### What I tried, on the built server and Postgres
- Odd text and the edges of bodies, subjects, names, ids, sizes, ranges and pages. The routes with no
  token, a false key, another station's key and each role below owner. Repeats under an idempotency key.
- Revoking a key, replacing it and disabling an account while up to 24 connections kept using them.
  Each took under 0.1 s, and shut the caller out.
- 11,436 posts to ten channels through two servers, one of them killed 15 times, with resizes,
  withdrawals, subjects, expiries, lost replies and old acknowledgements. Each station got every number
  once and in order, no window was overfull, and each state agreed with what the station got.
- A backlog of a million (withdrawn in 5.4 s, and no other request took over 0.2 s), 24 of the largest
  replies at once, 200 first looks at expired messages at once, and a restart of the database.

### Gaps that could hurt a user, worst first
1. **A command that the station carried out can be shown as `cancelled`,** though the link kept every
   step in README.md. With a timeout of 1,000 ms, post "OPEN". A fetch with `received: 0` is held up on
   the way, so the link gives up and fetches again, and gets "OPEN". Withdraw it (`in_flight: 1`). The
   first fetch arrives after the deadline, and the station acknowledges 1. The message is `cancelled`
   for good, and withdrawing it again says `cancelled: 1`.
2. **One resize can cut a station off, and can't be undone.** Post "STOP" and 299 messages of 200 bytes,
   resize from 16 to 256, and lose the next fetch's reply, which is 76 KB. Going back to 16, or even to
   255, gets 409 `too_many_in_flight`. Withdrawing all but the STOP still leaves a reply of 27 KB, so a
   link that can't carry that never gets the STOP. The ticket allows any size from 1 to 256, and wants
   a smaller window for just such a link. On a link that was only busy, shrinking from 16 to 4 took
   nine tries. This is the open question in NOTES.md.
3. **A disabled admin can keep a way in.** An admin adds a second admin, who makes a station's key, and
   the first is disabled with `revoke`. That key still fetched and acknowledged a STOP, which was shown
   as `delivered`. An owner's account can't be disabled at all (403 `outranked`).
4. **During an upgrade, a `cancelled` command can still go out.** With a copy from before withdrawals
   (22d27cc) still serving, a withdrawal said `cancelled: 1`, and a fetch from the old copy got the body.
5. **A station can get neither of two setpoints.** Post one with a subject and no expiry, and then
   another with that subject, which expires before the link fetches. The station gets two blanks.
6. **One lost reply holds up a STOP for the whole timeout,** which can be a day and can't be changed.
   After withdrawing the lost message and growing the window, a fetch still got nothing.
7. **A frozen copy holds up a channel.** With eight of its posts waiting, a STOP to the other copy took 24 s.
8. Smaller ones: a disabled supervisor's waiting command is still sent; a post that's retried once its
   idempotency key has aged a day is posted twice; `/healthz` is 200 while the database is down and posts
   get 503; and "North" and "north " are two stations. I didn't try filling the database.

### What's called proved
In a scratch copy, all 65 claims were still proved with these five slips in at once. None is in the
program, and I didn't run the tests on them. They are why README.md's list needed correcting.
- The fetch route also acknowledges `received`.
- A fetch ignores the reason that it read for a message's being stale, and blanks messages an hour early.
- A post takes its number from channel 1, whichever was named.
- Every change, a resize included, is made to the next channel's window.
- The resize route refuses every size but 1.

## 2027-01-07, of fc72a12

**No bug found.** The code is the same as in the review above, so I looked where that one didn't.

### What I tried, on the built server and Postgres
- Odd account names and passwords, odd JSON and idempotency keys, and a post repeated after a logout and
  after a new password. No key or password reached the log.
- 13,122 posts while a proxy cut 3,001 of the relay's database connections, often just as a commit was
  answered. None that was accepted was lost, and none was doubled, with or without an idempotency key.
  Every key that was shown worked, and none did once its revoking had succeeded.
- Four copies starting at once on an empty database, and 25 kills during a first start. Upgrades from
  4a77f50 and 1ca89bf with messages in flight. README.md's commands, on a release.
- 600 half-sent fetches, 12 unread replies of 6 MB, and floods of fetches, false keys and logins. Another
  station never waited over 0.2 s. A request whose caller was shut out while it was half sent was refused.
- Lists of 2,501 accounts, 1,201 keys and 489 channels, which were complete. Revoking 1,200 keys in one
  disable. Fetching just after a large withdrawal, while Postgres's statistics were out of date.
- A backup and a restore. I also imitated a full database (by triggers) and a database clock that's set
  back (by a proxy that shifted the times that the relay asks for).

### Gaps that could hurt a user, worst first
These are for the owner to decide. Neither README.md nor NOTES.md speaks of 1 or 6.
1. **After a restore, a channel is stuck and its numbers are used twice.** Back up when 5 messages are
   acknowledged, deliver 6 and 7, and restore. "STOP" is then accepted as 6. Each fetch with
   `received: 7` gets 409 `beyond_sent`, however many more are posted. A link that goes back to 5 gets
   the STOP as 6, which a station that only acts on the number after its last would drop. A key that was
   revoked after the backup works again, too.
2. **Setting the database's clock back holds up a STOP for that long.** With a timeout of 1,000 ms, lose a
   fetch's reply, set the clock back an hour and post "STOP". Fetches get nothing and `is_overdue` is
   false, and neither a withdrawal nor a resize helps. A message that had expired without anyone's
   looking at it also went out with its body. One that had been looked at stayed `cancelled`.
3. **A station that loses its count acts twice.** It gets 1 and 2, acknowledges 1, and restarts. A fetch
   with `received: 0` gets 409, and `GET /link/channels` says 1. After the deadline, a fetch with
   `received: 1` gets 2 in `messages` again. README.md doesn't tell a link to save `received` on disk.
4. **One busy channel can hold up the others.** While a million messages were being withdrawn from one
   channel, and 20 posts waited for it, a post to another channel took 4.8 s. With none waiting it took
   0.01 s. README.md only says that the channel itself waits.
5. **While the database is full, nothing new goes out and nothing can be called back.** A post, a first
   send, an acknowledgement, a withdrawal and a page of history with an expiry to record each got 507,
   and a login got 503. Once there was room, the channel carried on with nothing lost.
6. **Starting with another `OWNER_NAME` adds a second owner,** even by a typing slip, and nobody can disable
   them (403 `outranked`). Starting with another `OWNER_PASSWORD` changes nothing, so the old one still
   works. README.md only says that these make the first account.
