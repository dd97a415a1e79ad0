# Reviews

## 2027-01-07, of b1a66c8

**No bug found.** The gaps below are all named in README.md or NOTES.md, and are for the owner to decide.

### What I tried, on the built server and Postgres
- Odd text and the edges of bodies, subjects, names, ids, sizes, ranges and pages. The routes with no
  token, a false key, another station's key and each role below owner. Repeats under an idempotency key.
- Revoking a key, replacing it and disabling an account while up to 24 connections kept using them.
  Each took under 0.1 s, and shut the caller out.
- 11,436 posts to ten channels through two servers, one of them killed 15 times, with resizes,
  withdrawals, subjects, expiries, lost replies and old acknowledgements. Each station got every number
  once and in order, no window was overfull, and each state agreed with what the station got.
- A backlog of a million (withdrawn in 5.4 s, and no other request took over 0.2 s), 24 of the largest
  replies at once, 200 first looks at expired messages at once, and a restart of the database.

### Gaps that could hurt a user, worst first
1. **A command that the station carried out can be shown as `cancelled`,** though the link kept every
   step in README.md. With a timeout of 1,000 ms, post "OPEN". A fetch with `received: 0` is held up on
   the way, so the link gives up and fetches again, and gets "OPEN". Withdraw it (`in_flight: 1`). The
   first fetch arrives after the deadline, and the station acknowledges 1. The message is `cancelled`
   for good, and withdrawing it again says `cancelled: 1`.
2. **One resize can cut a station off, and can't be undone.** Post "STOP" and 299 messages of 200 bytes,
   resize from 16 to 256, and lose the next fetch's reply, which is 76 KB. Going back to 16, or even to
   255, gets 409 `too_many_in_flight`. Withdrawing all but the STOP still leaves a reply of 27 KB, so a
   link that can't carry that never gets the STOP. The ticket allows any size from 1 to 256, and wants
   a smaller window for just such a link. On a link that was only busy, shrinking from 16 to 4 took
   nine tries. This is the open question in NOTES.md.
3. **A disabled admin can keep a way in.** An admin adds a second admin, who makes a station's key, and
   the first is disabled with `revoke`. That key still fetched and acknowledged a STOP, which was shown
   as `delivered`. An owner's account can't be disabled at all (403 `outranked`).
4. **During an upgrade, a `cancelled` command can still go out.** With a copy from before withdrawals
   (22d27cc) still serving, a withdrawal said `cancelled: 1`, and a fetch from the old copy got the body.
5. **A station can get neither of two setpoints.** Post one with a subject and no expiry, and then
   another with that subject, which expires before the link fetches. The station gets two blanks.
6. **One lost reply holds up a STOP for the whole timeout,** which can be a day and can't be changed.
   After withdrawing the lost message and growing the window, a fetch still got nothing.
7. **A frozen copy holds up a channel.** With eight of its posts waiting, a STOP to the other copy took 24 s.
8. Smaller ones: a disabled supervisor's waiting command is still sent; a post that's retried once its
   idempotency key has aged a day is posted twice; `/healthz` is 200 while the database is down and posts
   get 503; and "North" and "north " are two stations. I didn't try filling the database.

### What's called proved
In a scratch copy, all 65 claims were still proved with these five slips in at once. None is in the
program, and I didn't run the tests on them. They are why README.md's list needed correcting.
- The fetch route also acknowledges `received`.
- A fetch ignores the reason that it read for a message's being stale, and blanks messages an hour early.
- A post takes its number from channel 1, whichever was named.
- Every change, a resize included, is made to the next channel's window.
- The resize route refuses every size but 1.
