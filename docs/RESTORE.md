# Restoring a backup

The relay can't know what happened after the backup, so a restore loses or undoes all of it:

- Later messages, stations, channels, accounts and keys are gone, and their numbers and ids are used again.
  So are later idempotency keys, and a post that's retried under one is posted again.
- A message that was delivered, withdrawn or superseded since is waiting or in flight again, with its body.
- Revoked and replaced keys, disabled accounts, old passwords and ended sessions work again.
- Each channel has its old size and serial. A station that's ahead of it gets 409 `beyond_sent`.

These steps bring each station back on its own channels, with its `received` as it is.

1. Stop every copy of the relay, and restore the database. Then mark it as restored, so that the next
   start ends every session:

       psql "$DATABASE_URL" -c 'update st_origin set is_copy = true'

2. Start the relay where no link or supervisor can reach it, and log in as `OWNER`. Disable again the
   accounts that had been disabled. A password that had changed has to be changed again too, so disable
   its account if someone else knows the old one.
3. Replace every station's key with `POST /stations/:id/key`, or revoke it if it should have none. Don't
   give a link its new key yet.
4. If anything has been posted since the restore, withdraw it.
5. Ask each station for its `received` on each channel. Don't guess. With `api` and `field` from README.md,
   and the station's new key in `KEY`, run `catch_up CHANNEL RECEIVED WINDOW_SIZE` for each channel, even
   one whose station isn't ahead. If it fails, it's safe to run again.

       catch_up() (
         set -e
         channel=/channels/$1 received=$2 size=$3
         posted=$(api $OWNER $channel | field posted)
         sent=$(api $OWNER $channel | field sent)

         # Use up the numbers that were lost, and withdraw every body that the station never had.
         last=$posted
         while [ $last -lt $received ]; do
           api $OWNER $channel/messages --json '{"body": "lost in a restore"}'
           last=$((last + 1))
         done
         had=$((posted < received ? posted : received))
         [ $had -eq $last ] || api $OWNER $channel/withdraw --json "{\"from\": $((had + 1)), \"through\": $last}"

         # Stand in for the link, one message at a time, until the relay is level with the station.
         api $OWNER $channel/resize --json '{"window_size": 1}'
         while [ $sent -lt $received ]; do
           api $KEY /link$channel/ack --json "{\"through\": $sent}"
           api $KEY /link$channel/fetch --json "{\"received\": $sent}"
           sent=$((sent + 1))
         done
         api $KEY /link$channel/ack --json "{\"through\": $received}"
         api $OWNER $channel/resize --json "{\"window_size\": $size}"
       )

6. Add again any station or channel that's gone. Its link has to forget the lost channel, whose id may now
   be another's, and start on the new one with a `received` of 0.
7. Let the links reach the relay, give each its key, and see that its fetches succeed. Then let supervisors
   back in. **All that a station hadn't received has been withdrawn, even a STOP,** since it may have been
   called back after the backup. So they have to post again what's still wanted, and mustn't retry a post
   from before the restore.

For messages that a station got after the backup, go by its own record. A number that was lost shows as a
cancelled "lost in a restore", one that came as a blank may show as `delivered`, and one whose expiry has
since passed may show as `cancelled`.
