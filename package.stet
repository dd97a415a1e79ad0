stet 55 sha384:26ddffcae810c9e652173bd82c143449b901fbec22662ef3d37be99e9c436ea6b13803723d2f2c6d0cbd96cded67af8a

// All that this program may access. If its code needs more, stet check says what to add.
limits src/main.stet
  may listen on ($HOST or 127.0.0.1):($PORT or 8080)
  may connect to $DATABASE_URL

  // One file says which rows a statement can reach. Plain SQL can reach any (stet doc POSTGRES).
  only src/access may use server/tables

  // A group's key can name any channel, so this first checks that the caller may reach it.
  only src/window_store may use db.unchecked, server/db_group.update

  // An operator may take a channel's turn, but only to record what has expired.
  only src/history may use src/access.channels_to_look_into
