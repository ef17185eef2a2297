stet 55 sha384:26ddffcae810c9e652173bd82c143449b901fbec22662ef3d37be99e9c436ea6b13803723d2f2c6d0cbd96cded67af8a

// All that this program may access. If its code needs more, stet check says what to add.
limits src/main.stet
  may listen on ($HOST or 127.0.0.1):($PORT or 8080)
  may connect to $DATABASE_URL

  // One file says which rows a statement can reach. Plain SQL can reach any (stet doc POSTGRES).
  only src/access may use server/tables
  nobody may use db.unchecked

  // Switches are only saved from a board, which has no circle.
  only src/stored_board may use src/access.writable_switches, src/access.writable_prerequisites
  only src/stored_board may use src/access.writable_named_users

  // A list of rows is always written in the same order, so that two writers can't deadlock over it.
  only src/rows may use db.Tx.insert_all
