stet 55 sha384:26ddffcae810c9e652173bd82c143449b901fbec22662ef3d37be99e9c436ea6b13803723d2f2c6d0cbd96cded67af8a

// All that this program may access.
limits src/main.stet
  may listen on ($HOST or 127.0.0.1):($PORT or 8080)
  may connect to $DATABASE_URL
  may connect to $SMTP

  // One file says which rows a statement can reach. Plain SQL can reach any.
  only src/access may use server/tables
  only src/nightly may use src/access.searches_for_job
  nobody may use db.unchecked

  // Each route that gives a page refuses the names that it doesn't take.
  only src/pages may use owned.Wanted.page

  // All mail goes through the nightly run, which records it first.
  only src/main, src/nightly may use server/mail

  // Only the relay's connection is listened to, for the words of a refusal.
  only src/nightly may use Net.implement
