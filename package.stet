stet 55 sha384:26ddffcae810c9e652173bd82c143449b901fbec22662ef3d37be99e9c436ea6b13803723d2f2c6d0cbd96cded67af8a

// All that this program may access. If its code needs more, stet check says what to add.
limits src/main.stet
  may listen on ($HOST or 127.0.0.1):($PORT or 8080)
  may connect to $DATABASE_URL

  // One file says which rows a statement can reach. Plain SQL can reach any (stet doc POSTGRES).
  only src/access may use server/tables
  only src/ballot_store may use db.unchecked, server/db_group.update
  only src/publishing may use src/access.versions_to_publish, src/access.election_versions_to_publish
  only src/election_changes, src/locks may use src/access.elections_to_revise

  // Only these ask for a mandate or a member of staff, and take the locks that come first.
  only src/candidate_corrections, src/contest_changes, src/election_changes may use src/ballot_store.change

  // Accounts aren't among those tables, and a version's row has the id of the agent who withdrew.
  only src/access, src/accounts, src/database, src/main may use server/members, server/members_sql
