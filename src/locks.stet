// Every lock that a change takes. Each is kept until the commit. Copies of the server share them,
// even copies of different builds, so a key here must never change.
//
// A change takes the ones that it needs in this order, so that two don't wait for each other:
//
//   1. The caller's account. The server library shares it among that account's changes, and a
//      change of role waits for them. Appointing an account waits for its change of role too, but
//      after 2, so a demotion mustn't lock a candidate.
//   2. `candidate`, to appoint or dismiss an agent.
//   3. `appointment`, to dismiss an agent. `access.mandate` takes it to file or withdraw, and a
//      demotion takes those that it ends.
//   4. `candidate_names_exclusive`, to correct a name, or `candidate_names_shared`, to withdraw,
//      close, draw or certify.
//   5. `election`, to change its stage or its version, or `contest_list`, to add, rename or delete
//      a contest. For one election, those are the same lock.
//   6. `election_steps`, to close, draw or certify an election.
//   7. A contest's ballot, to change it. `ballot_store.change` has the server library take it.
//   8. `contest`, to rename or delete it. Saving its ballot takes it too.
//
// Adding an election takes `election_names`, and none of 2 to 8.
import error
import sql { Row }
import server/db { Tx }
import server/http { Staff }
import ./access
import ./election_rules { Election }

// A candidate's appointments and dismissals take turns, so they're numbered and dated in order.
// Fails with 404 if there's no such candidate.
pub fn candidate(edit tx: Tx, staff: Staff<Text>, id: Int) {
  _ = error.found(tx.one<Int>("""
    select id from {access.registrations_for_staff(staff)} where id = {id} for no key update
    """))
}

// Waits for what the agent is doing for that candidate, and returns the appointment's number. Fails
// with 404 if it isn't in force.
pub fn appointment(edit tx: Tx, staff: Staff<Text>, candidate_id: Int, agent_id: Str) -> Int {
  error.found(tx.one<Int>("""
    select number from {access.in_force_for_staff(staff)}
    where candidate_id = {candidate_id} and agent_id = {agent_id} for update
    """))
}

// A correction has the candidates' names to itself. So until it commits, nobody else can draw a
// contest or publish a version with the old name. Nor can they hold one contest's lock and wait for
// another's.
pub fn candidate_names_exclusive(edit tx: Tx) {
  tx.execute("select pg_advisory_xact_lock(hashtext(current_schema() || '.candidate_names'))")
}

// Holds off corrections, and nothing else. Unlike a row's shared lock, this one isn't granted ahead
// of a correction that's waiting.
pub fn candidate_names_shared(edit tx: Tx) {
  tx.execute(
    "select pg_advisory_xact_lock_shared(hashtext(current_schema() || '.candidate_names'))"
  )
}

// To change an election's stage or version. Its row is also the lock on its list of contests, so
// none is added, renamed or deleted meanwhile, or gets another version.
pub fn election(edit tx: Tx, id: Int) -> Election { election_row(edit tx, id) }

// To add, rename or delete a contest. It locks the election, which then can't close, and returns
// it. The contests that have no election share one lock instead.
pub fn contest_list(edit tx: Tx, _: Staff<Text>, election_id: Int?) -> Election? {
  if election_id is some(id) { return election_row(edit tx, id) }
  tx.execute("select pg_advisory_xact_lock(hashtext(current_schema() || '.contest_names'))")
  none
}

// Fails with 404 if there's no such election.
fn election_row(edit tx: Tx, id: Int) -> Election {
  error.found(tx.find_for_update<Election>(access.elections_to_revise(), id))
}

// Unrelated contests' ballots can share a lock, so two elections' steps would deadlock unless they
// took turns.
pub fn election_steps(edit tx: Tx) {
  tx.execute("select pg_advisory_xact_lock(hashtext(current_schema() || '.election_steps'))")
}

// A filing and a closing both write the contest's row, so this holds them off. Fails with 404 if
// there's no such contest.
pub fn contest<R: Row + Owned>(edit tx: Tx, staff: Staff<Text>, id: Int) -> R {
  error.found(tx.find_for_update<R>(access.contests_for_staff(staff), id))
}

// The database can't tell which names count as the same, so new elections take turns to compare
// theirs.
pub fn election_names(edit tx: Tx) {
  tx.execute("select pg_advisory_xact_lock(hashtext(current_schema() || '.election_names'))")
}
