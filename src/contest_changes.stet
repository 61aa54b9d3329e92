// Applies a contest's rules to what's saved, for a request that names one contest.
import error
import sql
import server/db { Tx }
import server/http { Staff }
import ./access { Mandate }
import ./ballot_store { Outcome }
import ./contest_rules { Action }
import ./election_changes
import ./locks
import ./lot { Seed }

pub fn file(edit tx: Tx, mandate: Mandate, contest_id: Int) -> Outcome {
  ballot_store.change(edit tx, contest_id, :file(mandate.candidate_id), mandate.agent_id)
}

pub fn withdraw(edit tx: Tx, mandate: Mandate, contest_id: Int) -> Outcome {
  // A withdrawal from an election's contest goes through that election.
  claim if succeeds {
    last election_of(_, contest_id) returned found
      and if found is some(id) {
        any election_changes.revise(_, revised, contest_ids, revision) returned _ {
          revised == id and contest_ids == [contest_id] and revision is :withdrawal(_)
        }
      } else {
        ballot_store.change returned _
      }
  }

  locks.candidate_names_shared(edit tx)
  if election_of(edit tx, contest_id) is some(election_id) {
    return election_changes.revise(edit tx, election_id, [contest_id], :withdrawal(mandate))[0]
  }

  ballot_store.change(edit tx, contest_id, :withdraw(mandate.candidate_id), mandate.agent_id)
}

pub fn close(edit tx: Tx, staff: Staff<Text>, contest_id: Int) -> Outcome {
  outcome = change_alone(edit tx, staff, contest_id, :close)

  // It's dated under the contest's lock, so no filing has a later date.
  tx.must_change("""
    update {access.contests_for_staff(staff)} set closed_at = clock_timestamp()
    where id = {contest_id}
    """)
  outcome
}

pub fn draw(edit tx: Tx, staff: Staff<Text>, contest_id: Int, seed: Seed) -> Outcome {
  change_alone(edit tx, staff, contest_id, :draw(seed))
}

pub fn certify(edit tx: Tx, staff: Staff<Text>, contest_id: Int, version: Int) -> Outcome {
  change_alone(edit tx, staff, contest_id, :certify(version))
}

fn change_alone(edit tx: Tx, staff: Staff<Text>, contest_id: Int, action: Action) -> Outcome {
  claim before ballot_store.change(_, changed, applied, _, _) {
    changed == contest_id and applied == action and last election_of(_, contest_id) returned none
  }

  locks.candidate_names_shared(edit tx)
  if election_of(edit tx, contest_id) is not none {
    fail error.conflict("That contest moves with its election.", code: "in_election")
  }

  ballot_store.change(edit tx, contest_id, action, staff.id)
}

pub data Membership { id: Int, election_id: Int? }
pub Membership is sql.Row

// This never changes, so it needs no lock. Fails with 404 if there's no such contest.
fn election_of(edit tx: Tx, contest_id: Int) -> Int? {
  error.found(tx.find<Membership>(access.contests(), contest_id)).election_id
}
