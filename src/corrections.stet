// Staff correct a candidate's name. What's already published keeps the name that it had, so each
// order that they're in is published again.
import error
import json { Json }
import server/db { Tx }
import server/http { Staff }
import server/row
import server/verbs { Verbs }
import ./access { Candidate }
import ./ballots
import ./names { Name }

pub fn add_routes(edit router: http.Router<Text>) {
  router.change("PUT /candidates/:id/name", correct_name)
}

data NewName is Json { name: Name }

fn correct_name(staff: Staff<Text>, edit tx: Tx, id: Int, new: NewName) {
  ballots.lock_names(edit tx)
  candidate = error.found(tx.find<Candidate>(access.names_for_staff(staff), id))
  if new.name == candidate.name { return }

  corrections = access.corrections_for_staff(staff)
  last_number = row.required(tx.one<Int>("select coalesce(max(number), 0) from {corrections}"))
  tx.execute("""
    insert into {corrections} (number, candidate_id, name)
    values ({last_number + 1}, {candidate.id}, {new.name})
    """)
  ballots.publish_correction(edit tx, staff, candidate.id)
}
