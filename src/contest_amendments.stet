// While a contest's filing is open, staff can put right a slip in adding it.
import error
import json { Json }
import server/db { Tx }
import server/http { Staff }
import server/verbs { Verbs }
import ./access
import ./contest_rules
import ./contests { Contest }
import ./locks
import ./names { Name }

pub fn add_routes(edit router: http.Router<Text>) {
  router.change("PUT /contests/:id/name", rename_contest)
  router.change("DELETE /contests/:id", delete_contest)
}

fn lock_open_contest(staff: Staff<Text>, edit tx: Tx, id: Int) -> Contest {
  _ = locks.contest_list(edit tx, staff, contests.find(edit tx, id).stored.election_id)
  contest = locks.contest<Contest>(edit tx, staff, id)
  if contest.stored.stage != :filing { fail contest_rules.filing_closed() }
  contest
}

data NewName is Json { name: Name }

fn rename_contest(staff: Staff<Text>, edit tx: Tx, id: Int, new: NewName) {
  contest = lock_open_contest(staff, edit tx, id)
  contests.check_name(edit tx, new.name, contest.stored.election_id, own_id: id)
  tx.must_change("update {access.contests_for_staff(staff)} set name = {new.name} where id = {id}")
}

fn delete_contest(staff: Staff<Text>, edit tx: Tx, id: Int) {
  _ = lock_open_contest(staff, edit tx, id)
  if tx.find<Contest>(access.contests_ever_filed_in(staff), id) is not none {
    fail error.conflict("Someone has filed in that contest.", code: "has_filings")
  }

  tx.must_change("delete from {access.contests_for_staff(staff)} where id = {id}")
}
