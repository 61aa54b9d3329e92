// Staff correct a candidate's name. What's already published keeps the name that it had, so each
// order that they're in is published again. Every correction stays on record.
import error
import json { Json }
import server/db { Page, Tx }
import server/http { MaybeStaff, Staff }
import server/owned
import server/row
import server/verbs { Verbs }
import ./access { Candidate, Correction, Printed }
import ./ballot_store
import ./candidates
import ./contest_changes { Membership }
import ./election_changes
import ./locks
import ./names { Name, SavedName }

pub fn add_routes(edit router: http.Router<Text>) {
  router.change("PUT /candidates/:id/name", correct_name)
  router.query("GET /candidates/:id/corrections", list_corrections)
}

// A correction's one body is read as both of these. An older build saved names that are now
// refused, and sending a candidate's present name has to get 204 even if it's one of those. So
// `SentName` is read first, with only the rules that every saved name meets.
data SentName is Json { name: SavedName }

// This is read once the candidate has been found and the name is known to be new.
data NewName is Json { name: Name }

fn correct_name(
  staff: Staff<Text>,
  edit tx: Tx,
  id: Int,
  sent: SentName,
  body: http.Later<NewName>,
) {
  locks.candidate_names_exclusive(edit tx)
  candidate = error.found(tx.find<Candidate>(access.candidates_for_staff(staff), id))
  if sent.name == candidate.name { return }
  new = body.read()
  check_rivals(edit tx, staff, candidate.id, new.name)

  corrections = access.corrections_for_staff(staff)
  last_number = row.required(tx.one<Int>("select coalesce(max(number), 0) from {corrections}"))
  tx.execute("""
    insert into {corrections} (number, candidate_id, name, corrected_by, corrected_at)
    values ({last_number + 1}, {candidate.id}, {new.name}, {staff.id}, clock_timestamp())
    """)
  publish_correction(edit tx, staff, candidate.id)
}

// A ballot is read by its names, so taking a rival's would be as good as taking their position.
pub fn check_rivals(edit tx: Tx, staff: Staff<Text>, candidate_id: Int, name: Str) {
  wanted = names.key(name)
  for contest in drawn_contests_of(edit tx, staff, candidate_id) {
    printed = tx.all<Printed>("select * from {access.names_printed_in(contest.id)} printed")
    same = printed.filter(each => names.key(each.name) == wanted)
    was_own_at_draw = same.any(each => each.id == candidate_id and each.is_at_draw)
    if same.any(each => each.id != candidate_id) and not was_own_at_draw {
      fail error.conflict("A rival has had that name on a drawn ballot.", code: "rivals_name")
    }
  }
}

// Publishes a version of each order that the candidate is in. Their correction has to have been
// saved, under `locks.candidate_names_exclusive`.
fn publish_correction(edit tx: Tx, staff: Staff<Text>, candidate_id: Int) {
  // It does nothing else to any ballot.
  claim before ballot_store.change(_, _, action, _, _) { action == :correct(candidate_id) }

  drawn = drawn_contests_of(edit tx, staff, candidate_id)
  for election_id, contests in drawn.group_by(contest => contest.election_id) {
    match election_id {
      some(id) => {
        contest_ids = contests.map(contest => contest.id)
        _ = election_changes.revise(edit tx, id, contest_ids, :correction(staff, candidate_id))
      }
      none => for contest in contests {
        _ = ballot_store.change(edit tx, contest.id, :correct(candidate_id), staff.id)
      }
    }
  }
}

fn drawn_contests_of(edit tx: Tx, staff: Staff<Text>, candidate_id: Int) -> List<Membership> {
  tx.all<Membership>("""
    select id, election_id from {access.contests_standing_in(staff, candidate_id)}
    where stage in ('drawn', 'certified') order by id
    """)
}

fn list_corrections(
  user: MaybeStaff<Text>,
  edit tx: Tx,
  id: Int,
  paging: owned.Wanted<100>,
) -> Page<Correction> {
  candidate = candidates.find_visible(user, edit tx, id)
  record = access.visible_corrections(user).where("candidate_id = {candidate.id}")
  tx.page<Correction>(record, "number", paging.page())
}
