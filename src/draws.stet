// Staff close filing, draw the lot and certify the order, for one contest or a whole election.
// Anyone may replay a contest's draw.
import error
import json { Json }
import server/db { Tx }
import server/http { Anyone, Created, Staff }
import server/tables
import server/verbs { Verbs }
import ./access
import ./ballot_store { Outcome }
import ./contest_changes
import ./contests
import ./election_changes
import ./lot { Seed }

pub fn add_routes(edit router: http.Router<Text>) {
  // None of these routes reaches papers or appointments.
  claim never uses tables.Shared.rows except [
    access.contests,
    access.contests_for_staff,
    access.elections,
    access.elections_for_staff,
    access.elections_to_revise,
    access.versions_to_publish,
    access.election_versions_to_publish,
  ]

  router.change("POST /contests/:id/closing", close)
  router.change("POST /contests/:id/draw", draw)
  router.query("GET /contests/:id/draw", replay)
  router.change("POST /contests/:id/certification", certify)
  router.change("POST /elections/:id/closing", close_election)
  router.change("POST /elections/:id/draw", draw_election)
  router.change("POST /elections/:id/certification", certify_election)
}

fn close(staff: Staff<Text>, edit tx: Tx, id: Int) -> Created<Outcome> {
  Created(contest_changes.close(edit tx, staff, id))
}

fn close_election(staff: Staff<Text>, edit tx: Tx, id: Int) -> Created<Outcome> {
  Created(election_changes.close(edit tx, staff, id))
}

data NewDraw is Json { seed: Seed }

fn draw(staff: Staff<Text>, edit tx: Tx, id: Int, new: NewDraw) -> Created<Outcome> {
  Created(contest_changes.draw(edit tx, staff, id, new.seed))
}

fn draw_election(staff: Staff<Text>, edit tx: Tx, id: Int, new: NewDraw) -> Created<Outcome> {
  Created(election_changes.draw(edit tx, staff, id, new.seed))
}

data Ticket is Json { candidate_id: Int, ticket: Text }
data Replay is Json { seed: Text, candidate_ids: List<Int>, replayed: List<Ticket> }

// This draws the lot afresh from its record, so that the reader can compare it with version 1.
fn replay(_: Anyone, edit tx: Tx, id: Int) -> Replay {
  // It gives the recorded seed and list, and the order that those two give.
  claim if succeeds {
    last contests.find(_, id) returned contest
      and result.seed == contest.stored.seed
      and result.candidate_ids == contest.stored.drawn_from.value
  }

  claim if succeeds {
    result.replayed.map(each => each.candidate_id) == lot.draw(result.seed, result.candidate_ids)
  }

  ballot = contests.find(edit tx, id).stored.ballot()
  if not ballot.stage.has_order() { fail error.not_found("The lot hasn't been drawn.") }
  replayed = lot.draw(ballot.seed, ballot.drawn_from).map(candidate_id => {
    Ticket { candidate_id, ticket: lot.ticket(ballot.seed, candidate_id) }
  })

  Replay { seed: ballot.seed, candidate_ids: ballot.drawn_from, replayed }
}

data Certification is Json { version: Int }

fn certify(staff: Staff<Text>, edit tx: Tx, id: Int, checked: Certification) -> Created<Outcome> {
  Created(contest_changes.certify(edit tx, staff, id, checked.version))
}

fn certify_election(
  staff: Staff<Text>,
  edit tx: Tx,
  id: Int,
  checked: Certification,
) -> Created<Outcome> {
  Created(election_changes.certify(edit tx, staff, id, checked.version))
}
