// The contests on the county's ballots. Staff add them, and anyone may read them.
import error
import json { Json }
import sql { Row }
import server/db { Page, Tx }
import server/http { Anyone, Created, Staff }
import server/owned
import server/row
import server/tables
import server/verbs { Verbs }
import ./access
import ./ballot { Stage }
import ./ballots
import ./election { Election }
import ./names { Name }
import ./places

pub fn add_routes(edit router: http.Router<Text>) {
  // None of these routes reaches papers or appointments.
  claim never uses tables.Shared.rows except [
    access.contests,
    access.contests_for_staff,
    access.elections_for_staff,
    access.candidates_on_ballot,
  ]

  router.change("POST /contests", add_contest)
  router.read("GET /contests", list_contests)
  router.query("GET /contests/:id", show_contest)
}

data NewContest is Json { name: Name, election_id: Int? = none }
data Added is Json, Row { id: Int }

fn add_contest(staff: Staff<Text>, edit tx: Tx, new: NewContest) -> Created<Added> {
  taken = match new.election_id {
    some(election_id) => names_in_open_election(staff, edit tx, election_id)
    none => names_outside_elections(edit tx)
  }

  if names.is_among(new.name, taken) {
    fail error.conflict("Another contest has that name.", code: "name_taken")
  }

  Created(row.required(tx.execute_one<Added>("""
    insert into {access.contests_for_staff(staff)} (name, election_id)
    values ({new.name}, {new.election_id}) returning id
    """)))
}

// The database can't work out a name's key, so new contests take turns to compare theirs.
fn names_outside_elections(edit tx: Tx) -> List<Text> {
  tx.execute("select pg_advisory_xact_lock(hashtext(current_schema() || '.contest_names'))")
  tx.all<Text>("select name from {access.contests()} where election_id is null")
}

// Returns the names of the election's contests, or fails if it can't have another. The election
// stays locked, so it can't close or fill up before the commit.
fn names_in_open_election(staff: Staff<Text>, edit tx: Tx, election_id: Int) -> List<Text> {
  locked = error.found(tx.find_for_update<Election>(access.elections_for_staff(staff), election_id))
  taken = tx.all<Text>("select name from {access.contests()} where election_id = {election_id}")
  locked.check_room(taken.size)
  taken
}

data Summary is Json, Row { id: Int, name: Text, election_id: Int?, stage: Stage, version: Int }

fn list_contests(_: Anyone, paging: owned.Wanted<100>) -> Page<Summary> {
  db.page<Summary>(access.contests(), "id", paging.page())
}

pub data Contest { id: Int, name: Text, closed_at: Moment?, stored: ballots.Stored }

pub Contest is Row

pub fn find(edit tx: Tx, id: Int) -> Contest {
  error.found(tx.find<Contest>(access.contests(), id))
}

data Listed is Json { position: Int?, candidate_id: Int, name: Text }

data ContestView is Json {
  id: Int,
  name: Text,
  election_id: Int?,
  stage: Stage,
  version: Int,
  closed_at: Moment?,
  candidates: List<Listed>,
}

// Until the draw, the candidates are in the order that they filed, and have no positions.
fn show_contest(_: Anyone, edit tx: Tx, id: Int) -> ContestView {
  contest = find(edit tx, id)
  ballot = contest.stored.ballot()
  candidates = places.of(edit tx, ballot.standing, last_correction: none).map(place => {
    Listed {
      position: ballot.position(place.candidate_id),
      candidate_id: place.candidate_id,
      name: place.name,
    }
  })

  ContestView {
    id,
    name: contest.name,
    election_id: ballot.election_id,
    stage: ballot.stage,
    version: ballot.version,
    closed_at: contest.closed_at,
    candidates,
  }
}
