// The contests on the county's ballots. Staff add them, and anyone may read them.
import error
import json { Json }
import sql { Row }
import server/db { Page, Tx }
import server/http { Anyone, Created, Staff }
import server/owned
import server/row
import server/tables
import server/verbs { Verbs }
import ./access { Added }
import ./contest_rules { Stage }
import ./ballot_store
import ./elections
import ./locks
import ./names { Name }
import ./places

pub fn add_routes(edit router: http.Router<Text>) {
  // None of these routes reaches papers or appointments.
  claim never uses tables.Shared.rows except [
    access.contests,
    access.contests_for_staff,
    locks.contest_list,
    access.candidates_on_ballot,
  ]

  router.change("POST /contests", add_contest)
  router.read("GET /contests", list_contests)
  router.query("GET /contests/:id", show_contest)
}

data NewContest is Json { name: Name, election_id: Int? = none }

fn add_contest(staff: Staff<Text>, edit tx: Tx, new: NewContest) -> Created<Added> {
  if locks.contest_list(edit tx, staff, new.election_id) is some(locked) {
    locked.check_room(elections.contests_of(edit tx, locked.id).size)
  }

  check_name(edit tx, new.name, new.election_id)
  Created(row.required(tx.execute_one<Added>("""
    insert into {access.contests_for_staff(staff)} (name, election_id)
    values ({new.name}, {new.election_id}) returning id
    """)))
}

// The database can't work out a name's key, so this compares them under `locks.contest_list`.
pub fn check_name(edit tx: Tx, name: Str, election_id: Int?, own_id: Int? = none) {
  listed = access.contests().where(match election_id {
    some(id) => "election_id = {id}"
    none => "election_id is null"
  })

  taken = tx.all<Text>("select name from {listed} where id is distinct from {own_id}")
  if names.is_among(name, taken) {
    fail error.conflict("Another contest has that name.", code: "name_taken")
  }
}

data Summary is Json, Row { id: Int, name: Text, election_id: Int?, stage: Stage, version: Int }

fn list_contests(_: Anyone, paging: owned.Wanted<100>) -> Page<Summary> {
  db.page<Summary>(access.contests(), "id", paging.page())
}

pub data Contest { id: Int, name: Text, closed_at: Moment?, stored: ballot_store.Stored }

pub Contest is Row

pub fn find(edit tx: Tx, id: Int) -> Contest {
  error.found(tx.find<Contest>(access.contests(), id))
}

data Listed is Json { position: Int?, candidate_id: Int, name: Text }

data ContestView is Json {
  id: Int,
  name: Text,
  election_id: Int?,
  stage: Stage,
  version: Int,
  closed_at: Moment?,
  candidates: List<Listed>,
}

// Until the draw, the candidates are in the order that they filed, and have no positions.
fn show_contest(_: Anyone, edit tx: Tx, id: Int) -> ContestView {
  contest = find(edit tx, id)
  ballot = contest.stored.ballot()
  candidates = places.of(edit tx, ballot.standing, last_correction: none).map(place => {
    Listed {
      position: ballot.position(place.candidate_id),
      candidate_id: place.candidate_id,
      name: place.name,
    }
  })

  ContestView {
    id,
    name: contest.name,
    election_id: ballot.election_id,
    stage: ballot.stage,
    version: ballot.version,
    closed_at: contest.closed_at,
    candidates,
  }
}
