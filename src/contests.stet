// The contests on the county's ballots. Staff add them, and anyone may read them.
import error
import json { Json }
import sql { Row }
import server/db { Page, Tx }
import server/http { Anyone, Created, Staff }
import server/owned
import server/row
import server/tables
import server/verbs { Verbs }
import ./access
import ./ballot { Stage }
import ./ballots
import ./names { Name }
import ./places

pub fn add_routes(edit router: http.Router<Text>) {
  // None of these routes reaches papers or appointments.
  claim never uses tables.Shared.rows except [
    access.contests,
    access.contests_for_staff,
    access.candidates_on_ballot,
  ]

  router.change("POST /contests", add_contest)
  router.read("GET /contests", list_contests)
  router.query("GET /contests/:id", show_contest)
}

data NewContest is Json { name: Name }
data Added is Json, Row { id: Int }

fn add_contest(staff: Staff<Text>, edit tx: Tx, new: NewContest) -> Created<Added> {
  // The database can't work out a name's key, so new contests take turns to compare theirs.
  tx.execute("select pg_advisory_xact_lock(hashtext(current_schema() || '.contest_names'))")
  key = names.key(new.name)
  if tx.all<Text>("select name from {access.contests()}").any(taken => names.key(taken) == key) {
    fail error.conflict("Another contest has that name.", code: "name_taken")
  }

  Created(row.required(tx.execute_one<Added>("""
    insert into {access.contests_for_staff(staff)} (name) values ({new.name}) returning id
    """)))
}

data Summary is Json, Row { id: Int, name: Text, stage: Stage, version: Int }

fn list_contests(_: Anyone, paging: owned.Wanted<100>) -> Page<Summary> {
  db.page<Summary>(access.contests(), "id", paging.page())
}

pub data Contest { id: Int, name: Text, closed_at: Moment?, stored: ballots.Stored }
pub Contest is Row

pub fn find(edit tx: Tx, id: Int) -> Contest {
  error.found(tx.find<Contest>(access.contests(), id))
}

data Listed is Json { position: Int?, candidate_id: Int, name: Text }

data ContestView is Json {
  id: Int,
  name: Text,
  stage: Stage,
  version: Int,
  closed_at: Moment?,
  candidates: List<Listed>,
}

// Until the draw, the candidates are in the order that they filed, and have no positions.
fn show_contest(_: Anyone, edit tx: Tx, id: Int) -> ContestView {
  contest = find(edit tx, id)
  ballot = contest.stored.ballot()
  candidates = places.of(edit tx, ballot.standing).map(place => {
    Listed {
      position: ballot.position(place.candidate_id),
      candidate_id: place.candidate_id,
      name: place.name,
    }
  })

  ContestView {
    id,
    name: contest.name,
    stage: ballot.stage,
    version: ballot.version,
    closed_at: contest.closed_at,
    candidates,
  }
}
