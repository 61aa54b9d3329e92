// An election is the contests that are printed on one ballot. Staff add them, and anyone may read
// them.
import error
import format
import json { Json }
import sql { Row }
import server/db { Page, Tx }
import server/http { Anyone, Created, Staff }
import server/owned
import server/row
import server/tables
import server/verbs { Verbs }
import ./access { Added }
import ./contest_rules { Stage }
import ./locks
import ./names { Name }

pub fn add_routes(edit router: http.Router<Text>) {
  // None of these routes reaches papers or appointments.
  claim never uses tables.Shared.rows except [
    access.elections,
    access.elections_for_staff,
    access.contests,
  ]

  router.change("POST /elections", add_election)
  router.read("GET /elections", list_elections)
  router.query("GET /elections/:id", show_election)
}

data NewElection is Json { name: Name }

fn add_election(staff: Staff<Text>, edit tx: Tx, new: NewElection) -> Created<Added> {
  locks.election_names(edit tx)
  if names.is_among(new.name, tx.all<Text>("select name from {access.elections()}")) {
    fail error.conflict("Another election has that name.", code: "name_taken")
  }

  Created(row.required(tx.execute_one<Added>("""
    insert into {access.elections_for_staff(staff)} (name) values ({new.name}) returning id
    """)))
}

// Of an election, or of one of its contests.
pub data Summary { id: Int, name: Text, stage: Stage, version: Int }
pub Summary is Json, Row

fn list_elections(_: Anyone, paging: owned.Wanted<100>) -> Page<Summary> {
  db.page<Summary>(access.elections(), "id", paging.page())
}

pub data Details {
  id: Int,
  name: Text,
  stage: Stage,
  version: Int,
  closed_at: Moment?,
  seed: Text?,
}

pub Details is Json, Row

pub fn find(edit tx: Tx, id: Int) -> Details {
  error.found(tx.find<Details>(access.elections(), id))
}

// In the order that they were added.
pub fn contests_of(edit tx: Tx, id: Int) -> List<Summary> {
  tx.all<Summary>("""
    select id, name, stage, version from {access.contests()} where election_id = {id} order by id
    """)
}

data ElectionView is Json { details: format.Flat<Details>, contests: List<Summary> }

fn show_election(_: Anyone, edit tx: Tx, id: Int) -> ElectionView {
  ElectionView { details: format.Flat(find(edit tx, id)), contests: contests_of(edit tx, id) }
}
