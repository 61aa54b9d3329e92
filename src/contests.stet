// The contests on the county's ballots. Staff add them, and anyone may read them.
import error
import json { Json }
import sql { Row }
import server/db { Page, Tx }
import server/http { Anyone, Created, Staff }
import server/owned
import server/verbs { Verbs }
import ./access
import ./ballot { Stage }
import ./names { Name }

pub fn add_routes(edit router: http.Router<Text>) {
  router.change("POST /contests", add_contest)
  router.read("GET /contests", list_contests)
}

data NewContest is Json { name: Name }
data Added is Json, Row { id: Int }

fn add_contest(staff: Staff<Text>, edit tx: Tx, new: NewContest) -> Created<Added> {
  added = tx.execute_one<Added>("""
    insert into {access.contests_for_staff(staff)} (name) values ({new.name})
    on conflict (name) do nothing returning id
    """)
  Created(added else fail error.conflict("Another contest has that name.", code: "name_taken"))
}

data Summary is Json, Row { id: Int, name: Text, stage: Stage, version: Int }

fn list_contests(_: Anyone, paging: owned.Wanted<100>) -> Page<Summary> {
  db.page<Summary>(access.contests(), "id", paging.page())
}
