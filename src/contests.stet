// The contests on the county's ballots, which anyone may read.
import json { Json }
import sql { Row }
import server/db { Page }
import server/http { Anyone }
import server/owned
import server/verbs { Verbs }
import ./access

pub fn add_routes(edit router: http.Router<Text>) { router.read("GET /contests", list_contests) }

data Summary is Json, Row { id: Int, name: Text }

fn list_contests(_: Anyone, paging: owned.Wanted<100>) -> Page<Summary> {
  db.page<Summary>(access.contests(), "id", paging.page())
}
