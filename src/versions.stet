// The published versions of each contest's order, which anyone may read.
import error
import format
import json { Json }
import sql { Row }
import server/db { Page, Tx }
import server/http { Anyone }
import server/owned
import server/verbs { Verbs }
import ./access
import ./ballots { Event, Ids }
import ./contests
import ./places { Place }

pub fn add_routes(edit router: http.Router<Text>) {
  router.query("GET /contests/:id/versions", list_versions)
  router.query("GET /contests/:id/versions/:number", show_version)
}

data Summary is Json, Row {
  version: Int,
  event: Event,
  withdrawn_candidate_id: Int?,
  is_certified: Bool,
  published_at: Moment,
}

fn list_versions(_: Anyone, edit tx: Tx, id: Int, paging: owned.Wanted<100>) -> Page<Summary> {
  contest = contests.find(edit tx, id)
  tx.page<Summary>(access.versions_of(contest.id), "version", paging.page())
}

data Version is Row { summary: Summary, standing: Ids }

fn find(edit tx: Tx, contest_id: Int, number: Int) -> Version {
  error.found(
    tx.one<Version>("select * from {access.versions_of(contest_id)} where version = {number}")
  )
}

data VersionView is Json { summary: format.Flat<Summary>, order: List<Place> }

fn show_version(_: Anyone, edit tx: Tx, id: Int, number: Int) -> VersionView {
  found = find(edit tx, id, number)
  VersionView {
    summary: format.Flat(found.summary),
    order: places.of(edit tx, found.standing.value),
  }
}
