// The published versions of each contest's order, which anyone may read and download.
import error
import format
import json { Json }
import sql { Row }
import server/db { Page, Tx }
import server/http { Anyone, Response }
import server/owned
import server/sheets
import server/tables
import server/verbs { Verbs }
import ./access { Ids }
import ./contests { Contest }
import ./names
import ./places { Place }
import ./publishing { Event }

pub fn add_routes(edit router: http.Router<Text>) {
  // None of these routes reaches papers or appointments.
  claim never uses tables.Shared.rows except [
    access.contests,
    access.versions_of,
    access.candidates_on_ballot,
  ]

  router.query("GET /contests/:id/versions", list_versions)
  router.query("GET /contests/:id/versions/:number", show_version)
  router.query("GET /contests/:id/versions/:number/certified.csv", download_version)
  router.query("GET /contests/:id/certified.csv", download_latest)
}

data Summary is Json, Row {
  version: Int,
  event: Event,
  withdrawn_candidate_id: Int?,
  corrected_candidate_id: Int?,
  is_certified: Bool,
  published_at: Moment,
}

fn list_versions(_: Anyone, edit tx: Tx, id: Int, paging: owned.Wanted<100>) -> Page<Summary> {
  contest = contests.find(edit tx, id)
  tx.page<Summary>(access.versions_of(contest.id), "version", paging.page())
}

data Version is Row { summary: Summary, standing: Ids, last_correction: Int }

fn find(edit tx: Tx, contest_id: Int, number: Int) -> Version {
  error.found(
    tx.one<Version>("select * from {access.versions_of(contest_id)} where version = {number}")
  )
}

data VersionView is Json { summary: format.Flat<Summary>, order: List<Place> }

fn show_version(_: Anyone, edit tx: Tx, id: Int, number: Int) -> VersionView {
  claim if succeeds {
    last find(_, id, number) returned saved and places.shows(result.order, saved.standing.value)
  }

  found = find(edit tx, id, number)
  VersionView {
    summary: format.Flat(found.summary),
    order: places.of(edit tx, found.standing.value, found.last_correction),
  }
}

fn download_version(_: Anyone, edit tx: Tx, id: Int, number: Int) -> Response {
  download(edit tx, contests.find(edit tx, id), number)
}

fn download_latest(_: Anyone, edit tx: Tx, id: Int) -> Response {
  contest = contests.find(edit tx, id)
  if contest.stored.stage != :certified { fail not_certified() }
  download(edit tx, contest, contest.stored.version)
}

pub fn not_certified() -> error.Error {
  error.conflict("That order isn't certified.", code: "not_certified")
}

pub const columns: List<Text> = ["contest", "version", "position", "candidate_id", "candidate"]

pub fn cells(contest: Str, version: Int, place: Place) -> List<Text> {
  [contest, "{version}", "{place.position}", "{place.candidate_id}", place.name]
}

// A file may go on to a printer, so there's none for an order that isn't certified.
fn download(edit tx: Tx, contest: Contest, number: Int) -> Response {
  found = find(edit tx, contest.id, number)
  if not found.summary.is_certified { fail not_certified() }

  var sheet = names.new_sheet()
  sheet.write_row(columns)
  for place in places.of(edit tx, found.standing.value, found.last_correction) {
    sheet.write_row(cells(contest.name, number, place))
  }

  sheets.download("contest-{contest.id}-version-{number}.csv", sheet)
}
