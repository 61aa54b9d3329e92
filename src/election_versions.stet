// The published versions of each election, which anyone may read and download. Each has the order
// that every contest had at one moment.
import csv
import error
import format
import json { Json }
import sql { Row }
import server/db { Page, Tx }
import server/http { Anyone, Response }
import server/owned
import server/sheets
import server/tables
import server/verbs { Verbs }
import ./access
import ./ballots { Event, Ids }
import ./elections { Details }
import ./places { Place }
import ./versions

pub fn add_routes(edit router: http.Router<Text>) {
  // None of these routes reaches papers or appointments.
  claim never uses tables.Shared.rows except [
    access.elections,
    access.versions_of_election,
    access.contests,
    access.versions_in_elections,
    access.candidates_on_ballot,
  ]

  router.query("GET /elections/:id/versions", list_versions)
  router.query("GET /elections/:id/versions/:number", show_version)
  router.query("GET /elections/:id/versions/:number/certified.csv", download_version)
  router.query("GET /elections/:id/certified.csv", download_latest)
}

data Summary is Json, Row {
  version: Int,
  event: Event,
  contest_id: Int?,
  withdrawn_candidate_id: Int?,
  is_certified: Bool,
  published_at: Moment,
}

fn list_versions(_: Anyone, edit tx: Tx, id: Int, paging: owned.Wanted<100>) -> Page<Summary> {
  election = elections.find(edit tx, id)
  tx.page<Summary>(access.versions_of_election(election.id), "version", paging.page())
}

fn find(edit tx: Tx, election_id: Int, number: Int) -> Summary {
  error.found(tx.one<Summary>("""
    select * from {access.versions_of_election(election_id)} where version = {number}
    """))
}

data Order is Row { contest_id: Int, name: Text, version: Int, standing: Ids }

// Returns the latest version that each contest had at this version of its election. The contests
// are in the order that they were added.
fn orders_at(edit tx: Tx, election_id: Int, number: Int) -> List<Order> {
  tx.all<Order>("""
    select contest.id as contest_id, contest.name, latest.version, latest.standing
    from {access.contests()}, lateral (
      select version, standing from {access.versions_in_elections()}
      where ballot_version.contest_id = contest.id and election_version <= {number}
      order by election_version desc limit 1) latest
    where contest.election_id = {election_id} order by contest.id
    """)
}

data ContestView is Json { contest_id: Int, name: Text, version: Int, order: List<Place> }
data VersionView is Json { summary: format.Flat<Summary>, contests: List<ContestView> }

fn show_version(_: Anyone, edit tx: Tx, id: Int, number: Int) -> VersionView {
  summary = find(edit tx, id, number)
  contests = orders_at(edit tx, id, number).map(saved => {
    ContestView {
      contest_id: saved.contest_id,
      name: saved.name,
      version: saved.version,
      order: places.of(edit tx, saved.standing.value),
    }
  })

  VersionView { summary: format.Flat(summary), contests }
}

fn download_version(_: Anyone, edit tx: Tx, id: Int, number: Int) -> Response {
  download(edit tx, elections.find(edit tx, id), number)
}

fn download_latest(_: Anyone, edit tx: Tx, id: Int) -> Response {
  election = elections.find(edit tx, id)
  if election.stage != :certified { fail versions.not_certified() }
  download(edit tx, election, election.version)
}

fn download(edit tx: Tx, election: Details, number: Int) -> Response {
  if not find(edit tx, election.id, number).is_certified { fail versions.not_certified() }

  var sheet = csv.Writer.for_people(',')
  sheet.write_row(["election", "election_version"] + versions.columns)
  for saved in orders_at(edit tx, election.id, number) {
    // The contest is still printed.
    if saved.standing.value.is_empty() {
      sheet.write_row([election.name, "{number}", saved.name, "{saved.version}", "", "", ""])
    }

    for place in places.of(edit tx, saved.standing.value) {
      sheet.write_row(
        [election.name, "{number}"] + versions.cells(saved.name, saved.version, place)
      )
    }
  }

  sheets.download("election-{election.id}-version-{number}.csv", sheet)
}
