// The published versions of each election, which anyone may read and download. Each has the order
// that every contest had at one moment.
import csv
import error
import json { Json }
import sql { Row }
import server/db { Page, Tx }
import server/http { Anyone, Stream }
import server/owned
import server/sheets
import server/tables
import server/verbs { Verbs }
import ./access { Ids }
import ./elections { Details }
import ./names
import ./places { Place }
import ./publishing { Event }
import ./contest_versions

pub fn add_routes(edit router: http.Router<Text>) {
  // None of these routes reaches papers or appointments.
  claim never uses tables.Shared.rows except [
    access.elections,
    access.versions_of_election,
    access.contests,
    access.contest_versions_in,
    access.candidates_on_ballot,
  ]

  router.query("GET /elections/:id/versions", list_versions)

  // A version can have 500,000 candidates, so these send a contest at a time. Nothing in it ever
  // changes, so they needn't keep a snapshot open while a slow client reads.
  router.stream("GET /elections/:id/versions/:number", show_version)
  router.stream("GET /elections/:id/versions/:number/certified.csv", download_version)
  router.stream("GET /elections/:id/certified.csv", download_latest)
}

data Summary is Json, Row {
  version: Int,
  event: Event,
  contest_id: Int?,
  withdrawn_candidate_id: Int?,
  corrected_candidate_id: Int?,
  is_certified: Bool,
  published_at: Moment,
}

fn list_versions(_: Anyone, edit tx: Tx, id: Int, paging: owned.Wanted<100>) -> Page<Summary> {
  election = elections.find(edit tx, id)
  tx.page<Summary>(access.versions_of_election(election.id), "version", paging.page())
}

fn find(edit tx: Tx, election_id: Int, number: Int) -> Summary {
  error.found(tx.one<Summary>("""
    select * from {access.versions_of_election(election_id)} where version = {number}
    """))
}

data Order is Row { contest_id: Int, name: Text, version: Int, standing: Ids, last_correction: Int }

// Returns the latest version that each contest had at this version of its election. The contests
// are in the order that they were added.
fn orders_at(edit tx: Tx, election_id: Int, number: Int) -> List<Order> {
  tx.all<Order>("""
    select contest.id as contest_id, contest.name, latest.version, latest.standing,
      latest.last_correction
    from {access.contests()}, lateral (
      select version, standing, last_correction from {access.contest_versions_in(election_id)}
      where ballot_version.contest_id = contest.id and election_version <= {number}
      order by election_version desc limit 1) latest
    where contest.election_id = {election_id} order by contest.id
    """)
}

data ContestView is Json { contest_id: Int, name: Text, version: Int, order: List<Place> }

fn Order.view(self) -> ContestView {
  claim if succeeds { places.shows(result.order, @standing.value) }

  order = db.snapshot(tx => places.of(edit tx, @standing.value, @last_correction))
  ContestView { contest_id: @contest_id, name: @name, version: @version, order }
}

// The page is one object, with the summary's fields and then the contests. Those are too large to
// encode at once, so this leaves off the closing brace, and the caller sends it after them.
fn Summary.unclosed_json(self) -> Text { json.encode(self).trim_suffix("}") }

fn show_version(_: Anyone, edit out: Stream, id: Int, number: Int) {
  (summary, orders) = db.snapshot(tx => (find(edit tx, id, number), orders_at(edit tx, id, number)))
  out.send_with(http.json(200, ""), to => {
    to.add(summary.unclosed_json())
    to.add(`,"contests":[`)
    for i, saved in orders {
      if i > 0 { to.add(",") }
      to.add(json.encode(saved.view()))
    }

    to.add("]}")
  })
}

fn download_version(_: Anyone, edit out: Stream, id: Int, number: Int) {
  download(edit out, db.snapshot(tx => elections.find(edit tx, id)), number)
}

fn download_latest(_: Anyone, edit out: Stream, id: Int) {
  election = db.snapshot(tx => elections.find(edit tx, id))
  if election.stage != :certified { fail contest_versions.not_certified() }
  download(edit out, election, election.version)
}

fn download(edit out: Stream, election: Details, number: Int) {
  orders = db.snapshot(tx => {
    if not find(edit tx, election.id, number).is_certified { fail contest_versions.not_certified() }
    orders_at(edit tx, election.id, number)
  })

  // An empty sheet for programs has a download's headers and no body, not even a byte-order mark.
  name = "election-{election.id}-version-{number}.csv"
  out.send_with(sheets.download(name, csv.Writer.for_programs(',')), to => {
    to.add("\u{feff}")  // Excel needs it.
    var sheet = names.new_sheet()
    sheet.write_row(["election", "election_version"] + contest_versions.columns)
    for saved in orders {
      for cells in saved.view().rows() { sheet.write_row([election.name, "{number}"] + cells) }
      to.add(sheet.take_text())
    }
  })
}

// A contest that nobody is standing in is still printed, so it has a row.
fn ContestView.rows(self) -> List<List<Text>> {
  if @order.is_empty() { return [[@name, "{@version}", "", "", ""]] }
  @order.map(place => contest_versions.cells(@name, @version, place))
}
