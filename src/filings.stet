// Agents file papers for the candidates they represent, see where they were drawn, and withdraw
// them.
import error
import format
import json { Json }
import sql { Row }
import server/db { Page, Tx }
import server/http { Created, MaybeStaff, SignedIn }
import server/owned
import server/row
import server/verbs { Verbs }
import ./access { Added }
import ./contest_rules { Stage }
import ./ballot_store { Outcome }
import ./contest_changes

pub fn add_routes(edit router: http.Router<Text>) {
  router.change("POST /contests/:id/filings", file)
  router.change("POST /contests/:id/withdrawals", withdraw)
  router.read("GET /filings", list_filings)
  router.read("GET /filings/:id", show_papers)
}

type Papers = Text
  where not it.is_blank() and it.size <= 20_000, "must be 1 to 20,000 bytes of text",
    not it.has(0), "can't have a NUL character"  // Postgres can't store one.

// For one candidate in one contest. Withdrawn papers are kept, so this bounds what an agent can
// store by filing again and again.
const max_filings_per_agent = 20

data NewFiling is Json { candidate_id: Int, papers: Papers }

fn file(agent: SignedIn<Text>, edit tx: Tx, id: Int, new: NewFiling) -> Created<Added> {
  mandate = access.mandate(edit tx, agent, new.candidate_id)
  _ = contest_changes.file(edit tx, mandate, id)
  filings = access.filings_under(mandate)
  earlier = row.required(tx.one<Int>("""
    select count(*) from {filings} where contest_id = {id} and filed_by = {mandate.agent_id}
    """))
  if earlier >= max_filings_per_agent {
    fail error.conflict("You've filed that candidate too many times.", code: "too_many_filings")
  }

  Created(row.required(tx.execute_one<Added>("""
    insert into {filings} (contest_id, candidate_id, papers, filed_by)
    values ({id}, {mandate.candidate_id}, {new.papers}, {mandate.agent_id}) returning id
    """)))
}

data Withdrawal is Json { candidate_id: Int }

fn withdraw(agent: SignedIn<Text>, edit tx: Tx, id: Int, leaving: Withdrawal) -> Created<Outcome> {
  mandate = access.mandate(edit tx, agent, leaving.candidate_id)
  outcome = contest_changes.withdraw(edit tx, mandate, id)
  tx.must_change("""
    update {access.filings_under(mandate)}
    set withdrawn_by = {mandate.agent_id}, withdrawn_at = clock_timestamp()
    where contest_id = {id} and withdrawn_at is null
    """)
  Created(outcome)
}

data Filing is Json, Row {
  id: Int,
  contest_id: Int,
  contest: Text,
  candidate_id: Int,
  candidate: Text,
  filed_at: Moment,
  withdrawn_at: Moment?,
}

data WithBallot is Row { filing: Filing, stored: ballot_store.Stored }

data FilingView is Json {
  filing: format.Flat<Filing>,
  election_id: Int?,
  stage: Stage,
  position: Int?,
}

fn WithBallot.view(self) -> FilingView {
  // A candidate who withdrew and filed again has a position only under their latest filing.
  is_withdrawn = @filing.withdrawn_at is not none
  position = if is_withdrawn { none } else { @stored.ballot().position(@filing.candidate_id) }
  FilingView {
    filing: format.Flat(@filing),
    election_id: @stored.election_id,
    stage: @stored.stage,
    position,
  }
}

data Filter is http.Query { contest_id: Int? = none }

fn list_filings(
  user: MaybeStaff<Text>,
  filter: Filter,
  paging: owned.Wanted<100>,
) -> Page<FilingView> {
  var rows: sql.Rows<WithBallot> = """
    select filing.id, filing.contest_id, contest.name as contest,
      filing.candidate_id, candidate.name as candidate, filing.filed_at, filing.withdrawn_at,
      contest.election_id, contest.stage, contest.standing, contest.version,
      contest.seed, contest.drawn_from
    from {access.visible_filings(user)}
    join {access.contests()} on contest.id = filing.contest_id
    join {access.visible_candidates(user)} candidate on candidate.id = filing.candidate_id
    """
  if filter.contest_id is some(contest_id) { rows = rows.where("contest_id = {contest_id}") }
  page = db.page<WithBallot>(rows, "id", paging.page())
  Page { items: page.items.map(found => found.view()), next: page.next }
}

data FiledPapers is Json, Row {
  id: Int,
  contest_id: Int,
  candidate_id: Int,
  papers: Text,
  filed_by: Text,
  filed_at: Moment,
  withdrawn_by: Text?,
  withdrawn_at: Moment?,
}

// Another candidate's papers get 404, as if they didn't exist.
fn show_papers(user: MaybeStaff<Text>, id: Int) -> FiledPapers {
  error.found(db.one<FiledPapers>("select * from {access.visible_filings(user)} where id = {id}"))
}
