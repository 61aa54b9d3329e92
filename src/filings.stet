// Agents file papers for the candidates they represent, and withdraw them.
import error
import json { Json }
import sql { Row }
import server/db { Tx }
import server/http { Created, SignedIn }
import server/row
import server/verbs { Verbs }
import ./access
import ./ballots { Outcome }

pub fn add_routes(edit router: http.Router<Text>) {
  router.change("POST /contests/:id/filings", file)
  router.change("POST /contests/:id/withdrawals", withdraw)
}

type Papers = Text
  where not it.is_blank() and it.size <= 20_000, "must be 1 to 20,000 bytes of text"

// Withdrawn papers are kept, so this bounds what an agent can store by filing again and again.
const max_filings_per_contest = 20

data NewFiling is Json { candidate_id: Int, papers: Papers }
data Filed is Json, Row { id: Int }

fn file(agent: SignedIn<Text>, edit tx: Tx, id: Int, new: NewFiling) -> Created<Filed> {
  mandate = access.mandate(edit tx, agent, new.candidate_id)
  _ = ballots.file(edit tx, mandate, id)
  filings = access.filings_under(mandate)
  earlier = row.required(tx.one<Int>("select count(*) from {filings} where contest_id = {id}"))
  if earlier >= max_filings_per_contest {
    fail error.conflict("That candidate has filed too many times.", code: "too_many_filings")
  }

  Created(row.required(tx.execute_one<Filed>("""
    insert into {filings} (contest_id, candidate_id, papers, filed_by)
    values ({id}, {mandate.candidate_id}, {new.papers}, {mandate.agent_id}) returning id
    """)))
}

data Withdrawal is Json { candidate_id: Int }

fn withdraw(agent: SignedIn<Text>, edit tx: Tx, id: Int, leaving: Withdrawal) -> Created<Outcome> {
  mandate = access.mandate(edit tx, agent, leaving.candidate_id)
  outcome = ballots.withdraw(edit tx, mandate, id)
  tx.must_change("""
    update {access.filings_under(mandate)} set withdrawn_by = {mandate.agent_id}, withdrawn_at = now()
    where contest_id = {id} and withdrawn_at is null
    """)
  Created(outcome)
}
