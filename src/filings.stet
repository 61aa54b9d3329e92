// Agents file papers for the candidates they represent.
import json { Json }
import sql { Row }
import server/db { Tx }
import server/http { Created, SignedIn }
import server/row
import server/verbs { Verbs }
import ./access
import ./ballots

pub fn add_routes(edit router: http.Router<Text>) {
  router.change("POST /contests/:id/filings", file)
}

type Papers = Text
  where not it.is_blank() and it.size <= 20_000, "must be 1 to 20,000 bytes of text"

data NewFiling is Json { candidate_id: Int, papers: Papers }
data Filed is Json, Row { id: Int }

fn file(agent: SignedIn<Text>, edit tx: Tx, id: Int, new: NewFiling) -> Created<Filed> {
  mandate = access.mandate(edit tx, agent, new.candidate_id)
  _ = ballots.file(edit tx, mandate, id)
  Created(row.required(tx.execute_one<Filed>("""
    insert into {access.filings_under(mandate)} (contest_id, candidate_id, papers, filed_by)
    values ({id}, {mandate.candidate_id}, {new.papers}, {mandate.agent_id}) returning id
    """)))
}
