// Staff register each candidate, and say which agents represent them.
import error
import json { Json }
import sql { Row }
import server/db { Page, Tx }
import server/http { Created, MaybeStaff, Staff }
import server/owned
import server/row
import server/verbs { Verbs }
import ./access
import ./names { Name }

pub fn add_routes(edit router: http.Router<Text>) {
  router.change("POST /candidates", add_candidate)
  router.read("GET /candidates", list_candidates)
  router.query("GET /candidates/:id/agents", list_agents)
  router.change("PUT /candidates/:id/agents/:agent_id", appoint_agent)
  router.change("DELETE /candidates/:id/agents/:agent_id", dismiss_agent)
}

data NewCandidate is Json { name: Name }
data Added is Json, Row { id: Int }

// Two people may have the same name.
fn add_candidate(staff: Staff<Text>, edit tx: Tx, new: NewCandidate) -> Created<Added> {
  Created(row.required(tx.execute_one<Added>("""
    insert into {access.candidates_for_staff(staff)} (name) values ({new.name}) returning id
    """)))
}

data Candidate is Json, Row { id: Int, name: Text }

fn list_candidates(user: MaybeStaff<Text>, paging: owned.Wanted<100>) -> Page<Candidate> {
  db.page<Candidate>(access.visible_candidates(user), "id", paging.page())
}

fn find_candidate(staff: Staff<Text>, edit tx: Tx, id: Int) -> Candidate {
  error.found(tx.find<Candidate>(access.candidates_for_staff(staff), id))
}

data Agent is Json, Row { id: Text, name: Text }

fn list_agents(staff: Staff<Text>, edit tx: Tx, id: Int, paging: owned.Wanted<100>) -> Page<Agent> {
  candidate = find_candidate(staff, edit tx, id)
  agents: sql.Rows<Agent> = """
    select member.id, member.name from {access.appointments_for_staff(staff)}
    join {access.accounts_for_staff(staff)} member on member.id = appointment.agent_id
    where appointment.candidate_id = {candidate.id}
    """
  tx.page<Agent>(agents, "id", paging.page())
}

fn appoint_agent(staff: Staff<Text>, edit tx: Tx, id: Int, agent_id: Str) {
  candidate = find_candidate(staff, edit tx, id)
  agent = error.found(tx.find<Agent>(access.accounts_for_staff(staff), agent_id))
  tx.execute("""
    insert into {access.appointments_for_staff(staff)} (candidate_id, agent_id)
    values ({candidate.id}, {agent.id}) on conflict do nothing
    """)
}

fn dismiss_agent(staff: Staff<Text>, edit tx: Tx, id: Int, agent_id: Str) {
  tx.must_change("""
    delete from {access.appointments_for_staff(staff)}
    where candidate_id = {id} and agent_id = {agent_id}
    """)
}
