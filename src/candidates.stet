// Staff register each candidate, and say which agents represent them. Every appointment stays on
// record.
import error
import json { Json }
import sql { Row }
import server/db { Page, Tx }
import server/http { Created, MaybeStaff, Staff }
import server/owned
import server/row
import server/verbs { Verbs }
import ./access { Added, Candidate, Entry }
import ./locks
import ./names { Name }

pub fn add_routes(edit router: http.Router<Text>) {
  router.change("POST /candidates", add_candidate)
  router.read("GET /candidates", list_candidates)
  router.query("GET /candidates/:id/agents", list_agents)
  router.change("PUT /candidates/:id/agents/:agent_id", appoint_agent)
  router.change("DELETE /candidates/:id/agents/:agent_id", dismiss_agent)
  router.query("GET /candidates/:id/appointments", list_appointments)
}

data NewCandidate is Json { name: Name }

// Two people may have the same name.
fn add_candidate(staff: Staff<Text>, edit tx: Tx, new: NewCandidate) -> Created<Added> {
  Created(row.required(tx.execute_one<Added>("""
    insert into {access.registrations_for_staff(staff)} (name) values ({new.name}) returning id
    """)))
}

fn list_candidates(user: MaybeStaff<Text>, paging: owned.Wanted<100>) -> Page<Candidate> {
  db.page<Candidate>(access.visible_candidates(user), "id", paging.page())
}

fn find_candidate(staff: Staff<Text>, edit tx: Tx, id: Int) -> Candidate {
  error.found(tx.find<Candidate>(access.candidates_for_staff(staff), id))
}

data Agent is Json, Row { id: Text, name: Text }

fn list_agents(staff: Staff<Text>, edit tx: Tx, id: Int, paging: owned.Wanted<100>) -> Page<Agent> {
  candidate = find_candidate(staff, edit tx, id)
  agents: sql.Rows<Agent> = """
    select member.id, member.name from {access.in_force_for_staff(staff)}
    join {access.accounts_for_staff(staff)} member on member.id = appointment.agent_id
    where appointment.candidate_id = {candidate.id}
    """
  tx.page<Agent>(agents, "id", paging.page())
}

fn appoint_agent(staff: Staff<Text>, edit tx: Tx, id: Int, agent_id: Str) {
  locks.candidate(edit tx, staff, id)
  agent = error.found(tx.find<Agent>(access.accounts_for_staff(staff), agent_id))
  record = access.appointments_for_staff(staff)
  last_number = row.required(tx.one<Int>("""
    select coalesce(max(number), 0) from {record} where candidate_id = {id}
    """))
  tx.execute("""
    insert into {record} (candidate_id, number, agent_id, appointed_by, appointed_at)
    values ({id}, {last_number + 1}, {agent.id}, {staff.id}, clock_timestamp())
    on conflict (candidate_id, agent_id) where dismissed_at is null do nothing
    """)
}

fn dismiss_agent(staff: Staff<Text>, edit tx: Tx, id: Int, agent_id: Str) {
  locks.candidate(edit tx, staff, id)

  // The update would wait for the agent too, but only after reading the clock.
  number = locks.appointment(edit tx, staff, id, agent_id)
  tx.must_change("""
    update {access.in_force_for_staff(staff)}
    set dismissed_by = {staff.id}, dismissed_at = clock_timestamp()
    where candidate_id = {id} and number = {number}
    """)
}

// The account has to be locked. This doesn't lock its candidates too, since whoever is appointing
// it holds a candidate's lock and waits for the account's.
pub fn end_self_appointments(edit tx: Tx, admin: Staff<Text>, account_id: Str) {
  tx.execute("""
    update {access.in_force_for_staff(admin)}
    set dismissed_by = {admin.id}, dismissed_at = clock_timestamp()
    where agent_id = {account_id} and appointed_by = {account_id}
    """)
}

// Another agent's candidate gets 404, as if they didn't exist.
pub fn find_visible(user: MaybeStaff<Text>, edit tx: Tx, id: Int) -> Candidate {
  error.found(tx.find<Candidate>(access.visible_candidates(user), id))
}

fn list_appointments(
  user: MaybeStaff<Text>,
  edit tx: Tx,
  id: Int,
  paging: owned.Wanted<100>,
) -> Page<Entry> {
  candidate = find_visible(user, edit tx, id)
  record = access.visible_appointments(user).where("candidate_id = {candidate.id}")
  tx.page<Entry>(record, "number", paging.page())
}
