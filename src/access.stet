// Who is calling, and which rows they may reach. A statement takes each table from one of these
// functions, so a handler can't forget the rule.
import error
import json { Json }
import sql
import server/db { Tx }
import server/http { MaybeStaff, SignedIn, Staff }
import server/members_sql
import server/tables

// In order of rank, since the library knows a role by its number.
pub type Role = agent | staff | admin
pub Role is Json

pub fn accounts_for_staff(_: Staff<Text>) -> sql.Rows<members_sql.MemberName> {
  members_sql.member_names()
}

// What a route gives back for a row that it has added.
pub data Added { id: Int }
pub Added is Json, sql.Row

// ## Candidates, and who represents them
// A row keeps the name that its candidate was registered with. `names_as_of` applies the
// corrections.
pub type Candidates {}

Candidates is tables.Shared {
  name = "candidate"
  fixed = ["name"]
}

// Everyone's corrections of their names, numbered in the order that they were made.
pub type Corrections {}

Corrections is tables.Shared {
  name = "correction"
  fixed = ["number", "candidate_id", "name", "corrected_by", "corrected_at"]
}

pub fn corrections_for_staff(_: Staff<Text>) -> sql.Writable<Corrections, sql.Everyone> {
  Corrections.rows()
}

// A candidate as they're shown. The name is their present one, or the one that a version printed.
pub data Candidate { id: Int, name: Text }
pub Candidate is Json, sql.Row

// A candidate at the moment just after `last_correction`, which may be a contest's draw.
data AsOf is sql.Row { id: Int, registered: Text, last_correction: Int, is_at_draw: Bool }

// Gives each of these candidates the name that they had at that moment. R is `Candidate` or
// `Printed`.
fn names_as_of<R: sql.Row + record of sql.Row>(wanted: sql.Rows<AsOf>) -> sql.Rows<R> {
  """
    select id, is_at_draw, coalesce(
      (select name from {Corrections.rows()}
        where candidate_id = wanted.id and number <= wanted.last_correction
        order by number desc limit 1),
      registered) as name
    from {wanted} wanted
    """
}

// Everyone, by the name that they had just after `last_correction`. With none, it's their present
// one.
fn named_candidates(last_correction: Int? = none) -> sql.Rows<Candidate> {
  names_as_of<Candidate>("""
    select id, name as registered, false as is_at_draw,
      {last_correction else Int.max_value()}::bigint as last_correction
    from {Candidates.rows()}
    """)
}

// Every appointment that has been made, including those that have ended.
pub type Appointments {}

Appointments is tables.Shared {
  name = "appointment"
  fixed = ["candidate_id", "number", "agent_id", "appointed_by", "appointed_at"]
}

// Only these give an agent any rights.
fn in_force() -> sql.Writable<Appointments, sql.Everyone> {
  Appointments.rows().where("dismissed_at is null")
}

// To register a candidate, or lock one. Don't read a name from these, since it may have been
// corrected.
pub fn registrations_for_staff(_: Staff<Text>) -> sql.Writable<Candidates, sql.Everyone> {
  Candidates.rows()
}

pub fn candidates_for_staff(_: Staff<Text>) -> sql.Rows<Candidate> { named_candidates() }

pub fn appointments_for_staff(_: Staff<Text>) -> sql.Writable<Appointments, sql.Everyone> {
  Appointments.rows()
}

pub fn in_force_for_staff(_: Staff<Text>) -> sql.Writable<Appointments, sql.Everyone> { in_force() }

// Staff see every candidate, and an agent sees those they represent.
pub fn visible_candidates(user: MaybeStaff<Text>) -> sql.Rows<Candidate> {
  all = named_candidates()
  if user.staff is not none { return all }
  all.where("""
    id in (select appointment.candidate_id from {in_force()}
      where appointment.agent_id = {user.caller.id})
    """)
}

// An appointment as its candidate's record shows it. `number` puts the entries in order.
pub data Entry {
  candidate_id: Int = 0,
  number: Int = 0,
  agent_id: Text,
  agent: Text,
  appointed_by: Text?,
  appointed_at: Moment?,
  dismissed_by: Text?,
  dismissed_at: Moment?,
}

pub Entry is sql.Row

pub Entry is Json {
  skip candidate_id
  skip number
}

// The record goes with the candidate, so a new agent can read it and a dismissed one can't.
pub fn visible_appointments(user: MaybeStaff<Text>) -> sql.Rows<Entry> {
  """
    select appointment.*, member.name as agent from {Appointments.rows()}
    join {members_sql.member_names()} member on member.id = appointment.agent_id
    where appointment.candidate_id in (select candidate.id from {visible_candidates(user)} candidate)
    """
}

// A correction as its candidate's record shows it.
pub data Correction {
  candidate_id: Int = 0,
  number: Int = 0,
  old_name: Text,
  name: Text,
  corrected_by: Text?,
  corrected_at: Moment?,
}

pub Correction is sql.Row

pub Correction is Json {
  skip candidate_id
  skip number
}

// Each candidate's are numbered afresh, since a list's `next` would show the gaps that others'
// left.
pub fn visible_corrections(user: MaybeStaff<Text>) -> sql.Rows<Correction> {
  """
    select correction.candidate_id, row_number() over own as number,
      coalesce(lag(correction.name) over own, candidate.name) as old_name,
      correction.name, correction.corrected_by, correction.corrected_at
    from {Corrections.rows()} join {Candidates.rows()} on candidate.id = correction.candidate_id
    where correction.candidate_id in (select visible.id from {visible_candidates(user)} visible)
    window own as (partition by correction.candidate_id order by correction.number)
    """
}

// A candidate's name is public once they've filed.
pub fn candidates_on_ballot(standing: [Int], last_correction: Int?) -> sql.Rows<Candidate> {
  named_candidates(last_correction).where("id = any({standing})")
}

// An agent's right to act for one candidate. Filing and withdrawing both need one, and only
// `mandate` can make it.
pub check Mandate { pub readonly agent_id: Text, pub readonly candidate_id: Int }

data Appointment is sql.Row { agent_id: Text, candidate_id: Int }

// The appointment stays locked until the commit. So once staff have been told that an agent is
// dismissed, nothing more of that agent's is saved. The lock mustn't be a shared one, since
// Postgres grants those ahead of a waiting dismissal, and the agent could hold off their own.
pub fn mandate(edit tx: Tx, agent: SignedIn<Text>, candidate_id: Int) -> Mandate {
  // It's this agent's mandate for this candidate, and the database had an appointment of just
  // those two.
  claim if succeeds {
    result.agent_id == agent.id and result.candidate_id == candidate_id
  }

  claim if succeeds {
    last Tx.one<Appointment> returned some(found)
      and found.agent_id == agent.id
      and found.candidate_id == candidate_id
  }

  appointment = tx.one<Appointment>("""
    select agent_id, candidate_id from {in_force()}
    where candidate_id = {candidate_id} and agent_id = {agent.id} for update
    """)
    else fail error.forbidden("You don't represent that candidate.", code: "not_your_candidate")

  // A proof can't see what the query does, so its answer is checked.
  if appointment.agent_id != agent.id or appointment.candidate_id != candidate_id {
    panic("the query finds only this agent's appointment for this candidate")
  }

  Mandate { agent_id: appointment.agent_id, candidate_id: appointment.candidate_id }
}

// ## Filings
pub type Filings {}

Filings is tables.Shared {
  name = "filing"
  fixed = ["contest_id", "candidate_id", "papers", "filed_by", "filed_at"]
}

pub fn filings_under(mandate: Mandate) -> sql.Writable<Filings, sql.Everyone> {
  Filings.rows().restrict_to("candidate_id = {mandate.candidate_id}")
}

// Papers go with the candidate, so a new agent can read them and a dismissed one can't.
pub fn visible_filings(user: MaybeStaff<Text>) -> sql.Rows<Filings> {
  Filings.rows()
    .read_only()
    .where("candidate_id in (select candidate.id from {visible_candidates(user)} candidate)")
}

// ## Contests
pub type Contests {}

// A statement may only add, rename or delete a contest, or date its closing. Its ballot is changed
// by ballot_store.stet.
Contests is tables.Shared {
  name = "contest"
  fixed = ["election_id", "stage", "standing", "version", "seed", "drawn_from"]
}

// A list of candidates' ids in a jsonb column, since db_group can't save an array.
pub type Ids = json.AsText<List<Int>>

pub fn contests() -> sql.Rows<Contests> { Contests.rows().read_only() }

pub fn contests_for_staff(_: Staff<Text>) -> sql.Writable<Contests, sql.Everyone> {
  Contests.rows()
}

pub fn contests_standing_in(_: Staff<Text>, candidate_id: Int) -> sql.Rows<Contests> {
  contests().where("""
    id in (select filing.contest_id from {Filings.rows()}
      where filing.candidate_id = {candidate_id} and filing.withdrawn_at is null)
    """)
}

pub fn contests_ever_filed_in(_: Staff<Text>) -> sql.Rows<Contests> {
  contests().where("id in (select filing.contest_id from {Filings.rows()})")
}

// ## Elections
pub type Elections {}

Elections is tables.Shared {
  name = "election"
  fixed = ["name"]
}

pub fn elections() -> sql.Rows<Elections> { Elections.rows().read_only() }

pub fn elections_for_staff(_: Staff<Text>) -> sql.Writable<Elections, sql.Everyone> {
  Elections.rows()
}

// A withdrawal or a correction changes an election's version. package.stet says who may call
// this.
pub fn elections_to_revise() -> sql.Writable<Elections, sql.Everyone> { Elections.rows() }

// ## Published versions
pub type Versions {}
Versions is tables.Shared { name = "ballot_version" }

pub fn versions_of(contest_id: Int) -> sql.Rows<Versions> {
  Versions.rows().read_only().where("contest_id = {contest_id}")
}

pub data Printed { id: Int, name: Text, is_at_draw: Bool }
pub Printed is sql.Row

// Every name that a version of the contest has shown. Only the draw or a correction brings in one.
pub fn names_printed_in(contest_id: Int) -> sql.Rows<Printed> {
  names_as_of<Printed>("""
    select candidate.id, name as registered, event = 'draw' as is_at_draw, last_correction
    from {versions_of(contest_id)}
    cross join jsonb_array_elements_text(case event
      when 'draw' then standing
      when 'correction' then jsonb_build_array(corrected_candidate_id) end) named (id)
    join {Candidates.rows()} on candidate.id = named.id::bigint
    """)
}

pub fn contest_versions_in(election_id: Int) -> sql.Rows<Versions> {
  Versions.rows().read_only().where("election_id = {election_id}")
}

// package.stet lets only publishing.stet call this.
pub fn versions_to_publish() -> sql.Writable<Versions, sql.Everyone> { Versions.rows() }

pub type ElectionVersions {}
ElectionVersions is tables.Shared { name = "election_version" }

pub fn versions_of_election(election_id: Int) -> sql.Rows<ElectionVersions> {
  ElectionVersions.rows().read_only().where("election_id = {election_id}")
}

// package.stet lets only publishing.stet call this.
pub fn election_versions_to_publish() -> sql.Writable<ElectionVersions, sql.Everyone> {
  ElectionVersions.rows()
}
