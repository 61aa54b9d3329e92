// Who is calling, and which rows they may reach. A statement takes each table from one of these
// functions, so a handler can't forget the rule.
import json { Json }
import sql
import server/http { MaybeStaff, Staff }
import server/members_sql
import server/tables

// In order of rank, since the library knows a role by its number.
pub type Role = agent | staff | admin
pub Role is Json

pub fn accounts_for_staff(_: Staff<Text>) -> sql.Rows<members_sql.MemberName> {
  members_sql.member_names()
}

// ## Candidates, and who represents them
pub type Candidates {}

Candidates is tables.Shared {
  name = "candidate"
  fixed = ["name"]
}

pub type Appointments {}
Appointments is tables.Shared { name = "appointment" }

pub fn candidates_for_staff(_: Staff<Text>) -> sql.Writable<Candidates, sql.Everyone> {
  Candidates.rows()
}

pub fn appointments_for_staff(_: Staff<Text>) -> sql.Writable<Appointments, sql.Everyone> {
  Appointments.rows()
}

// Staff see every candidate, and an agent sees those they represent.
pub fn visible_candidates(user: MaybeStaff<Text>) -> sql.Rows<Candidates> {
  all = Candidates.rows().read_only()
  if user.staff is not none { return all }
  all.where("""
    id in (select appointment.candidate_id from {Appointments.rows()}
      where appointment.agent_id = {user.caller.id})
    """)
}

// ## Contests
pub type Contests {}

Contests is tables.Shared {
  name = "contest"
  fixed = ["name"]
}

pub fn contests() -> sql.Rows<Contests> { Contests.rows().read_only() }
