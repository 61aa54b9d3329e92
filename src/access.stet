// Who is calling, and which rows they may reach. A statement takes each table from one of these
// functions, so a handler can't forget the rule.
import json { Json }
import sql
import server/tables

// In order of rank, since the library knows a role by its number.
pub type Role = agent | staff | admin
pub Role is Json

// ## Contests
pub type Contests {}

Contests is tables.Shared {
  name = "contest"
  fixed = ["name"]
}

pub fn contests() -> sql.Rows<Contests> { Contests.rows().read_only() }
