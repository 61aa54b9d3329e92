// The tables, and the rules that the database keeps for every writer.
import server/db
import server/idempotency_sql
import server/members_sql
import server/session_sql

pub type Migrations {}

// At startup the server runs any of these that it hasn't run before. To change a table, add a step
// at the end, and never edit one that has run.
pub Migrations is db.Schema {
  steps = [
    // Another app has another id, so neither starts on the other's database.
    db.app_id("205e05a46db3df36"),
    db.step(
      "create_contest",
      "create table contest (id bigserial primary key, name text not null unique)",
    ),
    members_sql.create_table,
    session_sql.create_table,
    idempotency_sql.create_table,
    db.step(
      "create_candidate",
      """
        create table candidate (id bigserial primary key, name text not null);
        create table appointment (
          candidate_id bigint not null references candidate,
          agent_id text not null references st_member on delete cascade,
          primary key (candidate_id, agent_id));
        create index appointment_by_agent on appointment (agent_id, candidate_id)
        """,
    ),
  ]
}
