// The server starts on a database from before closing, elections, corrections and the record of
// appointments.
import keys
import sql
import server/scenarios { anonymous }
import ./office { refused_by }

with scenarios
with Keys, keys.KeyChecks = office.fake_keys()

const steps_before_closing = 31

// Zoe and then Al were appointed for Ada, and Zoe for Ben. Both stand in each contest. Mayor has
// been drawn, and Sheriff is still filing.
const old_rows: [Sql] = [
  """
    insert into st_member (id, name, login_name, stamp)
    values ('zoe', 'Zoe', 'zoe', ''), ('al', 'Al', 'al', '');
    insert into candidate (name) values ('Ada'), ('Ben');
    insert into appointment (candidate_id, agent_id) values (1, 'zoe'), (2, 'zoe'), (1, 'al')
    """,
  """
    with added as (
      insert into contest (name, standing) values ('Mayor', '[1,2]'), ('Sheriff', '[1,2]') returning id)
    insert into filing (contest_id, candidate_id, papers, filed_by)
    select added.id, candidate.id, 'I accept.', 'zoe' from added, candidate
    """,
  """
    with drawn as (
      update contest
      set stage = 'drawn', version = 1, seed = '4 1 6 6 2 5', drawn_from = '[1,2]', standing = '[2,1]'
      where id = 1)
    insert into ballot_version (contest_id, version, event, is_certified, standing, published_by)
    values (1, 1, 'draw', false, '[2,1]', 'zoe')
    """,
]

test "a contest that was already drawn works as before, and one that wasn't has to be closed" {
  office.with_old_database(steps_before_closing, old_rows, () => {
    staff = office.log_in("admin")
    expect office.refusal(office.close(staff, 1)) == "already_closed"
    expect refused_by("update contest set closed_at = now() where id = 1")
      == "closing_keeps_its_date"
    expect office.certify(staff, 1, 1).status() == 201
    _ = office.appoint(staff, 2, staff)
    expect office.withdraw(staff, 1, 2).body == `{"stage":"certified","version":3}`
    expect office.published(1, 3) == ["1 Ada"]
    page = anonymous().get("/contests/1")
    expect page.text_at("stage") == "certified" and not page.contains("closed_at")

    expect office.refusal(office.draw(staff, 2)) == "filing_open"
    expect office.close(staff, 2).status() == 201 and office.draw(staff, 2).status() == 201
  })
}

test "appointments that were already in force are listed first, undated, and can be ended" {
  office.with_old_database(steps_before_closing, old_rows, () => {
    staff = office.log_in("admin")
    expect staff.client.put("/candidates/1/agents/al", "").status() == 204
    expect staff.client.get("/candidates/1/appointments").json_at("items")
      == `[{"agent_id":"zoe","agent":"Zoe"},{"agent_id":"al","agent":"Al"}]`

    expect staff.client.delete("/candidates/1/agents/zoe").status() == 204
    expect staff.client.put("/candidates/1/agents/zoe", "").status() == 204
    page = staff.client.get("/candidates/1/appointments")
    expect page.int_at("items.size") == 3 and not page.json_at("items.0").contains("appointed")
    expect page.text_at("items.0.dismissed_by") == staff.id
    expect page.text_at("items.2.agent") == "Zoe"
    expect page.text_at("items.2.appointed_by") == staff.id
    expect staff.client.get("/candidates/2/agents").int_at("items.size") == 1
  })
}

test "a version from before corrections keeps its names" {
  office.with_old_database(steps_before_closing, old_rows, () => {
    expect office.correct(office.log_in("admin"), 2, "Bea").status() == 204
    expect office.published(1, 1) == ["1 Ben", "2 Ada"]
    expect office.published(1, 2) == ["1 Bea", "2 Ada"]
  })
}

test "a contest from before elections has none, and keeps its name among those that have none" {
  office.with_old_database(steps_before_closing, old_rows, () => {
    staff = office.log_in("admin")
    expect not anonymous().get("/contests").contains("election_id")
    expect office.refusal(staff.client.post("/contests", office.named("MAYOR"))) == "name_taken"
    expect office.add_to(staff, office.add_election(staff, "General 2027"), "Mayor").status() == 201
  })
}
