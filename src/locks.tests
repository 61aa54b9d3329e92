import keys
import sql
import tasks
import server/scenarios { Reply, wait }
import ./fixtures
import ./office { with_server }

with scenarios
with Keys, keys.KeyChecks = office.fake_keys()

// Says whether the request had to wait while another copy of the server had this lock.
fn waits_for(lock: sql.Statement, request: fn() -> Reply) -> Bool {
  free_at = Clock.monotonic() + 2s
  done_at = tasks.map_index(2, i => {
    if i == 0 {
      office.hold(lock, 2s)
    } else {
      wait(500ms)  // The other has to connect first.
      expect request().status() is 201 | 204
    }

    Clock.monotonic()
  })

  done_at[1] >= free_at
}

// The keys are written out again here, as earlier builds have them.
test "a correction has the candidates' names to itself, and filing and adding a contest go on" {
  with_server(() => {
    people = fixtures.small_election()
    (staff, ann) = (people.staff, people.agent)
    exclusive: sql.Statement =
      "select pg_advisory_xact_lock(hashtext(current_schema() || '.candidate_names'))"
    shared: sql.Statement =
      "select pg_advisory_xact_lock_shared(hashtext(current_schema() || '.candidate_names'))"

    expect not waits_for(exclusive, () => office.file(ann, 2, 1))
    expect not waits_for(exclusive, () => office.add_to(staff, 1, "Judge"))
    expect waits_for(exclusive, () => office.withdraw(ann, 1, 1))
    expect not waits_for(shared, () => office.withdraw(ann, 1, 2))
    expect waits_for(shared, () => office.correct(staff, 3, "Cyd"))
    expect waits_for(exclusive, () => office.close_election(staff, 1))
  })
}

test "the other locks have the keys that earlier builds use" {
  with_server(() => {
    staff = fixtures.small_election().staff
    expect waits_for(
      "select pg_advisory_xact_lock(hashtext(current_schema() || '.election_names'))",
      () => staff.client.post("/elections", office.named("Primary")),
    )
    expect waits_for(
      "select pg_advisory_xact_lock(hashtext(current_schema() || '.contest_names'))",
      () => staff.client.post("/contests", office.named("Judge")),
    )
    expect waits_for(
      "select id from election where id = 1 for no key update",
      () => office.add_to(staff, 1, "Judge"),
    )
    expect waits_for(
      "select pg_advisory_xact_lock(hashtext(current_schema() || '.election_steps'))",
      () => office.close_election(staff, 1),
    )
  })
}
