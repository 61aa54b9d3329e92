import keys
import tasks
import server/scenarios { wait }
import server/test_db
import ./fixtures { mayor }
import ./office { with_server }

with scenarios
with Keys, keys.KeyChecks = office.fake_keys()

// Counts the dates before `limit`, in every column of the contests, filings and versions that has
// one.
fn count_dates_before(limit: Moment) -> Int {
  test_db.rows("""
    select floor(extract(epoch from value::timestamptz) * 1000)
    from (select to_jsonb(contest) from contest union all select to_jsonb(filing) from filing
        union all select to_jsonb(ballot_version) from ballot_version)
      saved (columns), jsonb_each_text(columns)
    where key ~ '_at$' and value is not null
    """)
    .count(cells => cells[0]?.to_int() is some(ms) and ms < limit.ms())
}

type Change = file | withdraw_early | close | draw | withdraw | certify

// So a contest's dates are in the order that its changes were made.
test "a change that waits for its contest is dated after the wait" {
  with_server(() => {
    (people, change) = (fixtures.contest_of_five(), each(Change.all))
    flo = office.add_candidate(people.staff, "Flo", people.agent)
    if change is :draw | :withdraw | :certify { _ = office.close(people.staff, mayor) }
    if change is :withdraw | :certify { _ = office.draw(people.staff, mayor) }
    free_at = Clock.now() + 1s
    earlier = count_dates_before(free_at)

    _ = tasks.map_index(2, i => {
      if i == 0 { return office.keep_busy(mayor, 1s) }
      wait(200ms)
      reply = match change {
        :file => office.file(people.agent, mayor, flo)
        :withdraw_early | :withdraw => office.withdraw(people.agent, mayor, 2)
        :close => office.close(people.staff, mayor)
        :draw => office.draw(people.staff, mayor)
        :certify => office.certify(people.staff, mayor, 1)
      }

      expect reply.status() == 201
    })

    expect count_dates_before(free_at) == earlier
    expect count_dates_before(free_at + 1m) > earlier
  })
}
