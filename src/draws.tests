import keys
import tasks
import server/scenarios { anonymous, set_peer, wait }
import ./fixtures { mayor }
import ./office { refusal, with_server }

with scenarios
with Keys, keys.KeyChecks = office.fake_keys()

// ## Closing
test "only staff close filing, only once, and the lot waits for that" {
  with_server(() => {
    people = fixtures.contest_of_three()
    expect refusal(office.draw(people.staff, mayor, "6 3 1 4 4 2")) == "filing_open"
    expect office.close(people.agent, mayor).status() == 403
    expect office.close(people.staff, 99).status() == 404

    closing = office.close(people.staff, mayor)
    expect closing.status() == 201 and closing.body == `{"stage":"closed","version":0}`
    expect refusal(office.close(people.staff, mayor)) == "already_closed"
    expect refusal(office.file(people.agent, mayor, 4)) == "filing_closed"

    expect office.draw(people.staff, mayor, "6 3 1 4 4 2").int_at("version") == 1
    expect office.published(mayor, 1) == ["1 Cy", "2 Ada", "3 Ben"]
    expect refusal(office.close(people.staff, mayor)) == "already_closed"
    _ = office.certify(people.staff, mayor, 1)
    expect refusal(office.close(people.staff, mayor)) == "already_closed"
  })
}

test "a closed contest has no order yet, and whoever withdraws from it isn't drawn" {
  with_server(() => {
    people = fixtures.contest_of_three()
    _ = office.close(people.staff, mayor)
    page = anonymous().get("/contests/{mayor}")
    expect page.text_at("stage") == "closed" and page.int_at("candidates.size") == 3
    expect not page.contains("position")
    filings = people.agent.client.get("/filings")
    expect filings.text_at("items.0.stage") == "closed" and not filings.contains("position")
    expect anonymous().get("/contests/{mayor}/draw").status() == 404
    expect refusal(office.certify(people.staff, mayor, 0)) == "not_drawn"

    withdrawal = office.withdraw(people.agent, mayor, 3)
    expect withdrawal.status() == 201 and withdrawal.body == `{"stage":"closed","version":0}`
    expect anonymous().get("/contests/{mayor}/versions").int_at("items.size") == 0
    expect refusal(office.file(people.agent, mayor, 3)) == "filing_closed"

    _ = office.draw(people.staff, mayor, "6 3 1 4 4 2")
    expect office.published(mayor, 1) == ["1 Ada", "2 Ben"]
    expect anonymous().get("/contests/{mayor}/draw").json_at("candidate_ids") == "[1,2]"
  })
}

test "a contest that nobody is standing in can't be closed or drawn" {
  with_server(() => {
    people = fixtures.contest_of_three()
    sheriff = office.add_contest(people.staff, "Sheriff")
    expect refusal(office.close(people.staff, sheriff)) == "no_candidates"
    expect refusal(office.draw(people.staff, sheriff)) == "filing_open"

    _ = office.file(people.agent, sheriff, 4)
    expect office.close(people.staff, sheriff).status() == 201
    expect office.withdraw(people.agent, sheriff, 4).status() == 201
    expect refusal(office.draw(people.staff, sheriff)) == "no_candidates"
    expect refusal(office.close(people.staff, sheriff)) == "already_closed"
    expect anonymous().get("/contests/{sheriff}").text_at("stage") == "closed"
  })
}

test "a contest's page says when it closed, from then on" {
  with_server(() => {
    people = fixtures.contest_of_three()
    sheriff = office.add_contest(people.staff, "Sheriff")
    expect not anonymous().get("/contests/{mayor}").contains("closed_at")

    wait(1m)
    sent_at = Clock.now()
    _ = office.close(people.staff, mayor)
    closed_at = office.date(anonymous().get("/contests/{mayor}"), "closed_at")
    expect sent_at <= closed_at <= Clock.now()
    expect not anonymous().get("/contests/{sheriff}").contains("closed_at")

    wait(1m)
    expect refusal(office.close(people.staff, mayor)) == "already_closed"
    expect office.draw(people.staff, mayor).status() == 201
    expect office.certify(people.staff, mayor, 1).status() == 201
    expect office.date(anonymous().get("/contests/{mayor}"), "closed_at") == closed_at
  })
}

test "a filing that races the closing is either in time and drawn, or refused and left out" {
  with_server(() => {
    people = fixtures.contest_of_three()
    late = List.filled_by(20, i => office.add_candidate(people.staff, "No. {i}", people.agent))
    gap = each(0ms, 20ms)
    set_peer("sql", :slow(10ms))

    // A lock isn't granted in the order of asking, so only a filing that's long after is sure to
    // lose.
    replies = tasks.map_index(21, i => {
      wait(gap * if i == 20 { 500 } else { i })
      if i == 10 { return office.close(people.staff, mayor) }
      office.file(people.agent, mayor, late[if i < 10 { i } else { i - 1 }])
    })

    set_peer("sql", :ok)
    expect replies[10].status() == 201 and office.draw(people.staff, mayor).status() == 201
    closed_at = office.date(anonymous().get("/contests/{mayor}"), "closed_at")
    var accepted: List<Int> = [1, 2, 3]
    for i, reply in replies[..10] + replies[11..] {
      if reply.status() != 201 {
        expect refusal(reply) == "filing_closed"
        continue
      }

      accepted.push(late[i])
      filing = people.agent.client.get("/filings/{reply.int_at("id")}")
      expect office.date(filing, "filed_at") <= closed_at
    }

    drawn = anonymous().get("/contests/{mayor}/draw").json_at("candidate_ids")
    expect json.decode<List<Int>>(drawn).sorted() == accepted
    if gap > 0ms { expect 3 < accepted.size < 23 }
  })
}

// ## Drawing and certifying
test "a draw is published with the seed and the list that replay it" {
  with_server(() => {
    people = fixtures.contest_of_five()
    expect anonymous().get("/contests/{mayor}/draw").status() == 404
    expect anonymous().get("/contests/{mayor}/versions/1").status() == 404
    expect anonymous().get("/contests/{mayor}").json_at("candidates.0")
      == `{"candidate_id":1,"name":"Ada"}`

    _ = office.close(people.staff, mayor)
    expect office.draw(people.staff, mayor).int_at("version") == 1
    expect office.published(mayor, 1) == ["1 Cy", "2 Ben", "3 Eve", "4 Di", "5 Ada"]
    expect anonymous().get("/contests/{mayor}").json_at("candidates.0")
      == `{"position":1,"candidate_id":3,"name":"Cy"}`
    expect anonymous().get("/contests/{mayor}/versions").text_at("items.0.event") == "draw"

    replay = anonymous().get("/contests/{mayor}/draw")
    expect replay.text_at("seed") == "4 1 6 6 2 5"
      and replay.json_at("candidate_ids") == "[1,2,3,4,5]"
    for i, id in [3, 2, 5, 4, 1] { expect replay.int_at("replayed.{i}.candidate_id") == id }
  })
}

test "only staff draw, only once, and filing stays closed" {
  with_server(() => {
    people = fixtures.closed_contest()
    expect office.draw(people.agent, mayor).status() == 403
    expect office.draw(people.staff, 99).status() == 404
    expect office.draw(people.staff, mayor, "").status() == 400

    expect office.draw(people.staff, mayor).status() == 201
    expect refusal(office.draw(people.staff, mayor, "a luckier seed")) == "already_drawn"
    late = office.add_candidate(people.staff, "Flo", people.agent)
    expect refusal(office.file(people.agent, mayor, late)) == "filing_closed"
  })
}

test "when two draws and a filing race, one draw counts, and has everyone who was accepted" {
  with_server(() => {
    people = fixtures.contest_of_five()
    late = office.add_candidate(people.staff, "Flo", people.agent)
    filing_at = each(0, 2)
    statuses = tasks.map_index(3, i => {
      if i == filing_at { return office.file(people.agent, mayor, late).status() }
      _ = office.close(people.staff, mayor)
      office.draw(people.staff, mayor, "seed {i}").status()
    })

    draws = [0, 1, 2].filter(i => i != filing_at)
    expect draws.map(i => statuses[i]).sorted() == [201, 409]
    winner = draws.filter(i => statuses[i] == 201)[0]
    expect anonymous().get("/contests/{mayor}/draw").text_at("seed") == "seed {winner}"
    expect statuses[filing_at] == if office.published(mayor, 1).size == 6 { 201 } else { 409 }
  })
}

test "staff certify once, and only the latest version" {
  with_server(() => {
    people = fixtures.contest_of_five()
    expect refusal(office.certify(people.staff, mayor, 0)) == "not_drawn"
    _ = office.close(people.staff, mayor)
    _ = office.draw(people.staff, mayor)
    expect office.withdraw(people.agent, mayor, 3).int_at("version") == 2
    expect refusal(office.certify(people.staff, mayor, 1)) == "not_latest"
    expect office.certify(people.agent, mayor, 2).status() == 403
    expect office.certify(people.staff, mayor, 2).body == `{"stage":"certified","version":3}`
    expect refusal(office.certify(people.staff, mayor, 3)) == "already_certified"
    expect office.published(mayor, 3) == ["1 Ben", "2 Eve", "3 Di", "4 Ada"]
  })
}
