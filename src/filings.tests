import keys
import tasks
import server/scenarios { anonymous, kill, start, wait }
import server/test_db
import ./fixtures { mayor }
import ./office { published, refusal, with_server }

with scenarios
with Keys, keys.KeyChecks = office.fake_keys()

test "an agent files only for a candidate they represent now" {
  with_server(() => {
    (staff, ann, bo) = (office.log_in("admin"), office.sign_up("ann"), office.sign_up("bo"))
    (contest, ada) = (office.add_contest(staff, "Mayor"), office.add_candidate(staff, "Ada", ann))
    _ = office.add_candidate(staff, "Ben", bo)
    expect office.file(bo, contest, ada).status() == 403
    expect office.file(staff, contest, ada).status() == 403
    expect office.file(ann, contest, 99).status() == 403
    expect office.file(ann, 99, ada).status() == 404
    expect anonymous().post("/contests/{contest}/filings", "\{}").status() == 401

    _ = office.dismiss(staff, ada, ann)
    expect office.file(ann, contest, ada).status() == 403
    _ = office.appoint(staff, ada, bo)
    expect office.file(bo, contest, ada).status() == 201
    expect refusal(office.file(bo, contest, ada)) == "already_filed"
  })
}

test "papers with a NUL are refused by name, and nothing is filed" {
  with_server(() => {
    people = fixtures.contest_of_three()
    body = `{"candidate_id":4,"papers":"a\u0000b"}`
    reply = people.agent.client.post("/contests/{mayor}/filings", body)
    expect reply.status() == 400 and reply.text_at("field") == "papers"
    expect reply.text_at("error").contains("NUL")
    expect not anonymous().get("/contests/{mayor}").body.contains("Di")
    expect office.file(people.agent, mayor, 4).status() == 201
  })
}

test "papers can't be blank, and are limited in bytes" {
  with_server(() => {
    ann = fixtures.small_election().agent
    for papers in [" \n", "x".repeat(20_001), "é".repeat(10_001)] {
      reply = office.file(ann, 2, 1, papers)
      expect reply.status() == 400 and reply.text_at("field") == "papers"
    }

    largest = "é".repeat(10_000)
    expect office.file(ann, 2, 1, largest).status() == 201
    expect ann.client.get("/filings/4").text_at("papers") == largest
  })
}

test "filings that arrive together are all kept, and each candidate files once" {
  with_server(() => {
    (staff, ann) = (office.log_in("admin"), office.sign_up("ann"))
    contest = office.add_contest(staff, "Mayor")
    ids = ["Ada", "Ben", "Cy"].map(name => office.add_candidate(staff, name, ann))
    statuses = tasks.map_index(6, i => office.file(ann, contest, ids[i % 3]).status())
    expect statuses.sorted() == [201, 201, 201, 409, 409, 409]
    expect test_db.rows("select jsonb_array_elements(standing) from contest").size == 3
  })
}

test "a retry gets the first reply, even if that was lost" {
  with_server(() => {
    (staff, ann) = (office.log_in("admin"), office.sign_up("ann"))
    (contest, ada) = (office.add_contest(staff, "Mayor"), office.add_candidate(staff, "Ada", ann))
    retrying = ann.with_key("k")
    _ = simulate(only: [:lost_reply], () => office.file(retrying, contest, ada))
    expect office.file(retrying, contest, ada).status() == 201
    expect test_db.rows("select id from filing").size == 1
  })
}

// ## Withdrawals
test "a withdrawal after certification closes its gap, and earlier versions stay as they were" {
  with_server(() => {
    people = fixtures.certified_contest()
    replay = anonymous().get("/contests/{mayor}/draw").body
    expect office.withdraw(people.agent, mayor, 5).body == `{"stage":"certified","version":3}`
    expect refusal(office.withdraw(people.agent, mayor, 5)) == "not_standing"
    expect refusal(office.file(people.agent, mayor, 5)) == "filing_closed"
    expect office.withdraw(people.agent, mayor, 3).status() == 201

    kill()
    start([])
    expect published(mayor, 1) == ["1 Cy", "2 Ben", "3 Eve", "4 Di", "5 Ada"]
    expect published(mayor, 2) == published(mayor, 1)
    expect published(mayor, 3) == ["1 Cy", "2 Ben", "3 Di", "4 Ada"]
    expect published(mayor, 4) == ["1 Ben", "2 Di", "3 Ada"]
    expect anonymous().get("/contests/{mayor}/draw").body == replay

    list = anonymous().get("/contests/{mayor}/versions")
    events = List.filled_by(list.int_at("items.size"), i => list.text_at("items.{i}.event"))
    expect events == ["draw", "certification", "withdrawal", "withdrawal"]
    expect list.int_at("items.2.withdrawn_candidate_id") == 5
    expect list.json_at("items.0.is_certified") == "false"
    expect list.json_at("items.3.is_certified") == "true"
  })
}

test "an agent withdraws only a candidate they represent now, whoever filed" {
  with_server(() => {
    (people, bo) = (fixtures.certified_contest(), office.sign_up("bo"))
    _ = office.appoint(people.staff, 2, bo)
    _ = office.dismiss(people.staff, 2, people.agent)
    expect office.withdraw(bo, mayor, 3).status() == 403
    expect office.withdraw(people.staff, mayor, 2).status() == 403
    expect office.withdraw(people.agent, mayor, 2).status() == 403
    expect office.withdraw(bo, mayor, 2).int_at("version") == 3
  })
}

test "a withdrawal leaves the candidate's other contests alone" {
  with_server(() => {
    people = fixtures.certified_contest()
    sheriff = office.add_contest(people.staff, "Sheriff")
    expect refusal(office.withdraw(people.agent, sheriff, 2)) == "not_standing"
    _ = office.file(people.agent, sheriff, 2)
    _ = office.close(people.staff, sheriff)
    _ = office.draw(people.staff, sheriff)
    expect office.withdraw(people.agent, sheriff, 2).status() == 201
    expect published(sheriff, 2).is_empty()
    expect anonymous().get("/contests/{mayor}").int_at("candidates.size") == 5
  })
}

test "while filing is open, a candidate may withdraw and file again, up to 20 filings" {
  with_server(() => {
    people = fixtures.contest_of_five()
    for _ in 1..20 {
      expect office.withdraw(people.agent, mayor, 2).int_at("version") == 0
      expect office.file(people.agent, mayor, 2).status() == 201
    }

    _ = office.withdraw(people.agent, mayor, 2)
    expect refusal(office.file(people.agent, mayor, 2)) == "too_many_filings"
    _ = office.close(people.staff, mayor)
    _ = office.draw(people.staff, mayor)
    expect published(mayor, 1) == ["1 Cy", "2 Eve", "3 Di", "4 Ada"]
  })
}

test "each agent has 20 filings of their own, and being appointed again gives no more" {
  with_server(() => {
    (people, bob) = (fixtures.contest_of_three(), office.sign_up("bob"))
    for agent in [people.agent, bob] {
      _ = office.appoint(people.staff, 4, agent)
      for _ in 0..20 {
        expect office.file(agent, mayor, 4).status() == 201
        expect office.withdraw(people.agent, mayor, 4).status() == 201
      }

      expect refusal(office.file(agent, mayor, 4)) == "too_many_filings"
      expect office.dismiss(people.staff, 4, agent).status() == 204
      _ = office.appoint(people.staff, 4, agent)
      expect refusal(office.file(agent, mayor, 4)) == "too_many_filings"
    }

    expect office.file(people.agent, office.add_contest(people.staff, "Sheriff"), 4).status() == 201
  })
}

test "withdrawals that arrive together each get a version of their own" {
  with_server(() => {
    people = fixtures.certified_contest()
    leavers = [3, 5, 1, 5]
    replies = tasks.map_index(4, i => office.withdraw(people.agent, mayor, leavers[i]))
    expect replies.map(reply => reply.status()).sorted() == [201, 201, 201, 409]
    accepted = replies.filter(reply => reply.status() == 201)
    expect accepted.map(reply => reply.int_at("version")).sorted() == [3, 4, 5]
    expect [3, 4].map(version => published(mayor, version).size) == [4, 3]
    expect published(mayor, 5) == ["1 Ben", "2 Di"]
  })
}

test "whatever fails, a retried withdrawal is published once" {
  set_time_limit(5m)
  with_server(() => {
    people = fixtures.certified_contest()
    retrying = people.agent.with_key("k")
    _ = simulate(() => office.withdraw(retrying, mayor, 2))
    expect office.withdraw(retrying, mayor, 2).body == `{"stage":"certified","version":3}`
    expect anonymous().get("/contests/{mayor}/versions").int_at("items.size") == 3
    expect published(mayor, 3) == ["1 Cy", "2 Eve", "3 Di", "4 Ada"]
  })
}

// ## What an agent sees
test "an agent sees their candidates' positions as they change" {
  with_server(() => {
    (people, bo) = (fixtures.contest_of_five(), office.sign_up("bo"))
    _ = office.appoint(people.staff, 4, bo)
    filed = bo.client.get("/filings")
    expect filed.int_at("items.size") == 1 and not filed.contains("position")
    expect filed.text_at("items.0.candidate") == "Di"
      and filed.text_at("items.0.contest") == "Mayor"

    _ = office.withdraw(bo, mayor, 4)
    _ = office.file(bo, mayor, 4)
    _ = office.close(people.staff, mayor)
    _ = office.draw(people.staff, mayor)
    drawn = bo.client.get("/filings")
    expect not drawn.json_at("items.0").contains("position")
      and drawn.int_at("items.1.position") == 4

    _ = office.withdraw(people.agent, mayor, 3)
    expect bo.client.get("/filings?contest_id={mayor}").int_at("items.1.position") == 3
    expect bo.client.get("/filings?contest_id=99").int_at("items.size") == 0
    expect people.staff.client.get("/filings").int_at("items.size") == 6
  })
}

test "only staff and the candidate's present agents read their papers" {
  with_server(() => {
    (people, bo) = (fixtures.contest_of_five(), office.sign_up("bo"))
    expect people.agent.client.get("/filings/1").text_at("papers") == "From ann"
    expect people.staff.client.get("/filings/1").text_at("filed_by") == people.agent.id
    expect bo.client.get("/filings/1").status() == 404
    expect anonymous().get("/filings/1").status() == 401

    _ = office.appoint(people.staff, 1, bo)
    _ = office.dismiss(people.staff, 1, people.agent)
    expect bo.client.get("/filings/1").status() == 200
    expect people.agent.client.get("/filings/1").status() == 404
  })
}

test "once staff hear that an agent is dismissed, nothing more of theirs is saved" {
  with_server(() => {
    people = fixtures.certified_contest()
    head_start = each(0ms, 1ms, 2ms, 5ms)
    seen = tasks.map_index(2, i => {
      if i == 0 { return office.withdraw(people.agent, mayor, 2).status() }
      wait(head_start)
      expect office.dismiss(people.staff, 2, people.agent).status() == 204
      anonymous().get("/contests/{mayor}").int_at("version")
    })

    // The withdrawal was either saved before the dismissal was answered, or refused.
    expect seen == [201, 3] or seen == [403, 2]
  })
}

test "a dismissal that has to wait isn't overtaken by the agent's later requests" {
  with_server(() => {
    people = fixtures.certified_contest()
    sheriff = office.add_contest(people.staff, "Sheriff")
    statuses = tasks.map_index(4, i => {
      wait(200ms * i)
      match i {
        0 => {
          office.keep_busy(mayor, 1s)
          none
        }
        1 => some(office.withdraw(people.agent, mayor, 2).status())
        2 => some(office.dismiss(people.staff, 2, people.agent).status())
        else => some(office.file(people.agent, sheriff, 2).status())
      }
    })

    expect statuses[1..] == [201, 204, 403]
  })
}

// ## Dates
test "a withdrawal isn't dated before the filing that it withdraws" {
  with_server(() => {
    (people, bo) = (fixtures.contest_of_five(), office.sign_up("bo"))
    sheriff = office.add_contest(people.staff, "Sheriff")
    _ = office.appoint(people.staff, 2, bo)

    // Ann's second withdrawal waits behind her first, and meanwhile Bo files.
    _ = tasks.map_index(4, i => {
      wait(200ms * i)
      match i {
        0 => office.keep_busy(mayor, 1s)
        1 => expect office.withdraw(people.agent, mayor, 2).status() == 201
        2 => expect office.withdraw(people.agent, sheriff, 2).status() == 201
        else => expect office.file(bo, sheriff, 2).status() == 201
      }
    })

    filing = bo.client.get("/filings/6")
    expect office.date(filing, "filed_at") <= office.date(filing, "withdrawn_at")
  })
}
