import keys
import sql
import tasks
import server/scenarios { anonymous, set_peer, wait }
import ./fixtures
import ./office { delete, refusal, rename, with_server }

with scenarios
with Keys, keys.KeyChecks = office.fake_keys()

fn contest_names() -> List<Text> {
  page = anonymous().get("/contests")
  List.filled_by(page.int_at("items.size"), i => page.text_at("items.{i}.name"))
}

test "a slip in adding a contest is put right before it's printed" {
  with_server(() => {
    people = fixtures.small_election()
    (clerk, ann) = (people.staff, people.agent)
    expect refusal(rename(clerk, 2, "MAYOR")) == "name_taken"
    expect rename(clerk, 2, "sherif").status() == 204
    expect office.file(ann, 2, 1).status() == 201
    expect rename(clerk, 2, "Sheriff").status() == 204
    page = anonymous().get("/contests/2")
    expect page.text_at("name") == "Sheriff" and page.text_at("candidates.0.name") == "Ada"
    expect refusal(delete(clerk, 2)) == "has_filings"
    expect office.withdraw(ann, 2, 1).status() == 201
    expect refusal(delete(clerk, 2)) == "has_filings"

    expect office.add_to(clerk, 1, "Coroner").int_at("id") == 3
    expect rename(ann, 3, "Judge").status() == 403 and delete(ann, 3).status() == 403
    expect delete(clerk, 3).status() == 204
    expect anonymous().get("/contests/3").status() == 404 and delete(clerk, 3).status() == 404
    expect office.add_to(clerk, 1, "Coroner").int_at("id") == 4
    expect delete(clerk, 4).status() == 204

    office.close_draw_and_certify(people.staff, 1)
    for name in ["Judge", "Sheriff", "Mayor"] {
      expect refusal(rename(clerk, 2, name)) == "filing_closed"
    }

    expect refusal(delete(clerk, 2)) == "filing_closed"
    expect office.printers_file(1).lines()[1..] == [
      "General 2027,2,Mayor,2,1,3,Cy",
      "General 2027,2,Mayor,2,2,1,Ada",
      "General 2027,2,Mayor,2,3,2,Ben",
      "General 2027,2,Sheriff,2,,,",
    ]
  })
}

// ## Renaming
test "a new name follows the rules for a new contest's, among the same contests" {
  with_server(() => {
    people = fixtures.small_election()
    (judge, coroner) =
      (office.add_contest(people.staff, "Juge"), office.add_contest(people.staff, "Coroner"))
    expect anonymous().put("/contests/2/name", office.named("Sheriff")).status() == 401
    expect rename(people.staff, 99, "Sheriff").status() == 404
    for name in ["", "Sheriff ", "x".repeat(201)] {
      reply = rename(people.staff, 2, name)
      expect reply.status() == 400 and reply.text_at("field") == "name"
    }

    expect refusal(rename(people.staff, judge, "Coro\u{200b}ner")) == "name_taken"
    expect contest_names() == ["Mayor", "Sherif", "Juge", "Coroner"]
    for (contest, name) in [(2, "Coroner"), (judge, "Juge"), (judge, "Mayor"), (coroner, "Juge")] {
      expect rename(people.staff, contest, name).status() == 204
    }

    expect contest_names() == ["Mayor", "Coroner", "Mayor", "Juge"]
    _ = office.file(people.agent, judge, 1)
    _ = office.close(people.staff, judge)
    expect refusal(rename(people.staff, judge, "Juge")) == "filing_closed"
  })
}

test "a contest's filings show its new name" {
  with_server(() => {
    people = fixtures.small_election()
    expect rename(people.staff, 1, "City Mayor").status() == 204
    filings = people.agent.client.get("/filings")
    expect filings.int_at("items.size") == 3
    for i in 0..3 { expect filings.text_at("items.{i}.contest") == "City Mayor" }
  })
}

test "of contests that are renamed or added to read the same, just one gets the name" {
  with_server(() => {
    (staff, is_in_election) = (fixtures.small_election().staff, each(false, true))
    ids = if is_in_election { [1, 2] } else { ["A", "B"].map(it => office.add_contest(staff, it)) }
    set_peer("sql", :slow(10ms))
    replies = tasks.map_index(3, i => {
      if i < 2 { return rename(staff, ids[i], ["Judge", "JUDGE"][i]) }
      if is_in_election { return office.add_to(staff, 1, "judge") }
      staff.client.post("/contests", office.named("judge"))
    })

    expect replies.filter(reply => reply.status() >= 300).map(reply => refusal(reply))
      == ["name_taken", "name_taken"]
  })
}

test "a renaming that races the closing is either printed, or refused" {
  with_server(() => {
    (people, is_in_election) = (fixtures.small_election(), each(false, true))
    id = if is_in_election { 2 } else { office.add_contest(people.staff, "Sherif") }
    _ = office.file(people.agent, id, 1)
    delay = 20ms * each(0..8)
    set_peer("sql", :slow(10ms))
    replies = tasks.map_index(2, i => {
      wait(if i == 0 { 60ms } else { delay })
      if i == 1 { return rename(people.staff, id, "Sheriff") }
      closing = if is_in_election {
        office.close_election(people.staff, 1)
      } else {
        office.close(people.staff, id)
      }

      expect closing.status() == 201
      anonymous().get("/contests/{id}")
    })

    is_in_time = replies[1].status() == 204
    expect is_in_time or refusal(replies[1]) == "filing_closed"
    expect replies[0].text_at("name") == if is_in_time { "Sheriff" } else { "Sherif" }
    expect anonymous().get("/contests/{id}").body == replies[0].body
  })
}

// ## Deleting
test "a deleted contest is gone from every route, and its id isn't used again" {
  with_server(() => {
    people = fixtures.small_election()
    id = if each(false, true) { 2 } else { office.add_contest(people.staff, "Judge") }
    expect anonymous().delete("/contests/{id}").status() == 401
    expect delete(people.staff, id).status() == 204

    expect contest_names() == if id == 2 { ["Mayor"] } else { ["Mayor", "Sherif"] }
    expect office.stages(1).size == if id == 2 { 2 } else { 3 }
    for path in ["", "/draw", "/versions", "/versions/1", "/certified.csv"] {
      expect anonymous().get("/contests/{id}{path}").status() == 404
    }

    for reply in [
      office.file(people.agent, id, 1),
      office.withdraw(people.agent, id, 1),
      office.close(people.staff, id),
      office.draw(people.staff, id),
      office.certify(people.staff, id, 1),
      rename(people.staff, id, "Coroner"),
    ] {
      expect reply.status() == 404
    }

    expect office.add_contest(people.staff, "Judge") == id + 1
  })
}

test "a deletion can be retried, and an election whose only contest is deleted can't close" {
  with_server(() => {
    staff = fixtures.small_election().staff
    primary = office.add_election(staff, "Primary")
    expect office.add_to(staff, primary, "Judge").int_at("id") == 3
    for _ in 0..2 { expect delete(staff.with_key("k"), 3).status() == 204 }
    expect delete(staff, 3).status() == 404
    expect refusal(office.close_election(staff, primary)) == "no_contests"
  })
}

test "a full election's contest can be renamed, and deleting one makes room for just one" {
  full: [Sql] = [
    "insert into election (name) values ('General 2027')",
    "insert into contest (name, election_id) select 'Ward ' || n, 1 from generate_series(1, 500) n",
  ]
  office.with_rows(full, () => {
    staff = office.log_in("admin")
    expect rename(staff, 1, "Judge").status() == 204 and delete(staff, 2).status() == 204
    expect office.add_to(staff, 1, "Ward 2").int_at("id") == 501
    expect refusal(office.add_to(staff, 1, "Ward 1")) == "election_full"
  })
}

test "of a deletion and a filing that race, just one succeeds" {
  with_server(() => {
    people = fixtures.small_election()
    id = if each(false, true) { 2 } else { office.add_contest(people.staff, "Judge") }
    delay = 15ms * each(0..12)
    set_peer("sql", :slow(10ms))
    replies = tasks.map_index(2, i => {
      wait(if i == 0 { 60ms } else { delay })
      if i == 0 { delete(people.staff, id) } else { office.file(people.agent, id, 1) }
    })

    page = anonymous().get("/contests/{id}")
    if replies[0].status() == 204 {
      expect replies[1].status() == 404 and page.status() == 404
    } else {
      expect refusal(replies[0]) == "has_filings" and replies[1].status() == 201
      expect page.text_at("candidates.0.name") == "Ada"
    }
  })
}

test "a contest that's deleted as its election closes is either gone, or closed with the rest" {
  with_server(() => {
    staff = fixtures.small_election().staff
    delay = 20ms * each(0..10)
    set_peer("sql", :slow(10ms))
    replies = tasks.map_index(2, i => {
      wait(if i == 0 { 60ms } else { delay })
      if i == 0 { office.close_election(staff, 1) } else { delete(staff, 2) }
    })

    is_gone = replies[1].status() == 204
    expect replies[0].status() == 201 and (is_gone or refusal(replies[1]) == "filing_closed")
    expect office.stages(1) == List.filled(if is_gone { 2 } else { 3 }, "closed 0")
  })
}
