import keys
import server/scenarios { anonymous }
import ./fixtures
import ./office { refusal, with_server }

with scenarios
with Keys, keys.KeyChecks = office.fake_keys()

test "an election has no versions until its draw, whoever withdraws" {
  with_server(() => {
    people = fixtures.general_election()
    expect office.withdraw(people.agent, 1, 1).status() == 201
    _ = office.close_election(people.staff, 1)
    expect office.withdraw(people.agent, 1, 2).status() == 201
    expect anonymous().get("/elections/1/versions").json_at("items") == "[]"
    for path in ["1/versions/0", "1/versions/1", "99/versions", "99/versions/1"] {
      expect anonymous().get("/elections/{path}").status() == 404
    }

    _ = office.draw_election(people.staff, 1)
    expect office.orders(1, 1) == ["Mayor 1: Cy", "Sheriff 1: Di, Ed", "Coroner 1: "]
  })
}

test "each version has the orders of that moment, and says who left which contest" {
  with_server(() => {
    people = fixtures.drawn_election()
    first = anonymous().get("/elections/1/versions/1")
    expect first.json_at("contests.1")
      == `{"contest_id":2,"name":"Sheriff","version":1,"order":[`
        + `{"position":1,"candidate_id":4,"name":"Di"},{"position":2,"candidate_id":5,"name":"Ed"}]}`
    expect first.json_at("contests.2") == `{"contest_id":3,"name":"Coroner","version":1,"order":[]}`

    for (contest, candidate) in [(1, 1), (2, 5), (1, 3)] {
      expect office.withdraw(people.agent, contest, candidate).status() == 201
    }

    expect office.orders(1, 1) == ["Mayor 1: Cy, Ada, Ben", "Sheriff 1: Di, Ed", "Coroner 1: "]
    expect office.orders(1, 2) == ["Mayor 2: Cy, Ben", "Sheriff 1: Di, Ed", "Coroner 1: "]
    expect office.orders(1, 3) == ["Mayor 2: Cy, Ben", "Sheriff 2: Di", "Coroner 1: "]
    expect office.orders(1, 4) == ["Mayor 3: Ben", "Sheriff 2: Di", "Coroner 1: "]
    expect anonymous().get("/elections/1/versions/1").body == first.body

    page = anonymous().get("/elections/1/versions?limit=2")
    expect page.int_at("items.size") == 2
    expect page.json_at("items.0")
      .starts_with(`{"version":1,"event":"draw","is_certified":false,"published_at":`)
    expect page.json_at("items.1").starts_with(
      `{"version":2,"event":"withdrawal","contest_id":1,"withdrawn_candidate_id":1,"is_certified":false,`
    )
    rest = anonymous().get("/elections/1/versions?after={page.text_at("next")}")
    expect rest.int_at("items.size") == 2 and rest.int_at("items.0.contest_id") == 2
  })
}

// ## The printer's file
fn file_at(path: Str) -> Text {
  reply = anonymous().get(path)
  expect reply.status() == 200 and reply.header("content-type") == "text/csv; charset=utf-8"
  expect reply.header("cache-control") == "private, no-store"
  reply.body
}

fn sheet_of(rows: [Str]) -> Text {
  "\u{feff}election,election_version,contest,version,position,candidate_id,candidate\r\n"
    + "{rows.join("\r\n")}\r\n"
}

test "the certified election and each revision are one file, which never changes" {
  with_server(() => {
    people = fixtures.drawn_election()
    _ = office.withdraw(people.agent, 1, 1)
    _ = office.certify_election(people.staff, 1, 2)
    (third, mayor) = (file_at("/elections/1/certified.csv"), file_at("/contests/1/certified.csv"))
    expect third == sheet_of([
      "General 2027,3,Mayor,3,1,3,Cy",
      "General 2027,3,Mayor,3,2,2,Ben",
      "General 2027,3,Sheriff,2,1,4,Di",
      "General 2027,3,Sheriff,2,2,5,Ed",
      "General 2027,3,Coroner,2,,,",
    ])

    withdrawal = office.withdraw(people.agent, 2, 4)
    expect withdrawal.status() == 201 and withdrawal.body == `{"stage":"certified","version":3}`
    expect office.withdraw(people.agent, 2, 5).status() == 201
    expect office.stages(1)[0] == "certified 5"
    expect file_at("/elections/1/certified.csv") == sheet_of([
      "General 2027,5,Mayor,3,1,3,Cy",
      "General 2027,5,Mayor,3,2,2,Ben",
      "General 2027,5,Sheriff,4,,,",
      "General 2027,5,Coroner,2,,,",
    ])
    expect anonymous()
      .get("/elections/1/certified.csv")
      .header("content-disposition")
      .contains("election-1-version-5.csv")

    expect file_at("/elections/1/versions/4/certified.csv") == sheet_of([
      "General 2027,4,Mayor,3,1,3,Cy",
      "General 2027,4,Mayor,3,2,2,Ben",
      "General 2027,4,Sheriff,3,1,5,Ed",
      "General 2027,4,Coroner,2,,,",
    ])
    expect file_at("/elections/1/versions/3/certified.csv") == third
    expect file_at("/contests/1/certified.csv") == mayor
    expect refusal(anonymous().get("/elections/1/versions/2/certified.csv")) == "not_certified"
    expect anonymous().get("/elections/1/versions/6/certified.csv").status() == 404
    expect file_at("/contests/3/certified.csv")
      == "\u{feff}contest,version,position,candidate_id,candidate\r\n"
  })
}

test "an election that isn't certified has no file" {
  with_server(() => {
    people = fixtures.general_election()
    expect refusal(anonymous().get("/elections/1/certified.csv")) == "not_certified"
    _ = office.close_election(people.staff, 1)
    expect refusal(anonymous().get("/elections/1/certified.csv")) == "not_certified"
    expect anonymous().get("/elections/1/versions/1/certified.csv").status() == 404
    _ = office.draw_election(people.staff, 1)
    expect refusal(anonymous().get("/elections/1/certified.csv")) == "not_certified"
    expect refusal(anonymous().get("/elections/1/versions/1/certified.csv")) == "not_certified"
    expect anonymous().get("/elections/99/certified.csv").status() == 404
  })
}

test "an election with nobody standing is printed, and its name can't run as a formula" {
  old_rows: [Sql] = ["insert into election (name) values ('=1+1')"]
  office.with_old_database(office.steps_before_dated_corrections, old_rows, () => {
    (staff, id) = (office.log_in("admin"), 1)
    _ = office.add_to(staff, id, `Judge, "Place 2"`)
    expect office.close_election(staff, id).status() == 201
    expect office.draw_election(staff, id).status() == 201
    expect office.certify_election(staff, id, 1).status() == 201
    expect csv.rows(file_at("/elections/{id}/certified.csv"), ',')[1].join("|")
      == `'=1+1|2|Judge, "Place 2"|2|||`
  })
}
