import keys
import server/scenarios { anonymous }
import ./office { with_server }

with scenarios
with Keys, keys.KeyChecks = office.fake_keys()

test "an election has no versions until its draw, whoever withdraws" {
  with_server(() => {
    race = office.general_election()
    expect office.withdraw(race.agent, 1, 1).status() == 201
    _ = office.close_election(race.staff, 1)
    expect office.withdraw(race.agent, 1, 2).status() == 201
    expect anonymous().get("/elections/1/versions").json_at("items") == "[]"
    for path in ["1/versions/0", "1/versions/1", "99/versions", "99/versions/1"] {
      expect anonymous().get("/elections/{path}").status() == 404
    }

    _ = office.draw_election(race.staff, 1)
    expect office.orders(1, 1) == ["Mayor 1: Cy", "Sheriff 1: Di, Ed", "Coroner 1: "]
  })
}

test "each version has the orders of that moment, and says who left which contest" {
  with_server(() => {
    race = office.drawn_election()
    first = anonymous().get("/elections/1/versions/1")
    expect first.json_at("contests.1")
      == `{"contest_id":2,"name":"Sheriff","version":1,"order":[`
        + `{"position":1,"candidate_id":4,"name":"Di"},{"position":2,"candidate_id":5,"name":"Ed"}]}`
    expect first.json_at("contests.2") == `{"contest_id":3,"name":"Coroner","version":1,"order":[]}`

    for (contest, candidate) in [(1, 1), (2, 5), (1, 3)] {
      expect office.withdraw(race.agent, contest, candidate).status() == 201
    }

    expect office.orders(1, 1) == ["Mayor 1: Cy, Ada, Ben", "Sheriff 1: Di, Ed", "Coroner 1: "]
    expect office.orders(1, 2) == ["Mayor 2: Cy, Ben", "Sheriff 1: Di, Ed", "Coroner 1: "]
    expect office.orders(1, 3) == ["Mayor 2: Cy, Ben", "Sheriff 2: Di", "Coroner 1: "]
    expect office.orders(1, 4) == ["Mayor 3: Ben", "Sheriff 2: Di", "Coroner 1: "]
    expect anonymous().get("/elections/1/versions/1").body == first.body

    page = anonymous().get("/elections/1/versions?limit=2")
    expect page.int_at("items.size") == 2
    expect page.json_at("items.0")
      .starts_with(`{"version":1,"event":"draw","is_certified":false,"published_at":`)
    expect page.json_at("items.1").starts_with(
      `{"version":2,"event":"withdrawal","contest_id":1,"withdrawn_candidate_id":1,"is_certified":false,`
    )
    rest = anonymous().get("/elections/1/versions?after={page.text_at("next")}")
    expect rest.int_at("items.size") == 2 and rest.int_at("items.0.contest_id") == 2
  })
}
