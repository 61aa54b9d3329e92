import keys
import tasks
import server/scenarios { anonymous, set_peer, wait }
import ./fixtures
import ./office { Person, named, refusal, with_server }

with scenarios
with Keys, keys.KeyChecks = office.fake_keys()

// ## Setting up
test "only staff add an election, and each has its own name" {
  with_server(() => {
    people = fixtures.general_election()
    expect people.agent.client.post("/elections", named("Primary 2028")).status() == 403
    expect refusal(people.staff.client.post("/elections", named("general  2027"))) == "name_taken"
    expect people.staff.client.post("/elections", named(" Primary 2028")).status() == 400

    added = people.staff.client.post("/elections", named("Primary 2028"))
    expect added.status() == 201 and added.body == `{"id":2}`
    first = anonymous().get("/elections?limit=1")
    expect first.json_at("items") == `[{"id":1,"name":"General 2027","stage":"filing","version":0}]`
    expect anonymous().get("/elections?after={first.text_at("next")}").json_at("items")
      == `[{"id":2,"name":"Primary 2028","stage":"filing","version":0}]`
  })
}

test "a contest's name need only be its own in its election, or among those that have none" {
  with_server(() => {
    staff = fixtures.general_election().staff
    primary = office.add_election(staff, "Primary 2028")
    expect office.add_to(staff, primary, "Mayor").status() == 201
    expect refusal(office.add_to(staff, 1, "MAYOR")) == "name_taken"
    expect office.add_to(staff, 99, "MAYOR").status() == 404
    expect staff.client.post("/contests", named("Mayor")).status() == 201
    expect refusal(staff.client.post("/contests", named("Mayor"))) == "name_taken"

    _ = office.add_contest(staff, "Judge")
    expect office.add_to(staff, 1, "Judge").status() == 201
  })
}

test "only the length of a gap is ignored in a name, and case isn't folded as in Turkish" {
  with_server(() => {
    staff = fixtures.small_election().staff
    for name in ["Ward 1", "Ward1", "Işık", "IŞIK"] {
      expect office.add_to(staff, 1, name).status() == 201
    }

    for name in ["WARD  1", "işık"] {
      expect refusal(office.add_to(staff, 1, name)) == "name_taken"
    }
  })
}

test "of names that read the same and arrive together, just one is accepted" {
  with_server(() => {
    (staff, is_contest) = (fixtures.general_election().staff, each(false, true))
    spellings = ["Cañon 1", "Can\u{303}on 1", "CAÑON 1", "Cañon  1"]
    set_peer("sql", :slow(10ms))
    statuses = tasks.map_index(spellings.size, i => {
      if is_contest { return office.add_to(staff, 1, spellings[i]).status() }
      staff.client.post("/elections", named(spellings[i])).status()
    })

    expect statuses.sorted() == [201, 409, 409, 409]
  })
}

test "an election lists its own contests, and they and their filings show its id" {
  with_server(() => {
    people = fixtures.general_election()
    _ = office.file(people.agent, office.add_contest(people.staff, "Judge"), 6)
    expect anonymous().get("/elections/1").body
      == `{"id":1,"name":"General 2027","stage":"filing","version":0,"contests":[`
        + `{"id":1,"name":"Mayor","stage":"filing","version":0},`
        + `{"id":2,"name":"Sheriff","stage":"filing","version":0},`
        + `{"id":3,"name":"Coroner","stage":"filing","version":0}]}`
    expect anonymous().get("/elections/2").status() == 404

    expect anonymous().get("/contests/3").int_at("election_id") == 1
    expect not anonymous().get("/contests/4").contains("election_id")
    contests = anonymous().get("/contests")
    expect contests.int_at("items.2.election_id") == 1
    expect contests.json_at("items.3") == `{"id":4,"name":"Judge","stage":"filing","version":0}`
    filings = people.agent.client.get("/filings")
    expect filings.int_at("items.4.election_id") == 1
    expect not filings.json_at("items.5").contains("election_id")
  })
}

test "an election takes 500 contests and no more, even if the last ones arrive together" {
  nearly_full: [Sql] = [
    "insert into election (name) values ('General 2027')",
    "insert into contest (name, election_id) select 'Ward ' || n, 1 from generate_series(1, 499) n",
  ]
  office.with_rows(nearly_full, () => {
    staff = office.log_in("admin")
    set_peer("sql", :slow(10ms))
    replies = tasks.map_index(3, i => office.add_to(staff, 1, "Judge {i}"))
    expect replies.filter(reply => reply.status() != 201).map(reply => refusal(reply))
      == ["election_full", "election_full"]
    expect anonymous().get("/elections/1").int_at("contests.size") == 500
    expect office.add_to(staff, office.add_election(staff, "Primary 2028"), "Judge").status() == 201
  })
}

test "a contest that has no election is closed, drawn and certified by itself" {
  with_server(() => {
    people = fixtures.general_election()
    primary = office.add_election(people.staff, "Primary 2028")
    _ = office.add_to(people.staff, primary, "Mayor")
    alone = office.add_contest(people.staff, "Mayor")
    expect office.file(people.agent, alone, 6).status() == 201
    expect office.close(people.staff, alone).status() == 201
    expect office.draw(people.staff, alone, "6 3 1 4 4 2").status() == 201
    expect office.certify(people.staff, alone, 1).body == `{"stage":"certified","version":2}`
    expect office.stages(1) == List.filled(4, "filing 0")
    expect office.stages(primary) == List.filled(2, "filing 0")
  })
}

// ## Closing
fn expect_no_step_alone(staff: Person) {
  for contest in [1, 3] {
    expect refusal(office.close(staff, contest)) == "in_election"
    expect refusal(office.draw(staff, contest)) == "in_election"
    expect refusal(office.certify(staff, contest, 1)) == "in_election"
  }
}

test "staff close all of an election's contests at once, and no others" {
  with_server(() => {
    people = fixtures.general_election()
    primary = office.add_election(people.staff, "Primary 2028")
    expect refusal(office.close_election(people.staff, primary)) == "no_contests"
    _ = office.add_to(people.staff, primary, "Mayor")
    expect_no_step_alone(people.staff)
    expect office.close_election(people.agent, 1).status() == 403
    expect office.close_election(people.staff, 99).status() == 404

    wait(1m)
    sent_at = Clock.now()
    closing = office.close_election(people.staff, 1)
    expect closing.status() == 201 and closing.body == `{"stage":"closed","version":0}`
    expect refusal(office.close_election(people.staff, 1)) == "already_closed"
    expect office.stages(1) == List.filled(4, "closed 0")
    expect office.stages(primary) == List.filled(2, "filing 0")
    closed_at = office.date(anonymous().get("/elections/1"), "closed_at")
    expect sent_at <= closed_at <= Clock.now()
    for contest in 1..=3 {
      expect office.date(anonymous().get("/contests/{contest}"), "closed_at") == closed_at
    }

    expect_no_step_alone(people.staff)
    expect refusal(office.file(people.agent, 3, 6)) == "filing_closed"
    for name in ["Judge", "Mayor"] {
      expect refusal(office.add_to(people.staff, 1, name)) == "filing_closed"
    }

    withdrawal = office.withdraw(people.agent, 1, 2)
    expect withdrawal.status() == 201 and withdrawal.body == `{"stage":"closed","version":0}`
    expect office.stages(1) == List.filled(4, "closed 0")
  })
}

// ## Drawing
test "one seed draws every contest of a closed election, even one that nobody is standing in" {
  with_server(() => {
    people = fixtures.general_election()
    expect refusal(office.draw_election(people.staff, 1)) == "filing_open"
    _ = office.close_election(people.staff, 1)
    closed = anonymous().get("/elections/1")
    expect not closed.contains("seed")
    expect office.draw_election(people.agent, 1).status() == 403
    expect office.draw_election(people.staff, 99).status() == 404
    expect office.draw_election(people.staff, 1, "").status() == 400

    wait(1m)
    draw = office.draw_election(people.staff, 1)
    expect draw.status() == 201 and draw.body == `{"stage":"drawn","version":1}`
    expect office.stages(1) == List.filled(4, "drawn 1")
    drawn = anonymous().get("/elections/1")
    expect drawn.text_at("seed") == "6 3 1 4 4 2"
    expect drawn.text_at("closed_at") == closed.text_at("closed_at")
    expect office.published(1, 1) == ["1 Cy", "2 Ada", "3 Ben"]
    expect office.published(2, 1) == ["1 Di", "2 Ed"] and office.published(3, 1) == []

    replay = anonymous().get("/contests/2/draw")
    expect replay.text_at("seed") == "6 3 1 4 4 2" and replay.json_at("candidate_ids") == "[5,4]"
    expect anonymous().get("/contests/3/draw").body
      == `{"seed":"6 3 1 4 4 2","candidate_ids":[],"replayed":[]}`

    expect refusal(office.draw_election(people.staff, 1, "a luckier seed")) == "already_drawn"
    expect refusal(office.close_election(people.staff, 1)) == "already_closed"
    expect refusal(office.add_to(people.staff, 1, "Judge")) == "filing_closed"
    expect_no_step_alone(people.staff)
  })
}

test "a withdrawal after the draw adds a version to its contest and its election" {
  with_server(() => {
    people = fixtures.drawn_election()
    expect office.withdraw(people.agent, 1, 1).body == `{"stage":"drawn","version":2}`
    expect office.withdraw(people.agent, 2, 4).body == `{"stage":"drawn","version":2}`
    expect refusal(office.withdraw(people.agent, 3, 6)) == "not_standing"
    expect office.withdraw(people.agent, 99, 6).status() == 404
    expect office.stages(1) == ["drawn 3", "drawn 2", "drawn 2", "drawn 1"]
  })
}

test "a filing or a contest that races the closing is either drawn with the election, or left out" {
  with_server(() => {
    people = fixtures.general_election()
    late = List.filled_by(20, i => office.add_candidate(people.staff, "No. {i}", people.agent))
    gap = each(0ms, 20ms)
    set_peer("sql", :slow(10ms))

    // Every fifth request adds a contest, and the closing is sent halfway. A lock isn't granted in
    // the order of asking, so only a contest that's long after is sure to lose.
    replies = tasks.map_index(26, i => {
      wait(gap * if i == 25 { 10 } else if i == 20 { 500 } else { i })
      if i == 25 { return office.close_election(people.staff, 1) }
      if i % 5 == 0 { return office.add_to(people.staff, 1, "Ward {i}") }
      office.file(people.agent, 1 + i % 3, late[i - i / 5 - 1])
    })

    set_peer("sql", :ok)
    expect replies[25].status() == 201 and office.draw_election(people.staff, 1).status() == 201
    page = anonymous().get("/elections/1")
    var accepted = Map.of_pairs([(1, Set.of([1, 2, 3])), (2, Set.of([4, 5])), (3, Set<Int>())])
    for i, reply in replies[..25] {
      if reply.status() != 201 {
        expect refusal(reply) == "filing_closed"
      } else if i % 5 == 0 {
        accepted[reply.int_at("id")] = Set()
      } else {
        accepted.get_or_insert(1 + i % 3, Set()).add(late[i - i / 5 - 1])
        filing = people.agent.client.get("/filings/{reply.int_at("id")}")
        expect office.date(filing, "filed_at") <= office.date(page, "closed_at")
      }
    }

    expect office.stages(1) == List.filled(1 + accepted.size, "drawn 1")
    for contest, candidates in accepted {
      drawn = anonymous().get("/contests/{contest}/draw").json_at("candidate_ids")
      expect Set.of(json.decode<List<Int>>(drawn)) == candidates
    }

    if gap > 0ms {
      expect 1 < replies.count(reply => reply.status() == 201) < 26 and 3 < accepted.size < 8
    }
  })
}

// ## Certifying
test "staff certify an election once, and only if they've seen every withdrawal" {
  with_server(() => {
    people = fixtures.general_election()
    expect refusal(office.certify_election(people.staff, 1, 0)) == "not_drawn"
    _ = office.close_election(people.staff, 1)
    expect refusal(office.certify_election(people.staff, 1, 0)) == "not_drawn"
    _ = office.draw_election(people.staff, 1)
    _ = office.withdraw(people.agent, 1, 1)
    expect refusal(office.certify_election(people.staff, 1, 1)) == "not_latest"
    expect office.certify_election(people.agent, 1, 2).status() == 403
    expect office.certify_election(people.staff, 99, 2).status() == 404
    expect office.stages(1) == ["drawn 2", "drawn 2", "drawn 1", "drawn 1"]

    certification = office.certify_election(people.staff, 1, 2)
    expect certification.status() == 201
    expect certification.body == `{"stage":"certified","version":3}`
    expect office.stages(1) == ["certified 3", "certified 3", "certified 2", "certified 2"]
    expect office.orders(1, 3) == ["Mayor 3: Cy, Ben", "Sheriff 2: Di, Ed", "Coroner 2: "]
    expect anonymous().get("/elections/1/versions/3").text_at("event") == "certification"
    expect refusal(office.certify_election(people.staff, 1, 3)) == "already_certified"
    expect_no_step_alone(people.staff)
  })
}

// Returns the candidates of each contest in a version of election 1.
fn ids_at(version: Int) -> List<List<Int>> {
  page = anonymous().get("/elections/1/versions/{version}")
  List.filled_by(3, i => {
    List.filled_by(page.int_at("contests.{i}.order.size"), at => {
      page.int_at("contests.{i}.order.{at}.candidate_id")
    })
  })
}

test "withdrawals that race a certification each get a version of their own" {
  with_server(() => {
    people = fixtures.drawn_election()
    head_start = each(-200ms, 0ms, 200ms)
    set_peer("sql", :slow(10ms))
    replies = tasks.map_index(6, i => {
      wait(if i == 0 { 200ms - head_start } else { 200ms })
      if i == 0 { return office.certify_election(people.staff, 1, 1) }
      office.withdraw(people.agent, if i <= 3 { 1 } else { 2 }, i)
    })

    set_peer("sql", :ok)
    expect replies[1..].all(reply => reply.status() == 201)
    is_certified = replies[0].status() == 201
    if head_start != 0ms { expect is_certified == (head_start > 0ms) }
    expect if is_certified {
      replies[0].int_at("version") == 2
    } else {
      refusal(replies[0]) == "not_latest"
    }

    versions = anonymous().get("/elections/1/versions")
    count = versions.int_at("items.size")
    expect count == if is_certified { 7 } else { 6 }
    var orders = ids_at(1)
    for i in 1..count {
      if versions.text_at("items.{i}.event") == "withdrawal" {
        edit order = orders[versions.int_at("items.{i}.contest_id") - 1]
        leaver = versions.int_at("items.{i}.withdrawn_candidate_id")
        order.remove(order.find(leaver) else panic("whoever withdraws was standing"))
      }

      expect ids_at(i + 1) == orders
      expect office.date(versions, "items.{i - 1}.published_at")
        <= office.date(versions, "items.{i}.published_at")
    }

    expect orders.all(order => order.is_empty())
  })
}

test "a withdrawal that races the draw is either left out of it, or published after it" {
  with_server(() => {
    people = fixtures.general_election()
    _ = office.close_election(people.staff, 1)
    delay = 40ms * each(0..6)
    set_peer("sql", :slow(10ms))
    replies = tasks.map_index(2, i => {
      wait(if i == 0 { 80ms } else { delay })
      if i == 0 {
        office.draw_election(people.staff, 1)
      } else {
        office.withdraw(people.agent, 2, 4)
      }
    })

    set_peer("sql", :ok)
    expect replies.all(reply => reply.status() == 201)
    if replies[1].text_at("stage") == "closed" {
      expect office.stages(1) == List.filled(4, "drawn 1") and ids_at(1)[1] == [5]
    } else {
      expect office.stages(1) == ["drawn 2", "drawn 1", "drawn 2", "drawn 1"]
      expect ids_at(1)[1] == [4, 5] and ids_at(2)[1] == [5]
    }
  })
}

test "whatever fails, a step is taken by all of the contests or by none, and a retry takes it once" {
  set_time_limit(5m)
  with_server(() => {
    people = fixtures.general_election()
    _ = office.close_election(people.staff, 1)
    staff = people.staff.with_key("the draw")
    _ = simulate(() => office.draw_election(staff, 1))
    stages = office.stages(1)
    expect stages == List.filled(4, "closed 0") or stages == List.filled(4, "drawn 1")

    expect office.draw_election(staff, 1).body == `{"stage":"drawn","version":1}`
    expect office.stages(1) == List.filled(4, "drawn 1")
    expect anonymous().get("/elections/1/versions").int_at("items.size") == 1
  })
}
