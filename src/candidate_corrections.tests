import keys
import sql
import tasks
import server/scenarios { Reply, anonymous, set_peer, wait }
import ./fixtures { People, mayor }
import ./office { Person, correct, refusal, with_server }

with scenarios
with Keys, keys.KeyChecks = office.fake_keys()

fn column(reply: Reply, list: Str, field: Str) -> List<Text> {
  List.filled_by(reply.int_at("{list}.size"), i => reply.text_at("{list}.{i}.{field}"))
}

fn on_page(contest: Int) -> List<Text> {
  column(anonymous().get("/contests/{contest}"), "candidates", "name")
}

fn People.candidates(self) -> List<Text> {
  column(@agent.client.get("/candidates"), "items", "name")
}

fn People.filed(self) -> List<Text> { column(@agent.client.get("/filings"), "items", "candidate") }

fn People.bodies(self, paths: [Str]) -> List<Text> {
  paths.map(path => {
    reply = @staff.client.get(path)
    expect reply.status() == 200
    reply.body
  })
}

test "a corrected candidate goes by the new name, and keeps everything else" {
  with_server(() => {
    people = fixtures.misspelt_election()
    kept: [Str] = ["/filings/2", "/filings/4", "/candidates/2/agents", "/candidates/2/appointments"]
    (records, filings) = (people.bodies(kept), people.agent.client.get("/filings").body)

    expect correct(people.staff, 2, "Ben Smith").status() == 204
    expect people.candidates() == ["Ada", "Ben Smith", "Cy"]
    expect on_page(1) == ["Ada", "Ben Smith", "Cy"] and on_page(2) == ["Ben Smith"]
    expect people.filed() == ["Ada", "Ben Smith", "Cy", "Ben Smith"]
    expect people.agent.client.get("/filings").body == filings.replace("Ben Smiht", "Ben Smith")
    expect people.bodies(kept) == records
  })
}

test "only staff can correct a name, and only to one that a new candidate could have" {
  with_server(() => {
    people = fixtures.misspelt_election()
    page = people.bodies(["/contests/1"])
    expect anonymous().put("/candidates/2/name", office.named("Ben Smith")).status() == 401
    expect correct(people.agent, 2, "Ben Smith").status() == 403
    expect correct(people.staff, 99, "Ben Smith").status() == 404
    for body in [
      office.named(""),
      office.named("Ben Smith "),
      office.named("x".repeat(201)),
      `{}`,
    ] {
      reply = people.staff.client.put("/candidates/2/name", body)
      expect reply.status() == 400 and reply.text_at("field") == "name"
    }

    expect people.bodies(["/contests/1"]) == page
  })
}

test "any difference is a correction, and two candidates may share a name" {
  with_server(() => {
    people = fixtures.misspelt_election()
    for name in ["Ben Smiht", "ben smith", "Ben Smíth", "Ben Smi\u{301}th", "Ada", "Ben Smiht"] {
      expect correct(people.staff, 2, name).status() == 204
      expect on_page(1) == ["Ada", name, "Cy"]
    }
  })
}

test "a name that's corrected after the closing is the one that's printed" {
  with_server(() => {
    people = fixtures.misspelt_election()
    _ = office.close_election(people.staff, 1)
    expect correct(people.staff, 2, `Ben "Doc" Smith, Jr.`).status() == 204
    _ = office.draw_election(people.staff, 1)
    expect office.certify_election(people.staff, 1, 1).body == `{"stage":"certified","version":2}`
    expect anonymous().get("/contests/1/draw").json_at("candidate_ids") == "[1,2,3]"
    expect anonymous().get("/elections/1/certified.csv").body.trim_prefix("\u{feff}").lines() == [
      "election,election_version,contest,version,position,candidate_id,candidate",
      "General 2027,2,Mayor,2,1,3,Cy",
      "General 2027,2,Mayor,2,2,1,Ada",
      `General 2027,2,Mayor,2,3,2,"Ben ""Doc"" Smith, Jr."`,
      `General 2027,2,Sheriff,2,1,2,"Ben ""Doc"" Smith, Jr."`,
    ]
  })
}

test "a withdrawn filing has the new name, and stays withdrawn" {
  with_server(() => {
    people = fixtures.misspelt_election()
    _ = office.withdraw(people.agent, 2, 2)
    withdrawn_at = office.date(people.agent.client.get("/filings"), "items.3.withdrawn_at")
    expect correct(people.staff, 2, "Ben Smith").status() == 204
    expect people.filed()[3] == "Ben Smith"
    expect office.date(people.agent.client.get("/filings"), "items.3.withdrawn_at") == withdrawn_at
    expect on_page(2).is_empty()
    expect refusal(office.file(people.agent, 1, 2)) == "already_filed"
    expect office.file(people.agent, 2, 2).status() == 201
  })
}

test "corrections that arrive together leave one name everywhere" {
  with_server(() => {
    people = fixtures.misspelt_election()
    names = List.filled_by(10, i => "Ben {i}")
    set_peer("sql", :slow(10ms))
    expect tasks
      .map_index(10, i => correct(people.staff, 2, names[i]).status())
      .all(it => it == 204)

    name = people.candidates()[1]
    expect names.has(name) and people.filed() == ["Ada", name, "Cy", name]
    expect on_page(1) == ["Ada", name, "Cy"] and on_page(2) == [name]
  })
}

// ## After the draw
test "a correction revises a certified order, and leaves what was published as it was" {
  with_server(() => {
    people = fixtures.certified_contest()
    paths = ["versions/1", "versions/2", "versions/2/certified.csv", "draw"].map(
      path => "/contests/1/{path}"
    )
    earlier = people.bodies(paths)

    for _ in 0..2 { expect correct(people.staff, 2, "Bea").status() == 204 }
    expect people.bodies(paths) == earlier
    versions = anonymous().get("/contests/1/versions")
    expect versions.int_at("items.size") == 3
    expect versions.json_at("items.2").starts_with(
      `{"version":3,"event":"correction","corrected_candidate_id":2,"is_certified":true,`
    )
    expect on_page(1) == ["Cy", "Bea", "Eve", "Di", "Ada"]
    expect anonymous().get("/contests/1/certified.csv").body.lines()[1..] == [
      "Mayor,3,1,3,Cy",
      "Mayor,3,2,2,Bea",
      "Mayor,3,3,5,Eve",
      "Mayor,3,4,4,Di",
      "Mayor,3,5,1,Ada",
    ]
  })
}

test "each version keeps its own names, even of someone who has since withdrawn" {
  with_server(() => {
    people = fixtures.closed_contest()
    _ = correct(people.staff, 2, "Bea")
    _ = office.draw(people.staff, 1)
    _ = correct(people.staff, 2, "Ben")
    _ = correct(people.staff, 3, "Sy")
    _ = office.withdraw(people.agent, 1, 2)
    expect correct(people.staff, 2, "Bo").status() == 204

    expect anonymous().get("/contests/1").int_at("version") == 4
    expect [1, 2, 3, 4].map(version => office.published(1, version)[..2].join(", "))
      == ["1 Cy, 2 Bea", "1 Cy, 2 Ben", "1 Sy, 2 Ben", "1 Sy, 2 Eve"]
  })
}

test "staff can't certify a name that they haven't seen" {
  with_server(() => {
    people = fixtures.closed_contest()
    _ = office.draw(people.staff, 1)
    _ = correct(people.staff, 2, "Bea")
    expect refusal(anonymous().get("/contests/1/versions/2/certified.csv")) == "not_certified"
    expect refusal(office.certify(people.staff, 1, 1)) == "not_latest"
    expect office.certify(people.staff, 1, 2).body == `{"stage":"certified","version":3}`
    expect office.published(1, 3)[1] == "2 Bea"
  })
}

test "a correction that races the draw is either in it, or published after it" {
  with_server(() => {
    people = fixtures.closed_contest()
    delay = 20ms * each(0..10)
    set_peer("sql", :slow(10ms))
    replies = tasks.map_index(2, i => {
      wait(if i == 0 { 80ms } else { delay })
      if i == 0 { office.draw(people.staff, 1) } else { correct(people.staff, 2, "Bea") }
    })

    expect replies.map(reply => reply.status()) == [201, 204]
    latest = anonymous().get("/contests/1").int_at("version")
    expect List.filled_by(latest, i => office.published(1, i + 1)[1])
      == if latest == 1 { ["2 Bea"] } else { ["2 Ben", "2 Bea"] }
  })
}

// ## In an election
test "a correction revises a certified election once, in all of the candidate's contests" {
  with_server(() => {
    people = fixtures.misspelt_election()
    office.close_draw_and_certify(people.staff, 1)
    paths = ["1", "2", "2/certified.csv"].map(path => "/elections/1/versions/{path}")
    earlier = people.bodies(paths)

    for _ in 0..2 { expect correct(people.staff, 2, "Ben Smith").status() == 204 }
    expect people.bodies(paths) == earlier
    expect office.stages(1) == List.filled(3, "certified 3")
    expect anonymous()
      .get("/elections/1/versions")
      .json_at("items.2")
      .starts_with(
        `{"version":3,"event":"correction","corrected_candidate_id":2,"is_certified":true,`
      )
    expect anonymous().get("/elections/1/certified.csv").body.lines()[1..] == [
      "General 2027,3,Mayor,3,1,3,Cy",
      "General 2027,3,Mayor,3,2,1,Ada",
      "General 2027,3,Mayor,3,3,2,Ben Smith",
      "General 2027,3,Sheriff,3,1,2,Ben Smith",
    ]
  })
}

test "a correction reaches each drawn ballot that the candidate is on, and no other" {
  with_server(() => {
    people = fixtures.misspelt_election()
    for name in ["Primary", "Run-off"] {
      contest = office.add_to(people.staff, office.add_election(people.staff, name), "Judge")
      _ = office.file(people.agent, contest.int_at("id"), 2)
    }

    alone = office.add_contest(people.staff, "Coroner")
    _ = office.file(people.agent, alone, 2)
    _ = office.close(people.staff, alone)
    _ = office.draw(people.staff, alone)
    for election in [1, 2] { office.close_draw_and_certify(people.staff, election) }
    _ = office.close_election(people.staff, 3)
    _ = office.withdraw(people.agent, 1, 2)

    expect correct(people.staff, 2, "Ben Smith").status() == 204
    expect office.orders(1, 2) == ["Mayor 2: Cy, Ada, Ben Smiht", "Sheriff 2: Ben Smiht"]
    expect office.orders(1, 4) == ["Mayor 3: Cy, Ada", "Sheriff 3: Ben Smith"]
    expect office.orders(2, 3) == ["Judge 3: Ben Smith"]
    expect office.stages(3) == ["closed 0", "closed 0"]
    expect office.published(alone, 2) == ["1 Ben Smith"]
  })
}

test "whatever races a correction, no version of the election has a candidate under two names" {
  with_server(() => {
    people = fixtures.misspelt_election()
    _ = office.close_election(people.staff, 1)
    delay = 40ms * each(0..6)
    set_peer("sql", :slow(10ms))
    replies = tasks.map_index(5, i => {
      wait(if i == 0 { 80ms } else { delay })
      match i {
        0 => office.draw_election(people.staff, 1)
        1 => office.withdraw(people.agent, 1, 1)
        else => correct(people.staff, 2, "Ben {i}")
      }
    })

    set_peer("sql", :ok)
    expect replies.map(reply => reply.status()) == [201, 201, 204, 204, 204]
    names = List.filled_by(anonymous().get("/elections/1").int_at("version"), i => {
      page = anonymous().get("/elections/1/versions/{i + 1}")
      name = page.text_at("contests.1.order.0.name")
      expect column(page, "contests.0.order", "name").last() == name
      name
    })

    expect names.last() == people.candidates()[1]
  })
}

test "whatever fails, a correction is published everywhere or nowhere, and a retry makes it once" {
  set_time_limit(5m)
  with_server(() => {
    people = fixtures.misspelt_election()
    office.close_draw_and_certify(people.staff, 1)
    _ = simulate(() => correct(people.staff, 2, "Ben Smith"))
    version = if people.candidates()[1] == "Ben Smith" { 3 } else { 2 }
    expect office.stages(1) == List.filled(3, "certified {version}")

    expect correct(people.staff, 2, "Ben Smith").status() == 204
    expect office.stages(1) == List.filled(3, "certified 3")
    expect office.orders(1, 3) == ["Mayor 3: Cy, Ada, Ben Smith", "Sheriff 3: Ben Smith"]
  })
}

// ## A rival's name
test "nobody is corrected to a name that a rival has had on their ballot" {
  with_server(() => {
    people = fixtures.small_election()
    office.close_draw_and_certify(people.staff, 1)
    certified = office.printers_file(1)
    for name in ["Ben", "BEN", "B\u{200b}en"] {
      expect refusal(correct(people.staff, 1, name)) == "rivals_name"
    }

    expect office.printers_file(1) == certified and people.candidates() == ["Ada", "Ben", "Cy"]
    expect correct(people.staff, 2, "Benjamin").status() == 204
    expect refusal(correct(people.staff, 1, "Ben")) == "rivals_name"
    expect office.withdraw(people.agent, 1, 3).status() == 201
    expect refusal(correct(people.staff, 1, "Cy")) == "rivals_name"
    expect correct(people.staff, 2, "Ben").status() == 204
    expect office.printers_file(1).trim_prefix("\u{feff}").lines() == [
      "election,election_version,contest,version,position,candidate_id,candidate",
      "General 2027,5,Mayor,5,1,1,Ada",
      "General 2027,5,Mayor,5,2,2,Ben",
      "General 2027,5,Sherif,2,,,",
    ]
  })
}

test "a name that only resembles a rival's is accepted" {
  with_server(() => {
    people = fixtures.small_election()
    office.close_draw_and_certify(people.staff, 1)
    for name in ["Ben.", "Bén", "B en"] { expect correct(people.staff, 1, name).status() == 204 }
    expect refusal(correct(people.staff, 1, "bEN")) == "rivals_name"

    page = anonymous().get("/elections/1/versions/5")
    expect page.body
      == `{"version":5,"event":"correction","corrected_candidate_id":1,"is_certified":true,`
        + `"published_at":`
        + page.json_at("published_at")
        + `,"contests":[{"contest_id":1,"name":"Mayor","version":5,"order":[`
        + `{"position":1,"candidate_id":3,"name":"Cy"},{"position":2,"candidate_id":1,"name":"B en"},`
        + `{"position":3,"candidate_id":2,"name":"Ben"}]},`
        + `{"contest_id":2,"name":"Sherif","version":2,"order":[]}]}`
  })
}

test "those who shared a name at the draw may go back to it, and nobody else may take it" {
  with_server(() => {
    people = fixtures.small_election()
    expect correct(people.staff, 2, "Ada").status() == 204
    office.close_draw_and_certify(people.staff, 1)
    for name in ["Ada Roe", "Ada", "ADA"] { expect correct(people.staff, 2, name).status() == 204 }
    expect refusal(correct(people.staff, 1, "Ada Roe")) == "rivals_name"
    expect refusal(correct(people.staff, 3, "Ada")) == "rivals_name"
    expect correct(people.staff, office.add_candidate(people.staff, "Di", people.agent), "Cy")
        .status()
      == 204
  })
}

test "sharing a name at one contest's draw is no excuse in another" {
  with_server(() => {
    people = fixtures.small_election()
    _ = correct(people.staff, 2, "Ada")
    office.close_draw_and_certify(people.staff, 1)
    _ = correct(people.staff, 2, "Ben")
    judge = office.add_contest(people.staff, "Judge")
    for candidate in [1, 2] { _ = office.file(people.agent, judge, candidate) }
    _ = office.close(people.staff, judge)
    _ = office.draw(people.staff, judge)

    expect refusal(correct(people.staff, 2, "Ada")) == "rivals_name"
    _ = office.withdraw(people.agent, judge, 2)
    expect correct(people.staff, 2, "Ada").status() == 204
  })
}

test "a name that no version of the contest has shown is free" {
  with_server(() => {
    people = fixtures.small_election()
    _ = office.file(people.agent, 1, office.add_candidate(people.staff, "Di", people.agent))
    _ = office.file(people.agent, 2, office.add_candidate(people.staff, "Ed", people.agent))
    _ = office.withdraw(people.agent, 1, 4)
    _ = correct(people.staff, 2, "Bea")
    office.close_draw_and_certify(people.staff, 1)
    _ = office.withdraw(people.agent, 1, 3)
    _ = correct(people.staff, 3, "Sy")
    for name in ["Ben", "Di", "Ed", "Sy"] { expect correct(people.staff, 1, name).status() == 204 }
  })
}

test "of rivals who are corrected to one name at once, just one gets it" {
  with_server(() => {
    people = fixtures.certified_contest()
    set_peer("sql", :slow(10ms))
    replies = tasks.map_index(5, i => correct(people.staff, i + 1, "Zed"))
    expect replies.filter(reply => reply.status() != 204).map(reply => refusal(reply))
      == List.filled(4, "rivals_name")
    expect on_page(1).count(name => name == "Zed") == 1
  })
}

test "a correction to a rival's name that races the draw is either in it, or refused" {
  with_server(() => {
    people = fixtures.closed_contest()
    delay = 20ms * each(0..10)
    set_peer("sql", :slow(10ms))
    replies = tasks.map_index(2, i => {
      wait(if i == 0 { 80ms } else { delay })
      if i == 0 { office.draw(people.staff, 1) } else { correct(people.staff, 2, "Cy") }
    })

    expect replies[0].status() == 201 and anonymous().get("/contests/1").int_at("version") == 1
    is_in_time = replies[1].status() == 204
    expect is_in_time or refusal(replies[1]) == "rivals_name"
    expect office.published(1, 1)[1] == if is_in_time { "2 Cy" } else { "2 Ben" }
  })
}

// ## The record of corrections
fn record(reader: Person, candidate: Int, query: Str = "") -> Reply {
  reader.client.get("/candidates/{candidate}/corrections{query}")
}

// Returns a line for each entry, such as "Cy to Sy".
fn entries(page: Reply) -> List<Text> {
  List.filled_by(page.int_at("items.size"), i => {
    "{page.text_at("items.{i}.old_name")} to {page.text_at("items.{i}.name")}"
  })
}

test "a correction before the draw stays on record, for staff and the candidate's agents" {
  with_server(() => {
    (people, bob) = (fixtures.small_election(), office.sign_up("bob"))
    _ = office.close_election(people.staff, 1)
    for name in ["Somebody Else", "Somebody Else", "Cy"] {
      expect correct(people.staff, 3, name).status() == 204
    }

    page = record(people.staff, 3)
    expect entries(page) == ["Cy to Somebody Else", "Somebody Else to Cy"]
    expect column(page, "items", "corrected_by") == [people.staff.id, people.staff.id]
    expect office.date(page, "items.0.corrected_at") <= office.date(page, "items.1.corrected_at")
    expect record(people.agent, 3).body == page.body
    expect record(people.agent, 1).json_at("items") == "[]"

    (hidden, missing) = (record(bob, 3), record(bob, 99))
    expect hidden.status() == 404 and missing.status() == 404 and hidden.body == missing.body
    expect record(people.staff, 99).status() == 404
    expect anonymous().get("/candidates/3/corrections").status() == 401
    _ = office.appoint(people.staff, 3, bob)
    _ = office.dismiss(people.staff, 3, people.agent)
    expect record(bob, 3).body == page.body and record(people.agent, 3).status() == 404
  })
}

test "a name that a download would alter is refused after an unknown candidate, and leaves no entry" {
  with_server(() => {
    staff = fixtures.small_election().staff
    expect correct(staff, 99, "-Al").status() == 404
    for reply in [
      correct(staff, 99, ""),
      office.rename(staff, 99, "-Al"),
      correct(staff, 1, "-Al"),
    ] {
      expect reply.status() == 400 and reply.text_at("field") == "name"
    }

    expect record(staff, 1).json_at("items") == "[]"
  })
}

test "a late retry of a correction doesn't undo the next one" {
  with_server(() => {
    people = fixtures.small_election()
    office.close_draw_and_certify(people.staff, 1)
    retrying = people.staff.with_key("k")
    expect correct(retrying, 2, "Bea").status() == 204
    expect correct(people.staff, 2, "Bo").status() == 204
    expect correct(retrying, 2, "Bea").status() == 204
    expect refusal(correct(retrying, 2, "Bee")) == "key_reused"

    expect entries(record(people.staff, 2)) == ["Ben to Bea", "Bea to Bo"]
    expect office.stages(1)[0] == "certified 4"
    expect office.printers_file(1).lines()[3] == "General 2027,4,Mayor,4,3,2,Bo"
  })
}

test "an entry says who corrected, and is dated after its wait for other changes" {
  with_server(() => {
    people = fixtures.contest_of_three()
    free_at = Clock.now() + 1s
    _ = tasks.map_index(3, i => {
      wait(200ms * i)
      match i {
        0 => office.keep_busy(mayor, 1s)
        1 => expect office.withdraw(people.agent, mayor, 3).status() == 201
        else => expect correct(people.staff, 2, "Bea").status() == 204
      }
    })

    page = record(people.agent, 2)
    corrected_at = office.date(page, "items.0.corrected_at")
    expect free_at <= corrected_at <= Clock.now()
    expect page.json_at("items.0")
      == json.object()
        .put("old_name", "Ben")
        .put("name", "Bea")
        .put("corrected_by", people.staff.id)
        .put("corrected_at", corrected_at)
        .finish()
  })
}

test "corrections that arrive together are listed in order, and each page carries on from the last" {
  with_server(() => {
    people = fixtures.certified_contest()
    set_peer("sql", :slow(10ms))
    statuses = tasks.map_index(8, i => correct(people.staff, 1 + i % 2, "No. {i}").status())
    set_peer("sql", :ok)
    expect statuses.all(status => status == 204)

    page = record(people.agent, 2)
    names = column(page, "items", "name")
    expect names.sorted() == ["No. 1", "No. 3", "No. 5", "No. 7"]
    expect column(page, "items", "old_name") == ["Ben", names[0], names[1], names[2]]
    expect names[3] == people.candidates()[1]
    expect [0, 1, 2, 3].map(i => office.date(page, "items.{i}.corrected_at")).is_sorted()

    first = record(people.agent, 2, "?limit=3")
    expect entries(first) == entries(page)[..3]
    expect entries(record(people.agent, 2, "?after={first.text_at("next")}")) == entries(page)[3..]
  })
}

test "corrections from before the record are listed first, without who made them or when" {
  old_rows: [Sql] = [
    """
      insert into candidate (name) values ('Ada'), ('Ben');
      insert into correction (number, candidate_id, name) values (1, 2, 'Bea'), (2, 1, 'Eda'), (3, 2, 'Bo')
      """,
  ]
  office.with_old_database(office.steps_before_dated_corrections, old_rows, () => {
    staff = office.log_in("admin")
    expect record(staff, 2).json_at("items")
      == `[{"old_name":"Ben","name":"Bea"},{"old_name":"Bea","name":"Bo"}]`
    expect correct(staff, 1, "Ida").status() == 204
    page = record(staff, 1)
    expect entries(page) == ["Ada to Eda", "Eda to Ida"]
    expect page.text_at("items.1.corrected_by") == staff.id
  })
}
