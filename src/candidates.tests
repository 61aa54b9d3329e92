import keys
import tasks
import server/db { Db }
import server/scenarios { Reply, anonymous, set_peer, wait }
import server/test_db
import ./fixtures { mayor }
import ./office { Person, date, with_server }

with scenarios
with Keys, keys.KeyChecks = office.fake_keys()

test "an agent sees only the candidates that staff have appointed them for" {
  with_server(() => {
    (staff, ann, bo) = (office.log_in("admin"), office.sign_up("ann"), office.sign_up("bo"))
    ada = office.add_candidate(staff, "Ada", ann)
    _ = office.add_candidate(staff, "Ben", bo)
    expect staff.client.get("/candidates").int_at("items.size") == 2
    mine = ann.client.get("/candidates")
    expect mine.int_at("items.size") == 1 and mine.text_at("items.0.name") == "Ada"
    expect anonymous().get("/candidates").status() == 401

    expect office.appoint(staff, ada, bo).status() == 204
    expect office.appoint(staff, ada, bo).status() == 204
    expect staff.client.get("/candidates/{ada}/agents").int_at("items.size") == 2

    expect office.dismiss(staff, ada, ann).status() == 204
    expect office.dismiss(staff, ada, ann).status() == 404
    expect ann.client.get("/candidates").int_at("items.size") == 0
    expect staff.client.get("/candidates/{ada}/agents").text_at("items.0.name") == "bo"
  })
}

test "an agent can't register a candidate, or choose who represents one" {
  with_server(() => {
    (staff, ann, bo) = (office.log_in("admin"), office.sign_up("ann"), office.sign_up("bo"))
    ada = office.add_candidate(staff, "Ada", ann)
    expect bo.client.post("/candidates", office.named("Ben")).status() == 403
    expect office.appoint(bo, ada, bo).status() == 403
    expect office.appoint(ann, ada, bo).status() == 403
    expect office.dismiss(bo, ada, ann).status() == 403
    expect bo.client.get("/candidates/{ada}/agents").status() == 403
  })
}

test "an appointment needs a real candidate and a real account" {
  with_server(() => {
    (staff, ann) = (office.log_in("admin"), office.sign_up("ann"))
    ada = office.add_candidate(staff, "Ada", ann)
    expect office.appoint(staff, ada + 1, ann).status() == 404
    expect staff.client.put("/candidates/{ada}/agents/nobody", "").status() == 404
    expect staff.client.get("/candidates/{ada + 1}/agents").status() == 404
    expect staff.client.post("/candidates", office.named(" ")).status() == 400
  })
}

test "a candidate's name can't be invisible" {
  with_server(() => {
    staff = office.log_in("admin")
    expect staff.client.post("/candidates", office.named("\u{200b}")).status() == 400
  })
}

// ## The record of appointments
fn record(reader: Person, candidate: Int) -> Reply {
  reader.client.get("/candidates/{candidate}/appointments")
}

// Returns a line for each entry, such as "ann" or "bob, ended".
fn entries(page: Reply) -> List<Text> {
  List.filled_by(page.int_at("items.size"), i => {
    is_ended = page.json_at("items.{i}").contains("dismissed")
    "{page.text_at("items.{i}.agent")}{if is_ended { ", ended" } else { "" }}"
  })
}

test "staff who appoint themselves to withdraw a candidate stay on the record" {
  with_server(() => {
    (people, bob) = (fixtures.contest_of_three(), office.sign_up("bob"))
    clerk = people.staff
    _ = office.close(clerk, mayor)
    _ = office.draw(clerk, mayor, "6 3 1 4 4 2")
    _ = office.certify(clerk, mayor, 1)
    _ = office.appoint(clerk, 1, clerk)
    _ = office.withdraw(clerk, mayor, 1)
    _ = office.dismiss(clerk, 1, clerk)
    expect office.published(mayor, 3) == ["1 Cy", "2 Ben"]

    page = record(people.agent, 1)
    expect entries(page) == ["ann", "clerk, ended"]
    expect page.text_at("items.0.agent_id") == people.agent.id
    for field in ["agent_id", "appointed_by", "dismissed_by"] {
      expect page.text_at("items.1.{field}") == clerk.id
    }

    (hidden, missing) = (record(bob, 1), record(bob, 99))
    expect hidden.status() == 404 and missing.status() == 404 and hidden.body == missing.body
    expect record(clerk, 99).status() == 404
    expect anonymous().get("/candidates/1/appointments").status() == 401
  })
}

test "only a dismissed agent gets a new entry, and an entry is ended just once" {
  with_server(() => {
    (people, bob) = (fixtures.contest_of_three(), office.sign_up("bob"))
    clerk = people.staff
    for _ in 0..2 { expect office.appoint(clerk, 2, bob).status() == 204 }
    _ = office.dismiss(clerk, 2, bob)
    _ = office.appoint(clerk, 2, bob)
    expect entries(record(bob, 2)) == ["ann", "bob, ended", "bob"]
    agents = clerk.client.get("/candidates/2/agents")
    expect agents.int_at("items.size") == 2
    expect [0, 1].map(i => agents.text_at("items.{i}.name")).sorted() == ["ann", "bob"]

    expect office.dismiss(clerk, 2, people.agent).status() == 204
    expect record(people.agent, 2).status() == 404
    ended = record(clerk, 2)
    expect entries(ended) == ["ann, ended", "bob, ended", "bob"]
    wait(1m)
    expect office.dismiss(office.log_in("admin"), 2, people.agent).status() == 404
    expect record(clerk, 2).body == ended.body

    first = bob.client.get("/candidates/2/appointments?limit=2")
    expect entries(first) == ["ann, ended", "bob, ended"]
    expect entries(bob.client.get("/candidates/2/appointments?after={first.text_at("next")}"))
      == ["bob"]
  })
}

test "an entry says who appointed, who dismissed, and when each did" {
  with_server(() => {
    (people, admin, bob) =
      (fixtures.contest_of_three(), office.log_in("admin"), office.sign_up("bob"))
    began = Clock.now()
    _ = office.appoint(people.staff, 1, bob)
    wait(1m)
    _ = office.appoint(admin, 1, bob)
    _ = office.dismiss(admin, 1, bob)

    page = record(people.agent, 1)
    (appointed_at, dismissed_at) =
      (date(page, "items.1.appointed_at"), date(page, "items.1.dismissed_at"))
    expect began <= appointed_at < began + 1m <= dismissed_at <= Clock.now()
    expect page.json_at("items.1")
      == json.object()
        .put("agent_id", bob.id)
        .put("agent", "bob")
        .put("appointed_by", people.staff.id)
        .put("appointed_at", appointed_at)
        .put("dismissed_by", admin.id)
        .put("dismissed_at", dismissed_at)
        .finish()
  })
}

test "appointments and dismissals that arrive together are each kept once, in order" {
  with_server(() => {
    (people, bob, cat) = (fixtures.contest_of_three(), office.sign_up("bob"), office.sign_up("cat"))
    set_peer("sql", :slow(10ms))
    appointed = tasks.map_index(6, i => office.appoint(people.staff, 1, [bob, cat][i % 2]).status())
    expect appointed.all(status => status == 204)
    dismissed = tasks.map_index(3, _ => office.dismiss(people.staff, 1, bob).status())
    expect dismissed.sorted() == [204, 404, 404]

    page = record(people.agent, 1)
    expect entries(page).sorted() == ["ann", "bob, ended", "cat"]
    expect [0, 1, 2].map(i => date(page, "items.{i}.appointed_at")).is_sorted()
  })
}

test "what an agent did is dated within their appointment, even if its end had to wait" {
  with_server(() => {
    people = fixtures.contest_of_three()
    _ = tasks.map_index(4, i => {
      wait(200ms * i)
      match i {
        0 => office.keep_busy(mayor, 1s)
        1 => expect office.withdraw(people.agent, mayor, 2).status() == 201
        2 => expect office.dismiss(people.staff, 2, people.agent).status() == 204
        else => expect office.appoint(people.staff, 2, people.agent).status() == 204
      }
    })

    page = record(people.agent, 2)
    expect entries(page) == ["ann, ended", "ann"]
    expect date(people.agent.client.get("/filings/2"), "withdrawn_at")
      <= date(page, "items.0.dismissed_at")
      <= date(page, "items.1.appointed_at")
  })
}

// ## Demotion
fn represented_by(agent: Person) -> List<Text> {
  page = agent.client.get("/candidates")
  List.filled_by(page.int_at("items.size"), i => page.text_at("items.{i}.name"))
}

fn new_staff(admin: Person, name: Str) -> Person {
  person = office.sign_up(name)
  expect office.set_role(admin, person, "staff").status() == 204
  person
}

test "a demotion ends the appointments that the account gave itself, and no others" {
  with_server(() => {
    people = fixtures.small_election()
    (admin, sam, bob) = (people.staff, new_staff(people.staff, "sam"), office.sign_up("bob"))
    _ = office.appoint(admin, 2, sam)
    _ = office.appoint(sam, 1, sam)
    _ = office.appoint(sam, 3, bob)
    _ = office.appoint(admin, 3, admin)
    office.close_draw_and_certify(people.staff, 1)

    sent_at = Clock.now()
    expect office.set_role(admin, sam, "agent").status() == 204
    expect represented_by(sam) == ["Ben"]
    expect sam.client.get("/filings/1").status() == 404
    withdrawal = office.withdraw(sam, 1, 1)
    expect withdrawal.status() == 403 and withdrawal.text_at("code") == "not_your_candidate"

    page = record(people.agent, 1)
    expect entries(page) == ["ann", "sam, ended"]
    expect page.text_at("items.1.dismissed_by") == admin.id
    expect sent_at <= date(page, "items.1.dismissed_at") <= Clock.now()
    expect entries(record(bob, 3)) == ["ann", "bob", "admin"]
    expect office.withdraw(sam, 1, 2).status() == 201
  })
}

test "a change of role that's refused, or isn't to agent, ends no appointment" {
  with_server(() => {
    admin = fixtures.small_election().staff
    sam = new_staff(admin, "sam")
    for person in [sam, admin] { _ = office.appoint(person, 1, person) }
    expect office.set_role(admin, sam, "staff").status() == 204
    expect office.set_role(sam, sam, "agent").status() == 403
    expect office.set_role(admin, admin, "agent").status() == 403
    expect entries(record(admin, 1)) == ["ann", "sam", "admin"]
  })
}

test "nobody keeps an appointment by making it as they're demoted" {
  with_server(() => {
    admin = office.log_in("admin")
    sam = new_staff(admin, "sam")
    for i in 0..20 {
      _ = admin.client.post("/candidates", office.named("No. {i}"))
    }

    gap = each(0ms, 5ms, 20ms)
    set_peer("sql", :slow(10ms))
    statuses = tasks.map_index(21, i => {
      wait(gap * if i == 0 { 10 } else { i })
      if i == 0 { return office.set_role(admin, sam, "agent").status() }
      office.appoint(sam, i, sam).status()
    })

    set_peer("sql", :ok)
    expect statuses[0] == 204 and statuses.all(status => status is 204 | 403)
    expect represented_by(sam).is_empty()
    for i in 1..=20 {
      expect entries(record(admin, i)).join("")
        == if statuses[i] == 204 { "sam, ended" } else { "" }
    }
  })
}

test "a demotion that races an appointment and a dismissal of the same account leaves one record" {
  with_server(() => {
    admin = fixtures.small_election().staff
    (sam, tia) = (new_staff(admin, "sam"), new_staff(admin, "tia"))
    for candidate in [1, 2] { _ = office.appoint(sam, candidate, sam) }
    delay = 20ms * each(0..10)
    set_peer("sql", :slow(10ms))
    statuses = tasks.map_index(3, i => {
      wait(if i == 0 { 40ms } else { delay })
      match i {
        0 => office.set_role(admin, sam, "agent").status()
        1 => office.appoint(tia, 1, sam).status()
        else => office.dismiss(tia, 2, sam).status()
      }
    })

    set_peer("sql", :ok)
    (ada, ben) = (record(admin, 1), record(admin, 2))
    expect statuses[0] == 204 and statuses[1] == 204 and statuses[2] is 204 | 404
    expect entries(ben) == ["ann", "sam, ended"]
    expect ben.text_at("items.1.dismissed_by") == if statuses[2] == 204 { tia.id } else { admin.id }
    expect entries(ada)[..2] == ["ann", "sam, ended"]
    if ada.int_at("items.size") > 2 {
      expect ada.text_at("items.2.appointed_by") == tia.id and represented_by(sam) == ["Ada"]
      expect date(ada, "items.1.dismissed_at") <= date(ada, "items.2.appointed_at")
    }
  })
}

// An older build's demotion left the appointments in force.
test "setting an agent's role to agent ends what they gave themselves, after what they're doing" {
  with_server(() => {
    (people, sam) = (fixtures.contest_of_three(), office.sign_up("sam"))
    admin = office.log_in("admin")
    with db.Pool = db.new_pool(), Db = test_db.of_scene() {
      db.transaction(tx => tx.execute("""
        insert into appointment (candidate_id, number, agent_id, appointed_by, appointed_at)
        values (2, 2, {sam.id}, {sam.id}, now())
        """))
    }

    _ = tasks.map_index(3, i => {
      wait(200ms * i)
      match i {
        0 => office.keep_busy(mayor, 1s)
        1 => expect office.withdraw(sam, mayor, 2).status() == 201
        else => expect office.set_role(admin, sam, "agent").status() == 204
      }
    })

    page = record(people.agent, 2)
    expect entries(page) == ["ann", "sam, ended"]
    expect date(people.agent.client.get("/filings/2"), "withdrawn_at")
      <= date(page, "items.1.dismissed_at")
  })
}
