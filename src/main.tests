// Tests of many routes at once. The first two include any that are added later.
import json
import keys
import server/access_test { Customer }
import server/request_search
import server/scenarios { Reply }
import ./office { Person, with_server }

with scenarios
with Keys, keys.KeyChecks = office.fake_keys()

// An agent with a contest and an election at each stage. The names of contests and candidates are
// public once they're on a ballot, so `name` is only in what's private: the account, the papers,
// and a candidate who hasn't filed.
fn set_up_agent(name: Str) -> Customer {
  password = "the password of {name}"
  unchanged = json.object().put("old_password", password).put("password", password).finish()
  expect office.sign_up(name).client.post("/password", unchanged).status() == 200

  (staff, agent) = (office.log_in("admin"), office.log_in(name))
  hopeful = office.add_candidate(staff, "{name}'s hopful", agent)
  for spelling in ["hopefull", "hopeful"] {
    _ = office.correct(staff, hopeful, "{name}'s {spelling}")
  }

  corrections = "/candidates/{hopeful}/corrections"
  second = agent.client.get("{corrections}?limit=1").text_at("next")
  expect agent.client.get("{corrections}?after={second}").status() == 200

  (ada, ben) =
    (office.add_candidate(staff, "Ada", agent), office.add_candidate(staff, "Ben", agent))
  _ = office.dismiss(staff, ada, agent)
  _ = office.appoint(staff, ada, agent)
  next = agent.client.get("/candidates/{ada}/appointments?limit=1").text_at("next")
  expect agent.client.get("/candidates/{ada}/appointments?after={next}").status() == 200

  for steps in reverse 0..4 {
    contest = office.add_contest(staff, "Ward {ada}.{steps}")
    _ = office.file(agent, contest, ada)
    if steps >= 1 {
      _ = office.file(agent, contest, ben)
      _ = office.close(staff, contest)
    }

    if steps >= 2 { _ = office.draw(staff, contest) }
    if steps >= 3 {
      _ = office.certify(staff, contest, 1)
      _ = office.withdraw(agent, contest, ben)
      for path in ["versions/2", "versions/2/certified.csv", "certified.csv"] {
        expect agent.client.get("/contests/{contest}/{path}").status() == 200
      }
    }
  }

  unused = office.add_contest(staff, "Slip {ada}")
  _ = office.rename(staff, unused, "Unused {ada}")
  _ = office.delete(staff, office.add_contest(staff, "Slip {ada}"))

  for steps in reverse 0..4 {
    election = office.add_election(staff, "General {ada}.{steps}")
    contest = office.add_to(staff, election, "Mayor").int_at("id")
    _ = office.file(agent, contest, ada)
    if steps >= 1 { _ = office.close_election(staff, election) }
    if steps >= 2 { _ = office.draw_election(staff, election) }
    if steps >= 3 {
      _ = office.certify_election(staff, election, 1)
      for path in ["versions/2", "versions/2/certified.csv", "certified.csv"] {
        expect agent.client.get("/elections/{election}/{path}").status() == 200
      }
    }
  }

  Customer {
    people: [agent.client],
    staff: [staff.client],
    staff_only: [
      "PUT /accounts/:id/role",
      "POST /candidates",
      "PUT /candidates/:id/name",
      "/candidates/:id/agents/*",
      "POST /elections",
      "POST /elections/:id/closing",
      "POST /elections/:id/draw",
      "POST /elections/:id/certification",
      "POST /contests",
      "PUT /contests/:id/name",
      "DELETE /contests/:id",
      "POST /contests/:id/closing",
      "POST /contests/:id/draw",
      "POST /contests/:id/certification",
    ],
  }
}

test "each route keeps agents apart" {
  set_time_limit(5m)
  access_test.run(with_server, set_up_agent, [
    // Elections and contests are public, and any agent may file in a contest for their own
    // candidate.
    :shared("GET /elections/*"),
    :shared("GET /contests/*"),
    :shared_input("POST /contests/:id/filings", "id"),
    :shared_input("POST /contests/:id/withdrawals", "id"),
  ])
}

test "no sequence of requests breaks a rule or gets a 500" (seed: request_search.Seed) {
  set_time_limit(5m)
  request_search.run(with_server, seed, set_up_agent, requests: 200)
}

// ## Text that's stored
table TextInput  | field: Str {
  election_name  | "name"
  contest_name   | "name"
  amended_name   | "name"
  candidate_name | "name"
  corrected_name | "name"
  papers         | "papers"
  seed           | "seed"
}

// Sends `text` in a request that's otherwise good.
fn TextInput.send(self, staff: Person, text: Str) -> Reply {
  if self is :election_name { return staff.client.post("/elections", office.named(text)) }
  if self is :contest_name { return staff.client.post("/contests", office.named(text)) }
  if self is :candidate_name { return staff.client.post("/candidates", office.named(text)) }

  candidate = office.add_candidate(staff, "Ada", staff)
  if self is :corrected_name { return office.correct(staff, candidate, text) }

  contest = office.add_contest(staff, "Ward {candidate}")
  if self is :amended_name { return office.rename(staff, contest, text) }
  if self is :papers {
    body = json.object().put("candidate_id", candidate).put("papers", text).finish()
    return staff.client.post("/contests/{contest}/filings", body)
  }

  _ = office.file(staff, contest, candidate)
  _ = office.close(staff, contest)
  office.draw(staff, contest, text)
}

// Every control character, and those at the edges of UTF-8.
fn odd_characters() -> List<Char> {
  List.filled_by(32, i => Char(u8(i)))
    + ['\u{7f}', '\u{80}', '\u{d7ff}', '\u{e000}', '\u{fffd}', '\u{ffff}', '\u{10ffff}']
}

test "whatever character a text has, it's accepted, or else refused by its field's name" {
  set_time_limit(5m)
  with_server(() => {
    (staff, input) = (office.log_in("admin"), each(TextInput.all))
    accepted = if input is :corrected_name | :amended_name { 204 } else { 201 }
    expect input.send(staff, "plain").status() == accepted
    for i, char in odd_characters() {
      reply = input.send(staff, "a{char}{i}")
      if reply.status() == accepted { continue }
      expect reply.status() == 400 and reply.text_at("field") == input.field
    }
  })
}
