// Each test runs the server twice, with only a secret different, and compares every reply that
// another agent or the public gets from every route.
import json
import keys
import server/scenarios { Reply, TestClient, anonymous }
import server/two_worlds
import ./office { Person, with_server }

with scenarios
with Keys, keys.KeyChecks = office.fake_keys()

// Ann represents Ada, and Bo represents Ben. Both stand for mayor, and Ben for sheriff too.
// The sheriff's contest stands alone, and the mayor's may be in election 1.
data County { staff: Person, ann: Person, bo: Person, ada: Int, ben: Int, mayor: Int, sheriff: Int }

fn county(is_in_election: Bool = false) -> County {
  (staff, ann, bo) = (office.log_in("admin"), office.sign_up("ann"), office.sign_up("bo"))
  (ada, ben) = (office.add_candidate(staff, "Ada", ann), office.add_candidate(staff, "Ben", bo))
  mayor = if is_in_election {
    office.add_to(staff, office.add_election(staff, "General 2027"), "Mayor").int_at("id")
  } else {
    office.add_contest(staff, "Mayor")
  }

  sheriff = office.add_contest(staff, "Sheriff")
  for contest in [mayor, sheriff] { expect office.file(bo, contest, ben).status() == 201 }
  County { staff, ann, bo, ada, ben, mayor, sheriff }
}

fn County.outsiders(self) -> List<TestClient> { [@bo.client, anonymous()] }

// Takes the mayor's contest to a certified order, so that every public route has something to show.
fn County.certify(self) {
  expect office.close(@staff, @mayor).status() == 201
  expect office.draw(@staff, @mayor).status() == 201
  expect office.certify(@staff, @mayor, 1).status() == 201
}

// A write's inputs have to agree before it gets far, so the outsiders send these in the scene.
fn County.pry(self) {
  for contest in [@mayor, @sheriff] {
    expect office.file(@bo, contest, @ada).status() == 403
    expect office.withdraw(@bo, contest, @ada).status() == 403
    expect office.rename(@bo, contest, "Judge").status() == 403
    expect anonymous().put("/contests/{contest}/name", office.named("Judge")).status() == 401
  }

  expect office.dismiss(@bo, @ada, @ann).status() == 403
  expect office.correct(@bo, @ada, "Eda").status() == 403
  expect anonymous().put("/candidates/{@ada}/name", office.named("Eda")).status() == 401
  expect office.set_role(@bo, @ann, "staff").status() == 403
  expect anonymous().delete("/candidates/{@ada}/agents/{@ann.id}").status() == 401
  expect anonymous().put("/accounts/{@ann.id}/role", `{"role":"staff"}`).status() == 401
  expect office.withdraw(@bo, @mayor, @ben).status() == 201
}

fn County.file_papers(self, papers: Str) -> Reply {
  body = json.object().put("candidate_id", @ada).put("papers", papers).finish()
  @ann.client.post("/contests/{@mayor}/filings", body)
}

fn pages() -> List<Text> {
  [
    "/filings?limit=1", "/filings?contest_id=1", "/filings?contest_id=1&limit=1",
    "/candidates?limit=1", "/candidates/1/appointments", "/candidates/2/appointments?limit=2",
    "/candidates/1/corrections", "/candidates/2/corrections?limit=1",
  ]
}

test "no outsider learns anything about a candidate's papers" {
  set_time_limit(5m)
  two_worlds.run(with_server, worlds => {
    c = county()
    _ = worlds.secretly_either(
      owner: c.ann.client,
      outsiders: c.outsiders(),
      () => c.file_papers("I accept."),
      () => c.file_papers("My address is 9 Elm Street. ".repeat(700)),
    )
    c.certify()
    c.pry()
    worlds.also_get(pages())
  })
}

test "a dismissed agent learns nothing about papers that are filed afterward" {
  set_time_limit(5m)
  two_worlds.run(with_server, worlds => {
    c = county()
    _ = office.appoint(c.staff, c.ada, c.bo)
    expect office.file(c.bo, c.mayor, c.ada).status() == 201
    expect office.withdraw(c.bo, c.mayor, c.ada).status() == 201
    _ = office.dismiss(c.staff, c.ada, c.bo)
    _ = worlds.secretly_either(
      owner: c.ann.client,
      outsiders: c.outsiders(),
      () => c.file_papers("I accept."),
      () => c.file_papers("I have a new agent."),
    )
    c.certify()
    c.pry()
    worlds.also_get(pages())
  })
}

test "no outsider learns whether a candidate has an agent" {
  set_time_limit(5m)
  two_worlds.run(with_server, worlds => {
    c = county()
    _ = c.file_papers("I accept.")
    _ = worlds.secretly(
      owner: c.ann.client,
      outsiders: c.outsiders(),
      () => office.dismiss(c.staff, c.ada, c.ann),
    )
    c.certify()
    c.pry()
    worlds.also_get(pages())
  })
}

// Bo used to represent Ada. His own candidate's record grows afterward, and has a second page.
test "no outsider learns of an appointment, even from their own candidate's record" {
  set_time_limit(5m)
  two_worlds.run(with_server, worlds => {
    (c, cy) = (county(), office.sign_up("cy"))
    _ = office.appoint(c.staff, c.ada, c.bo)
    _ = office.dismiss(c.staff, c.ada, c.bo)
    _ = worlds.secretly(
      owner: c.ann.client,
      outsiders: c.outsiders(),
      () => office.appoint(c.staff, c.ada, cy),
    )
    for agent in [cy, c.staff] { expect office.appoint(c.staff, c.ben, agent).status() == 204 }
    _ = c.file_papers("I accept.")
    c.certify()
    c.pry()
    worlds.also_get(pages())
  })
}

test "no outsider learns which agent filed or withdrew" {
  set_time_limit(5m)
  two_worlds.run(with_server, worlds => {
    (c, cy) = (county(), office.sign_up("cy"))
    _ = office.appoint(c.staff, c.ada, cy)
    _ = worlds.secretly_either(
      owner: c.ann.client,
      outsiders: c.outsiders(),
      () => office.file(c.ann, c.mayor, c.ada),
      () => office.file(cy, c.mayor, c.ada),
    )
    c.certify()
    _ = worlds.secretly_either(
      owner: c.ann.client,
      outsiders: c.outsiders(),
      () => office.withdraw(c.ann, c.mayor, c.ada),
      () => office.withdraw(cy, c.mayor, c.ada),
    )
    c.pry()
    worlds.also_get(pages())
  })
}

test "no outsider learns of a candidate who hasn't filed" {
  set_time_limit(5m)
  two_worlds.run(with_server, worlds => {
    c = county()
    added = worlds.secretly(
      owner: c.staff.client,
      outsiders: c.outsiders(),
      () => c.staff.client.post("/candidates", office.named("Cy")),
    )
    expect office.file(c.bo, c.sheriff, added.int_at("id")).status() == 403
    c.certify()
    c.pry()
    worlds.also_get(pages())
  })
}

// Ben's own corrections are published and listed afterward, and would show a gap if their numbers
// did.
test "no outsider learns that a candidate who isn't standing was corrected" {
  set_time_limit(5m)
  two_worlds.run(with_server, worlds => {
    c = county()
    _ = c.file_papers("I accept.")
    c.certify()
    expect office.withdraw(c.ann, c.mayor, c.ada).status() == 201
    _ = worlds.secretly(
      owner: c.ann.client,
      outsiders: c.outsiders(),
      () => office.correct(c.staff, c.ada, "Eda"),
    )
    for name in ["Bea", "Bee"] { expect office.correct(c.staff, c.ben, name).status() == 204 }
    c.pry()
    worlds.also_get(pages() + ["/contests/1/versions/2", "/contests/1/versions/4"])
  })
}

test "no outsider learns who corrected a name, or what it was before the candidate filed" {
  set_time_limit(5m)
  two_worlds.run(with_server, worlds => {
    (c, tia) = (county(), office.sign_up("tia"))
    _ = office.set_role(c.staff, tia, "staff")
    _ = worlds.secretly_either(
      owner: c.ann.client,
      outsiders: c.outsiders(),
      () => office.correct(c.staff, c.ada, "Eda"),
      () => office.correct(tia, c.ada, "Ida"),
    )
    expect office.correct(c.staff, c.ada, "Ada").status() == 204
    _ = c.file_papers("I accept.")
    c.certify()
    c.pry()
    worlds.also_get(pages())
  })
}

test "an election shows no outsider a candidate's papers, or which agent filed or withdrew" {
  set_time_limit(5m)
  two_worlds.run(with_server, worlds => {
    (c, cy) = (county(is_in_election: true), office.sign_up("cy"))
    _ = office.appoint(c.staff, c.ada, cy)
    _ = worlds.secretly_either(
      owner: c.ann.client,
      outsiders: c.outsiders(),
      () => office.file(c.ann, c.mayor, c.ada),
      () => office.file(cy, c.mayor, c.ada),
    )
    expect office.close_election(c.staff, 1).status() == 201
    expect office.draw_election(c.staff, 1).status() == 201
    expect office.certify_election(c.staff, 1, 1).status() == 201
    _ = worlds.secretly_either(
      owner: c.ann.client,
      outsiders: c.outsiders(),
      () => office.withdraw(c.ann, c.mayor, c.ada),
      () => office.withdraw(cy, c.mayor, c.ada),
    )
    c.pry()
    worlds.also_get(pages() + ["/elections/1/versions/3", "/elections/1/versions/3/certified.csv"])
  })
}
