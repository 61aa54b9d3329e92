// Runs generated requests on the server and on a model from the spec's words, and compares each
// reply and everything that's published. The model shares no code with the server.
import csv
import keys
import sha256
import server/scenarios { Reply, anonymous, kill, start }
import ./contest_rules
import ./office { Person, with_server }

with scenarios
with Keys, keys.KeyChecks = office.fake_keys()

type Agent = ann | bo
type ContestId = Int where 1 <= it <= 2
type CandidateId = Int where 1 <= it <= 4

// So a correction may be to the same name, to another's, or to a new one.
type NameId = Int where 1 <= it <= 6
data Name { id: NameId, is_capitals: Bool }

fn Name.spelled(self) -> Text { "{if @is_capitals { "NO" } else { "No" }}. {@id}" }

type Step =
  | file(Agent, ContestId, CandidateId)
  | withdraw(Agent, ContestId, CandidateId)
  | close(ContestId)
  | draw(ContestId, u8)
  | certify(ContestId)
  | appoint(Agent, CandidateId, by: Agent?)  // With none, it's by the admin.
  | set_role(Agent, is_staff: Bool)
  | dismiss(Agent, CandidateId)
  | correct(CandidateId, Name)
  | restart

type Steps = List<Step> where it.size <= 16

data Version { order: List<Int>, names: List<Text>, is_certified: Bool }
data Contest { filed: List<Int> = [], is_closed: Bool = false, versions: List<Version> = [] }
data Entry { agent: Agent, candidate: Int, by: Agent?, is_ended: Bool = false }
data Correction { candidate: Int, old_name: Text, name: Text }

data Model {
  contests: List<Contest>,
  represents: Set<(Agent, Int)>,
  staff: Set<Agent> = Set(),
  record: List<Entry> = [],
  names: List<Text> = ["No. 1", "No. 2", "No. 3", "No. 4"],
  corrections: List<Correction> = [],
}

fn Version.shows(self, candidate: Int, name: Str) -> Bool {
  @order.has(candidate) and @names[candidate - 1].equals_no_case_ascii(name)
}

fn Contest.forbids(self, candidate: Int, name: Str) -> Bool {
  if not @filed.has(candidate) or @versions.is_empty() { return false }
  if @versions[0].shows(candidate, name) { return false }
  @versions.any(version => version.order.any(id => id != candidate and version.shows(id, name)))
}

// Returns the status that the server should reply with.
fn Model.take_step(edit self, step: Step) -> Int {
  match step {
    :file(agent, id, candidate) => {
      edit contest = @contests[id - 1]
      if not @represents.has((agent, candidate)) { return 403 }
      if contest.filed.has(candidate) or contest.is_closed { return 409 }
      contest.filed.push(candidate)
    }
    :withdraw(agent, id, candidate) => {
      edit contest = @contests[id - 1]
      if not @represents.has((agent, candidate)) { return 403 }
      if not contest.filed.has(candidate) { return 409 }
      contest.filed.retain(other => other != candidate)
      if contest.versions.last() is some(latest) {
        order = latest.order.filter(other => other != candidate)
        contest.versions.push(Version { order, names: @names, is_certified: latest.is_certified })
      }
    }
    :close(id) => {
      edit contest = @contests[id - 1]
      if contest.is_closed or contest.filed.is_empty() { return 409 }
      contest.is_closed = true
    }
    :draw(id, seed) => {
      edit contest = @contests[id - 1]
      if not contest.is_closed { return 409 }
      if contest.filed.is_empty() or not contest.versions.is_empty() { return 409 }
      order = contest.filed.sorted_by(each => copy sha256.sha256("{seed}:{each}".bytes)[..])
      contest.versions.push(Version { order, names: @names, is_certified: false })
    }
    :certify(id) => {
      edit contest = @contests[id - 1]
      latest = contest.versions.last() else return 409
      if latest.is_certified { return 409 }
      contest.versions.push(Version { order: latest.order, names: @names, is_certified: true })
    }
    :appoint(agent, candidate, by) => {
      if by is some(appointer) and not @staff.has(appointer) { return 403 }
      if not @represents.has((agent, candidate)) { @record.push(Entry { agent, candidate, by }) }
      @represents.add((agent, candidate))
      return 204
    }
    :set_role(agent, is_staff) => {
      if is_staff {
        @staff.add(agent)
        return 204
      }

      @staff.swap_remove(agent)
      for entry in @record.filter(it => it.agent == agent and it.by == agent and not it.is_ended) {
        _ = @take_step(:dismiss(agent, entry.candidate))
      }

      return 204
    }
    :dismiss(agent, candidate) => {
      if not @represents.has((agent, candidate)) { return 404 }
      @represents.swap_remove((agent, candidate))
      for edit entry in @record {
        if entry.agent == agent and entry.candidate == candidate { entry.is_ended = true }
      }

      return 204
    }
    :correct(candidate, name) => {
      if @names[candidate - 1] == name.spelled() { return 204 }
      if @contests.any(contest => contest.forbids(candidate, name.spelled())) { return 409 }
      @corrections.push(Correction {
        candidate,
        old_name: @names[candidate - 1],
        name: name.spelled(),
      })

      @names[candidate - 1] = name.spelled()
      for edit contest in @contests {
        if contest.versions.last() is some(latest) and latest.order.has(candidate) {
          contest.versions.push(Version { ..latest, names: @names })
        }
      }

      return 204
    }
    :restart => return 200
  }

  201
}

fn send(step: Step, staff: Person, agents: [Person], model: Model) -> Reply {
  match step {
    :file(agent, id, candidate) => office.file(agents[Int(agent)], id, candidate)
    :withdraw(agent, id, candidate) => office.withdraw(agents[Int(agent)], id, candidate)
    :close(id) => office.close(staff, id)
    :draw(id, seed) => office.draw(staff, id, "{seed}")
    :certify(id) => office.certify(staff, id, model.contests[id - 1].versions.size)
    :appoint(agent, candidate, by) => {
      appointer = if by is some(other) { agents[Int(other)] } else { staff }
      office.appoint(appointer, candidate, agents[Int(agent)])
    }
    :set_role(agent, is_staff) => {
      office.set_role(staff, agents[Int(agent)], if is_staff { "staff" } else { "agent" })
    }
    :dismiss(agent, candidate) => office.dismiss(staff, candidate, agents[Int(agent)])
    :correct(candidate, name) => office.correct(staff, candidate, name.spelled())
    :restart => {
      kill()
      start([])
      anonymous().get("/healthz")
    }
  }
}

fn one_to(n: Size) -> List<Int> { List.filled_by(n, i => i + 1) }

fn column(reply: Reply, list: Str, field: Str) -> List<Int> {
  List.filled_by(reply.int_at("{list}.size"), i => reply.int_at("{list}.{i}.{field}"))
}

fn expect_names(reply: Reply, list: Str, names: [Text]) {
  for i, id in column(reply, list, "candidate_id") {
    expect reply.text_at("{list}.{i}.name") == names[id - 1]
  }
}

fn expect_download(path: Str, version: Version) {
  reply = anonymous().get(path)
  expect reply.status() == if version.is_certified { 200 } else { 409 }
  if not version.is_certified { return }
  rows = csv.rows(reply.body.trim_prefix("\u{feff}"), ',')[1..].map(cells => cells[2..].join("|"))
  expect rows == List.filled_by(version.order.size, i => {
    "{i + 1}|{version.order[i]}|{version.names[version.order[i] - 1]}"
  })
}

fn expect_published(id: Int, contest: Contest, names: [Text]) {
  shown = anonymous().get("/contests/{id}")
  expect shown.int_at("version") == contest.versions.size
  expect_names(shown, "candidates", names)
  latest = contest.versions.last() else {
    expect column(shown, "candidates", "candidate_id") == contest.filed
    expect shown.text_at("stage") == if contest.is_closed { "closed" } else { "filing" }
    return
  }

  expect column(shown, "candidates", "candidate_id") == latest.order
  expect column(shown, "candidates", "position") == one_to(latest.order.size)
  expect_download("/contests/{id}/certified.csv", latest)
  replay = anonymous().get("/contests/{id}/draw")
  expect column(replay, "replayed", "candidate_id") == contest.versions[0].order

  for i, version in contest.versions {
    path = "/contests/{id}/versions/{i + 1}"
    page = anonymous().get(path)
    expect column(page, "order", "candidate_id") == version.order
    expect column(page, "order", "position") == one_to(version.order.size)
    expect_names(page, "order", version.names)
    expect_download("{path}/certified.csv", version)
  }
}

// Whoever follows a name from one version to the next never finds it beside another candidate.
fn expect_names_stay_put(id: Int) {
  var first_holders = Map<Text, Set<Int>>()
  for number in 1..=anonymous().get("/contests/{id}").int_at("version") {
    page = anonymous().get("/contests/{id}/versions/{number}")
    var holders = Map<Text, Set<Int>>()
    for i, candidate in column(page, "order", "candidate_id") {
      holders.get_or_insert(page.text_at("order.{i}.name").lower_ascii(), Set()).add(candidate)
    }

    for name, ids in holders { expect first_holders.get_or_insert(name, ids).has_all(ids) }
  }
}

fn Model.may_read(self, agent: Agent, candidate: Int) -> Bool {
  @staff.has(agent) or @represents.has((agent, candidate))
}

// An agent is shown a position for each of their candidates who is in the latest order, and no
// other.
fn expect_positions(agent: Agent, person: Person, id: Int, model: Model) {
  var expected = Map<Int, Int>(), shown = Map<Int, Int>()
  if model.contests[id - 1].versions.last() is some(latest) {
    for i, candidate in latest.order {
      if model.may_read(agent, candidate) { expected[candidate] = i + 1 }
    }
  }

  filings = person.client.get("/filings?contest_id={id}")
  for i, candidate in column(filings, "items", "candidate_id") {
    expect model.may_read(agent, candidate)
    expect filings.text_at("items.{i}.candidate") == model.names[candidate - 1]
    if filings.json_at("items.{i}").contains("position") {
      shown[candidate] = filings.int_at("items.{i}.position")
    }
  }

  expect shown == expected
}

fn expect_record(reader: Person, may_read: Bool, candidate: Int, model: Model) {
  page = reader.client.get("/candidates/{candidate}/appointments")
  expect page.status() == if may_read { 200 } else { 404 }
  if not may_read { return }
  entries = model.record.filter(entry => entry.candidate == candidate)
  expect page.int_at("items.size") == entries.size
  for i, entry in entries {
    expect page.text_at("items.{i}.agent") == entry.agent.name
    expect page.json_at("items.{i}").contains("dismissed_at") == entry.is_ended
  }
}

fn expect_corrections(reader: Person, may_read: Bool, candidate: Int, model: Model) {
  page = reader.client.get("/candidates/{candidate}/corrections")
  expect page.status() == if may_read { 200 } else { 404 }
  if not may_read { return }
  made = model.corrections.filter(correction => correction.candidate == candidate)
  expect page.int_at("items.size") == made.size
  for i, correction in made {
    expect page.text_at("items.{i}.old_name") == correction.old_name
    expect page.text_at("items.{i}.name") == correction.name
  }
}

// Ann represents all four candidates, and Bo the last two.
fn compare(steps: [Step]) {
  with_server(() => {
    (staff, agents) = (office.log_in("admin"), [office.sign_up("ann"), office.sign_up("bo")])
    var model = Model { contests: [Contest {}, Contest {}], represents: Set() }
    for name in ["Mayor", "Sheriff"] { _ = office.add_contest(staff, name) }
    for id in 1..=4 {
      _ = model.take_step(:appoint(:ann, office.add_candidate(staff, "No. {id}", agents[0]), none))
    }

    opening: List<Step> = [:appoint(:bo, 3, none), :appoint(:bo, 4, none)]
    for step in opening + steps {
      expect Int(send(step, staff, agents, model).status()) == model.take_step(step)
    }

    for id in 1..=2 {
      expect_published(id, model.contests[id - 1], model.names)
      expect_names_stay_put(id)
      for agent in Agent.all { expect_positions(agent, agents[Int(agent)], id, model) }
    }

    for id in 1..=4 {
      expect_record(staff, true, id, model)
      expect_corrections(staff, true, id, model)
      for agent in Agent.all {
        expect_record(agents[Int(agent)], model.may_read(agent, id), id, model)
        expect_corrections(agents[Int(agent)], model.may_read(agent, id), id, model)
      }
    }
  })
}

fn six_filings() -> List<Step> {
  [
    :file(:ann, 1, 2),
    :file(:bo, 1, 4),
    :file(:ann, 1, 1),
    :file(:bo, 1, 3),
    :file(:ann, 2, 3),
    :file(:ann, 2, 1),
  ]
}

// Few random steps get as far as a certified order, so the first contest starts at each stage.
test "the server agrees with the model" (steps: Steps, seed: u8, stage: contest_rules.Stage) {
  set_time_limit(5m)
  var opening = six_filings()
  if stage != :filing { opening.push(:close(1)) }
  if stage is :drawn | :certified { opening.push(:draw(1, seed)) }
  if stage == :certified { opening.push(:certify(1)) }
  compare(opening + steps)
}

// A correction, after which the candidate may leave a contest.
data Revision { candidate: CandidateId, name: Name, then_leaves: ContestId? }
type Revisions = List<Revision> where it.size <= 8

fn steps_of(revisions: [Revision]) -> List<Step> {
  var steps = List<Step>()
  for revision in revisions {
    steps.push(:correct(revision.candidate, revision.name))
    if revision.then_leaves is some(id) { steps.push(:withdraw(:ann, id, revision.candidate)) }
  }

  steps
}

test "no run of corrections takes over a rival's name, or is refused without cause" (
  early: Revisions,
  between: Revisions,
  late: Revisions,
) {
  set_time_limit(5m)
  var steps = six_filings() + steps_of(early).filter(step => step is :correct(_, _))
  steps += [:close(1), :draw(1, 0), :certify(1)]
  steps += steps_of(between)
  steps += [:close(2), :draw(2, 0)]
  compare(steps + steps_of(late))
}

// Someone is made staff, appoints an agent, and may be demoted.
data Term { by: Agent, agent: Agent, candidate: CandidateId, is_fresh: Bool, is_demoted: Bool }
type Terms = List<Term> where it.size <= 6

test "an agent's rights all come from somebody else" (terms: Terms) {
  set_time_limit(5m)
  var steps = six_filings()
  for term in terms {
    if term.is_fresh { steps.push(:dismiss(term.agent, term.candidate)) }
    steps += [:set_role(term.by, true), :appoint(term.agent, term.candidate, term.by)]
    if term.is_demoted { steps.push(:set_role(term.by, false)) }
    steps.push(:withdraw(term.agent, 1, term.candidate))
  }

  compare(steps)
}
