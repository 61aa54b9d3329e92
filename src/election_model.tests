// Runs generated requests on an election and on a model from the ticket's words, which keeps a
// whole copy of the ballot for each version. It shares no code with the server.
import csv
import keys
import sha256
import server/scenarios { Reply, anonymous, kill, start }
import ./contest_rules
import ./fixtures { People }
import ./office { with_server }

with scenarios
with Keys, keys.KeyChecks = office.fake_keys()

type ContestId = Int where 1 <= it <= 4  // The fourth may have been added.
type CandidateId = Int where 1 <= it <= 6

type Title = mayor | coroner | judge

type Step =
  | add_contest
  | rename(ContestId, Title)
  | delete(ContestId)
  | file(ContestId, CandidateId)
  | withdraw(ContestId, CandidateId)
  | withdraw_first(ContestId)
  | close
  | draw(u8)
  | certify(is_stale: Bool)
  | correct(CandidateId, is_same: Bool)
  | restart

type Steps = List<Step> where it.size <= 12

data Contest { id: Int, name: Text, order: List<Int> = [], version: Int = 0 }
data Version { contests: List<Contest>, candidates: List<Text>, is_certified: Bool }

data Model {
  contests: List<Contest>,
  last_id: Int = 3,
  ever_filed_in: Set<Int> = Set.of([1, 2]),
  stage: Text = "filing",
  versions: List<Version> = [],
  candidates: List<Text> = ["Ada", "Ben", "Cy", "Di", "Ed", "Flo"],
}

fn Model.publish(edit self) {
  @versions.push(Version {
    contests: @contests,
    candidates: @candidates,
    is_certified: @stage == "certified",
  })
}

// Few random withdrawals are of someone who's standing.
fn Model.first_in(self, id: Int) -> Int {
  contest = @contests.first_where(it => it.id == id) else return 1
  contest.order.first() else 1
}

fn Model.added_name(self) -> Text { "Added {99 - @last_id}" }

fn Model.new_name(self, id: Int, is_same: Bool) -> Text {
  @candidates[id - 1] + if is_same { "" } else { "e" }
}

// Returns the code that the server should refuse it with, if any.
fn Model.take_step(edit self, step: Step) -> Text? {
  match step {
    :add_contest => {
      if @stage != "filing" { return "filing_closed" }
      @contests.push(Contest { id: @last_id + 1, name: @added_name() })
      @last_id += 1
    }
    :rename(id, title) => {
      at = @contests.find_where(it => it.id == id) else return "not_found"
      if @stage != "filing" { return "filing_closed" }
      if @contests.any(it => it.id != id and it.name.lower_ascii() == title.name) {
        return "name_taken"
      }

      @contests[at].name = title.name
    }
    :delete(id) => {
      at = @contests.find_where(it => it.id == id) else return "not_found"
      if @stage != "filing" { return "filing_closed" }
      if @ever_filed_in.has(id) { return "has_filings" }
      @contests.remove(at)
    }
    :file(id, candidate) => {
      at = @contests.find_where(it => it.id == id) else return "not_found"
      if @stage != "filing" { return "filing_closed" }
      if @contests[at].order.has(candidate) { return "already_filed" }
      @contests[at].order.push(candidate)
      @ever_filed_in.add(id)
    }
    :withdraw(id, candidate) => {
      at = @contests.find_where(it => it.id == id) else return "not_found"
      if not @contests[at].order.has(candidate) { return "not_standing" }
      @contests[at].order.retain(other => other != candidate)
      if not @versions.is_empty() {
        @contests[at].version += 1
        @publish()
      }
    }
    :withdraw_first(id) => return @take_step(:withdraw(id, @first_in(id)))
    :close => {
      if @stage != "filing" { return "already_closed" }
      @stage = "closed"
    }
    :draw(seed) => {
      if @stage == "filing" { return "filing_open" }
      if @stage != "closed" { return "already_drawn" }
      @stage = "drawn"
      for edit contest in @contests {
        contest.order.sort_by(each => copy sha256.sha256("{seed}:{each}".bytes)[..])
        contest.version = 1
      }

      @publish()
    }
    :certify(is_stale) => {
      if @versions.is_empty() { return "not_drawn" }
      if @stage == "certified" { return "already_certified" }
      if is_stale { return "not_latest" }
      @stage = "certified"
      for edit contest in @contests { contest.version += 1 }
      @publish()
    }
    :correct(candidate, is_same) => {
      @candidates[candidate - 1] = @new_name(candidate, is_same)
      is_standing = @contests.any(contest => contest.order.has(candidate))
      if is_same or not is_standing or @versions.is_empty() { return none }
      for edit contest in @contests {
        if contest.order.has(candidate) { contest.version += 1 }
      }

      @publish()
    }
    :restart => {}
  }

  none
}

fn send(step: Step, people: People, model: Model) -> Reply {
  match step {
    :add_contest => office.add_to(people.staff, 1, model.added_name())
    :rename(id, title) => office.rename(people.staff, id, title.name)
    :delete(id) => office.delete(people.staff, id)
    :file(id, candidate) => office.file(people.agent, id, candidate)
    :withdraw(id, candidate) => office.withdraw(people.agent, id, candidate)
    :withdraw_first(id) => office.withdraw(people.agent, id, model.first_in(id))
    :close => office.close_election(people.staff, 1)
    :draw(seed) => office.draw_election(people.staff, 1, "{seed}")
    :certify(is_stale) => {
      office.certify_election(people.staff, 1, model.versions.size - if is_stale { 1 } else { 0 })
    }
    :correct(id, is_same) => office.correct(people.staff, id, model.new_name(id, is_same))
    :restart => {
      kill()
      start([])
      anonymous().get("/healthz")
    }
  }
}

fn Model.expect_version(self, number: Int) {
  version = @versions[number - 1]
  expect office.orders(1, number) == version.contests.map(contest => {
    names = contest.order.map(id => version.candidates[id - 1])
    "{contest.name} {contest.version}: {names.join(", ")}"
  })

  reply = anonymous().get("/elections/1/versions/{number}/certified.csv")
  expect reply.status() == if version.is_certified { 200 } else { 409 }
  if not version.is_certified { return }
  var rows = List<Text>()
  for contest in version.contests {
    front = "General 2027|{number}|{contest.name}|{contest.version}"
    if contest.order.is_empty() { rows.push("{front}|||") }
    for i, id in contest.order {
      rows.push("{front}|{i + 1}|{id}|{version.candidates[id - 1]}")
    }
  }

  expect csv.rows(reply.body, ',')[1..].map(cells => cells.join("|")) == rows
}

fn compare(steps: [Step]) {
  with_server(() => {
    people = fixtures.general_election()
    var model = Model {
      contests: [
        Contest { id: 1, name: "Mayor", order: [1, 2, 3] },
        Contest { id: 2, name: "Sheriff", order: [5, 4] },
        Contest { id: 3, name: "Coroner" },
      ],
    }

    var filings = 5
    for step in steps {
      reply = send(step, people, model)
      code: Text? = match reply.status() {
        200..=299 => none
        404 => "not_found"
        else => office.refusal(reply)
      }

      expect code == model.take_step(step)
      if step is :file(_, _) and code is none { filings += 1 }
    }

    expect office.stages(1)
      == ["{model.stage} {model.versions.size}"]
        + model.contests.map(contest => "{model.stage} {contest.version}")
    page = anonymous().get("/elections/1")
    for i, contest in model.contests {
      expect page.int_at("contests.{i}.id") == contest.id
      expect page.text_at("contests.{i}.name") == contest.name
    }

    // No filing is lost, whatever became of its contest.
    expect people.staff.client.get("/filings").int_at("items.size") == filings
    expect anonymous().get("/elections/1/versions").int_at("items.size") == model.versions.size
    for number in 1..=model.versions.size { model.expect_version(number) }
  })
}

// Few random steps get as far as a certified order, so the election is first taken to each stage.
test "an election agrees with the model" (
  early: Steps,
  steps: Steps,
  seed: u8,
  stage: contest_rules.Stage,
) {
  set_time_limit(5m)
  var opening = early.filter(step => step is not :close | :draw(_) | :certify(_) | :restart)
  if stage != :filing { opening.push(:close) }
  if stage is :drawn | :certified { opening.push(:draw(seed)) }
  if stage == :certified { opening.push(:certify(false)) }
  compare(opening + steps)
}
