// Runs generated requests on an election and on a model from the ticket's words, which keeps a
// whole copy of the ballot for each version. It shares no code with the server.
import csv
import keys
import sha256
import server/scenarios { Reply, anonymous, kill, start }
import ./ballot
import ./office { Race, with_server }

with scenarios
with Keys, keys.KeyChecks = office.fake_keys()

type ContestId = Int where 1 <= it <= 3
type CandidateId = Int where 1 <= it <= 6

type Step =
  | add_contest
  | file(ContestId, CandidateId)
  | withdraw(ContestId, CandidateId)
  | withdraw_first(ContestId)
  | close
  | draw(u8)
  | certify(is_stale: Bool)
  | correct(CandidateId, is_same: Bool)
  | restart

type Steps = List<Step> where it.size <= 12

data Contest { name: Text, order: List<Int> = [], version: Int = 0 }
data Version { contests: List<Contest>, candidates: List<Text>, is_certified: Bool }

data Model {
  contests: List<Contest>,
  stage: Text = "filing",
  versions: List<Version> = [],
  candidates: List<Text> = ["Ada", "Ben", "Cy", "Di", "Ed", "Flo"],
}

fn Model.publish(edit self) {
  @versions.push(Version {
    contests: @contests,
    candidates: @candidates,
    is_certified: @stage == "certified",
  })
}

// Few random withdrawals are of someone who's standing.
fn Model.first_in(self, id: Int) -> Int { @contests[id - 1].order.first() else 1 }

fn Model.new_name(self, id: Int, is_same: Bool) -> Text {
  @candidates[id - 1] + if is_same { "" } else { "e" }
}

// Returns the code that the server should refuse it with, if any.
fn Model.take_step(edit self, step: Step) -> Text? {
  match step {
    :add_contest => {
      if @stage != "filing" { return "filing_closed" }
      @contests.push(Contest { name: "Added {9 - @contests.size}" })
    }
    :file(id, candidate) => {
      if @stage != "filing" { return "filing_closed" }
      if @contests[id - 1].order.has(candidate) { return "already_filed" }
      @contests[id - 1].order.push(candidate)
    }
    :withdraw(id, candidate) => {
      if not @contests[id - 1].order.has(candidate) { return "not_standing" }
      @contests[id - 1].order.retain(other => other != candidate)
      if not @versions.is_empty() {
        @contests[id - 1].version += 1
        @publish()
      }
    }
    :withdraw_first(id) => return @take_step(:withdraw(id, @first_in(id)))
    :close => {
      if @stage != "filing" { return "already_closed" }
      @stage = "closed"
    }
    :draw(seed) => {
      if @stage == "filing" { return "filing_open" }
      if @stage != "closed" { return "already_drawn" }
      @stage = "drawn"
      for edit contest in @contests {
        contest.order.sort_by(each => copy sha256.sha256("{seed}:{each}".bytes)[..])
        contest.version = 1
      }

      @publish()
    }
    :certify(is_stale) => {
      if @versions.is_empty() { return "not_drawn" }
      if @stage == "certified" { return "already_certified" }
      if is_stale { return "not_latest" }
      @stage = "certified"
      for edit contest in @contests { contest.version += 1 }
      @publish()
    }
    :correct(candidate, is_same) => {
      @candidates[candidate - 1] = @new_name(candidate, is_same)
      is_standing = @contests.any(contest => contest.order.has(candidate))
      if is_same or not is_standing or @versions.is_empty() { return none }
      for edit contest in @contests {
        if contest.order.has(candidate) { contest.version += 1 }
      }

      @publish()
    }
    :restart => {}
  }

  none
}

fn send(step: Step, race: Race, model: Model) -> Reply {
  match step {
    :add_contest => office.add_to(race.staff, 1, "Added {9 - model.contests.size}")
    :file(id, candidate) => office.file(race.agent, id, candidate)
    :withdraw(id, candidate) => office.withdraw(race.agent, id, candidate)
    :withdraw_first(id) => office.withdraw(race.agent, id, model.first_in(id))
    :close => office.close_election(race.staff, 1)
    :draw(seed) => office.draw_election(race.staff, 1, "{seed}")
    :certify(is_stale) => {
      office.certify_election(race.staff, 1, model.versions.size - if is_stale { 1 } else { 0 })
    }
    :correct(id, is_same) => office.correct(race.staff, id, model.new_name(id, is_same))
    :restart => {
      kill()
      start([])
      anonymous().get("/healthz")
    }
  }
}

fn Model.expect_version(self, number: Int) {
  version = @versions[number - 1]
  expect office.orders(1, number) == version.contests.map(contest => {
    names = contest.order.map(id => version.candidates[id - 1])
    "{contest.name} {contest.version}: {names.join(", ")}"
  })

  reply = anonymous().get("/elections/1/versions/{number}/certified.csv")
  expect reply.status() == if version.is_certified { 200 } else { 409 }
  if not version.is_certified { return }
  var rows = List<Text>()
  for contest in version.contests {
    front = "General 2027|{number}|{contest.name}|{contest.version}"
    if contest.order.is_empty() { rows.push("{front}|||") }
    for i, id in contest.order {
      rows.push("{front}|{i + 1}|{id}|{version.candidates[id - 1]}")
    }
  }

  expect csv.rows(reply.body, ',')[1..].map(cells => cells.join("|")) == rows
}

fn compare(steps: [Step]) {
  with_server(() => {
    race = office.general_election()
    var model = Model {
      contests: [
        Contest { name: "Mayor", order: [1, 2, 3] },
        Contest { name: "Sheriff", order: [5, 4] },
        Contest { name: "Coroner" },
      ],
    }

    for step in steps {
      reply = send(step, race, model)
      code = if reply.status() < 300 { none } else { some(office.refusal(reply)) }
      expect code == model.take_step(step)
    }

    expect office.stages(1)
      == ["{model.stage} {model.versions.size}"]
        + model.contests.map(contest => "{model.stage} {contest.version}")
    expect anonymous().get("/elections/1/versions").int_at("items.size") == model.versions.size
    for number in 1..=model.versions.size { model.expect_version(number) }
  })
}

// Few random steps get as far as a certified order, so the election is first taken to each stage.
test "an election agrees with the model" (
  early: Steps,
  steps: Steps,
  seed: u8,
  stage: ballot.Stage,
) {
  set_time_limit(5m)
  var opening = early.filter(step => step is :add_contest | :file(_, _) | :correct(_, _))
  if stage != :filing { opening.push(:close) }
  if stage is :drawn | :certified { opening.push(:draw(seed)) }
  if stage == :certified { opening.push(:certify(false)) }
  compare(opening + steps)
}
