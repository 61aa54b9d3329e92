// Helpers for the tests that run the real server beside an empty database, on a simulated network
// and clock.
import json
import keys { FakeKeys }
import sql
import time
import server/db { Db, Schema }
import server/scenarios { Reply, TestClient, anonymous, as_user, becomes_true, set_peer, start }
import server/test_db
import ./database
import ./main

// The test database accepts any client, so its password is empty.
pub fn fake_keys() -> FakeKeys { FakeKeys.with_keys([("DATABASE_URL", "".bytes)]) }

const admin_settings: [Str] = ["ADMIN_NAME=admin", "ADMIN_PASSWORD=the password of admin"]

pub fn with_server(scene: fn()) { with_rows([], scene) }

// The database is up to date, and has had `inserts`. That's quicker than the routes for many rows.
pub fn with_rows(inserts: [Sql], scene: fn()) {
  test_db.run(
    main.main,
    database.Migrations.steps,
    settings: admin_settings,
    inserts: inserts,
    scene,
  )
}

pub const steps_before_dated_corrections = 83

// The database has had only its first `steps` migrations, and then `inserts`.
pub fn with_old_database(steps: Size, inserts: [Sql], scene: fn()) {
  migrations = database.Migrations.steps[..steps]
  test_db.run(
    main.main,
    migrations,
    autostart: false,
    settings: admin_settings,
    inserts: inserts,
    () => {
      // Each of the rest takes about 0.2 s of the test's clock, and `autostart` only waits for 10.
      start([])
      expect becomes_true(30s, () => anonymous().get("/healthz").status() == 200)
      scene()
    },
  )
}

pub data Person { id: Text, client: TestClient }

pub fn credentials(name: Str) -> Text {
  json.object().put("name", name).put("password", "the password of {name}").finish()
}

fn signed_in(name: Str, reply: Reply) -> Person {
  Person { id: reply.text_at("id"), client: as_user(name).with_login(reply) }
}

pub fn sign_up(name: Str) -> Person {
  signed_in(name, anonymous().post("/sign-up", credentials(name)))
}

pub fn log_in(name: Str) -> Person {
  signed_in(name, anonymous().post("/login", credentials(name)))
}

pub fn set_role(by: Person, of: Person, role: Str) -> Reply {
  by.client.put("/accounts/{of.id}/role", json.object().put("role", role).finish())
}

pub fn named(name: Str) -> Text { json.object().put("name", name).finish() }

pub fn appoint(by: Person, candidate: Int, agent: Person) -> Reply {
  by.client.put("/candidates/{candidate}/agents/{agent.id}", "")
}

pub fn dismiss(by: Person, candidate: Int, agent: Person) -> Reply {
  by.client.delete("/candidates/{candidate}/agents/{agent.id}")
}

pub fn add_candidate(staff: Person, name: Str, agent: Person) -> Int {
  id = staff.client.post("/candidates", named(name)).int_at("id")
  expect appoint(staff, id, agent).status() == 204
  id
}

pub fn correct(by: Person, candidate: Int, name: Str) -> Reply {
  by.client.put("/candidates/{candidate}/name", named(name))
}

pub fn Person.with_key(self, key: Str) -> Person {
  Person { id: @id, client: @client.with_header("idempotency-key", key) }
}

// Returns the code of a 409.
pub fn refusal(reply: Reply) -> Text {
  expect reply.status() == 409
  reply.text_at("code")
}

pub fn date(reply: Reply, field: Str) -> Moment {
  time.parse(reply.text_at(field)) else panic("it's a time")
}

pub fn add_contest(staff: Person, name: Str) -> Int {
  staff.client.post("/contests", named(name)).int_at("id")
}

pub fn rename(by: Person, contest: Int, name: Str) -> Reply {
  by.client.put("/contests/{contest}/name", named(name))
}

pub fn delete(by: Person, contest: Int) -> Reply { by.client.delete("/contests/{contest}") }

pub fn file(agent: Person, contest: Int, candidate: Int, papers: Str? = none) -> Reply {
  usual = "From {agent.client.name}"
  body = json.object().put("candidate_id", candidate).put("papers", papers else usual)
  agent.client.post("/contests/{contest}/filings", body.finish())
}

pub fn close(staff: Person, contest: Int) -> Reply {
  staff.client.post("/contests/{contest}/closing", "")
}

pub const contest_seed = "4 1 6 6 2 5"

pub fn draw(staff: Person, contest: Int, seed: Str = contest_seed) -> Reply {
  staff.client.post("/contests/{contest}/draw", json.object().put("seed", seed).finish())
}

// Returns a version as the public sees it, with a line such as "1 Cy" for each candidate.
pub fn published(contest: Int, version: Int) -> List<Text> {
  reply = anonymous().get("/contests/{contest}/versions/{version}")
  List.filled_by(reply.int_at("order.size"), i => {
    "{reply.int_at("order.{i}.position")} {reply.text_at("order.{i}.name")}"
  })
}

pub fn certify(staff: Person, contest: Int, version: Int) -> Reply {
  body = json.object().put("version", version).finish()
  staff.client.post("/contests/{contest}/certification", body)
}

pub fn withdraw(agent: Person, contest: Int, candidate: Int) -> Reply {
  body = json.object().put("candidate_id", candidate).finish()
  agent.client.post("/contests/{contest}/withdrawals", body)
}

// Sends the writes in one transaction, and returns the name of the rule that refused it. If it
// breaks several, that's the one that was added first.
pub fn all_refused_by(writes: [sql.Statement]) -> Text? {
  with db.Pool = db.new_pool(), Db = test_db.of_scene() {
    db.transaction(tx => {
      for write in writes { tx.execute(write) }
    }) catch e {
      return "{e.log_tag()}"
    }
  }

  none
}

pub fn refused_by(write: sql.Statement) -> Text? { all_refused_by([write]) }

// Takes a lock, and keeps it for this long. A transaction can't sleep, so it passes the time by
// asking a slow database again and again.
pub fn hold(lock: sql.Statement, span: Duration) {
  set_peer("sql", :slow(10ms))
  end = Clock.monotonic() + span
  with db.Pool = db.new_pool(), Db = test_db.of_scene() {
    db.transaction(tx => {
      while Clock.monotonic() < end { _ = tx.execute_and_count(lock) }
    })
  }

  set_peer("sql", :ok)
}

// Holds up every change to a contest for this long, as a queue of earlier ones would.
pub fn keep_busy(contest: Int, span: Duration) {
  hold("select id from contest where id = {contest} for update", span)
}

// ## Elections
pub fn add_election(staff: Person, name: Str) -> Int {
  staff.client.post("/elections", named(name)).int_at("id")
}

// Adds a contest to an election.
pub fn add_to(staff: Person, election: Int, name: Str) -> Reply {
  body = json.object().put("name", name).put("election_id", election).finish()
  staff.client.post("/contests", body)
}

pub fn close_election(staff: Person, election: Int) -> Reply {
  staff.client.post("/elections/{election}/closing", "")
}

// Returns the stage and version of an election, and then of each of its contests.
pub fn stages(election: Int) -> List<Text> {
  page = anonymous().get("/elections/{election}")
  ["{page.text_at("stage")} {page.int_at("version")}"]
    + List.filled_by(page.int_at("contests.size"), i => {
      "{page.text_at("contests.{i}.stage")} {page.int_at("contests.{i}.version")}"
    })
}

pub const election_seed = "6 3 1 4 4 2"

pub fn draw_election(staff: Person, election: Int, seed: Str = election_seed) -> Reply {
  staff.client.post("/elections/{election}/draw", json.object().put("seed", seed).finish())
}

pub fn certify_election(staff: Person, election: Int, version: Int) -> Reply {
  body = json.object().put("version", version).finish()
  staff.client.post("/elections/{election}/certification", body)
}

pub fn close_draw_and_certify(staff: Person, election: Int) {
  expect close_election(staff, election).status() == 201
  expect draw_election(staff, election).status() == 201
  expect certify_election(staff, election, 1).status() == 201
}

pub fn printers_file(election: Int) -> Text {
  reply = anonymous().get("/elections/{election}/certified.csv")
  expect reply.status() == 200
  reply.body
}

// Returns an election's version as the public sees it, with a line such as "Sheriff 1: Di, Ed" for
// each contest and the version that it had.
pub fn orders(election: Int, version: Int) -> List<Text> {
  reply = anonymous().get("/elections/{election}/versions/{version}")
  List.filled_by(reply.int_at("contests.size"), i => {
    names = List.filled_by(reply.int_at("contests.{i}.order.size"), at => {
      expect reply.int_at("contests.{i}.order.{at}.position") == at + 1
      reply.text_at("contests.{i}.order.{at}.name")
    })

    "{reply.text_at("contests.{i}.name")} {reply.int_at("contests.{i}.version")}: {names.join(", ")}"
  })
}
