// A name that's accepted comes back exactly from the printer's files.
import csv
import keys
import sql
import server/db { Db }
import server/scenarios { Reply, anonymous }
import server/test_db
import ./fixtures { People }
import ./office { named, with_server }

with scenarios
with Keys, keys.KeyChecks = office.fake_keys()

type Route = election | contest | renaming | candidate | correction

// Sends a name in a small election.
fn Route.send(self, people: People, name: Str) -> Reply {
  match self {
    :election => people.staff.client.post("/elections", named(name))
    :contest => office.add_to(people.staff, 1, name)
    :renaming => office.rename(people.staff, 2, name)
    :candidate => people.staff.client.post("/candidates", named(name))
    :correction => office.correct(people.staff, 1, name)
  }
}

// Certifies an election of one contest with one candidate. Returns the three names as they're read
// from its file, and then the last two from the contest's.
fn printed(people: People, election: Int, contest: Int, candidate: Int) -> List<Text> {
  expect office.appoint(people.staff, candidate, people.agent).status() == 204
  expect office.file(people.agent, contest, candidate).status() == 201
  office.close_draw_and_certify(people.staff, election)
  whole = csv.rows(office.printers_file(election), ',')[1]
  own = csv.rows(anonymous().get("/contests/{contest}/certified.csv").body, ',')[1]
  [whole[0], whole[2], whole[6], own[0], own[4]]
}

fn printed_as_new(people: People, name: Str) -> List<Text> {
  election = office.add_election(people.staff, name)
  contest = office.add_to(people.staff, election, name).int_at("id")
  printed(
    people,
    election,
    contest,
    people.staff.client.post("/candidates", named(name)).int_at("id"),
  )
}

test "a name that a download would alter is refused, with the reason" {
  with_server(() => {
    people = fixtures.small_election()
    lists = ["/elections", "/contests", "/candidates"]
    earlier = lists.map(path => people.staff.client.get(path).body)
    for name in ["+1% Sales Tax", "-Al", "=1+1", "Smith,-Jones", "Al;=Bo", "@Al", "'-Al", "＝1"] {
      for route in Route.all {
        reply = route.send(people, name)
        expect reply.status() == 400 and reply.text_at("field") == "name"
        expect reply.text_at("error").contains("formula")
      }
    }

    expect lists.map(path => people.staff.client.get(path).body) == earlier
  })
}

test "a name with a sign or a quote that does no harm is accepted, and read back exactly" {
  with_server(() => {
    people = fixtures.small_election()
    for name in [
      "Smith-Jones",
      "Smith, -Jones",
      "Al + Bo",
      "'Iolani Kealoha",
      `Ben "Doc", Jr.`,
      "-5",
      "\u{feff}Al",
    ] {
      expect printed_as_new(people, name) == List<Text>.filled(5, name)
      for route in [Route.renaming, Route.correction] {
        expect route.send(people, name).status() == 204
      }
    }
  })
}

test "a name that was already saved is printed as it was, and can be corrected" {
  old_rows: [Sql] = [
    """
      insert into election (name) values ('=1+1');
      insert into contest (name, election_id) values ('+1% Sales Tax', 1);
      insert into candidate (name) values ('-Al')
      """,
  ]
  office.with_old_database(office.steps_before_dated_corrections, old_rows, () => {
    people = People { staff: office.log_in("admin"), agent: office.sign_up("ann") }
    expect printed(people, 1, 1, 1) == ["'=1+1", "'+1% Sales Tax", "'-Al", "'+1% Sales Tax", "'-Al"]
    certified = office.printers_file(1)
    expect certified.lines()[1] == `"'=1+1","2","'+1% Sales Tax","2","1","1","'-Al"`

    expect office.correct(people.staff, 1, "-Al").status() == 204
    expect office.correct(people.staff, 1, "-AL").status() == 400
    expect office.printers_file(1) == certified

    expect office.correct(people.staff, 1, "Al").status() == 204
    expect office.correct(people.staff, 1, "-Al").status() == 400
    expect anonymous().get("/elections/1/versions/2/certified.csv").body == certified
    expect csv.rows(office.printers_file(1), ',')[1][6] == "Al"
  })
}

// What a spreadsheet or a reader of CSV might take for more than text.
table Piece   | text: Str {
  letter      | "a"
  digit       | "1"
  equals      | "="
  wide_equals | "＝"
  plus        | "+"
  minus       | "-"
  at          | "@"
  percent     | "%"
  comma       | ","
  semicolon   | ";"
  quote       | `"`
  apostrophe  | "'"
  space       | " "
}

type Pieces = List<Piece> where it.size <= 5

test "a name is accepted just if every download gives it back exactly" (pieces: Pieces) {
  set_time_limit(5m)
  name = pieces.map(piece => piece.text).join("").trim()
  if name.is_empty() { return }
  with_server(() => {
    people = fixtures.small_election()

    // These rows skip the routes, so they show what would be printed even of a name that's refused.
    with db.Pool = db.new_pool(), Db = test_db.of_scene() {
      db.transaction(tx => {
        tx.execute("insert into election (id, name) values (9, {name})")
        tx.execute("insert into contest (id, name, election_id) values (9, {name}, 9)")
        tx.execute("insert into candidate (id, name) values (9, {name})")
      })
    }

    is_exact = printed(people, 9, 9, 9).all(cell => cell == name)
    for route in Route.all {
      reply = route.send(people, name)
      expect (reply.status() == 400) == not is_exact
      expect reply.status() is 201 | 204 | 400 or office.refusal(reply) == "name_taken"
    }
  })
}
