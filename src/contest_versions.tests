import csv
import keys
import server/scenarios { Reply, anonymous }
import ./fixtures { mayor }
import ./office { refusal, with_server }

with scenarios
with Keys, keys.KeyChecks = office.fake_keys()

fn rows_of(reply: Reply) -> List<Text> {
  expect reply.status() == 200 and reply.header("content-type") == "text/csv; charset=utf-8"
  csv.rows(reply.body.trim_prefix("\u{feff}"), ',').map(cells => cells.join("|"))
}

test "the certified order and each revision can be downloaded" {
  with_server(() => {
    people = fixtures.certified_contest()
    _ = office.withdraw(people.agent, mayor, 2)
    expect rows_of(anonymous().get("/contests/{mayor}/versions/2/certified.csv")) == [
      "contest|version|position|candidate_id|candidate",
      "Mayor|2|1|3|Cy",
      "Mayor|2|2|2|Ben",
      "Mayor|2|3|5|Eve",
      "Mayor|2|4|4|Di",
      "Mayor|2|5|1|Ada",
    ]

    latest = people.agent.client.get("/contests/{mayor}/certified.csv")
    expect latest.header("content-disposition").contains("contest-1-version-3.csv")
    expect rows_of(latest)[1..]
      == ["Mayor|3|1|3|Cy", "Mayor|3|2|5|Eve", "Mayor|3|3|4|Di", "Mayor|3|4|1|Ada"]
  })
}

test "an order that isn't certified can't be downloaded" {
  with_server(() => {
    people = fixtures.contest_of_five()
    expect refusal(anonymous().get("/contests/{mayor}/certified.csv")) == "not_certified"
    _ = office.close(people.staff, mayor)
    expect refusal(anonymous().get("/contests/{mayor}/certified.csv")) == "not_certified"
    expect anonymous().get("/contests/{mayor}/versions/1/certified.csv").status() == 404
    _ = office.draw(people.staff, mayor)
    expect refusal(anonymous().get("/contests/{mayor}/certified.csv")) == "not_certified"
    _ = office.certify(people.staff, mayor, 1)
    expect refusal(anonymous().get("/contests/{mayor}/versions/1/certified.csv")) == "not_certified"
    expect anonymous().get("/contests/{mayor}/versions/3/certified.csv").status() == 404
    expect anonymous().get("/contests/99/certified.csv").status() == 404
  })
}

test "a name keeps its commas and quotes, and can't run as a formula" {
  old_rows: [Sql] = ["insert into contest (name) values ('=1+1')"]
  office.with_old_database(office.steps_before_dated_corrections, old_rows, () => {
    (staff, ann) = (office.log_in("admin"), office.sign_up("ann"))
    _ = office.file(ann, mayor, office.add_candidate(staff, `José "Pepe" Díaz, Jr.`, ann))
    _ = office.close(staff, mayor)
    _ = office.draw(staff, mayor)
    _ = office.certify(staff, mayor, 1)
    expect rows_of(anonymous().get("/contests/{mayor}/certified.csv"))[1]
      == `'=1+1|2|1|1|José "Pepe" Díaz, Jr.`
  })
}
