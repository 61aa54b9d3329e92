// These tests run the real server beside an empty database, on a simulated network and clock.
import keys { FakeKeys }
import sql
import server/db { Schema }
import server/scenarios { anonymous }
import server/test_db

with scenarios

// The test database accepts any client, so its password is empty.
with Keys, KeyChecks = FakeKeys.with_keys([("DATABASE_URL", "".bytes)])

test "anyone can page through the contests" {
  inserts: [Sql] = ["insert into contest (name) values ('Mayor'), ('Sheriff')"]
  test_db.run(main, database.Migrations.steps, inserts: inserts, () => {
    first = anonymous().get("/contests?limit=1")
    expect first.text_at("items.0.name") == "Mayor"
    second = anonymous().get("/contests?after={first.text_at("next")}")
    expect second.text_at("items.0.name") == "Sheriff"
  })
}
