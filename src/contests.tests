import keys
import server/scenarios { anonymous }
import ./office { with_server }

with scenarios
with Keys, keys.KeyChecks = office.fake_keys()

test "anyone can page through the contests" {
  with_server(() => {
    staff = office.log_in("admin")
    for name in ["Mayor", "Sheriff"] { _ = office.add_contest(staff, name) }
    first = anonymous().get("/contests?limit=1")
    expect first.text_at("items.0.name") == "Mayor" and first.text_at("items.0.stage") == "filing"
    second = anonymous().get("/contests?after={first.text_at("next")}")
    expect second.text_at("items.0.name") == "Sheriff"
  })
}

test "only staff add a contest, and each has its own name" {
  with_server(() => {
    (staff, ann) = (office.log_in("admin"), office.sign_up("ann"))
    expect ann.client.post("/contests", office.named("Mayor")).status() == 403
    expect staff.client.post("/contests", office.named("Mayor")).status() == 201
    expect office.refusal(staff.client.post("/contests", office.named("Mayor"))) == "name_taken"
  })
}

test "an invisible character doesn't make a contest's name its own" {
  with_server(() => {
    staff = office.log_in("admin")
    _ = office.add_contest(staff, "Mayor")
    expect office.refusal(staff.client.post("/contests", office.named("Mayor\u{200b}")))
      == "name_taken"
  })
}
