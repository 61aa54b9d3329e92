import keys
import tasks
import server/scenarios { anonymous, set_peer, wait }
import ./office { with_server }

with scenarios
with Keys, keys.KeyChecks = office.fake_keys()

test "anyone can page through the contests" {
  with_server(() => {
    staff = office.log_in("admin")
    for name in ["Mayor", "Sheriff"] { _ = office.add_contest(staff, name) }
    first = anonymous().get("/contests?limit=1")
    expect first.text_at("items.0.name") == "Mayor" and first.text_at("items.0.stage") == "filing"
    second = anonymous().get("/contests?after={first.text_at("next")}")
    expect second.text_at("items.0.name") == "Sheriff"
  })
}

test "only staff add a contest, and each has its own name" {
  with_server(() => {
    (staff, ann) = (office.log_in("admin"), office.sign_up("ann"))
    expect ann.client.post("/contests", office.named("Mayor")).status() == 403
    expect staff.client.post("/contests", office.named("Mayor")).status() == 201
    expect office.refusal(staff.client.post("/contests", office.named("Mayor"))) == "name_taken"
  })
}

test "an invisible character doesn't make a contest's name its own" {
  with_server(() => {
    staff = office.log_in("admin")
    _ = office.add_contest(staff, "Mayor")
    expect office.refusal(staff.client.post("/contests", office.named("Mayor\u{200b}")))
      == "name_taken"
  })
}

test "of names that read the same, just one is accepted, even if they arrive together" {
  with_server(() => {
    staff = office.log_in("admin")
    spellings = [
      "Cañon Ward 1",
      "Can\u{303}on Ward 1",
      "CAÑON WARD 1",
      "Cañon Ward\u{a0}1",
      "Cañon  Ward 1",
      "\u{feff}Cañon Ward 1",
      "Ca\u{ad}ñon Ward 1",
      "Cañon \u{200b} Ward 1",
    ]
    gap = each(0s, 1s)
    set_peer("sql", :slow(10ms))
    statuses = tasks.map_index(spellings.size, i => {
      wait(gap * i)
      staff.client.post("/contests", office.named(spellings[i])).status()
    })

    expect statuses.sorted() == [201, 409, 409, 409, 409, 409, 409, 409]
    for other in ["Canon Ward 1", "Cañon Ward 11", "Cañon Ward 1 1", "Cañon Ward-1"] {
      expect staff.client.post("/contests", office.named(other)).status() == 201
    }
  })
}
