import keys
import server/scenarios { anonymous }
import ./office { with_server }

with scenarios
with Keys, keys.KeyChecks = office.fake_keys()

test "an agent sees only the candidates that staff have appointed them for" {
  with_server(() => {
    (staff, ann, bo) = (office.log_in("admin"), office.sign_up("ann"), office.sign_up("bo"))
    ada = office.add_candidate(staff, "Ada", ann)
    _ = office.add_candidate(staff, "Ben", bo)
    expect staff.client.get("/candidates").int_at("items.size") == 2
    mine = ann.client.get("/candidates")
    expect mine.int_at("items.size") == 1 and mine.text_at("items.0.name") == "Ada"
    expect anonymous().get("/candidates").status() == 401

    expect office.appoint(staff, ada, bo).status() == 204
    expect office.appoint(staff, ada, bo).status() == 204
    expect staff.client.get("/candidates/{ada}/agents").int_at("items.size") == 2

    expect office.dismiss(staff, ada, ann).status() == 204
    expect office.dismiss(staff, ada, ann).status() == 404
    expect ann.client.get("/candidates").int_at("items.size") == 0
    expect staff.client.get("/candidates/{ada}/agents").text_at("items.0.name") == "bo"
  })
}

test "an agent can't register a candidate, or choose who represents one" {
  with_server(() => {
    (staff, ann, bo) = (office.log_in("admin"), office.sign_up("ann"), office.sign_up("bo"))
    ada = office.add_candidate(staff, "Ada", ann)
    expect bo.client.post("/candidates", office.named("Ben")).status() == 403
    expect office.appoint(bo, ada, bo).status() == 403
    expect office.appoint(ann, ada, bo).status() == 403
    expect office.dismiss(bo, ada, ann).status() == 403
    expect bo.client.get("/candidates/{ada}/agents").status() == 403
  })
}

test "an appointment needs a real candidate and a real account" {
  with_server(() => {
    (staff, ann) = (office.log_in("admin"), office.sign_up("ann"))
    ada = office.add_candidate(staff, "Ada", ann)
    expect office.appoint(staff, ada + 1, ann).status() == 404
    expect staff.client.put("/candidates/{ada}/agents/nobody", "").status() == 404
    expect staff.client.get("/candidates/{ada + 1}/agents").status() == 404
    expect staff.client.post("/candidates", office.named(" ")).status() == 400
  })
}

test "a candidate's name can't be invisible" {
  with_server(() => {
    staff = office.log_in("admin")
    expect staff.client.post("/candidates", office.named("\u{200b}")).status() == 400
  })
}
