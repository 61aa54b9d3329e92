import keys
import tasks
import server/scenarios { anonymous }
import server/test_db
import ./office { with_server }

with scenarios
with Keys, keys.KeyChecks = office.fake_keys()

test "an agent files only for a candidate they represent now" {
  with_server(() => {
    (staff, ann, bo) = (office.log_in("admin"), office.sign_up("ann"), office.sign_up("bo"))
    (mayor, ada) = (office.add_contest(staff, "Mayor"), office.add_candidate(staff, "Ada", ann))
    _ = office.add_candidate(staff, "Ben", bo)
    expect office.file(bo, mayor, ada).status() == 403
    expect office.file(staff, mayor, ada).status() == 403
    expect office.file(ann, mayor, 99).status() == 403
    expect office.file(ann, 99, ada).status() == 404
    expect anonymous().post("/contests/{mayor}/filings", "\{}").status() == 401

    _ = office.dismiss(staff, ada, ann)
    expect office.file(ann, mayor, ada).status() == 403
    _ = office.appoint(staff, ada, bo)
    expect office.file(bo, mayor, ada).status() == 201
    expect office.refusal(office.file(bo, mayor, ada)) == "already_filed"
  })
}

test "filings that arrive together are all kept, and each candidate files once" {
  with_server(() => {
    (staff, ann) = (office.log_in("admin"), office.sign_up("ann"))
    mayor = office.add_contest(staff, "Mayor")
    ids = ["Ada", "Ben", "Cy"].map(name => office.add_candidate(staff, name, ann))
    statuses = tasks.map_index(6, i => office.file(ann, mayor, ids[i % 3]).status())
    expect statuses.sorted() == [201, 201, 201, 409, 409, 409]
    expect test_db.rows("select jsonb_array_elements(standing) from contest").size == 3
  })
}

test "a retry gets the first reply, even if that was lost" {
  with_server(() => {
    (staff, ann) = (office.log_in("admin"), office.sign_up("ann"))
    (mayor, ada) = (office.add_contest(staff, "Mayor"), office.add_candidate(staff, "Ada", ann))
    retrying = ann.with_key("k")
    _ = simulate(only: [:lost_reply], () => office.file(retrying, mayor, ada))
    expect office.file(retrying, mayor, ada).status() == 201
    expect test_db.rows("select id from filing").size == 1
  })
}
