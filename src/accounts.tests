import keys
import server/scenarios { anonymous, start }
import ./office { credentials, with_server }

with scenarios
with Keys, keys.KeyChecks = office.fake_keys()

fn role_of(name: Str) -> Text {
  anonymous().post("/login", credentials(name)).text_at("role")
}

test "an agent signs up, logs in and logs out" {
  with_server(() => {
    ann = office.sign_up("ann")
    expect role_of("ann") == "agent"
    expect anonymous().post("/sign-up", credentials("Ann")).status() == 409
    expect anonymous().post("/login", `{"name":"ann","password":"a wrong guess"}`).status() == 401
    expect ann.client.post("/logout", "").status() == 204
    expect ann.client.post("/logout", "").status() == 401
  })
}

test "a new password ends the old one, and its sessions" {
  with_server(() => {
    (ann, stolen) = (office.sign_up("ann"), office.log_in("ann"))
    body = `{"old_password":"the password of ann","password":"a better password"}`
    expect ann.client.post("/password", body).status() == 200
    expect stolen.client.post("/logout", "").status() == 401
    expect anonymous().post("/login", credentials("ann")).status() == 401
    expect anonymous().post("/login", `{"name":"ann","password":"a better password"}`).status()
      == 200
  })
}

test "only the admin chooses who is staff" {
  with_server(() => {
    (admin, ann, bo) = (office.log_in("admin"), office.sign_up("ann"), office.sign_up("bo"))
    expect office.set_role(ann, ann, "staff").status() == 403
    expect office.set_role(admin, ann, "staff").status() == 204 and role_of("ann") == "staff"
    expect office.set_role(ann, bo, "staff").status() == 403
    expect office.set_role(admin, bo, "admin").status() == 400
    expect office.set_role(admin, admin, "agent").status() == 403
    expect office.set_role(admin, ann, "agent").status() == 204 and role_of("ann") == "agent"
  })
}

test "a new ADMIN_PASSWORD doesn't reset the admin's" {
  with_server(() => {
    start(["ADMIN_NAME=admin", "ADMIN_PASSWORD=another password"])
    reply = anonymous().post("/login", `{"name":"admin","password":"another password"}`)
    expect reply.status() == 401 and reply.text_at("code") == "bad_password"
    expect anonymous().post("/login", credentials("admin")).status() == 200
  })
}
