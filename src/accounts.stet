// Accounts and sessions. Anyone may sign up as an agent, and the admin chooses who is staff.
import error
import json { Json }
import server/account { Password }
import server/db { Tx }
import server/http { Anyone, NoLimit, Request, Response, SignedIn, Staff }
import server/members
import server/members_sql
import server/verbs { Verbs }
import ./access { Role }
import ./candidates

pub const accounts = members_sql.Accounts {}

pub fn add_routes(edit router: http.Router<Text>) {
  router.with(members.slow, group => {
    group.write("POST /sign-up", sign_up)
    group.write("POST /login", log_in)
    group.write("POST /password", change_password)
  })

  router.write("POST /logout", log_out)
  router.change("PUT /accounts/:id/role", set_role)
}

data Credentials is Json { name: Text, password: Password }
data Account is Json { id: Text, name: Text, role: Role }

// The library adds the session's token to this.
fn account_reply(status: u16, member: members.Member) -> Response {
  role = Role.all.get(member.role) else panic("an account has a role that this build doesn't know")
  http.json(status, json.encode(Account { id: member.id, name: member.name, role }))
}

// The library limits how often an address may sign up, and slows down whoever guesses passwords.
fn sign_up(_: Anyone<NoLimit>, request: Request, given: Credentials) -> Response {
  login = members.Login(given.name, given.password)
  members.sign_up_and_log_in(request, login, accounts, (_, member) => {
    account_reply(201, member.to_member())
  })
}

fn log_in(_: Anyone<NoLimit>, request: Request, given: Credentials) -> Response {
  login = members.Login(given.name, given.password)
  members.log_in(request, login, accounts, (_, member) => account_reply(200, member))
}

fn log_out(caller: SignedIn<Text>, request: Request) -> Response {
  members.log_out(request, caller, accounts)
}

data NewPassword is Json { old_password: Password, password: Password }

// This ends all of the caller's sessions, and the reply has a new one.
fn change_password(caller: SignedIn<Text>, request: Request, given: NewPassword) -> Response {
  members.new_password(
    request,
    caller,
    given.old_password,
    given.password,
    accounts,
    (_, member) => { account_reply(200, member) },
  )
}

data NewRole is Json { role: Role }

fn set_role(staff: Staff<Text>, edit tx: Tx, id: Str, new: NewRole) {
  if staff.role < Int(Role.admin) { fail error.forbidden("Only an admin may change a role.") }
  if new.role is :admin {
    fail error.bad_request("An admin is added by the server's settings.")
  }

  members.set_role(edit tx, id, Int(new.role), members.as_staff(staff), accounts)

  // That has waited for the account's writes, and holds off any more, so none is missed here.
  if new.role is :agent { candidates.end_self_appointments(edit tx, staff, id) }
}
