// A county election office's portal for filing candidates and drawing their order on the ballot.
// Any number of copies can share the database. NOTES.md lists the rules that must always hold.

import cores
import settings
import system
import server/account
import server/config
import server/db { Db }
import server/db_group
import server/http
import server/members
import server/members_sql
import server/session
import server/session_sql
import ./access { Role }
import ./accounts
import ./contest_amendments
import ./contest_rules
import ./ballot_store
import ./candidates
import ./contest_versions
import ./contests
import ./candidate_corrections
import ./database
import ./draws
import ./election_rules
import ./election_versions
import ./elections
import ./filings
import ./locks
import ./publishing
import ./election_changes

// Whatever the route, a candidate is filed or withdrawn only after the same transaction has found
// an agent's mandate for that candidate.
claim before contest_rules.Ballot.apply(_, action) inside db.change {
  if action is :file(candidate) | :withdraw(candidate) {
    any access.mandate(_, _, _) returned found { found.candidate_id == candidate }
  }
}

// That agent is the one whom the server library found to have sent the request.
claim before access.mandate(_, agent, _) inside http.run_route {
  any http.Call<http.SignedIn<Text>>.verified(_) returned caller { caller.id == agent.id }
}

// Only a request from staff closes filing, draws or certifies.
claim before contest_rules.Ballot.apply(_, action) inside http.run_route {
  if action is :close | :draw(_) | :certify(_) { http.Call<http.Staff<Text>>.verified returned _ }
}

claim before election_rules.Election.apply(_, _, _) inside http.run_route {
  http.Call<http.Staff<Text>>.verified returned _
}

// A correction is saved and published with the lock on candidates' names to itself, and only a
// request from staff gets that. No other change to a ballot but a filing is made without sharing
// it.
claim before locks.candidate_names_exclusive(_) inside http.run_route {
  http.Call<http.Staff<Text>>.verified returned _
}

claim before access.corrections_for_staff(_) inside db.change {
  locks.candidate_names_exclusive returned _
}

claim before contest_rules.Ballot.apply(_, action) inside db.change {
  match action {
    :file(_) => true
    :correct(_) => locks.candidate_names_exclusive returned _
    else => locks.candidate_names_shared returned _
  }
}

// It's taken before an election is locked for a step or a revision.
claim before locks.election(_, _) inside db.change {
  locks.candidate_names_shared returned _ or locks.candidate_names_exclusive returned _
}

// No correction is saved until it has been compared with the rivals' names, under that lock.
claim before access.corrections_for_staff(_) inside db.change {
  candidate_corrections.check_rivals returned _
}

claim before candidate_corrections.check_rivals(_, _, _, _) inside db.change {
  locks.candidate_names_exclusive returned _
}

// There's one way to save a ballot or publish a version, so its claims cover every route.
claim never uses db_group.update except [ballot_store.change]
claim never uses db_group.update_several except [db_group.update]
claim never uses db_group.update_each
claim never uses db.unchecked except [db_group.key]
claim never uses access.versions_to_publish except [publishing.publish_contest]
claim never uses publishing.publish_contest except [ballot_store.change]
claim never uses access.election_versions_to_publish except [publishing.publish_election]

claim never uses publishing.publish_election except [
  election_changes.change_all,
  election_changes.revise,
]

// Papers, candidates, appointments and corrections are looked up as the request's own caller, in
// the caller's own role.
spec fn is_caller(user: http.MaybeStaff<Text>) -> Bool {
  any http.Call<http.MaybeStaff<Text>>.verified(_) returned found {
    found.caller.id == user.caller.id and (found.staff is none) == (user.staff is none)
  }
}

claim before access.visible_filings(user) inside http.run_route { is_caller(user) }
claim before access.visible_candidates(user) inside http.run_route { is_caller(user) }
claim before access.visible_appointments(user) inside http.run_route { is_caller(user) }
claim before access.visible_corrections(user) inside http.run_route { is_caller(user) }

fn add_routes(edit router: http.Router<Text>) {
  accounts.add_routes(edit router)
  candidates.add_routes(edit router)
  candidate_corrections.add_routes(edit router)
  elections.add_routes(edit router)
  contests.add_routes(edit router)
  contest_amendments.add_routes(edit router)
  filings.add_routes(edit router)
  draws.add_routes(edit router)
  contest_versions.add_routes(edit router)
  election_versions.add_routes(edit router)
  router.health("/healthz", () => true)
}

// HOSTS lists the names that the server answers to, and DATABASE_URL names the database.
// ADMIN_NAME and ADMIN_PASSWORD add the first account.
pub fn main() {
  system.private_file_modes()
  host = settings.host("HOST") else "127.0.0.1"
  port = settings.port("PORT") else 8080

  // The largest body is a filing whose papers are all JSON escapes.
  http_config = http.Config { max_body: 128 << 10, staff_role: Int(Role.staff) }

  // Check the settings first, since a migration can't be undone.
  http_config.validate(host)

  // Filings crowd in before a draw, so they queue for their contest's lock instead of retrying.
  var opened = db.open_from_settings(db.all_read_committed())
  opened.migrate<database.Migrations>()

  account.reserve_hash_memory()
  session.bearer_only()
  with Db = opened {
    members.add_admin_from_env("ADMIN_NAME", "ADMIN_PASSWORD", accounts.accounts, Int(Role.admin))
  }

  cores.each(config.core_count(port), _ => {
    with Db = opened, session.Sessions = session_sql.in_db() {
      http.serve(
        host,
        port,
        http_config,
        request => members_sql.identify_caller(request, accounts.accounts),
        http.json_errors,
        add_routes,
      )
    }
  })
}
