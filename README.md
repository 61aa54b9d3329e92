# Candidate Filing Order Portal

A county election office sets the order of the names on its ballots by public lot. This portal runs
that process, from a candidate's filing to the file that goes to the printer. It's an HTTP service that
keeps its data in Postgres, and it has no web pages of its own.

- **Agents** act for candidates. They file papers, see the drawn positions and withdraw their candidates.
- **Staff** set up elections, register candidates and appoint their agents. They close filing, record
  the seed of the draw, certify the order and correct misspelt names.
- **The admin** is a member of staff who also chooses the rest of the staff.
- **Anyone** can read each published order, download a certified one and replay a draw.

A *contest* is one office on the ballot, such as Mayor. An *election* is a group of contests that are
closed, drawn and certified together. A contest can also stand alone. From the draw on, each change
publishes a numbered *version* of the order, and the earlier ones stay as they were. When a candidate
withdraws, those below them move up by one, and nobody else moves. NOTES.md has the detailed rules.

## Starting the server
These commands build the server, and run it at http://127.0.0.1:8080 on a development database:

    stet build
    export ADMIN_NAME=clerk ADMIN_PASSWORD='choose a long secret'
    kit/bin/with-database tmp/main

| Setting | What it does |
|-|-|
| `DATABASE_URL` | It names your own database, which needs Postgres 14 or later. Any number of copies of the server can share one. |
| `ADMIN_NAME`, `ADMIN_PASSWORD` | They add an admin, the first time that the server starts with that name. |
| `HOST`, `PORT` | They say where the server listens. |
| `HOSTS` | It lists the host names that the server answers to. |
| `STET_BEHIND_PROXY` | It says that requests come through a proxy. See "Wrong passwords" below. |

## Running an election
1. Staff add the election and its contests, and register the candidates.
2. Each agent signs up, and staff appoint them to their candidates. The agents then file.
3. Staff close filing.
4. Staff roll dice in public, and enter the result as the seed. That draws every contest, and publishes
   version 1.
5. Staff check the latest version and certify it. The printer's file can then be downloaded.
6. A later withdrawal or correction publishes a new version, which counts as certified.

This example takes those steps. Run it in bash, beside the server that you started above, while its
database is still new.

    api() { curl -s "127.0.0.1:8080$2" -H "Authorization: Bearer $1" "${@:3}"; echo; }
    field() { python3 -c "import json, sys; print(json.load(sys.stdin)['$1'])"; }

    staff=$(curl -s 127.0.0.1:8080/login --json '{"name": "clerk", "password": "choose a long secret"}' | field token)
    account=$(curl -s 127.0.0.1:8080/sign-up --json '{"name": "ann", "password": "another long secret"}')
    agent=$(field token <<< "$account") agent_id=$(field id <<< "$account")

    api $staff /elections --json '{"name": "General 2027"}'
    api $staff /contests --json '{"name": "Mayor", "election_id": 1}'
    api $staff /contests --json '{"name": "Sheriff", "election_id": 1}'
    for entry in 1:Ada 1:Ben 1:Cy 2:Di 2:Ed; do
      id=$(api $staff /candidates --json "{\"name\": \"${entry#*:}\"}" | field id)
      api $staff /candidates/$id/agents/$agent_id -X PUT
      api $agent /contests/${entry%:*}/filings --json "{\"candidate_id\": $id, \"papers\": \"I accept.\"}"
    done
    api $staff /elections/1/closing -X POST
    api $staff /elections/1/draw --json '{"seed": "4 1 6 6 2 5"}'
    api $staff /elections/1/certification --json '{"version": 1}'
    api $agent /contests/1/withdrawals --json '{"candidate_id": 2}'
    curl -s 127.0.0.1:8080/elections/1/certified.csv

It ends by printing the printer's file, from which Ben has withdrawn:

    election,election_version,contest,version,position,candidate_id,candidate
    General 2027,3,Mayor,3,1,3,Cy
    General 2027,3,Mayor,3,2,1,Ada
    General 2027,3,Sheriff,2,1,5,Ed
    General 2027,3,Sheriff,2,2,4,Di

### Replaying a draw
Each candidate gets a ticket, which is the SHA-256 hash of `SEED:ID`, and the lowest ticket goes first.
`GET /contests/:id/draw` gives the seed and the ids. This replays Mayor's draw above, which is 3, 2, 1:

    for id in 1 2 3; do echo "$(printf '%s' "4 1 6 6 2 5:$id" | sha256sum) $id"; done | sort

### What staff have to watch for
- **The portal can't tell whether staff chose the seed.** About 1,000 tries find one that gives six
  candidates any order. So roll the dice in public, after filing has closed.
- **No route shows that a contest was renamed or deleted.** Staff can do either while its filing is open,
  and the filings in a renamed contest simply appear under its new name. Tell the agents, and keep your
  own record.
- **A name that only resembles a rival's gets through.** After the draw, the portal refuses a correction
  to a name that a rival has had on that ballot. But it accepts "Ben.", "Bén" and "B en" beside "Ben",
  and a name with a look-alike letter from another alphabet. NOTES.md says which names count as the same.
- **A demotion ends only the appointments that the account gave itself.** Staff have to dismiss those
  that it gave to other accounts, those that others gave it, and those that don't say who made them.
- **A name that a spreadsheet could run as a formula is refused.** If one was saved before that rule, it
  still works, but a download gives "-Al" as `'-Al`, and "Smith,-Jones" as `Smith,'-Jones`. Correct the
  candidate, or rename the contest while its filing is open. An election's name can't be changed.

## Looking after the server
### Upgrading
Take a backup, stop every copy of the old build, and then start the new one. It upgrades the database
as it starts. Don't leave an old copy running, since it may not understand what a new one saves. An old
build may also refuse to start on an upgraded database, and then the only way back is the backup.

### Restoring a backup
The first command takes a backup. The others restore it into the empty database that `RESTORED_URL`
names, and mark the data as a copy. Run both of those before a server starts on that database.

    pg_dump -Fc -f portal.dump "$DATABASE_URL"

    pg_restore -d "$RESTORED_URL" portal.dump
    psql "$RESTORED_URL" -c "update st_origin set is_copy = true"

- **A restore forgets the versions that were published since the backup.** Their numbers are given out
  again, and can go to other orders. So the printer may hold a version 3 that isn't the portal's version
  3. Compare what you've sent out with the portal, and tell whoever has a forgotten version.
- **A restore revives sessions, unless the data is marked as a copy.** Without the mark, a token that was
  signed out since the backup works again. With it, everyone has to sign in afresh.
- Old passwords, roles and appointments come back either way, so repeat the changes to those.

### Wrong passwords
The server limits wrong passwords by the address that they come from. After about ten, it takes one
sign-in a second from that address. So a guesser who keeps sending them keeps everyone there from signing
in, since even a right password then waits for up to a minute, or gets 429. People who are already signed
in can keep working.

Behind a proxy, every request has the proxy's address, so one guesser could keep the whole county out.
Have the proxy add the caller's address to `X-Forwarded-For`, and set `STET_BEHIND_PROXY=https`. Set it to
`http` if callers reach the proxy without TLS.

### A stolen admin account
A new `ADMIN_PASSWORD` doesn't reset the password of an admin who already exists. An admin who can still
sign in should change it with `POST /password`, which ends the account's other sessions.

Otherwise it takes SQL, since no route can remove an admin, even for another admin. This shuts out the
account named clerk at once, and takes away its role:

    psql "$DATABASE_URL" -c "update st_member set disabled = true, role = 0 where name = 'clerk'"

Then restart the server with a new `ADMIN_NAME` and `ADMIN_PASSWORD`, which adds a new admin. The name
mustn't be one that an account already has. What the thief did still stands, so look through the
candidates' appointments and corrections, and demote any staff whom you didn't choose. This lists them
all, with the ids that `PUT /accounts/:id/role` takes:

    psql "$DATABASE_URL" -c "select id, name from st_member where role > 0"

## Routes
Bodies are JSON, and a session's token goes in `Authorization: Bearer`. A refusal has an `error`, and
often a `code`. A list has `items`, and a `next` to pass as `?after=`. A change to an election, a
contest or a candidate may have an `Idempotency-Key` header, so that a retry gets the first reply.

| Route | Who | Body, or what it gives |
|-|-|-|
| `POST /sign-up`, `POST /login` | Anyone | `name`, `password`. Gives the account's `id` and a `token` |
| `POST /logout` | Signed in | |
| `POST /password` | Signed in | `old_password`, `password` |
| `PUT /accounts/:id/role` | The admin | `role`: `agent` or `staff`. `agent` ends the appointments that the account made for itself |
| `POST /elections`, `POST /candidates` | Staff | `name` |
| `POST /contests` | Staff | `name`, and optionally `election_id` |
| `PUT /contests/:id/name` | Staff | `name`. Renames a contest whose filing is open |
| `DELETE /contests/:id` | Staff | Deletes a contest whose filing is open, unless it has ever had a filing |
| `PUT /candidates/:id/name` | Staff | `name`. Corrects it, and publishes a new version of each drawn order that they're in. It can't be a rival's there |
| `PUT`, `DELETE /candidates/:id/agents/:agent_id` | Staff | Appoints or dismisses an agent |
| `GET /candidates/:id/agents` | Staff | Who represents a candidate |
| `GET /candidates/:id/appointments` | Staff, or the candidate's agent | Every appointment, oldest first, with who made it and who ended it, and when |
| `GET /candidates/:id/corrections` | Staff, or the candidate's agent | Every correction, oldest first: `old_name`, `name`, `corrected_by`, `corrected_at` |
| `GET /candidates` | Signed in | An agent's candidates, or everyone's for staff |
| `POST /contests/:id/filings` | The candidate's agent | `candidate_id`, `papers` |
| `POST /contests/:id/withdrawals` | The candidate's agent | `candidate_id` |
| `GET /filings`, optionally `?contest_id=` | Signed in | Those candidates' filings, with positions once drawn |
| `GET /filings/:id` | Its candidate's agent, or staff | The papers |
| `POST /contests/:id/closing` | Staff | No body. Closes filing |
| `POST /contests/:id/draw` | Staff | `seed`. Filing has to have closed |
| `POST /contests/:id/certification` | Staff | `version`, which has to be the latest |
| `POST /elections/:id/closing`, `…/draw`, `…/certification` | Staff | The same, for all of an election's contests, which refuse those three with `in_election` |
| `GET /contests`, `GET /contests/:id` | Anyone | Each contest's stage and any `election_id`, and one contest's `closed_at` and candidates |
| `GET /contests/:id/draw` | Anyone | The seed, the candidate list and the draw replayed |
| `GET /contests/:id/versions`, `…/versions/:number` | Anyone | Every version, and one version's order |
| `GET /contests/:id/certified.csv` | Anyone | The latest certified order |
| `GET /contests/:id/versions/:number/certified.csv` | Anyone | The order as certified, or any revision since |
| `GET /elections`, `GET /elections/:id` | Anyone | Each election's stage, and one election's `closed_at`, `seed` and contests |
| `GET /elections/:id/versions`, `…/versions/:number` | Anyone | Every version, and the order that each contest had in one |
| `GET /elections/:id/certified.csv`, `…/versions/:number/certified.csv` | Anyone | The printer's file, which has every contest |
| `GET /healthz` | Anyone | Whether the server is up. It doesn't ask the database |

An election's file and the page of one of its versions are sent as they're read. If the server fails
partway, the transfer breaks off, and the client reports that.

## What is proved, and what is only tested
The compiler proves some rules for every possible input, when you run `stet prove --thorough`. Others are
only tried on examples, by `stet test --thorough --scripts`. The database also checks many of the rules
by itself, and DATABASE.md lists those.

### Proved
- An order of n candidates is numbered exactly 1 to n, and no change lists a candidate twice.
- At every stage, a ballot accepts a standing candidate's withdrawal. Those below move up by one, and
  nobody else moves.
- A contest never goes back a stage or skips one. Once filing has closed, nobody joins, and no lot is
  drawn before then. After the draw, nobody overtakes anyone.
- A draw puts exactly the standing candidates in the order of their tickets. The seed and the list that
  it records give that order, and no later change alters them.
- Neither certifying an order nor correcting a name adds, removes or moves anyone.
- From the draw on, each change to a contest publishes its next version, which has the order that's saved.
- Closing, drawing or certifying an election does the same to each contest that's found in it, and an
  empty contest can't hold that up. Its draw, its certification and each withdrawal after the draw
  publish its next version.
- Only a request from staff closes filing, draws, certifies or corrects a name.
- A candidate is filed or withdrawn only after the server has looked up the caller's appointment for
  them. That the appointment names just those two is checked on every call.

### Only tested
The proofs are about candidates' ids, and they stop at the database. They also trust the server library to
say who is calling. So these are only tested:
- Each query finds the right rows. For instance, a dismissed agent's appointment isn't found, and the
  right name is printed beside each id, in old versions too.
- Requests that overlap take turns, even on different copies of the server.
- Papers, agents and the records of appointments and corrections stay private. The tests compare the
  replies that outsiders get, but not how long those take.
- A correction reaches every drawn contest that its candidate stands in, and can't take a rival's name.
- A ticket is the hash described above, and the lot is even.
- Signing in, roles, demotions, renaming and deleting contests, the records' names and dates, the limits,
  the downloads and upgrades work as described.

## Finding your way in the code
| In src/ | What it has |
|-|-|
| main.stet | It starts the server, and has the claims that cover every route. |
| contest_rules.stet, election_rules.stet, lot.stet, names.stet | They have the rules, and read and save nothing. |
| contest_changes.stet, election_changes.stet | They apply those rules to what's saved. |
| ballot_store.stet, publishing.stet | They have the one way to save a ballot, and to publish a version. |
| locks.stet | It lists every lock, what it guards and the order of taking them. |
| access.stet | It says which rows each caller may reach. |
| database.stet, dropped_rules.stet | They have the steps that build the database. |
| places.stet | It turns an order into positions and names. |
| The other .stet files | They have the routes. |
| The .tests files | They have the tests, which share the helpers in office.tests and fixtures.tests. |

The scripts in test/ run the largest contest, the largest election and floods of requests through the
built server.
