# Candidate Filing Order Portal

An HTTP service on Postgres, where a county election office sets the order of each contest's ballot
by public lot. Candidates' agents sign in to file papers and see the drawn positions. Staff close
filing, record the seed of the draw and certify its order, for a whole election or for one contest. A
withdrawal closes its gap and leaves the others in their order, and every version is published.
Staff can correct a misspelt name, which after the draw publishes a new version too, and can rename or
delete a contest while its filing is open. NOTES.md has the rules.

## Running it
It needs Postgres 14 or later. Any number of copies can share the database.

    stet build
    export ADMIN_NAME=clerk ADMIN_PASSWORD='choose a long secret'
    kit/bin/with-database tmp/main

That serves http://127.0.0.1:8080 on a development database. To use your own, set `DATABASE_URL`.
`HOST` and `PORT` say where to listen, and `HOSTS` lists the names that it answers to.

A build upgrades the database as it starts. To upgrade from one that keeps no record of corrections,
**stop every old copy first.** One that's left running would fail to correct a name, and would leave a
demoted account its appointments. If it can't correct names at all, it would go on printing the old
ones. If it has no elections either, it would fail to change an election's contests after the draw. If
it has no closing step, it would show papers to agents who are dismissed afterward.

This takes an election of two contests from filing to a revised file for the printer, on a new database:

    api() { curl -s "127.0.0.1:8080$2" -H "Authorization: Bearer $1" "${@:3}"; echo; }
    field() { python3 -c "import json, sys; print(json.load(sys.stdin)['$1'])"; }

    staff=$(curl -s 127.0.0.1:8080/login --json '{"name": "clerk", "password": "choose a long secret"}' | field token)
    account=$(curl -s 127.0.0.1:8080/sign-up --json '{"name": "ann", "password": "another long secret"}')
    agent=$(field token <<< "$account") agent_id=$(field id <<< "$account")

    api $staff /elections --json '{"name": "General 2027"}'
    api $staff /contests --json '{"name": "Mayor", "election_id": 1}'
    api $staff /contests --json '{"name": "Sheriff", "election_id": 1}'
    for entry in 1:Ada 1:Ben 1:Cy 2:Di 2:Ed; do
      id=$(api $staff /candidates --json "{\"name\": \"${entry#*:}\"}" | field id)
      api $staff /candidates/$id/agents/$agent_id -X PUT
      api $agent /contests/${entry%:*}/filings --json "{\"candidate_id\": $id, \"papers\": \"I accept.\"}"
    done
    api $staff /elections/1/closing -X POST
    api $staff /elections/1/draw --json '{"seed": "4 1 6 6 2 5"}'
    api $staff /elections/1/certification --json '{"version": 1}'
    api $agent /contests/1/withdrawals --json '{"candidate_id": 2}'
    curl -s 127.0.0.1:8080/elections/1/certified.csv

It ends by printing:

    election,election_version,contest,version,position,candidate_id,candidate
    General 2027,3,Mayor,3,1,3,Cy
    General 2027,3,Mayor,3,2,1,Ada
    General 2027,3,Sheriff,2,1,5,Ed
    General 2027,3,Sheriff,2,2,4,Di

## Drawing a lot, and replaying it
Staff type in the seed, and the service can't tell whether they chose it. About 1,000 tries find one
that gives six candidates any order. **So roll the dice in public, after filing has closed.**

A candidate's ticket is the SHA-256 of `SEED:ID`, and the lowest ticket goes first.
`GET /contests/:id/draw` has the seed and the ids. This prints Mayor's draw above, which is 3, 2, 1:

    for id in 1 2 3; do echo "$(printf '%s' "4 1 6 6 2 5:$id" | sha256sum) $id"; done | sort

## What staff still have to watch for
- **A name that only resembles a rival's gets through.** After the draw, a correction to a name that a
  rival has had on that ballot is refused, even in another case, or with a doubled space or an invisible
  character. But "Ben.", "Bén" and "B en" are accepted beside "Ben", and so is one with a look-alike
  letter from another alphabet.
- **A demotion ends only the appointments that the account gave itself.** Those that it gave to other
  accounts stay, and so do those that others gave it, or that are too old to say who made them. Staff
  have to dismiss those. If an older build demoted someone, set their role to `agent` again.
- **A name that an older build saved may be altered in a download.** Downloads guard against formulas,
  so they give "-Al" as `'-Al`, and "Smith,-Jones" as `Smith,'-Jones`. Such a name is now refused, but
  one that's already saved keeps working, and its published files stay the same. Correct the candidate,
  or rename the contest while its filing is open. An election's name can't be changed.

## Routes
Bodies are JSON, and a session's token goes in `Authorization: Bearer`. A refusal has an `error`, and
often a `code`. A list has `items`, and a `next` to pass as `?after=`. A change to an election, a
contest or a candidate may have an `Idempotency-Key` header, so that a retry gets the first reply.

| Route | Who | Body, or what it gives |
|-|-|-|
| `POST /sign-up`, `POST /login` | Anyone | `name`, `password`. Gives the account's `id` and a `token` |
| `POST /logout` | Signed in | |
| `POST /password` | Signed in | `old_password`, `password` |
| `PUT /accounts/:id/role` | The admin | `role`: `agent` or `staff`. `agent` ends the appointments that the account made for itself |
| `POST /elections`, `POST /candidates` | Staff | `name` |
| `POST /contests` | Staff | `name`, and optionally `election_id` |
| `PUT /contests/:id/name` | Staff | `name`. Renames a contest whose filing is open |
| `DELETE /contests/:id` | Staff | Deletes a contest whose filing is open, unless it has ever had a filing |
| `PUT /candidates/:id/name` | Staff | `name`. Corrects it, and publishes a new version of each drawn order that they're in. It can't be a rival's there |
| `PUT`, `DELETE /candidates/:id/agents/:agent_id` | Staff | Appoints or dismisses an agent |
| `GET /candidates/:id/agents` | Staff | Who represents a candidate |
| `GET /candidates/:id/appointments` | Staff, or the candidate's agent | Every appointment, oldest first, with who made it and who ended it, and when |
| `GET /candidates/:id/corrections` | Staff, or the candidate's agent | Every correction, oldest first: `old_name`, `name`, `corrected_by`, `corrected_at` |
| `GET /candidates` | Signed in | An agent's candidates, or everyone's for staff |
| `POST /contests/:id/filings` | The candidate's agent | `candidate_id`, `papers` |
| `POST /contests/:id/withdrawals` | The candidate's agent | `candidate_id` |
| `GET /filings`, optionally `?contest_id=` | Signed in | Those candidates' filings, with positions once drawn |
| `GET /filings/:id` | Its candidate's agent, or staff | The papers |
| `POST /contests/:id/closing` | Staff | No body. Closes filing |
| `POST /contests/:id/draw` | Staff | `seed`. Filing has to have closed |
| `POST /contests/:id/certification` | Staff | `version`, which has to be the latest |
| `POST /elections/:id/closing`, `…/draw`, `…/certification` | Staff | The same, for all of an election's contests, which refuse those three with `in_election` |
| `GET /contests`, `GET /contests/:id` | Anyone | Each contest's stage and any `election_id`, and one contest's `closed_at` and candidates |
| `GET /contests/:id/draw` | Anyone | The seed, the candidate list and the draw replayed |
| `GET /contests/:id/versions`, `…/versions/:number` | Anyone | Every version, and one version's order |
| `GET /contests/:id/certified.csv` | Anyone | The latest certified order |
| `GET /contests/:id/versions/:number/certified.csv` | Anyone | The order as certified, or any revision since |
| `GET /elections`, `GET /elections/:id` | Anyone | Each election's stage, and one election's `closed_at`, `seed` and contests |
| `GET /elections/:id/versions`, `…/versions/:number` | Anyone | Every version, and the order that each contest had in one |
| `GET /elections/:id/certified.csv`, `…/versions/:number/certified.csv` | Anyone | The printer's file, which has every contest |
| `GET /healthz` | Anyone | Whether the server is up. It doesn't ask the database |

An election's file and the page of one of its versions are sent as they're read. If the server fails
partway, the transfer breaks off, and the client reports that.

## What's proved, and what isn't
### Proved
Of the code that changes and numbers an order (src/contest_rules.stet, lot.stet, places.stet):
- No change lists a candidate twice, and an order of n candidates is numbered exactly 1 to n.
- A standing candidate's withdrawal is accepted, and removes that candidate alone. Those below move
  up by one, and nobody else moves.
- A contest never goes back a stage or skips one. Filing ends only by being closed, and no lot is
  drawn before then. A contest in which someone is standing can be closed, and then drawn.
- Once filing has closed, nobody joins. After the draw, nobody overtakes anyone. Certification is
  final and moves nobody.
- A draw puts exactly the standing candidates in order of their tickets. It records the seed and the
  list that give that order, and no later change alters them. That a ticket is the SHA-256 described
  above is only tested, and checked by the database at each draw.
- A drawn order accepts a correction for anyone in it. That gives it a new version number, and nobody
  joins, leaves or moves.
- From the draw on, each change takes the next version number, and before it none does.

These rules are about candidates' ids. That the right name is printed beside an id is only tested.

Of the code that changes an election (src/election_rules.stet):
- An election closes once, and only if it has a contest. It can then be drawn, once, and then
  certified, once, at its latest version. It has room for a contest just while it's filing and has
  fewer than 500.
- A contest that's at its election's stage accepts any step that the election does, even if nobody is
  standing in it. It ends at the election's new stage, and is drawn with the election's seed.

Of saving and publishing (src/ballot_store.stet, publishing.stet, contest_changes.stet, election_changes.stet, contest_versions.stet, election_versions.stet, draws.stet):
- Whatever the route, the ballot that's handed over to be saved is the one that was loaded, after
  one of those changes.
- From the draw on, each change publishes one version. It has the saved ballot's order, number and
  certification, and says what happened and who withdrew or was corrected.
- When an election is closed, drawn or certified, so is each contest that was found in it, once.
- An election's draw, its certification and each withdrawal after the draw publish one version of it,
  with the next number. A withdrawal's version says who left which contest.
- When a correction revises an election, the new version says who was corrected.
- A version's page numbers just the order that was read for it. A replay gives the seed and the list
  that were read for its contest, and the order that those give.

These stop at the database. Locking, loading and saving a ballot are the server library's, which
reads each one back to compare it. That a query finds the right row is only tested, and so is that
each part of a ballot is kept in its own column. So is locking and saving an election, finding its
contests, and putting their orders together in its pages and files.

It isn't proved that a correction is saved, that it reaches every drawn contest that the candidate is
standing in, or that it revises each election just once. Those are tested, and the database checks the
last two.

Of who may do what, whatever the route (src/main.stet, access.stet):
- A candidate is filed or withdrawn only after the same transaction has read an appointment of the
  request's own caller for that candidate. A proof can't see what a query does, so that the row names
  just those two is checked on every call. That it hasn't ended is tested, and checked by the database.
- Only a request from staff closes filing, draws, certifies or corrects a name.
- A correction first asks for a lock, the lock on names, and so does every closing, draw, certification
  and withdrawal. That the lock makes those wait for the correction is only tested.
- A correction is saved only after the check for a rival's name has passed, under that lock. That the
  check is of that correction, and refuses just the right names, is only tested.
- Papers, lists of candidates and records of appointments and corrections are asked for as the
  request's own caller, in that caller's role. The SQL that narrows them to that caller is only tested.

These trust the server library to say who the caller is, and which roles count as staff is only
tested. The compiler also checks that the routes which list elections and contests, replay draws and
publish versions take no rows but those of elections, contests, versions and candidates' names. That
they show only the names on a ballot, and not who published a version, is only tested.

### Checked by the database at each commit
These hold for SQL sent by hand too, unless it turns the rules off (src/database.stet):
- A ballot lists each standing filing once and nobody else, and every version of it is published.
  Every list of candidates has only plain ids.
- Version 1 is the order that the recorded seed and list give. Each later version is the one before
  it, either certified, with just its withdrawn candidate taken out, or in the same order after a
  correction of someone in it.
- A published version is never changed or deleted. Nor is a correction, the name that a candidate was
  registered with, or the name of an election.
- A correction says who made it and when.
- A version records the last correction before it, and none can be slipped in ahead of that one.
- A correction comes with a new version of each drawn contest that its candidate is standing in. This
  check alone can miss SQL sent by hand that overlaps a draw, since that doesn't take the lock on names.
- A contest never goes back a stage, and a draw's seed and list never change.
- A contest is renamed or deleted only while its filing is open, and never deleted if it has had a filing.
- No lot is drawn while filing is open. A closing is dated, and its date never changes.
- An election's contests have its stage, its `closed_at` and its seed. A contest joins one only as it's
  added, before the closing, and leaves only by being deleted.
- Each version of an election's contest is published with a new version of the election, which says
  the same thing happened. That has every contest for a draw or a certification, one for a
  withdrawal, and all of the candidate's for a correction. Nothing is added to it later, and its numbers
  have no gap.
- A filing or a withdrawal is in the name of one of that candidate's present agents. A filing is only
  added while filing is open, is never deleted, and only changes by being withdrawn.
- An appointment says who made it and when. It's never deleted, and only changes by being ended, once,
  which says who ended it and when.

A list, a version, a filing, an appointment or a correction is checked as it's written, so one that was saved
before its rule was added hasn't been.

### Only tested
- **That papers, agents and records of appointments and corrections are private.** src/access.tests runs
  the server twice with one secret different, and compares the replies that another agent and the public
  get from every route. The secrets are a candidate's papers, whether they have an agent, a new
  appointment, which agent acted, a candidate who hasn't filed, a correction of one who has withdrawn,
  and who corrected a name before its filing, and to what. It doesn't compare how long a reply takes.
- That a correction changes no other candidate's name, that lists and contests' pages show the present
  names, and that a version shows those that it was published with.
- That the records name the member of staff who really sent each appointment, dismissal and correction,
  that a correction is listed with the name that it replaced, and that their dates and a contest's are
  in order.
- That only staff rename or delete a contest, and that a new name isn't another contest's.
- That a demotion ends just the appointments that the account gave itself, even those that race it.
- That a download gives back exactly each name that's accepted. The server also checks each new name
  on a sheet like a download's.
- That a request acts on the contest and the candidate that it names, and with the seed or the version
  that it gives.
- Signing in, what else only staff may do, what the other replies and the downloads hold, which names
  and papers are accepted, each agent's limit of filings, and that the lot is even.

The tests include models of the ballot, of an election and of the whole server, races, retries after
crashes, generated requests to every route, good and bad SQL for the database's rules, and the upgrade
of an older database. test/full_ballot.py runs a contest of 1,000 through two real servers, and replays
its draw independently. test/full_election.py does that for an election of 500 contests on one server,
and times each step. Both correct names after certification. The first also demotes someone who
appointed themselves for all 1,000, and the second renames and deletes a contest. test/floods.py checks
that one caller's flood of writes doesn't hold off anyone else's change, or the caller's own dismissal.
