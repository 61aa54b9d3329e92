# Candidate Filing Order Portal

An HTTP service on Postgres, where a county election office sets the order of each contest's ballot
by public lot. Candidates' agents sign in to file papers and see the drawn positions. Staff record
the seed of each draw and certify its order. A withdrawal closes its gap and leaves the others in
their order, and every version is published. NOTES.md has the rules and the open questions.

## Running it
It needs Postgres 14 or later. Any number of copies can share the database.

    stet build
    export ADMIN_NAME=clerk ADMIN_PASSWORD='choose a long secret'
    kit/bin/with-database tmp/main

That serves http://127.0.0.1:8080 on a development database. To use your own, set `DATABASE_URL`.
`HOST` and `PORT` say where to listen, and `HOSTS` lists the names that it answers to.

This takes a contest from filing to a revised order, on a new database:

    api() { curl -s "127.0.0.1:8080$2" -H "Authorization: Bearer $1" "${@:3}"; echo; }
    field() { python3 -c "import json, sys; print(json.load(sys.stdin)['$1'])"; }

    staff=$(curl -s 127.0.0.1:8080/login --json '{"name": "clerk", "password": "choose a long secret"}' | field token)
    account=$(curl -s 127.0.0.1:8080/sign-up --json '{"name": "ann", "password": "another long secret"}')
    agent=$(field token <<< "$account") agent_id=$(field id <<< "$account")

    api $staff /contests --json '{"name": "Mayor"}'
    for name in Ada Ben Cy; do
      id=$(api $staff /candidates --json "{\"name\": \"$name\"}" | field id)
      api $staff /candidates/$id/agents/$agent_id -X PUT
      api $agent /contests/1/filings --json "{\"candidate_id\": $id, \"papers\": \"I accept.\"}"
    done
    api $staff /contests/1/draw --json '{"seed": "4 1 6 6 2 5"}'
    api $staff /contests/1/certification --json '{"version": 1}'
    api $agent /contests/1/withdrawals --json '{"candidate_id": 2}'
    curl -s 127.0.0.1:8080/contests/1/certified.csv

## Replaying a draw
A candidate's ticket is the SHA-256 of `SEED:ID`, and the lowest ticket goes first.
`GET /contests/:id/draw` has the seed and the ids. This prints the order above, which is 3, 2, 1:

    for id in 1 2 3; do echo "$(printf '%s' "4 1 6 6 2 5:$id" | sha256sum) $id"; done | sort

## Routes
Bodies are JSON, and a session's token goes in `Authorization: Bearer`. A refusal has an `error`, and
often a `code`. A list has `items`, and a `next` to pass as `?after=`. A change to a contest or a
candidate may have an `Idempotency-Key` header, so that a retry gets the first reply.

| Route | Who | Body, or what it gives |
|-|-|-|
| `POST /sign-up`, `POST /login` | Anyone | `name`, `password`. Gives the account's `id` and a `token` |
| `POST /logout` | Signed in | |
| `POST /password` | Signed in | `old_password`, `password` |
| `PUT /accounts/:id/role` | The admin | `role`: `agent` or `staff` |
| `POST /contests`, `POST /candidates` | Staff | `name` |
| `PUT`, `DELETE /candidates/:id/agents/:agent_id` | Staff | Appoints or dismisses an agent |
| `GET /candidates/:id/agents` | Staff | Who represents a candidate |
| `GET /candidates` | Signed in | An agent's candidates, or everyone's for staff |
| `POST /contests/:id/filings` | The candidate's agent | `candidate_id`, `papers` |
| `POST /contests/:id/withdrawals` | The candidate's agent | `candidate_id` |
| `GET /filings`, optionally `?contest_id=` | Signed in | Those candidates' filings, with positions once drawn |
| `GET /filings/:id` | Its candidate's agent, or staff | The papers |
| `POST /contests/:id/draw` | Staff | `seed` |
| `POST /contests/:id/certification` | Staff | `version`, which has to be the latest |
| `GET /contests`, `GET /contests/:id` | Anyone | Each contest's stage, and one contest's candidates |
| `GET /contests/:id/draw` | Anyone | The seed, the candidate list and the draw replayed |
| `GET /contests/:id/versions`, `…/versions/:number` | Anyone | Every version, and one version's order |
| `GET /contests/:id/certified.csv` | Anyone | The latest certified order |
| `GET /contests/:id/versions/:number/certified.csv` | Anyone | The order as certified, or any revision since |
| `GET /healthz` | Anyone | Whether it's ready |

## What's proved, and what isn't
**Proved** of the code that changes and numbers an order (src/ballot.stet, lot.stet, places.stet):
- No change lists a candidate twice, and an order of n candidates is numbered exactly 1 to n.
- A withdrawal removes that candidate alone. Those below move up by one, and nobody else moves.
- After the draw, nobody joins and nobody overtakes anyone. Certification is final and moves nobody.
- A draw puts exactly the standing candidates in order of their tickets. It records the seed and the
  list that give that order, and no later change alters them. That a ticket is the SHA-256 described
  above is only tested.
- From the draw on, each change takes the next version number.

It's also proved that, whatever the route, a candidate is filed or withdrawn only after a check in the
same transaction that the agent represents that candidate. The SQL of that check, and that the agent
is the caller, are only tested.

**Checked by the database at each commit:** a ballot lists each standing filing once and nobody else,
every version is published, a published version is never changed or deleted, and a draw's seed and
list never change.

**Only tested:** saving and locking, what the replies and downloads hold, signing in, who may read
papers, what only staff may do, and that the lot is even. The tests include a model of the rules,
races, retries after crashes, and generated requests to every route. test/full_ballot.py runs a
contest of 1,000 through two real servers, and replays its draw independently.
