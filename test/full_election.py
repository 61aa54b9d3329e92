#!/usr/bin/env python3
"""Runs elections of 500 contests through the built server.

The first has 10 candidates in each contest, and each of its steps has to take less than 10 seconds.
Its draws are replayed here from their published records, with none of the server's code. The
others take their steps at the same time as each other, and as corrections of a candidate who is in
every contest of two of them.
"""
import csv
import hashlib
import io
import time
from concurrent.futures import ThreadPoolExecutor

from portal import ADMIN, call, log_path, serving

CONTESTS = 500
STANDING = 10
CANDIDATES = 200
SEED = "6 3 1 4 4 2"
STEPS = [("closing", None), ("draw", {"seed": SEED}), ("certification", {"version": 1})]


def timed(method, path, *rest):
    began = time.monotonic()
    reply = call(method, path, *rest)
    seconds = time.monotonic() - began
    print(f"{method} {path}: {seconds:.2f} s")
    assert seconds < 10, (method, path, seconds)
    return reply


def at_once(action, items):
    with ThreadPoolExecutor(8) as pool:
        return list(pool.map(action, items))


def longest(name):
    return f"{name} ".ljust(200, "𠮷")


def add_election(staff, name, contest_names):
    election = call("POST", "/elections", {"name": name}, staff, 201)["id"]
    bodies = [{"name": each, "election_id": election} for each in contest_names]
    return election, [call("POST", "/contests", body, staff, 201)["id"] for body in bodies]


def run_election(staff, agent):
    title = longest("General")
    wards = [longest(f"Ward {CONTESTS - n}") for n in range(CONTESTS)]
    election, contests = add_election(staff, title, wards)
    one_too_many = {"name": "Judge", "election_id": election}
    assert call("POST", "/contests", one_too_many, staff, 409)["code"] == "election_full"

    # A slip can be put right even when the election is full.
    wards[0] = longest("Sheriff")
    timed("PUT", f"/contests/{contests[0]}/name", {"name": wards[0]}, staff, 204)
    timed("DELETE", f"/contests/{contests.pop()}", None, staff, 204)
    again = {"name": wards[-1], "election_id": election}
    contests.append(call("POST", "/contests", again, staff, 201)["id"])

    def register(number):
        name = longest(f"No. {number}")
        candidate = call("POST", "/candidates", {"name": name}, staff, 201)["id"]
        call("PUT", f"/candidates/{candidate}/agents/{agent['id']}", None, staff, 204)
        return candidate, name

    names = dict(at_once(register, range(CANDIDATES)))
    ids = list(names)

    def fill(contest):
        filed = [ids[(contest * 7 + n * 13) % CANDIDATES] for n in range(STANDING)]
        for candidate in filed:
            body = {"candidate_id": candidate, "papers": "I accept."}
            call("POST", f"/contests/{contest}/filings", body, agent["token"], 201)
        return filed

    filings = at_once(fill, contests)
    for step, body in STEPS:
        timed("POST", f"/elections/{election}/{step}", body, staff, 201)
    rows = list(csv.reader(io.StringIO(timed("GET", f"/elections/{election}/certified.csv"))))[1:]
    shown = timed("GET", f"/elections/{election}/versions/2")["contests"]

    expected = []
    for contest, ward, filed, page in zip(contests, wards, filings, shown, strict=True):
        record = call("GET", f"/contests/{contest}/draw")
        assert record["seed"] == SEED and record["candidate_ids"] == filed
        order = sorted(filed, key=lambda id: hashlib.sha256(f"{SEED}:{id}".encode()).digest())
        assert [ticket["candidate_id"] for ticket in record["replayed"]] == order
        assert [place["candidate_id"] for place in page["order"]] == order
        for position, id in enumerate(order, 1):
            expected.append([title, "2", ward, "2", str(position), str(id), names[id]])
    assert len(rows) == 5000 and rows == expected


# Unrelated contests can share a lock, so these could deadlock if each took its locks as it liked.
def run_elections_together(staff, agent):
    wards = [f"Ward {n}" for n in range(CONTESTS)]
    elections = dict(at_once(lambda n: add_election(staff, f"Primary {n}", wards), range(3)))
    first, second, _ = elections
    ben = call("POST", "/candidates", {"name": "Ben Smiht"}, staff, 201)["id"]
    call("PUT", f"/candidates/{ben}/agents/{agent['id']}", None, staff, 204)
    papers = {"candidate_id": ben, "papers": "I accept."}
    at_once(
        lambda contest: call("POST", f"/contests/{contest}/filings", papers, agent["token"], 201),
        elections[first] + elections[second],
    )

    def printed(election, version):
        sheet = call("GET", f"/elections/{election}/versions/{version}/certified.csv")
        return [row[-1] for row in csv.reader(io.StringIO(sheet))][1:]

    def latest(election):
        return call("GET", f"/elections/{election}")["version"]

    correction = ("PUT", f"/candidates/{ben}/name")
    for step, body in STEPS[:2]:
        steps = [("POST", f"/elections/{id}/{step}", body, staff, 201) for id in elections]
        steps.insert(1, (*correction, {"name": f"Ben {step}"}, staff, 204))
        at_once(lambda request: call(*request), steps)

    def certify(id):
        body = {"version": latest(id)}
        return id, call("POST", f"/elections/{id}/certification", body, staff, 201)["version"]

    certified = dict(at_once(certify, elections))
    call(*correction, {"name": longest("Ben Smith")}, staff, 204)
    for election in [first, second]:
        assert latest(election) == certified[election] + 1
        assert printed(election, certified[election]) == ["Ben draw"] * CONTESTS
        assert printed(election, latest(election)) == [longest("Ben Smith")] * CONTESTS


with serving():
    staff = call("POST", "/login", ADMIN)["token"]
    agent = call("POST", "/sign-up", {"name": "ann", "password": "ann's own password"}, status=201)
    run_election(staff, agent)
    run_elections_together(staff, agent)
    with open(log_path()) as log:
        assert "deadlock" not in log.read()
