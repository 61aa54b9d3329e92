#!/usr/bin/env python3
"""Runs the largest contest through two copies of the built server that share a database.

The draw is replayed here from its published record, with none of the server's code.
"""
import csv
import hashlib
import io
import time
from concurrent.futures import ThreadPoolExecutor

from portal import ADMIN, call, serving

CANDIDATES = 1000
WITHDRAWALS = 60
CORRECTIONS = 20


def at_once(label, action, items):
    began = time.monotonic()
    with ThreadPoolExecutor(16) as pool:
        results = list(pool.map(action, items))
    print(f"{label}: {len(results)} in {time.monotonic() - began:.1f} s")
    return results


def run_contest():
    staff = call("POST", "/login", ADMIN)["token"]
    agent = call("POST", "/sign-up", {"name": "ann", "password": "ann's own password"}, status=201)
    contest = f"/contests/{call('POST', '/contests', {'name': '𠮷' * 200}, staff, 201)['id']}"

    def register(number):
        name = f"No. {number} ".ljust(200, "𠮷")
        candidate = call("POST", "/candidates", {"name": name}, staff, 201, number)["id"]
        call("PUT", f"/candidates/{candidate}/agents/{agent['id']}", None, staff, 204, number)
        return candidate, name

    def file(candidate, status=201):
        # The largest papers, each byte of which takes six in JSON.
        body = {"candidate_id": candidate, "papers": "\x01" * 20_000}
        return call("POST", f"{contest}/filings", body, agent["token"], status, candidate)

    def withdraw(candidate):
        body = {"candidate_id": candidate}
        reply = call("POST", f"{contest}/withdrawals", body, agent["token"], 201, candidate)
        return reply["version"], candidate

    def check_version(number, order, is_certified=True):
        places = [(position, id, names[id]) for position, id in enumerate(order, 1)]
        shown = call("GET", f"{contest}/versions/{number}")["order"]
        assert [(p["position"], p["candidate_id"], p["name"]) for p in shown] == places
        if is_certified:
            sheet = call("GET", f"{contest}/versions/{number}/certified.csv", copy=1)
            rows = list(csv.reader(io.StringIO(sheet)))[1:]
            assert [(int(row[2]), int(row[3]), row[4]) for row in rows] == places

    names = dict(at_once("registrations", register, range(CANDIDATES + 1)))
    *filed, one_too_many = names
    at_once("filings", file, filed)
    assert file(one_too_many, 409)["code"] == "contest_full"

    call("POST", f"{contest}/closing", None, staff, 201)
    seed = "".join(chr(32 + (n + 1) % 95) for n in range(200))
    call("POST", f"{contest}/draw", {"seed": seed}, staff, 201)
    record = call("GET", f"{contest}/draw")
    assert record["seed"] == seed and sorted(record["candidate_ids"]) == sorted(filed)
    order = sorted(filed, key=lambda id: hashlib.sha256(f"{seed}:{id}".encode()).digest())
    assert [ticket["candidate_id"] for ticket in record["replayed"]] == order

    call("POST", f"{contest}/certification", {"version": 1}, staff, 201)
    leavers = [order[0], order[-1]] + order[100 : 100 + 7 * (WITHDRAWALS - 2) : 7]
    revisions = sorted(at_once("withdrawals", withdraw, leavers))
    assert [number for number, _ in revisions] == list(range(3, 3 + WITHDRAWALS))

    check_version(1, order, is_certified=False)
    check_version(2, order)
    for number, leaver in revisions:
        order.remove(leaver)
        check_version(number, order)

    def correct(candidate):
        name = f"Corrected {candidate} ".ljust(200, "𠮷")
        call("PUT", f"/candidates/{candidate}/name", {"name": name}, staff, 204, candidate)
        return candidate, name

    # Each correction publishes a version that differs from the one before in just its own name.
    last = 2 + WITHDRAWALS
    corrected = dict(at_once("corrections", correct, order[:CORRECTIONS] + leavers))
    check_version(last, order)
    for number in range(last + 1, last + 1 + CORRECTIONS):
        candidate = call("GET", f"{contest}/versions/{number}")["corrected_candidate_id"]
        names[candidate] = corrected.pop(candidate)
        check_version(number, order)
    assert call("GET", contest)["version"] == last + CORRECTIONS
    for rival in [order[-1], leavers[0]]:
        taking = ("PUT", f"/candidates/{order[0]}/name", {"name": names[rival].upper()})
        assert call(*taking, staff, 409)["code"] == "rivals_name"

    assert [c["candidate_id"] for c in call("GET", contest)["candidates"]] == order
    filings = call("GET", "/filings", token=agent["token"])["items"]
    positions = {id: position for position, id in enumerate(order, 1)}
    assert len(filings) == 100
    assert all(f.get("position") == positions.get(f["candidate_id"]) for f in filings)


def run_demotion():
    admin = call("POST", "/login", ADMIN)
    sam = call("POST", "/sign-up", {"name": "sam", "password": "sam's own password"}, status=201)
    role = f"/accounts/{sam['id']}/role"
    call("PUT", role, {"role": "staff"}, admin["token"], 204)

    def appoint(candidate):
        call("PUT", f"/candidates/{candidate}/agents/{sam['id']}", None, sam["token"], 204, candidate)

    at_once("appointments of oneself", appoint, range(1, CANDIDATES + 1))
    call("PUT", role, {"role": "agent"}, admin["token"], 204)
    assert call("GET", "/candidates", token=sam["token"], copy=1)["items"] == []


with serving(copies=2):
    run_contest()
    run_demotion()
