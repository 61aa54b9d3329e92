#!/usr/bin/env python3
"""Nobody can hold off another's change by sending their own requests over and over.

Under a flood of each kind of write, everyone else's changes to the same contest, election or
candidate have to succeed, and then so does taking the flooder's rights away. One that's held off gets
503 after 30 s.
"""
import itertools
import threading
from concurrent.futures import ThreadPoolExecutor

from portal import ADMIN, call, connect, send, serving

CONNECTIONS = 32  # Twice as many as the server has to its database.
ROUTES = ["filings", "withdrawals", "closing", "draw", "certification", "name", "renaming", "deleting"]
numbers = itertools.count()


def succeed(who, method, path, body=None):
    return call(method, path, body, who["token"], status=None)


def sign_up():
    account = {"name": f"user{next(numbers)}", "password": "a password for this test"}
    return call("POST", "/sign-up", account, status=201)


def under_flood(who, request, changes):
    is_over = threading.Event()
    has_begun = threading.Barrier(CONNECTIONS + 1, timeout=60)

    def flood():
        connection = connect()
        send(connection, *request, token=who["token"])
        has_begun.wait()
        while not is_over.is_set():
            status, text = send(connection, *request, token=who["token"])
            assert status < 500, (request, status, text)

    with ThreadPoolExecutor(CONNECTIONS) as pool:
        floods = [pool.submit(flood) for _ in range(CONNECTIONS)]
        try:
            has_begun.wait()
            for change in changes:
                succeed(*change)
        finally:
            is_over.set()
    for each in floods:
        each.result()


def try_flood(admin, route, is_in_election):
    flooder, rival = sign_up(), sign_up()
    role = f"/accounts/{flooder['id']}/role"
    succeed(admin, "PUT", role, {"role": "staff"})
    election = None
    if is_in_election:
        election = succeed(admin, "POST", "/elections", {"name": route})["id"]
    added = succeed(admin, "POST", "/contests", {"name": route, "election_id": election})
    contest = f"/contests/{added['id']}"
    whole = f"/elections/{election}" if is_in_election else contest
    own, other = (succeed(admin, "POST", "/candidates", {"name": name})["id"] for name in "AB")
    appointment = f"/candidates/{own}/agents/{flooder['id']}"
    succeed(admin, "PUT", appointment)
    succeed(admin, "PUT", f"/candidates/{other}/agents/{rival['id']}")
    succeed(flooder, "POST", f"{contest}/filings", {"candidate_id": own, "papers": "I accept."})

    if route == "closing":
        succeed(rival, "POST", f"{contest}/filings", {"candidate_id": other, "papers": "I accept."})
        changes = [
            (admin, "POST", f"{whole}/draw", {"seed": "1"}),
            (rival, "POST", f"{contest}/withdrawals", {"candidate_id": other}),
        ]
    elif route == "draw":
        succeed(admin, "POST", f"{whole}/closing")
        succeed(admin, "POST", f"{whole}/draw", {"seed": "1"})
        changes = [(admin, "POST", f"{whole}/certification", {"version": 1})]
    else:
        changes = [
            (admin, "PUT", f"{contest}/name", {"name": f"{route} again"}),
            (rival, "POST", f"{contest}/filings", {"candidate_id": other, "papers": "I accept."}),
            (admin, "POST", f"{whole}/closing"),
            (admin, "POST", f"{whole}/draw", {"seed": "1"}),
            (admin, "POST", f"{whole}/certification", {"version": 1}),
            (rival, "POST", f"{contest}/withdrawals", {"candidate_id": other}),
        ]
    body = {
        "filings": {"candidate_id": own, "papers": "I accept."},
        "withdrawals": {"candidate_id": own},
        "closing": None,
        "draw": {"seed": "2"},
        "certification": {"version": 0},
        "name": {"name": "D"},
        "renaming": {"name": "Renamed"},
        "deleting": None,
    }[route]
    changes += [
        (admin, "PUT", f"/candidates/{own}/name", {"name": "C"}),
        (admin, "DELETE", appointment),
        (admin, "PUT", role, {"role": "agent"}),
    ]
    target = contest if route in ["filings", "withdrawals"] else whole
    request = ("POST", f"{target}/{route}", body)
    if route == "name":
        request = ("PUT", f"/candidates/{own}/name", body)
    elif route == "renaming":
        request = ("PUT", f"{contest}/name", body)
    elif route == "deleting":
        request = ("DELETE", contest)
    under_flood(flooder, request, changes)


def try_appointment_flood(admin, method):
    flooder, rival = sign_up(), sign_up()
    role = f"/accounts/{flooder['id']}/role"
    succeed(admin, "PUT", role, {"role": "staff"})
    agents = f"/candidates/{succeed(admin, 'POST', '/candidates', {'name': 'A'})['id']}/agents"
    changes = [
        (admin, "PUT", f"{agents}/{rival['id']}"),
        (admin, "DELETE", f"{agents}/{rival['id']}"),
        (admin, "PUT", role, {"role": "agent"}),
    ]
    under_flood(flooder, (method, f"{agents}/{flooder['id']}"), changes)
    assert succeed(flooder, "GET", "/candidates")["items"] == []


with serving():
    admin = call("POST", "/login", ADMIN)
    for route in ROUTES:
        for is_in_election in [False, True]:
            try_flood(admin, route, is_in_election)
    for method in ["PUT", "DELETE"]:
        try_appointment_flood(admin, method)
