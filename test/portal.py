"""Starts the built server for the scripts beside this, and calls it. It isn't a script itself."""
import contextlib
import http.client
import json
import os
import subprocess
import time

ADMIN = {"name": "clerk", "password": "a password for this test"}
ports = []


@contextlib.contextmanager
def serving(copies=1):
    """Runs this many copies of the server on one database. Each has its own log."""
    servers = []
    try:
        for copy in range(copies):
            ports.append(int(os.environ["PORT"]) + copy)
            servers.append(start(copy))
            wait_until_ready(copy)
        yield
    finally:
        for server in servers:
            server.terminate()
        for server in servers:
            server.wait()


def log_path(copy=0):
    return f"server-{copy}.log"


def start(copy):
    settings = {
        "PORT": str(ports[copy]),
        "ADMIN_NAME": ADMIN["name"],
        "ADMIN_PASSWORD": ADMIN["password"],
    }
    with open(log_path(copy), "w") as log:
        return subprocess.Popen(
            [os.environ["PROGRAM"]], env=os.environ | settings, stdout=log, stderr=log
        )


def wait_until_ready(copy):
    for _ in range(600):
        try:
            return call("GET", "/healthz", copy=copy)
        except OSError:
            time.sleep(0.1)
    raise AssertionError("the server didn't start")


def connect(copy=0):
    """`copy` may be any number, so that a caller can spread its requests over the copies."""
    return http.client.HTTPConnection("127.0.0.1", ports[copy % len(ports)], timeout=60)


def send(connection, method, path, body=None, token=None):
    """Returns the reply's status, and its JSON or else its text."""
    headers = {"content-type": "application/json"}
    if token:
        headers["authorization"] = f"Bearer {token}"
    connection.request(method, path, None if body is None else json.dumps(body), headers)
    reply = connection.getresponse()
    text = reply.read().decode("utf-8-sig")
    return reply.status, json.loads(text) if "json" in reply.getheader("content-type", "") else text


def call(method, path, body=None, token=None, status=200, copy=0):
    """Returns the reply, which has to have this status. With None, any success will do."""
    with contextlib.closing(connect(copy)) as connection:
        found, reply = send(connection, method, path, body, token)
    assert found == status or (status is None and 200 <= found < 300), (method, path, found, reply)
    return reply
