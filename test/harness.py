"""Starts the built server for a script, and calls it. This file isn't run by itself."""
import http.client
import json
import os
import subprocess
import threading
from concurrent.futures import ThreadPoolExecutor
from contextlib import contextmanager
from decimal import Decimal

TOKEN = "a-token-for-the-scripts"
LOG = "server.log"
local = threading.local()  # Each thread keeps its own connection open.


@contextmanager
def running_server():
    """Yields the server's process once it's ready, and kills it afterward. Its data is kept."""
    settings = dict(os.environ, ANALYST_TOKENS=f"ann:{TOKEN}")
    with open(LOG, "a") as log:
        server = subprocess.Popen(
            [os.environ["PROGRAM"]], env=settings, stdout=subprocess.PIPE, stderr=log
        )
    try:
        assert server.stdout.readline().startswith(b"ready"), "the server didn't start"
        local.connection = None  # Any that this thread had was to an earlier server.
        yield server
    finally:
        server.kill()
        server.wait()


def send(method, path, body=None):
    """Returns the reply's status and its bytes."""
    if getattr(local, "connection", None) is None:
        port = int(os.environ["PORT"])
        local.connection = http.client.HTTPConnection("127.0.0.1", port, timeout=60)
    text = None if body is None else json.dumps(body, separators=(",", ":"), default=float)
    headers = {"authorization": f"Bearer {TOKEN}", "content-type": "application/json"}
    local.connection.request(method, path, text, headers)
    reply = local.connection.getresponse()
    return reply.status, reply.read()


def call(method, path, body=None):
    """Returns the JSON of a reply that has to be a success."""
    status, answer = send(method, path, body)
    assert status < 300, f"{method} {path} got {status}: {answer}"
    return json.loads(answer, parse_float=Decimal)


def query(entity, route, as_of):
    """Returns the answer's bytes, or None if it's refused as too large."""
    status, answer = send("GET", f"/entities/{entity}/{route}?as_of={as_of}")
    if status == 200:
        return answer
    assert (status, json.loads(answer)["error"]) == (422, "query_too_large"), (status, answer)
    return None


def in_parallel(work, items):
    with ThreadPoolExecutor(16) as pool:
        return list(pool.map(work, items))


def add_entities(ids, years=(), figures=None):
    """Registers each entity, and reports the same figures for each of its years."""

    def add(entity):
        call("PUT", f"/entities/{entity}", {"name": "A business"})
        for year in years:
            call("PUT", f"/entities/{entity}/years/{year}", figures)

    in_parallel(add, ids)
