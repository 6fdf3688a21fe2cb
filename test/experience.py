#!/usr/bin/env python3
"""Asks the built server about entities that have inherited 300 years many thousands of times."""
import http.client
import json
import os
import subprocess
import threading
from concurrent.futures import ThreadPoolExecutor

TOKEN = "a-token-for-this-script"
YEARS = range(1900, 2200)
BUYERS = [f"buyer-{n}" for n in range(10_000)]
LIMIT = 256 << 20  # the most bytes in an answer
local = threading.local()


def send(method, path, body=None):
    if not hasattr(local, "connection"):
        port = int(os.environ["PORT"])
        local.connection = http.client.HTTPConnection("127.0.0.1", port, timeout=60)
    headers = {"authorization": f"Bearer {TOKEN}", "content-type": "application/json"}
    local.connection.request(method, path, body and json.dumps(body), headers)
    reply = local.connection.getresponse()
    return reply.status, reply.read()


def call(method, path, body):
    status, answer = send(method, path, body)
    assert status < 300, f"{method} {path} got {status}: {answer}"
    return json.loads(answer)


def in_parallel(work, items):
    with ThreadPoolExecutor(16) as pool:
        return list(pool.map(work, items))


def sell_slices(date, buyers):
    """Fern sells 0.01% to gale and to each buyer in turn. Returns the ids, in order of effect."""

    def sell(buyer):
        shares = {"fern": 99.98, "gale": 0.01, buyer: 0.01}
        sale = {"date": date, "rule": "partial_sale", "predecessor": "fern", "shares": shares}
        return call("POST", "/changes", sale)["id"]

    return sorted(in_parallel(sell, buyers))


def ask(entity, route, date):
    """Returns the answer's bytes, or None if it's refused as too large."""
    status, answer = send("GET", f"/entities/{entity}/{route}?as_of={date}")
    if status == 200:
        return answer
    assert (status, json.loads(answer)["error"]) == (422, "query_too_large"), (status, answer)
    return None


def check_whole(answer, sales):
    whole = json.loads(answer, object_hook=lambda item: item.get("year", item))
    assert [item["change"] for item in whole["inherited"]] == sales
    for years in [whole["carried"]] + [item["years"] for item in whole["inherited"]]:
        assert years == list(YEARS)


def inherit_10_000_times():
    sales = sell_slices("2199-07-01", BUYERS)
    for entity in ["gale", "fern"]:
        if answer := ask(entity, "experience", "2199-12-31"):
            check_whole(answer, sales)
    return sales


def grow_past_the_limit(sales):
    """At any size, a query is answered or gets 422. Experience is refused only past its limit."""
    for date in ["2199-07-02", "2199-07-03"]:
        sales = sales + sell_slices(date, BUYERS[:4_000])
    sales = sales + sell_slices("2199-07-04", BUYERS[:3_000])

    # Each sale takes about 13 KB of gale's answer, and 16 KB of fern's.
    for entity, date, count in [("gale", "2199-07-03", 18_000), ("fern", "2199-07-02", 14_000)]:
        answer = ask(entity, "experience", date)
        assert answer and len(answer) <= LIMIT < len(answer) * 1.3
        check_whole(answer, sales[:count])
    for entity, date in [("gale", "2199-07-04"), ("fern", "2199-07-03"), ("fern", "2199-07-04")]:
        assert ask(entity, "experience", date) is None

    in_parallel(lambda query: ask(*query, "2199-12-31"), [("gale", "sources"), ("fern", "holders")])
    assert len(json.loads(ask(BUYERS[-1], "experience", "2199-12-31"))["inherited"]) == 1


settings = dict(os.environ, ANALYST_TOKENS=f"ann:{TOKEN}")
with open("server.log", "w") as log:
    server = subprocess.Popen(
        [os.environ["PROGRAM"]], env=settings, stdout=subprocess.PIPE, stderr=log
    )
try:
    assert server.stdout.readline().startswith(b"ready"), "the server didn't start"
    names = ["fern", "gale"] + BUYERS
    in_parallel(lambda id: call("PUT", f"/entities/{id}", {"name": "A business"}), names)
    for year in YEARS:
        call("PUT", f"/entities/fern/years/{year}", {"payroll": 500_000, "losses": 90_000})
    grow_past_the_limit(inherit_10_000_times())
finally:
    server.kill()
