#!/usr/bin/env python3
"""Runs the built server on real files and sockets, with long and wide histories, and restarts it."""
import http.client
import json
import os
import subprocess
from concurrent.futures import ThreadPoolExecutor
from decimal import Decimal

TOKEN = "a-token-for-this-script"
DATE = "2199-12-31"
MOST = 100_000_000_000  # the largest figure that can be reported


def start():
    settings = dict(os.environ, ANALYST_TOKENS=f"ann:{TOKEN}")
    with open("server.log", "a") as log:
        server = subprocess.Popen(
            [os.environ["PROGRAM"]], env=settings, stdout=subprocess.PIPE, stderr=log
        )
    assert server.stdout.readline().startswith(b"ready"), "the server didn't start"
    return server


def call(method, path, body=None):
    connection = http.client.HTTPConnection("127.0.0.1", int(os.environ["PORT"]), timeout=60)
    text = None if body is None else json.dumps(body, separators=(",", ":"))
    headers = {"authorization": f"Bearer {TOKEN}", "content-type": "application/json"}
    connection.request(method, path, text, headers)
    reply = connection.getresponse()
    answer = reply.read()
    connection.close()
    assert reply.status < 300, f"{method} {path} got {reply.status}: {answer}"
    return json.loads(answer, parse_float=Decimal)


def add_entities(ids, years=()):
    def add(entity):
        call("PUT", f"/entities/{entity}", {"name": "A business"})
        for year in years:
            call("PUT", f"/entities/{entity}/years/{year}", {"payroll": MOST, "losses": 0.01})

    with ThreadPoolExecutor(8) as pool:
        list(pool.map(add, ids))


def carried(entity):
    years = call("GET", f"/entities/{entity}/experience?as_of={DATE}")["carried"]
    return [(row["year"], row["payroll"], row["losses"]) for row in years]


def correct_a_long_chain():
    """Every year that's allowed is sold on 500 times, and then the first sale is corrected."""
    owners = [f"owner-{n}" for n in range(501)]
    years = range(1900, 2200)
    add_entities(owners[:1], years)
    add_entities(owners[1:])
    sales = [
        {"date": DATE, "rule": "acquisition", "predecessor": seller, "successor": buyer}
        for seller, buyer in zip(owners, owners[1:])
    ]
    ids = [call("POST", "/changes", sale)["id"] for sale in sales]
    shares = {owners[0]: 25, owners[1]: 75}
    correction = {"date": DATE, "rule": "partial_sale", "predecessor": owners[0], "shares": shares}
    call("PUT", f"/changes/{ids[0]}", correction)
    return {owners[-1]: [(year, MOST * 3 // 4, Decimal("0.01")) for year in years]}


def split_and_merge_widely():
    """A business is divided 5,000 ways, which nearly fills a request, and is merged again."""
    parts = [f"{n:x}" for n in range(5000)]
    years = range(2015, 2025)
    add_entities(["whole"], years)
    add_entities(parts + ["merged"])
    shares = {part: 0.02 for part in parts}
    for terms in [
        {"rule": "partial_sale", "predecessor": "whole", "shares": shares},
        {"rule": "merger", "predecessors": parts, "successor": "merged"},
    ]:
        call("POST", "/changes", {"date": DATE, **terms})
    return {"whole": [], "merged": [(year, MOST, Decimal("0.01")) for year in years]}


def narrow_a_wide_sale():
    """A 5,000-way sale of the years up to 2019 is corrected to stop a year sooner."""
    shares = {f"{n:x}": 0.02 for n in range(5000, 9999)} | {"seller": 0.02}
    add_entities(["seller"], range(2015, 2025))
    add_entities(list(shares)[:-1])
    sale = {"date": DATE, "rule": "partial_sale", "predecessor": "seller", "shares": shares}
    id = call("POST", "/changes", {**sale, "last_year": 2019})["id"]
    call("PUT", f"/changes/{id}", {**sale, "last_year": 2018})
    divided = [(year, MOST // 5000, 0) for year in range(2015, 2019)]
    kept = [(year, MOST, Decimal("0.01")) for year in range(2019, 2025)]
    return {"seller": divided + kept, f"{9998:x}": divided}


def check(expected):
    for entity, years in expected.items():
        assert carried(entity) == years, f"{entity} has the wrong experience"


server = start()
try:
    expected = correct_a_long_chain() | split_and_merge_widely() | narrow_a_wide_sale()
    check(expected)
    server.kill()
    server.wait()
    server = start()
    check(expected)
    server.terminate()
    assert server.wait(20) == 0, "the server didn't stop cleanly"
    with open("server.log") as log:
        assert "cause=startup" not in log.read(), "the restart built a different ledger"
finally:
    server.kill()
