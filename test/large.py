#!/usr/bin/env python3
"""Runs the built server on real files and sockets, with long and wide histories, and restarts it."""
from decimal import Decimal

from harness import LOG, add_entities, call, running_server

DATE = "2199-12-31"
MOST = 100_000_000_000  # the largest figure that can be reported
FIGURES = {"payroll": MOST, "losses": 0.01}


def carried(entity):
    years = call("GET", f"/entities/{entity}/experience?as_of={DATE}")["carried"]
    return [(row["year"], row["payroll"], row["losses"]) for row in years]


def correct_a_long_chain():
    """Every year that's allowed is sold on 500 times, and then the first sale is corrected."""
    owners = [f"owner-{n}" for n in range(501)]
    years = range(1900, 2200)
    add_entities(owners[:1], years, FIGURES)
    add_entities(owners[1:])
    sales = [
        {"date": DATE, "rule": "acquisition", "predecessor": seller, "successor": buyer}
        for seller, buyer in zip(owners, owners[1:])
    ]
    ids = [call("POST", "/changes", sale)["id"] for sale in sales]
    shares = {owners[0]: 25, owners[1]: 75}
    correction = {"date": DATE, "rule": "partial_sale", "predecessor": owners[0], "shares": shares}
    call("PUT", f"/changes/{ids[0]}", correction)
    return {owners[-1]: [(year, MOST * 3 // 4, Decimal("0.01")) for year in years]}


def split_and_merge_widely():
    """A business is divided 5,000 ways, which nearly fills a request, and is merged again."""
    parts = [f"{n:x}" for n in range(5000)]
    years = range(2015, 2025)
    add_entities(["whole"], years, FIGURES)
    add_entities(parts + ["merged"])
    shares = {part: 0.02 for part in parts}
    for terms in [
        {"rule": "partial_sale", "predecessor": "whole", "shares": shares},
        {"rule": "merger", "predecessors": parts, "successor": "merged"},
    ]:
        call("POST", "/changes", {"date": DATE, **terms})
    return {"whole": [], "merged": [(year, MOST, Decimal("0.01")) for year in years]}


def narrow_a_wide_sale():
    """A 5,000-way sale of the years up to 2019 is corrected to stop a year sooner."""
    shares = {f"{n:x}": 0.02 for n in range(5000, 9999)} | {"seller": 0.02}
    add_entities(["seller"], range(2015, 2025), FIGURES)
    add_entities(list(shares)[:-1])
    sale = {"date": DATE, "rule": "partial_sale", "predecessor": "seller", "shares": shares}
    id = call("POST", "/changes", {**sale, "last_year": 2019})["id"]
    call("PUT", f"/changes/{id}", {**sale, "last_year": 2018})
    divided = [(year, MOST // 5000, 0) for year in range(2015, 2019)]
    kept = [(year, MOST, Decimal("0.01")) for year in range(2019, 2025)]
    return {"seller": divided + kept, f"{9998:x}": divided}


def check(expected):
    for entity, years in expected.items():
        assert carried(entity) == years, f"{entity} has the wrong experience"


with running_server():
    expected = correct_a_long_chain() | split_and_merge_widely() | narrow_a_wide_sale()
    check(expected)

with running_server() as server:
    check(expected)
    server.terminate()
    assert server.wait(20) == 0, "the server didn't stop cleanly"

with open(LOG) as log:
    assert "cause=startup" not in log.read(), "the restart built a different ledger"
