#!/usr/bin/env python3
"""Asks the built server about entities that have inherited 300 years many thousands of times."""
import json

from harness import add_entities, call, in_parallel, query, running_server

YEARS = range(1900, 2200)
BUYERS = [f"buyer-{n}" for n in range(10_000)]
LIMIT = 256 << 20  # the most bytes in an answer


def sell_slices(date, buyers):
    """Fern sells 0.01% to gale and to each buyer in turn. Returns the ids, in order of effect."""

    def sell(buyer):
        shares = {"fern": 99.98, "gale": 0.01, buyer: 0.01}
        sale = {"date": date, "rule": "partial_sale", "predecessor": "fern", "shares": shares}
        return call("POST", "/changes", sale)["id"]

    return sorted(in_parallel(sell, buyers))


def check_whole(answer, sales):
    whole = json.loads(answer, object_hook=lambda item: item.get("year", item))
    assert [item["change"] for item in whole["inherited"]] == sales
    for years in [whole["carried"]] + [item["years"] for item in whole["inherited"]]:
        assert years == list(YEARS)


def inherit_10_000_times():
    sales = sell_slices("2199-07-01", BUYERS)
    for entity in ["gale", "fern"]:
        answer = query(entity, "experience", "2199-12-31")
        assert answer, f"{entity}'s experience was refused"
        check_whole(answer, sales)
    return sales


def grow_past_the_limit(sales):
    """At any size, a query is answered or gets 422. Experience is refused only past its limit."""
    for date in ["2199-07-02", "2199-07-03"]:
        sales = sales + sell_slices(date, BUYERS[:4_000])
    sales = sales + sell_slices("2199-07-04", BUYERS[:3_000])

    # Each sale takes about 13 KB of gale's answer, and 16 KB of fern's.
    for entity, date, count in [("gale", "2199-07-03", 18_000), ("fern", "2199-07-02", 14_000)]:
        answer = query(entity, "experience", date)
        assert answer and len(answer) <= LIMIT < len(answer) * 1.3
        check_whole(answer, sales[:count])
    for entity, date in [("gale", "2199-07-04"), ("fern", "2199-07-03"), ("fern", "2199-07-04")]:
        assert query(entity, "experience", date) is None

    in_parallel(lambda each: query(*each, "2199-12-31"), [("gale", "sources"), ("fern", "holders")])
    assert len(json.loads(query(BUYERS[-1], "experience", "2199-12-31"))["inherited"]) == 1


with running_server():
    add_entities(["fern"], YEARS, {"payroll": 500_000, "losses": 90_000})
    add_entities(["gale"] + BUYERS)
    grow_past_the_limit(inherit_10_000_times())
