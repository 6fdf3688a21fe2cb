#!/usr/bin/env python3
"""Asks the built server for sources and holders, at the sizes that it has to answer and beyond."""
from datetime import date, timedelta
from decimal import Decimal

from harness import add_entities, call, query, running_server

DATE = "2025-01-01"
YEARS = range(2015, 2025)
FIGURES = {"payroll": Decimal("99999999999.99"), "losses": Decimal("1234.57")}


def record(rule, day=DATE, **terms):
    return call("POST", "/changes", {"date": day, "rule": rule, **terms})["id"]


def ask(entity, route, as_of=DATE):
    """Returns the answer's items by id, once it's seen that they add up to the entity's years."""
    path = f"/entities/{entity}"
    answer = call("GET", f"{path}/{route}?as_of={as_of}")
    if route == "sources":
        whole = call("GET", f"{path}/experience?as_of={as_of}")["carried"]
    else:
        whole = call("GET", path)["own"]
    rows = [row for item in answer[route] for row in item["years"]]
    for measure in ["payroll", "losses"]:
        assert answer["total"][measure] == sum(year[measure] for year in whole)
        for year in whole:
            assert year[measure] == sum(row[measure] for row in rows if row["year"] == year["year"])
    return {item["entity"]: item for item in answer[route]}


def check_agreement(source, holder):
    from_source, with_holder = ask(holder, "sources")[source], ask(source, "holders")[holder]
    assert {**from_source, "entity": holder} == with_holder


def check_refused(entity, route, as_of):
    assert query(entity, route, as_of) is None, f"{entity}'s {route} weren't refused"


def buy_2000_businesses():
    sellers = [f"seller-{n:04}" for n in range(2000)]
    add_entities(sellers + ["buyer", "partner"], YEARS, FIGURES)
    ids = [record("acquisition", predecessor=seller, successor="buyer") for seller in sellers]
    sale = record("partial_sale", predecessor="buyer", shares={"buyer": 66.67, "partner": 33.33})
    sources = ask("buyer", "sources")
    assert list(sources) == ["buyer"] + sellers
    assert [sources[seller]["through"] for seller in sellers] == [[id, sale] for id in ids]
    check_agreement(sellers[-1], "partner")


def split_2000_ways():
    parts = [f"part-{n:04}" for n in range(2000)]
    add_entities(parts + ["whole"], YEARS, FIGURES)
    sale = record("partial_sale", predecessor="whole", shares={part: 0.05 for part in parts})
    holders = ask("whole", "holders")
    assert list(holders) == parts and all(item["through"] == [sale] for item in holders.values())
    check_agreement("whole", parts[-1])
    return parts


def resell_200_times():
    """Each seller keeps a little, so that every sale has to draw from all the earlier owners."""
    owners = [f"owner-{n:03}" for n in range(201)]
    add_entities(owners, YEARS, FIGURES)
    ids = [
        record("partial_sale", predecessor=seller, shares={seller: 1.01, buyer: 98.99})
        for seller, buyer in zip(owners, owners[1:])
    ]
    sources, holders = ask(owners[-1], "sources"), ask(owners[0], "holders")
    assert [sources[owner]["through"] for owner in owners] == [ids[n:] for n in range(201)]
    assert [holders[owner]["through"] for owner in owners] == [ids[: n + 1] for n in range(201)]
    check_agreement(owners[0], owners[-1])


def split_the_buyer_too(parts):
    """2,000 parties each draw from 2,000 sources. That's accepted, but takes too much memory to trace."""
    later = "2026-01-01"
    sale = record("partial_sale", later, predecessor="buyer", shares={part: 0.05 for part in parts})
    check_refused(parts[-1], "sources", later)
    check_refused("seller-0000", "holders", later)

    # Queries that don't depend on that sale are still answered.
    assert len(ask("partner", "sources", later)) == 2002
    assert len(ask("whole", "holders", later)) == 2000
    assert ask("buyer", "sources", later) == {}

    # Nor do those for the years after its last, once it's corrected to have one. For that, the
    # seller has to keep a share.
    path = f"/changes/{sale}"
    terms = {name: value for name, value in call("GET", path).items() if name != "id"}
    shares = {party: 0.05 for party in ["buyer"] + parts[1:]}
    call("PUT", path, {**terms, "shares": shares, "last_year": 2019})
    period = f"as_of={later}&first_year=2020"
    sources = call("GET", f"/entities/{parts[-1]}/sources?{period}")["sources"]
    assert [item["entity"] for item in sources] == [parts[-1], "whole"]
    holders = call("GET", f"/entities/seller-0000/holders?{period}")["holders"]
    assert [item["entity"] for item in holders] == ["buyer", "partner"]


def sell_slices_over_and_over():
    """This needs little memory, but its 800 million draws take too long."""
    days = [str(date(2026, 1, 1) + timedelta(n)) for n in range(200)]
    investors = [f"investor-{n}" for n in range(100)]
    add_entities(investors)
    shares = {"partner": 99, **{investor: 0.01 for investor in investors}}
    for day in days:
        record("partial_sale", day, predecessor="partner", shares=shares)
    check_refused("partner", "sources", days[-1])


with running_server():
    buy_2000_businesses()
    resell_200_times()
    split_the_buyer_too(split_2000_ways())
    sell_slices_over_and_over()
