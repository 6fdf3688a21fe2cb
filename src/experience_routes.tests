import server/scenarios { kill, set_disk_fault, start }
import ./scenes {
  acquisition, add_change, add_entity, analyst, carried, experience_of, merger, new_start,
  partial_sale, report, with_last_year, with_server, years_at,
}

with scenarios

test "experience moves to the buyer on the transfer date, and is added to its own" {
  with_server(() => {
    add_entity("a", [(2022, "100", "10"), (2023, "50", "0")])
    add_entity("b", [(2023, "7", "1"), (2024, "9", "0")])
    id = add_change(acquisition("2023-07-01", "a", "b"))

    expect carried("a", "2023-06-30") == "2022 100.00 10.00, 2023 50.00 0.00"
    expect carried("b", "2023-06-30") == "2023 7.00 1.00"
    expect experience_of("b", "2023-06-30").json_at("inherited") == "[]"
    expect carried("a", "2023-07-01") == ""
    expect carried("b", "2023-07-01") == "2022 100.00 10.00, 2023 57.00 1.00"
    expect carried("b", "2024-01-01") == "2022 100.00 10.00, 2023 57.00 1.00, 2024 9.00 0.00"

    reply = experience_of("b", "2023-07-01")
    expect reply.int_at("inherited.size") == 1 and reply.text_at("inherited.0.change") == id
    expect reply.text_at("inherited.0.date") == "2023-07-01"
    expect reply.text_at("inherited.0.rule") == "acquisition"
    expect reply.json_at("inherited.0.predecessors") == `["a"]`
    expect years_at(reply, "inherited.0.years") == "2022 100.00 10.00, 2023 50.00 0.00"
  })
}

test "a new start inherits nothing, and keeps what it has from elsewhere" {
  with_server(() => {
    add_entity("a", [(2022, "100", "10")])
    add_entity("b", [(2022, "3", "0")])
    _ = add_change(new_start("2023-01-01", "a", "b"))
    expect carried("a", "2023-01-01") == "" and carried("b", "2023-01-01") == "2022 3.00 0.00"
    expect experience_of("b", "2023-01-01").json_at("inherited.0.years") == "[]"
  })
}

test "a sale on 1 January leaves the seller all of that year" {
  with_server(() => {
    add_entity("a", [(2022, "100", "10"), (2023, "60", "6")])
    add_entity("b")
    _ = add_change(partial_sale("2023-01-01", "a", [("a", 75), ("b", 25)]))
    expect carried("a", "2023-01-01") == "2022 75.00 7.50, 2023 60.00 6.00"
    expect carried("b", "2023-01-01") == "2022 25.00 2.50"
  })
}

test "a sale's last year doesn't reach a year that hadn't begun" {
  with_server(() => {
    add_entity("a", [(2022, "100", "10"), (2023, "60", "6")])
    add_entity("b")
    _ = add_change(with_last_year(partial_sale("2023-01-01", "a", [("a", 75), ("b", 25)]), "2023"))
    expect carried("a", "2024-01-01") == "2022 75.00 7.50, 2023 60.00 6.00"
    expect carried("b", "2024-01-01") == "2022 25.00 2.50"
  })
}

test "a year of zeros after a sale's last year is listed for the seller alone" {
  with_server(() => {
    add_entity("a", [(2022, "0", "0"), (2023, "0", "0")])
    add_entity("b")
    _ = add_change(with_last_year(partial_sale("2024-01-01", "a", [("a", 75), ("b", 25)]), "2022"))
    expect carried("a", "2024-01-01") == "2022 0.00 0.00, 2023 0.00 0.00"
    expect carried("b", "2024-01-01") == "2022 0.00 0.00"
    for id in ["a", "b"] {
      expect years_at(experience_of(id, "2024-01-01"), "inherited.0.years") == "2022 0.00 0.00"
    }
  })
}

test "a change or a year that's entered late reaches the successors down the line" {
  with_server(() => {
    for id in ["a", "b", "c", "d"] { add_entity(id, [(2020, "10", "1")]) }
    _ = add_change(merger("2024-01-01", ["b", "c"], "d"))
    _ = add_change(acquisition("2022-01-01", "a", "b"))
    expect carried("d", "2024-01-01") == "2020 40.00 4.00"

    expect report("a", 2021, "5", "2").status() == 200
    expect carried("d", "2024-01-01") == "2020 40.00 4.00, 2021 5.00 2.00"
    expect analyst().delete("/entities/a/years/2020").status() == 204
    expect carried("d", "2024-01-01") == "2020 30.00 3.00, 2021 5.00 2.00"
  })
}

test "a year that's reported as zeros is passed on, unlike one that isn't reported" {
  with_server(() => {
    for id in ["a", "b"] { add_entity(id) }
    _ = add_change(acquisition("2022-01-01", "a", "b"))
    expect report("a", 2020, "0", "0").status() == 200
    expect carried("b", "2022-01-01") == "2020 0.00 0.00"
    expect years_at(experience_of("b", "2022-01-01"), "inherited.0.years") == "2020 0.00 0.00"
    expect analyst().delete("/entities/a/years/2020").status() == 204
    expect carried("b", "2022-01-01") == ""
  })
}

test "a restart rebuilds the same experience, even on a full disk" {
  with_server(() => {
    for id in ["a", "b", "c"] { add_entity(id, [(2020, "10.01", "1")]) }
    _ = add_change(acquisition("2023-01-01", "b", "c"))
    _ = add_change(partial_sale("2022-01-01", "a", [("a", 50), ("b", 50)]))
    before = ["a", "b", "c"].map(id => experience_of(id, "2024-01-01").body)
    kill()
    set_disk_fault(:full, optional: true)
    start([])
    expect ["a", "b", "c"].map(id => experience_of(id, "2024-01-01").body) == before
  })
}

test "the date is today unless it's given, and the entity has to be registered" {
  with_server(() => {
    add_entity("a")
    expect analyst().get("/entities/a/experience").text_at("as_of") == "2027-03-01"
    expect experience_of("a", "2027-02-30").status() == 400
    expect experience_of("b", "2027-01-01").status() == 404
  })
}

test "an unknown or empty parameter is refused" {
  with_server(() => {
    add_entity("a")
    refused = [
      "asof=2024-07-01", "as_of=", "as_of", "=2024-07-01", "AS_OF=2024-07-01",
      "as_of=2024-07-01&as_of=", "as_of=2024-07-01&first_year=2023",
    ]

    for query in refused {
      expect analyst().get("/entities/a/experience?{query}").status() == 400
    }

    for query in ["", "as_of=2024-07-01&", "as%5Fof=2024%2D07%2D01"] {
      expect analyst().get("/entities/a/experience?{query}").status() == 200
    }
  })
}
