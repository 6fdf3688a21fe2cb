import tasks
import server/scenarios { kill, start }
import ./scenes {
  acquisition, add_entity, analyst, carried, merger, new_start, partial_sale, add_change, report,
  with_last_year, with_server,
}

with scenarios

// Sends a change that has to be refused with 409, and returns the code and the entity at fault.
fn conflict(change: Str) -> Text {
  reply = analyst().post("/changes", change)
  expect reply.status() == 409
  "{reply.text_at("error")} {reply.text_at("entity")}"
}

test "changes outlast a crash, and are listed by date and then as they were recorded" {
  with_server(() => {
    for id in ["a", "b", "c", "d", "e"] { add_entity(id) }
    last = add_change(new_start("2025-01-01", "d", "e"))
    first = add_change(partial_sale("2024-07-01", "a", [("b", 60), ("c", 40)]))
    second = add_change(merger("2024-07-01", ["b", "c"], "d"))
    kill()
    start([])

    listed = analyst().get("/changes")
    expect [0, 1, 2].map(i => listed.text_at("changes.{i}.id")) == [first, second, last]
    expect analyst().get("/changes/{first}").body.replace(first, "ID")
      == `{"rule":"partial_sale","id":"ID","date":"2024-07-01","predecessor":"a","shares":{"b":60.00,"c":40.00}}`
    expect analyst().get("/changes/none").status() == 404
  })
}

test "changes are listed in pages, which may end part-way through a date" {
  with_server(() => {
    for id in ["a", "b", "c", "d"] { add_entity(id) }
    last = add_change(acquisition("2024-01-01", "a", "d"))
    first = add_change(acquisition("2023-01-01", "b", "d"))
    second = add_change(acquisition("2023-01-01", "c", "d"))

    var from = ""
    for id in [first, second, last] {
      page = analyst().get("/changes?limit=1&from={from}")
      expect page.int_at("changes.size") == 1 and page.text_at("changes.0.id") == id
      if id == last { expect page.json_at("next") == "null" } else { from = page.text_at("next") }
    }
  })
}

test "paging misses a change that's moved before the pages that have been read" {
  with_server(() => {
    for id in ["a", "b", "c", "d"] { add_entity(id) }
    _ = add_change(acquisition("2021-01-01", "a", "d"))
    second = add_change(acquisition("2022-01-01", "b", "d"))
    third = add_change(acquisition("2023-01-01", "c", "d"))
    from = analyst().get("/changes?limit=1").text_at("next")
    expect analyst().put("/changes/{third}", acquisition("2020-01-01", "c", "d")).status() == 200

    rest = analyst().get("/changes?from={from}")
    expect rest.int_at("changes.size") == 1 and rest.text_at("changes.0.id") == second
  })
}

test "a malformed change is refused" {
  with_server(() => {
    for id in ["a", "b", "c"] { add_entity(id) }
    for change in [
      acquisition("2023-02-29", "a", "b"),
      acquisition("2024-01-01", "a", "a"),
      partial_sale("2024-01-01", "a", [("b", 60), ("c", 30)]),
      `{"date":"2024-01-01","rule":"acquisition","predecessor":"a","successor":"b","shares":{}}`,
    ] {
      expect analyst().post("/changes", change).status() == 400
    }
  })
}

test "a sale is shown with its last year only if it has one" {
  (sent, shown) = each(
    ("2023", `,"last_year":2023`),
    ("1900", `,"last_year":1900`),
    ("2199", `,"last_year":2199`),
    ("null", ""),
  )

  with_server(() => {
    for id in ["a", "b"] { add_entity(id) }
    sale = partial_sale("2024-01-15", "a", [("a", 70), ("b", 30)])
    reply = analyst().post("/changes", with_last_year(sale, sent))
    expect reply.status() == 201
    id = reply.text_at("id")
    expect reply.body.replace(id, "ID")
      == `{"rule":"partial_sale","id":"ID","date":"2024-01-15","predecessor":"a",`
        + `"shares":{"a":70.00,"b":30.00}`
        + shown
        + "}"
    expect analyst().get("/changes/{id}").body == reply.body
    expect analyst().get("/changes").json_at("changes.0") == reply.body
  })
}

test "a last year is refused unless it's a partial sale's, and a whole number from 1900 to 2199" {
  with_server(() => {
    for id in ["a", "b", "c"] { add_entity(id) }
    sale = partial_sale("2024-01-15", "a", [("a", 70), ("b", 30)])
    for last_year in ["1899", "2200", "2023.5", `"soon"`, `"2023"`, `""`, "true", "[2023]"] {
      expect analyst().post("/changes", with_last_year(sale, last_year)).status() == 400
    }

    for change in [
      acquisition("2024-01-15", "a", "b"),
      merger("2024-01-15", ["a", "b"], "c"),
      new_start("2024-01-15", "a", "b"),
    ] {
      for last_year in ["2023", "null"] {
        expect analyst().post("/changes", with_last_year(change, last_year)).status() == 400
      }
    }

    expect analyst().get("/changes").int_at("changes.size") == 0
  })
}

test "a change needs registered entities" {
  with_server(() => {
    add_entity("a")
    expect conflict(acquisition("2024-01-01", "a", "b")) == "unknown_entity b"
    expect conflict(acquisition("2024-01-01", "b", "a")) == "unknown_entity b"
    expect analyst().get("/changes").int_at("changes.size") == 0
  })
}

test "an entity can't be sold twice, or inherit once it has ended" {
  with_server(() => {
    for id in ["a", "b", "c"] { add_entity(id) }
    _ = add_change(acquisition("2024-07-01", "a", "b"))
    for date in ["2024-06-30", "2024-07-01", "2024-07-02"] {
      expect conflict(acquisition(date, "a", "c")) == "change_after_end a"
    }

    expect conflict(acquisition("2024-07-02", "b", "a")) == "change_after_end a"
    expect conflict(acquisition("2024-06-30", "b", "c")) == "change_after_end b"
    _ = add_change(acquisition("2024-06-30", "c", "a"))
  })
}

test "a seller that keeps a share stays in business" {
  with_server(() => {
    for id in ["a", "b", "c"] { add_entity(id, [(2022, "1", "0")]) }
    _ = add_change(partial_sale("2023-01-01", "a", [("a", 50), ("b", 50)]))
    expect report("a", 2023, "1", "0").status() == 200
    _ = add_change(acquisition("2024-01-01", "a", "c"))
  })
}

test "an entity has no year that begins after it ends, whichever is entered first" {
  with_server(() => {
    add_entity("a", [(2024, "1", "0")])
    add_entity("b")
    expect conflict(acquisition("2024-01-01", "a", "b")) == "year_after_end a"
    _ = add_change(acquisition("2024-01-02", "a", "b"))
    late = report("a", 2025, "1", "0")
    expect late.status() == 409 and late.text_at("ends_on") == "2024-01-02"
  })
}

test "when two analysts sell the same entity at once, only one sale is recorded" {
  with_server(() => {
    for id in ["a", "buyer-0", "buyer-1"] { add_entity(id) }
    statuses = simulate(only: [], () => tasks.map_index(2, i => {
      analyst().post("/changes", acquisition("2024-01-01", "a", "buyer-{i}")).status()
    }))

    expect statuses.sorted() == [201, 409]
  })
}

// a is bought by b, which later merges with c to form d. Returns the id of the first change.
fn set_up_chain() -> Text {
  add_entity("a", [(2020, "100", "10")])
  add_entity("b", [(2020, "20", "2")])
  add_entity("c", [(2020, "3", "0")])
  for id in ["d", "x"] { add_entity(id) }
  _ = add_change(merger("2024-01-01", ["b", "c"], "d"))
  add_change(acquisition("2022-01-01", "a", "b"))
}

test "correcting a change's rule or successor rebuilds every successor down the line" {
  with_server(() => {
    path = "/changes/{set_up_chain()}"
    for (change, in_d, in_x) in [
      (new_start("2022-01-01", "a", "b"), "2020 23.00 2.00", ""),
      (
        partial_sale("2022-01-01", "a", [("b", 30), ("x", 70)]),
        "2020 53.00 5.00",
        "2020 70.00 7.00",
      ),
      (acquisition("2022-01-01", "a", "x"), "2020 23.00 2.00", "2020 100.00 10.00"),
      (acquisition("2022-01-01", "a", "b"), "2020 123.00 12.00", ""),
    ] {
      expect analyst().put(path, change).status() == 200
      expect carried("d", "2024-01-01") == in_d and carried("x", "2024-01-01") == in_x
    }
  })
}

test "correcting a change's date moves the transfer" {
  with_server(() => {
    path = "/changes/{set_up_chain()}"
    expect analyst().put(path, acquisition("2023-01-01", "a", "b")).status() == 200
    expect carried("a", "2022-12-31") == "2020 100.00 10.00"
    expect carried("b", "2022-12-31") == "2020 20.00 2.00"
    expect carried("b", "2023-01-01") == "2020 120.00 12.00"
  })
}

test "a correction that contradicts the records changes nothing" {
  with_server(() => {
    path = "/changes/{set_up_chain()}"
    expect analyst().put(path, acquisition("2024-06-01", "a", "b")).status() == 409
    expect analyst().put("/changes/none", acquisition("2022-01-01", "a", "b")).status() == 404
    expect analyst().get(path).text_at("date") == "2022-01-01"
    expect carried("d", "2024-01-01") == "2020 123.00 12.00"
  })
}

test "withdrawing a change gives the predecessor its experience back" {
  with_server(() => {
    path = "/changes/{set_up_chain()}"
    expect analyst().delete(path).status() == 204
    expect analyst().delete(path).status() == 404
    expect carried("a", "2024-01-01") == "2020 100.00 10.00"
    expect carried("d", "2024-01-01") == "2020 23.00 2.00"
  })
}

test "when two corrections and a late report race, the experience matches what was kept" {
  with_server(() => {
    path = "/changes/{set_up_chain()}"
    statuses = simulate(only: [], () => tasks.map_index(3, i => match i {
      0 => analyst().put(path, acquisition("2022-01-01", "a", "x")).status()
      1 => analyst().put(path, acquisition("2022-01-01", "a", "c")).status()
      else => report("a", 2020, "500", "0").status()
    }))

    expect statuses == [200, 200, 200]
    expect (carried("d", "2024-01-01"), carried("x", "2024-01-01"))
      == if analyst().get(path).text_at("successor") == "x" {
        ("2020 23.00 2.00", "2020 500.00 0.00")
      } else {
        ("2020 523.00 2.00", "")
      }
  })
}
