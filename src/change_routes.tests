import tasks
import server/scenarios { kill, start }
import ./scenes {
  acquisition, add_entity, analyst, merger, new_start, partial_sale, add_change, report,
  with_server,
}

with scenarios

// Sends a change that has to be refused with 409, and returns the code and the entity at fault.
fn conflict(change: Str) -> Text {
  reply = analyst().post("/changes", change)
  expect reply.status() == 409
  "{reply.text_at("error")} {reply.text_at("entity")}"
}

test "changes outlast a crash, and are listed by date and then as they were recorded" {
  with_server(() => {
    for id in ["a", "b", "c", "d", "e"] { add_entity(id) }
    last = add_change(new_start("2025-01-01", "d", "e"))
    first = add_change(partial_sale("2024-07-01", "a", [("b", 60), ("c", 40)]))
    second = add_change(merger("2024-07-01", ["b", "c"], "d"))
    kill()
    start([])

    listed = analyst().get("/changes")
    expect [0, 1, 2].map(i => listed.text_at("changes.{i}.id")) == [first, second, last]
    expect analyst().get("/changes/{first}").body.replace(first, "ID")
      == `{"rule":"partial_sale","id":"ID","date":"2024-07-01","predecessor":"a","shares":{"b":60.00,"c":40.00}}`
    expect analyst().get("/changes/none").status() == 404
  })
}

test "a malformed change is refused" {
  with_server(() => {
    for id in ["a", "b", "c"] { add_entity(id) }
    for change in [
      acquisition("2023-02-29", "a", "b"),
      acquisition("2024-01-01", "a", "a"),
      partial_sale("2024-01-01", "a", [("b", 60), ("c", 30)]),
      `{"date":"2024-01-01","rule":"acquisition","predecessor":"a","successor":"b","shares":{}}`,
    ] {
      expect analyst().post("/changes", change).status() == 400
    }
  })
}

test "a change needs registered entities" {
  with_server(() => {
    add_entity("a")
    expect conflict(acquisition("2024-01-01", "a", "b")) == "unknown_entity b"
    expect conflict(acquisition("2024-01-01", "b", "a")) == "unknown_entity b"
    expect analyst().get("/changes").int_at("changes.size") == 0
  })
}

test "an entity can't be sold twice, or inherit once it has ended" {
  with_server(() => {
    for id in ["a", "b", "c"] { add_entity(id) }
    _ = add_change(acquisition("2024-07-01", "a", "b"))
    for date in ["2024-06-30", "2024-07-01", "2024-07-02"] {
      expect conflict(acquisition(date, "a", "c")) == "change_after_end a"
    }

    expect conflict(acquisition("2024-07-02", "b", "a")) == "change_after_end a"
    expect conflict(acquisition("2024-06-30", "b", "c")) == "change_after_end b"
    _ = add_change(acquisition("2024-06-30", "c", "a"))
  })
}

test "a seller that keeps a share stays in business" {
  with_server(() => {
    for id in ["a", "b", "c"] { add_entity(id, [(2022, "1", "0")]) }
    _ = add_change(partial_sale("2023-01-01", "a", [("a", 50), ("b", 50)]))
    expect report("a", 2023, "1", "0").status() == 200
    _ = add_change(acquisition("2024-01-01", "a", "c"))
  })
}

test "an entity has no year that begins after it ends, whichever is entered first" {
  with_server(() => {
    add_entity("a", [(2024, "1", "0")])
    add_entity("b")
    expect conflict(acquisition("2024-01-01", "a", "b")) == "year_after_end a"
    _ = add_change(acquisition("2024-01-02", "a", "b"))
    late = report("a", 2025, "1", "0")
    expect late.status() == 409 and late.text_at("ends_on") == "2024-01-02"
  })
}

test "when two analysts sell the same entity at once, only one sale is recorded" {
  with_server(() => {
    for id in ["a", "buyer-0", "buyer-1"] { add_entity(id) }
    statuses = simulate(only: [], () => tasks.map_index(2, i => {
      analyst().post("/changes", acquisition("2024-01-01", "a", "buyer-{i}")).status()
    }))

    expect statuses.sorted() == [201, 409]
  })
}
