import json
import ./ledger
import ./ownership { Terms }
import ./scenes { acquisition, merger, new_start, partial_sale, with_last_year }
import ./state { Entity }

fn day(text: Str) -> Date { json.decode<Date>(json.quote(text)) }

// Stores these changes under their ids, and registers their parties.
fn records(changes: [(Text, Text)]) -> State {
  var state = State {}
  for (id, body) in changes {
    terms = json.decode<Terms>(body)
    state.changes.insert(id, Change { date: day(json.parse(body).at("date").text()), terms })
    for party in terms.parties() { state.entities.put(party, Entity { name: "A business" }) }
  }

  _ = ledger.rebuild_all(edit state)
  state
}

// Its changes, and then its sources.
fn History.outline(self) -> Text {
  "{@changes.map(change => change.0).join(" ")} | {@own.keys().sorted().join(" ")}"
}

fn sample() -> State {
  records([
    ("old", acquisition("2020-01-01", "older", "a")),
    ("sale", partial_sale("2021-01-01", "a", [("a", 50), ("b", 25), ("rival", 25)])),
    ("rivals", acquisition("2020-06-01", "other", "rival")),
    ("later", acquisition("2022-01-01", "newer", "a")),
    ("failed", acquisition("2021-01-01", "failing", "closed")),
    ("reopened", new_start("2022-01-01", "closed", "b")),
    ("partners", acquisition("2022-01-01", "small", "c")),
    ("merger", merger("2023-01-01", ["b", "c"], "d")),
    ("future", acquisition("2030-01-01", "rival", "d")),
  ])
}

test "an entity's past leaves out other buyers, later changes and what a new start dropped" {
  expect behind(sample(), "d", day("2023-01-01"), 1900).outline()
    == "old sale partners merger | a b c d older small"
  expect behind(sample(), "d", day("2022-12-31"), 1900).outline() == " | d"
}

test "an entity's past leaves out the changes from before the first year began" {
  expect behind(sample(), "d", day("2023-01-01"), 2021).outline() == "partners merger | b c d small"
}

test "an entity's future has other sources only where they're divided along with it" {
  expect ahead(sample(), "b", day("2030-01-01"), 1900).outline() == "merger | b"
  expect ahead(sample(), "failing", day("2030-01-01"), 1900).outline()
    == "failed reopened | failing"
  expect ahead(sample(), "a", day("2029-12-31"), 1900).outline() == "old sale merger | a older"
  expect ahead(sample(), "a", day("2030-01-01"), 2021).outline() == " | a"
}

test "a sale that stops short of the first year is left out, with all that it would bring in" {
  state = records([
    ("old", acquisition("2024-01-10", "older", "a")),
    ("sale", with_last_year(partial_sale("2024-01-15", "a", [("a", 70), ("b", 30)]), "2023")),
    ("resale", acquisition("2025-01-01", "b", "c")),
    ("rest", acquisition("2025-01-01", "a", "d")),
  ])

  as_of = day("2025-01-01")
  expect behind(state, "c", as_of, 2023).outline() == "old sale resale | a b c older"
  expect behind(state, "c", as_of, 2024).outline() == "resale | b c"
  expect behind(state, "d", as_of, 2024).outline() == "old rest | a d older"
  expect ahead(state, "a", as_of, 2023).outline() == "old sale resale rest | a older"
  expect ahead(state, "a", as_of, 2024).outline() == "rest | a"
}
