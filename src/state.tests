// The routes refuse these edits first, so nothing else would notice if `State.rules` let them by.
import ./experience { Year }
import ./ownership { Handover }
import ./samples { of_years }

fn acquisition(predecessor: EntityId, successor: EntityId) -> Change {
  date = Date { year: 2024, month: 1, day: 1 }
  Change { date, terms: :acquisition(Handover { predecessor, successor }) }
}

// Returns whether the rules allow this edit, once a has been sold to b.
fn is_allowed(make_edit: fn(edit State)) -> Bool {
  var before = State {}
  for id in ["a", "b", "c"] { before.entities.insert(id, Entity { name: "A business" }) }
  before.changes.insert("1", acquisition("a", "b"))
  var after = copy before, tx = saved_state.fake_tx("ann", Moment.epoch())
  make_edit(edit after)
  saved_state.run_rules(before, after, edit tx)
  tx.broken_rule is none
}

fn with_year(year: Year) -> Entity { Entity { name: "A business", own: of_years([(year, 1, 0)]) } }

test "an entity is never removed, and has no year after its end" {
  expect is_allowed(state => state.entities.put("a", with_year(2023)))
  expect not is_allowed(state => state.entities.put("a", with_year(2024)))
  expect not is_allowed(state => state.entities.remove("b"))
}

test "a change's entities are registered, and do nothing after they end" {
  expect is_allowed(state => state.changes.insert("2", acquisition("b", "c")))
  expect not is_allowed(state => state.changes.insert("2", acquisition("b", "unknown")))
  expect not is_allowed(state => state.changes.insert("2", acquisition("a", "c")))
}
