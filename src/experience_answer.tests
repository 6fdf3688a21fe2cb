import error
import ./ledger
import ./ownership { Change, Handover }
import ./samples { of_years }
import ./state { Entity }

data Answer is Json {
  entity: Text,
  as_of: Date,
  carried: List<YearView>,
  inherited: List<Inheritance>,
}

test "an answer is refused just when it's over the limit" {
  var state = State {}
  own = of_years([(2023, 10, 1)])
  date = Date { year: 2024, month: 7, day: 1 }
  for id in ["a", "b", "c"] {
    state.entities.insert(id, Entity { name: "A business", own })
  }

  for id in ["a", "b"] {
    terms: Terms = :acquisition(Handover { predecessor: id, successor: "c" })
    state.changes.insert("of-{id}", Change { date, terms })
  }

  _ = ledger.rebuild_all(edit state)
  question = Question { entity: "c", as_of: date }
  whole = write(state, question)
  expect json.encode(json.decode<Answer>(whole)) == whole
  expect json.decode<Answer>(whole).inherited.size == 2
  expect write(state, question, whole.size) == whole
  expect write(state, question, whole.size - 1) fails error.Error { status: 422, .. }
}
