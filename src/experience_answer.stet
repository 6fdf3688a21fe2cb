// Says what experience an entity carries, and what each change gave it.
import json { Json }
import time { Date }
import ./carried
import ./experience { YearView }
import ./ownership { EntityId, Terms }
import ./queries { Question }
import ./state { Entry, EntryKey, State }

// README.md gives this limit.
const max_answer_bytes = 256 << 20

data Inheritance is Json {
  change: Text,
  date: Date,
  rule: Text,
  predecessors: List<EntityId>,
  years: List<YearView>,
}

// Writes the JSON an item at a time, so that it can stop as soon as it's too large.
pub fn write(state: State, question: Question, max_bytes: Int = max_answer_bytes) -> Text {
  Question { entity, as_of } = question
  var out = json.Encoder.new()
  out.open_object()
  add_member(edit out, "entity", entity)
  add_member(edit out, "as_of", as_of)
  add_member(edit out, "carried", experience.view(carried.on_date(state, entity, as_of)))
  out.add_name("inherited")
  out.open_list()
  for row in state.ledger.all().under(entity).through((entity, as_of)) {
    // `row.value()` would copy each entry, which slows a large answer.
    item = row.read(entry => inheritance(state, row.key(), entry)) else continue
    out.add_value(item, json.encode_to<Inheritance>)
    if out.text.size > max_bytes { fail queries.too_large() }
  }

  out.close_list()
  out.close_object()
  if out.text.size > max_bytes { fail queries.too_large() }
  out.finish()
}

fn add_member<T: Json>(edit out: json.Encoder, name: Str, value: T) {
  out.add_name(name)
  out.add_value(value, json.encode_to<T>)
}

fn inheritance(state: State, key: EntryKey, entry: Entry) -> Inheritance? {
  (_, date, change) = key
  years = experience.view(try entry.inherited)
  (rule, predecessors) = state.read_change(change, stored => {
    (rule_name(stored.terms), stored.terms.predecessors().keys().sorted())
  })

  Inheritance { change, date, rule, predecessors, years }
}

fn rule_name(terms: Terms) -> Text {
  match terms {
    :acquisition(_) => "acquisition"
    :merger(_) => "merger"
    :partial_sale(_) => "partial_sale"
    :new_start(_) => "new_start"
  }
}
