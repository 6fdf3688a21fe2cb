// Finds what an entity carries: what its latest change left it with, plus those of its own years
// that no change has taken up yet.
import time { Date }
import ./experience { Experience, Measure, Year, cents }
import ./ownership { EntityId, began_before }
import ./state { Entities, EntryKey, Ledger, State }
import ./timeline { entry_in_force, has_entry, previous_entry }

// What an entity carries on a date, once that day's changes have taken effect.
pub fn on_date(state: State, entity: EntityId, date: Date) -> Experience {
  claim every year: Year, measure: Measure {
    spec is_counted = year <= date.year and is_untouched(state.ledger, entity, date, year)
    cents(result, year, measure)
      == left_by(state.ledger, entry_in_force(state.ledger, entity, date), year, measure)
        + if is_counted { own_cents(state.entities, entity, year, measure) } else { 0 }
  }

  latest = timeline.around_day(state.ledger, entity, date).previous
  with_own_years(state.entities, state.ledger, entity, latest, year => year <= date.year)
}

// What an entity carries just before a change, given its previous entry.
pub fn into_change(
  entities: Entities,
  ledger: Ledger,
  key: EntryKey,
  previous: EntryKey?,
) -> Experience {
  proved require previous == previous_entry(ledger, key)
  claim every year: Year, measure: Measure {
    cents(result, year, measure) == cents_into(entities, ledger, key, year, measure)
  }

  with_own_years(entities, ledger, key.0, previous, year => began_before(year, key.1))
}

// The entry whose change takes up one of an entity's own years, if any has yet.
pub fn taker_of(ledger: Ledger, entity: EntityId, year: Year) -> EntryKey? {
  claim every key: EntryKey {
    (has_entry(ledger, entity, key) and takes_up(ledger, key, year)) == (result == some(key))
  }

  timeline.around_day(ledger, entity, Date { year, month: 1, day: 1 }).next
}

pub spec fn cents_into(
  entities: Entities,
  ledger: Ledger,
  key: EntryKey,
  year: Year,
  measure: Measure,
) -> Int {
  left_by(ledger, previous_entry(ledger, key), year, measure)
    + if takes_up(ledger, key, year) { own_cents(entities, key.0, year, measure) } else { 0 }
}

// An entity's own year is taken up by the first of its changes to come after that year began.
pub spec fn takes_up(ledger: Ledger, key: EntryKey, year: Year) -> Bool {
  opaque

  claim result == (began_before(year, key.1) and not is_within(previous_entry(ledger, key), year))

  began_before(year, key.1) and every other: EntryKey {
    if has_entry(ledger, key.0, other) and other < key { not began_before(year, other.1) }
  }
}

// Whether the entity has had no change between the start of the year and this date.
spec fn is_untouched(ledger: Ledger, entity: EntityId, date: Date, year: Year) -> Bool {
  opaque

  claim result == not is_within(entry_in_force(ledger, entity, date), year)

  every key: EntryKey {
    if has_entry(ledger, entity, key) and key.1 <= date { not began_before(year, key.1) }
  }
}

// An own year is never counted twice, or lost between two changes. On any date, either just one of
// the entity's changes has taken it up, or none has and `on_date` adds it.
pub proof fn own_year_enters_once(ledger: Ledger, entity: EntityId, date: Date, year: Year) {
  claim every first: EntryKey, second: EntryKey {
    if has_entry(ledger, entity, first) and has_entry(ledger, entity, second) and first != second {
      not (takes_up(ledger, first, year) and takes_up(ledger, second, year))
    }
  }

  claim is_untouched(ledger, entity, date, year) != any key: EntryKey {
    has_entry(ledger, entity, key) and key.1 <= date and takes_up(ledger, key, year)
  }

  spec earliest =
    ledger.entries().first_where(row => row.0.0 == entity and began_before(year, row.0.1))?.0
  prove timeline.is_first(ledger, entity, earliest, key => began_before(year, key.1))
  prove if earliest is some(key) { takes_up(ledger, key, year) }
}

pub spec fn own_cents(entities: Entities, entity: EntityId, year: Year, measure: Measure) -> Int {
  row = entities.row(entity) else return 0
  cents(row.own, year, measure)
}

pub spec fn left_by(ledger: Ledger, key: EntryKey?, year: Year, measure: Measure) -> Int {
  if key is some(found) and ledger.row(found) is some(entry) {
    cents(entry.carried, year, measure)
  } else {
    0
  }
}

// Whether the year was taken up by this entry's change, or by an earlier one.
pub spec fn is_within(key: EntryKey?, year: Year) -> Bool {
  key is some(found) and began_before(year, found.1)
}

fn with_own_years(
  entities: Entities,
  ledger: Ledger,
  entity: EntityId,
  latest: EntryKey?,
  has_begun: fn(Year) -> Bool,
) -> Experience {
  claim every year: Year, measure: Measure {
    spec is_counted = has_begun(year) and not is_within(latest, year)
    cents(result, year, measure)
      == left_by(ledger, latest, year, measure)
        + if is_counted { own_cents(entities, entity, year, measure) } else { 0 }
  }

  // A rebuild comes before `State.rules`, which is what refuses an entity that isn't registered.
  var carried = entities.get(entity)?.own else Experience()
  carried.retain((year, _) => has_begun(year))
  if latest is some(key) {
    entry = ledger.get(key) else panic("the key is that of an entry")
    carried.retain((year, _) => not began_before(year, key.1))
    experience.add(edit carried, entry.carried)
  }

  carried
}
