// Finds an entity's ledger entries on either side of a change or a day.
//
// The prover can't tell which of these keys a walk's bound lets through, but it knows that the two
// walks from one bound miss none between them. So each search takes both and checks what they
// found.
import time { Date }
import server/store
import ./ownership { EntityId }
import ./state { EntryKey, Ledger }

pub data Neighbors { previous: EntryKey?, next: EntryKey? }

// The same entity's entries just before and just after this key, which needn't be in the ledger.
pub fn around_change(ledger: Ledger, key: EntryKey) -> Neighbors {
  claim result.previous == previous_entry(ledger, key)
  claim result.next == next_entry(ledger, key)

  previous = last_before(ledger, key.0, key)
  next = first_after(ledger, key.0, key)
  if previous is some(found) and found >= key { panic("a walk stops at its bound") }
  if next is some(found) and found <= key { panic("a walk starts at its bound") }
  spec bound: store.Prefix<EntryKey> = key
  prove every other: EntryKey { bound.covers(other) == (other == key) }
  prove is_last(ledger, key.0, previous, other => other < key)
  prove is_first(ledger, key.0, next, other => other > key)
  Neighbors { previous, next }
}

// An entity's last entry up to the end of a day, and its first one after that.
pub fn around_day(ledger: Ledger, entity: EntityId, date: Date) -> Neighbors {
  claim result.previous == entry_in_force(ledger, entity, date)
  claim is_first(ledger, entity, result.next, other => other.1 > date)

  previous = last_through(ledger, entity, (entity, date))
  next = first_after(ledger, entity, (entity, date))
  if previous is some(found) and found.1 > date { panic("a walk stops at its bound") }
  if next is some(found) and found.1 <= date { panic("a walk starts at its bound") }
  Neighbors { previous, next }
}

pub spec fn previous_entry(ledger: Ledger, key: EntryKey) -> EntryKey? {
  opaque

  claim is_last(ledger, key.0, result, other => other < key)

  ledger.entries().last_where(row => row.0.0 == key.0 and row.0 < key)?.0
}

pub spec fn next_entry(ledger: Ledger, key: EntryKey) -> EntryKey? {
  opaque

  claim is_first(ledger, key.0, result, other => other > key)

  ledger.entries().first_where(row => row.0.0 == key.0 and row.0 > key)?.0
}

pub spec fn entry_in_force(ledger: Ledger, entity: EntityId, date: Date) -> EntryKey? {
  opaque

  claim is_last(ledger, entity, result, other => other.1 <= date)

  ledger.entries().last_where(row => row.0.0 == entity and row.0.1 <= date)?.0
}

pub spec fn has_entry(ledger: Ledger, entity: EntityId, key: EntryKey) -> Bool {
  key.0 == entity and ledger.row(key) is not none
}

// Whether `found` is the last of the entity's entries that pass the test, or none if none does.
pub spec fn is_last(
  ledger: Ledger,
  entity: EntityId,
  found: EntryKey?,
  test: fn(EntryKey) -> Bool,
) -> Bool {
  (if found is some(key) { has_entry(ledger, entity, key) and test(key) } else { true })
    and every other: EntryKey {
      if has_entry(ledger, entity, other) and test(other) { found is some(key) and other <= key }
    }
}

pub spec fn is_first(
  ledger: Ledger,
  entity: EntityId,
  found: EntryKey?,
  test: fn(EntryKey) -> Bool,
) -> Bool {
  (if found is some(key) { has_entry(ledger, entity, key) and test(key) } else { true })
    and every other: EntryKey {
      if has_entry(ledger, entity, other) and test(other) { found is some(key) and key <= other }
    }
}

fn last_before(ledger: Ledger, entity: EntityId, bound: store.Prefix<EntryKey>) -> EntryKey? {
  claim is_last(ledger, entity, result, key => bound.follows(key))

  ledger.all().under(entity).before(bound).reversed().limit(1).keys().first()
}

fn last_through(ledger: Ledger, entity: EntityId, bound: store.Prefix<EntryKey>) -> EntryKey? {
  claim is_last(ledger, entity, result, key => bound.follows(key) or bound.covers(key))

  ledger.all().under(entity).through(bound).reversed().limit(1).keys().first()
}

fn first_after(ledger: Ledger, entity: EntityId, bound: store.Prefix<EntryKey>) -> EntryKey? {
  claim is_first(ledger, entity, result, key => not bound.follows(key) and not bound.covers(key))

  ledger.all().under(entity).after(bound).limit(1).keys().first()
}
