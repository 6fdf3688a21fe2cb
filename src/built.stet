// What it means for the ledger to be built from the records. None of this runs.
import server/store
import ./carried { Entities, cents_into }
import ./experience { Measure, Year, cents }
import ./ownership { Change, EntityId, Holdings, cents_of }
import ./pending { Pending }
import ./state { ChangeId, ChangeIndexes, Entry }
import ./timeline { EntryKey, Ledger, next_entry, previous_entry }

pub type Changes = store.Table<ChangeId, Change, store.InMemory, ChangeIndexes>

// The ledger has the right entries for every stored change, and no others.
pub spec fn is_built(entities: Entities, changes: Changes, ledger: Ledger) -> Bool {
  has_no_strays(changes, ledger) and every id: ChangeId {
    if changes.row(id) is some(change) { is_current(entities, ledger, id, change) }
  }
}

// Part-way through a rebuild, only the changes that are still to be replayed can be out of date.
pub spec fn is_current_but_for(
  pending: Pending,
  entities: Entities,
  changes: Changes,
  ledger: Ledger,
) -> Bool {
  every id: ChangeId {
    if changes.row(id) is some(change) {
      pending.has((change.date, id)) or is_current(entities, ledger, id, change)
    }
  }
}

pub spec fn has_no_strays(changes: Changes, ledger: Ledger) -> Bool {
  every key: EntryKey { ledger.row(key) is none or accounts_for(changes, key) }
}

pub spec fn accounts_for(changes: Changes, key: EntryKey) -> Bool {
  changes.row(key.2) is some(change) and change.date == key.1 and change.terms.is_party(key.0)
}

// What a change's parties carry just before and after it, and what its successors inherit.
pub data Transfer { before: Holdings, after: Holdings, inherited: Holdings }

// Whether a change's entries record a transfer that obeys its rule, and that starts from just what
// its parties carry into it.
pub spec fn is_current(entities: Entities, ledger: Ledger, id: ChangeId, change: Change) -> Bool {
  opaque
  any transfer: Transfer { is_recorded(transfer, entities, ledger, id, change) }
}

pub spec fn is_recorded(
  transfer: Transfer,
  entities: Entities,
  ledger: Ledger,
  id: ChangeId,
  change: Change,
) -> Bool {
  change.terms.is_obeyed(transfer.before, transfer.after, transfer.inherited)
    and starts_from(transfer.before, entities, ledger, id, change)
    and every party: EntityId {
      if change.terms.is_party(party) {
        ledger.row((party, change.date, id)) is some(entry)
          and is_entry_for(entry, party, transfer.after, transfer.inherited)
      }
    }
}

pub spec fn starts_from(
  before: Holdings,
  entities: Entities,
  ledger: Ledger,
  id: ChangeId,
  change: Change,
) -> Bool {
  (every party: EntityId { before.has(party) == change.terms.is_party(party) })
    and every party: EntityId, year: Year, measure: Measure {
      if change.terms.is_party(party) {
        cents_of(before, party, year, measure)
          == cents_into(entities, ledger, (party, change.date, id), year, measure)
      }
    }
}

pub spec fn is_entry_for(
  entry: Entry,
  party: EntityId,
  after: Holdings,
  inherited: Holdings,
) -> Bool {
  (entry.inherited is not none) == inherited.has(party) and every year: Year, measure: Measure {
    cents(entry.carried, year, measure) == cents_of(after, party, year, measure)
      and if entry.inherited is some(years) {
        cents(years, year, measure) == cents_of(inherited, party, year, measure)
      }
  }
}

// What an entity carries into a change depends on no entry before its previous one.
pub proof fn same_input(entities: Entities, was: Ledger, now: Ledger, key: EntryKey) {
  require every other: EntryKey {
    if is_since_previous(was, key, other) { identical(was.row(other), now.row(other)) }
  }

  claim every year: Year, measure: Measure {
    cents_into(entities, now, key, year, measure) == cents_into(entities, was, key, year, measure)
  }

  prove previous_entry(now, key) == previous_entry(was, key)
}

// Editing one change's entries can only put its parties' next changes out of date.
pub proof fn others_stay_current(
  entities: Entities,
  changes: Changes,
  was: Ledger,
  now: Ledger,
  pending: Pending,
  edited: ChangeId,
) {
  require every key: EntryKey {
    identical(was.row(key), now.row(key))
      or (key.2 == edited and pending.covers(next_entry(was, key)))
  }

  claim every id: ChangeId {
    if changes.row(id) is some(change)
        and id != edited
        and not pending.has((change.date, id))
        and is_current(entities, was, id, change) {
      is_current(entities, now, id, change)
    }
  } by {
    if changes.row(id) is some(change) { stays_current(entities, was, now, pending, id, change) }
  }
}

proof fn stays_current(
  entities: Entities,
  was: Ledger,
  now: Ledger,
  pending: Pending,
  id: ChangeId,
  change: Change,
) {
  require is_current(entities, was, id, change), not pending.has((change.date, id))
  require every key: EntryKey {
    identical(was.row(key), now.row(key)) or (key.2 != id and pending.covers(next_entry(was, key)))
  }

  claim is_current(entities, now, id, change)

  prove every party: EntityId, year: Year, measure: Measure {
    if change.terms.is_party(party) {
      cents_into(entities, now, (party, change.date, id), year, measure)
        == cents_into(entities, was, (party, change.date, id), year, measure)
    }
  } by {
    spec key = (party, change.date, id)
    prove was.row(key) is not none
    prove every other: EntryKey {
      if is_since_previous(was, key, other) { next_entry(was, other) == some(key) }
    }

    same_input(entities, was, now, key)
  }

  same_transfer(entities, was, entities, now, id, change)
}

// A change is still current if its entries and what its parties carry into it are the same.
pub proof fn same_transfer(
  entities_were: Entities,
  was: Ledger,
  entities: Entities,
  now: Ledger,
  id: ChangeId,
  change: Change,
) {
  require is_current(entities_were, was, id, change)
  require every party: EntityId {
    identical(was.row((party, change.date, id)), now.row((party, change.date, id)))
  }

  require every party: EntityId, year: Year, measure: Measure {
    if change.terms.is_party(party) {
      cents_into(entities, now, (party, change.date, id), year, measure)
        == cents_into(entities_were, was, (party, change.date, id), year, measure)
    }
  }

  claim is_current(entities, now, id, change)

  prove every transfer: Transfer {
    if is_recorded(transfer, entities_were, was, id, change) {
      is_recorded(transfer, entities, now, id, change)
    }
  }
}

pub proof fn equal_change_is_current(
  entities: Entities,
  ledger: Ledger,
  id: ChangeId,
  change: Change,
  other: Change,
) {
  require change == other, is_current(entities, ledger, id, change)
  claim is_current(entities, ledger, id, other)

  prove every party: EntityId { change.terms.is_party(party) == other.terms.is_party(party) }
  prove every transfer: Transfer {
    if is_recorded(transfer, entities, ledger, id, change) {
      is_recorded(transfer, entities, ledger, id, other)
    }
  } by {
    ownership.equal_terms_agree(
      change.terms, other.terms, transfer.before, transfer.after, transfer.inherited,
    )
  }
}

spec fn is_since_previous(ledger: Ledger, key: EntryKey, other: EntryKey) -> Bool {
  other.0 == key.0
    and other < key
    and not (previous_entry(ledger, key) is some(previous) and other < previous)
}
