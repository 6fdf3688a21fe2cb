// Which edits leave a change's entries current, and what follows if they are.
part of built

// What an entity carries into a change depends on no entry before its previous one.
pub proof fn same_input(entities: Entities, was: Ledger, now: Ledger, key: EntryKey) {
  require every other: EntryKey {
    if is_since_previous(was, key, other) { identical(was.row(other), now.row(other)) }
  }

  claim every year: Year, measure: Measure {
    cents_into(entities, now, key, year, measure) == cents_into(entities, was, key, year, measure)
  }

  prove previous_entry(now, key) == previous_entry(was, key)
}

// Editing one change's entries can only put its parties' next changes out of date.
pub proof fn others_stay_current(
  entities: Entities,
  changes: Changes,
  was: Ledger,
  now: Ledger,
  pending: Pending,
  edited: ChangeId,
) {
  require every key: EntryKey {
    identical(was.row(key), now.row(key))
      or (key.2 == edited and pending.covers(next_entry(was, key)))
  }

  claim every id: ChangeId {
    if changes.row(id) is some(change)
        and id != edited
        and not pending.has((change.date, id))
        and is_current(entities, was, id, change) {
      is_current(entities, now, id, change)
    }
  } by {
    if changes.row(id) is some(change) { stays_current(entities, was, now, pending, id, change) }
  }
}

proof fn stays_current(
  entities: Entities,
  was: Ledger,
  now: Ledger,
  pending: Pending,
  id: ChangeId,
  change: Change,
) {
  require is_current(entities, was, id, change), not pending.has((change.date, id))
  require every key: EntryKey {
    identical(was.row(key), now.row(key)) or (key.2 != id and pending.covers(next_entry(was, key)))
  }

  claim is_current(entities, now, id, change)

  prove every party: EntityId, year: Year, measure: Measure {
    if change.terms.is_party(party) {
      cents_into(entities, now, (party, change.date, id), year, measure)
        == cents_into(entities, was, (party, change.date, id), year, measure)
    }
  } by {
    spec key = (party, change.date, id)
    prove was.row(key) is not none

    // So an edit since its previous entry would have made this change pending, and there was none.
    prove every other: EntryKey {
      if is_since_previous(was, key, other) { next_entry(was, other) == some(key) }
    }

    same_input(entities, was, now, key)
  }

  same_transfer(entities, was, entities, now, id, change)
}

// A change is still current if its entries and what its parties carry into it are the same.
pub proof fn same_transfer(
  entities_were: Entities,
  was: Ledger,
  entities: Entities,
  now: Ledger,
  id: ChangeId,
  change: Change,
) {
  require is_current(entities_were, was, id, change)
  require every party: EntityId {
    identical(was.row((party, change.date, id)), now.row((party, change.date, id)))
  }

  require every party: EntityId, year: Year, measure: Measure {
    if change.terms.is_party(party) {
      cents_into(entities, now, (party, change.date, id), year, measure)
        == cents_into(entities_were, was, (party, change.date, id), year, measure)
    }
  }

  claim is_current(entities, now, id, change)

  prove every transfer: Transfer {
    if is_recorded(transfer, entities_were, was, id, change) {
      is_recorded(transfer, entities, now, id, change)
    }
  }
}

pub proof fn equal_change_is_current(
  entities: Entities,
  ledger: Ledger,
  id: ChangeId,
  change: Change,
  other: Change,
) {
  require change == other, is_current(entities, ledger, id, change)
  claim is_current(entities, ledger, id, other)

  prove every party: EntityId { change.terms.is_party(party) == other.terms.is_party(party) }
  prove every transfer: Transfer {
    if is_recorded(transfer, entities, ledger, id, change) {
      is_recorded(transfer, entities, ledger, id, other)
    }
  } by {
    ownership.equal_terms_agree(
      change.terms, other.terms, transfer.before, transfer.after, transfer.inherited,
    )
  }
}

proof fn entry_is_left_alone(
  entities: Entities,
  ledger: Ledger,
  id: ChangeId,
  change: Change,
  party: EntityId,
  year: Year,
  measure: Measure,
) {
  require is_current(entities, ledger, id, change), change.terms.is_party(party)
  require change.terms.stops_short_of(year)
  claim is_left_alone(entities, ledger, (party, change.date, id), year, measure)

  prove every transfer: Transfer {
    if is_recorded(transfer, entities, ledger, id, change) {
      is_left_alone(entities, ledger, (party, change.date, id), year, measure)
    }
  } by {
    ownership.nothing_moves(
      change.terms, transfer.before, transfer.after, transfer.inherited, party, year, measure,
    )
  }
}

spec fn is_since_previous(ledger: Ledger, key: EntryKey, other: EntryKey) -> Bool {
  other.0 == key.0
    and other < key
    and not (previous_entry(ledger, key) is some(previous) and other < previous)
}
