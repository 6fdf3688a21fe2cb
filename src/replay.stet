// Replays one change.
part of ledger

// Works out a change's entries, saves those that are new or different, and schedules the changes
// that depend on them.
fn replay(
  entities: Entities,
  edit ledger: Ledger,
  id: ChangeId,
  change: Change,
  edit pending: Pending,
  edit altered: Set<EntityId>,
) {
  claim is_current(entities, ledger, id, change)
  claim edits_only(id, change, old ledger, ledger, pending, altered)
  claim every each: Position {
    if (old pending).has(each) { pending.has(each) }
  }

  claim every each: EntityId {
    if (old altered).has(each) { altered.has(each) }
  }

  Inputs { held, nexts } = take inputs(entities, ledger, id, change)
  var after = held
  spec before = after
  var inherited = change.terms.transfer(edit after)
  spec transfer = Transfer { before, after, inherited }
  for party, next in nexts {
    invariant every each: EntityId {
      if _rest.has(each) {
        identical(inherited.get(each), transfer.inherited.get(each))
          and identical(after.get(each), transfer.after.get(each))
      } else if nexts.has(each) {
        ledger.row((each, change.date, id)) is some(saved)
          and is_entry_for(saved, each, transfer.after, transfer.inherited)
      } else {
        true
      }
    }

    invariant edits_only(id, change, old ledger, ledger, pending, altered)
    invariant every each: Position {
      if (old pending).has(each) { pending.has(each) }
    }

    invariant every each: EntityId {
      if (old altered).has(each) { altered.has(each) }
    }

    entry = Entry {
      inherited: inherited.swap_remove(party),
      carried: after.swap_remove(party) else Experience(),
    }

    prove is_entry_for(entry, party, transfer.after, transfer.inherited)
    key = (party, change.date, id)
    if ledger.get(key) == entry { continue }
    pending.add_change_of(next)
    altered.add(party)
    ledger.put(key, entry)
  }

  prove every party: EntityId, year: Year, measure: Measure {
    cents_into(entities, ledger, (party, change.date, id), year, measure)
      == cents_into(entities, old ledger, (party, change.date, id), year, measure)
  } by {
    built.same_input(entities, old ledger, ledger, (party, change.date, id))
  }

  prove is_recorded(transfer, entities, ledger, id, change)
}

// Whether each entry that differs is this change's, with its entity noted and its next change
// pending.
spec fn edits_only(
  id: ChangeId,
  change: Change,
  was: Ledger,
  now: Ledger,
  pending: Pending,
  altered: Set<EntityId>,
) -> Bool {
  every key: EntryKey {
    identical(was.row(key), now.row(key))
      or (key.1 == change.date
        and key.2 == id
        and change.terms.is_party(key.0)
        and altered.has(key.0)
        and pending.covers(next_entry(was, key)))
  }
}

// What each party carries into a change, and its next entry, which depends on this one.
data Inputs { held: Holdings = Map(), nexts: Map<EntityId, EntryKey?> = Map() }

fn inputs(entities: Entities, ledger: Ledger, id: ChangeId, change: Change) -> Inputs {
  claim starts_from(result.held, entities, ledger, id, change)
  claim every party: EntityId { result.nexts.has(party) == change.terms.is_party(party) }
  claim every party, next in result.nexts { next == next_entry(ledger, (party, change.date, id)) }

  parties = change.terms.parties()
  var held = Holdings(), nexts = Map<EntityId, EntryKey?>()
  for party in parties {
    invariant every each: EntityId {
      nexts.has(each) == (parties.has(each) and not _rest.has(each))
        and held.has(each) == nexts.has(each)
    }

    invariant every each, next in nexts { next == next_entry(ledger, (each, change.date, id)) }
    invariant every each: EntityId, year: Year, measure: Measure {
      if nexts.has(each) {
        cents_of(held, each, year, measure)
          == cents_into(entities, ledger, (each, change.date, id), year, measure)
      }
    }

    key = (party, change.date, id)
    neighbors = timeline.around_change(ledger, key)
    held[party] = carried.into_change(entities, ledger, key, neighbors.previous)
    nexts[party] = neighbors.next
  }

  Inputs { held, nexts }
}
