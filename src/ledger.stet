// Builds the ledger, which has an entry for each party to each change, by replaying the changes in
// order. After an edit it replays just the changes whose input may be different.
import time { Date }
import ./built {
  Changes, Transfer, accounts_for, has_no_strays, is_built, is_current, is_current_but_for,
  is_entry_for, is_recorded, starts_from,
}
import ./carried { Entities, cents_into }
import ./edits { Edits }
import ./experience { Experience, Measure, Year }
import ./ownership { Change, EntityId, Holdings, cents_of }
import ./pending { Pending, Position }
import ./state { ChangeId, Entry, State }
import ./timeline { EntryKey, Ledger, next_entry }

// Replays every change, and removes any entry that no change accounts for. Like `catch_up`, it
// returns the entities whose entries it altered.
pub fn rebuild_all(edit state: State) -> Set<EntityId> {
  claim is_built(state.entities, state.changes, state.ledger)
  claim differs_only_for(result, old state.ledger, state.ledger)

  var pending = Pending()
  ids = state.changes.all().keys()
  for done, id in ids {
    invariant every i in 0..done { is_scheduled(pending, state.changes, ids[i]) }

    schedule(edit pending, state.changes, id)
  }

  strays = state.ledger.all().keys().filter(key => not is_accounted_for(state.changes, key))
  prove every id: ChangeId { is_scheduled(pending, state.changes, id) }
  rebuild(state.entities, state.changes, edit state.ledger, strays, pending)
}

fn is_accounted_for(changes: Changes, key: EntryKey) -> Bool {
  claim result == accounts_for(changes, key)

  changes.read(key.2, change => change.date == key.1 and change.terms.involves(key.0)) else false
}

// Brings the ledger up to date with the edits that were made to the records since `before`.
pub fn catch_up(before: State, edit after: State, edits: Edits) -> Set<EntityId> {
  var pending = Pending(), outdated = List<EntryKey>()
  for id in edits.changes {
    schedule(edit pending, after.changes, id)
    if before.changes.get(id) is some(Change { date, terms }) {
      for party in terms.parties() { outdated.push((party, date, id)) }
    }
  }

  for (entity, year) in edits.years {
    first_day = Date { year, month: 1, day: 1 }
    pending.add_change_of(timeline.around_day(after.ledger, entity, first_day).next)
  }

  rebuild(after.entities, after.changes, edit after.ledger, outdated, pending)
}

fn schedule(edit pending: Pending, changes: Changes, id: ChangeId) {
  claim is_scheduled(pending, changes, id)
  claim every each: Position {
    if (old pending).has(each) { pending.has(each) }
  }

  if changes.read(id, change => change.date) is some(date) { pending.add((date, id)) }
}

// Whether the change is pending, or isn't stored.
spec fn is_scheduled(pending: Pending, changes: Changes, id: ChangeId) -> Bool {
  if changes.row(id) is some(change) { pending.has((change.date, id)) } else { true }
}

pub spec fn differs_only_for(altered: Set<EntityId>, was: Ledger, now: Ledger) -> Bool {
  every key: EntryKey { altered.has(key.0) or identical(was.row(key), now.row(key)) }
}

// Removes the outdated entries, and replays the pending changes.
fn rebuild(
  entities: Entities,
  changes: Changes,
  edit ledger: Ledger,
  outdated: [EntryKey],
  take pending: Pending,
) -> Set<EntityId> {
  proved require every key in outdated { is_scheduled(pending, changes, key.2) }
  claim differs_only_for(result, old ledger, ledger)
  claim if is_current_but_for(old pending, entities, changes, old ledger) and every key: EntryKey {
    (old ledger).row(key) is none or accounts_for(changes, key) or outdated.has(key)
  } {
    is_built(entities, changes, ledger)
  }

  var altered = Set<EntityId>()
  for done, key in outdated {
    invariant differs_only_for(altered, old ledger, ledger)
    invariant every each: Position {
      if (old pending).has(each) { pending.has(each) }
    }

    invariant every each: EntryKey {
      ledger.row(each) is none
        or ((old ledger).row(each) is not none and not outdated[..done].has(each))
    }

    invariant if is_current_but_for(old pending, entities, changes, old ledger) {
      is_current_but_for(pending, entities, changes, ledger)
    }

    spec was = ledger
    pending.add_change_of(timeline.around_change(ledger, key).next)
    ledger.remove(key)
    altered.add(key.0)
    proof built.others_stay_current(entities, changes, was, ledger, pending, key.2)
  }

  replay_pending(entities, changes, edit ledger, pending, edit altered)
  altered
}

// Wherever a replay alters a party's entry, its next change is replayed too. The earliest always
// goes first, so none is replayed twice.
fn replay_pending(
  entities: Entities,
  changes: Changes,
  edit ledger: Ledger,
  take pending: Pending,
  edit altered: Set<EntityId>,
) {
  claim differs_only_for(altered, old ledger, ledger) and every each: EntityId {
    if (old altered).has(each) { altered.has(each) }
  }

  claim if has_no_strays(changes, old ledger) { has_no_strays(changes, ledger) }
  claim if is_current_but_for(old pending, entities, changes, old ledger) {
    every id: ChangeId {
      if changes.row(id) is some(change) { is_current(entities, ledger, id, change) }
    }
  }

  while pending.pop_first() is some((date, id)) {
    invariant differs_only_for(altered, old ledger, ledger) and every each: EntityId {
      if (old altered).has(each) { altered.has(each) }
    }

    invariant if has_no_strays(changes, old ledger) { has_no_strays(changes, ledger) }
    invariant if is_current_but_for(old pending, entities, changes, old ledger) {
      is_current_but_for(pending, entities, changes, ledger)
    }

    // An entry that was scheduled may have turned out to be outdated itself.
    change = changes.get(id) else continue
    if change.date != date { continue }
    spec was = ledger
    replay(entities, edit ledger, id, change, edit pending, edit altered)
    proof built.others_stay_current(entities, changes, was, ledger, pending, id)
  }
}

// Works out a change's entries, saves those that are new or different, and schedules the changes
// that depend on them.
fn replay(
  entities: Entities,
  edit ledger: Ledger,
  id: ChangeId,
  change: Change,
  edit pending: Pending,
  edit altered: Set<EntityId>,
) {
  claim is_current(entities, ledger, id, change)
  claim edits_only(id, change, old ledger, ledger, pending, altered)
  claim every each: Position {
    if (old pending).has(each) { pending.has(each) }
  }

  claim every each: EntityId {
    if (old altered).has(each) { altered.has(each) }
  }

  Inputs { held, nexts } = take inputs(entities, ledger, id, change)
  var after = held
  spec before = after
  var inherited = change.terms.transfer(edit after)
  spec transfer = Transfer { before, after, inherited }
  for party, next in nexts {
    invariant every each: EntityId {
      if _rest.has(each) {
        identical(inherited.get(each), transfer.inherited.get(each))
          and identical(after.get(each), transfer.after.get(each))
      } else if nexts.has(each) {
        ledger.row((each, change.date, id)) is some(saved)
          and is_entry_for(saved, each, transfer.after, transfer.inherited)
      } else {
        true
      }
    }

    invariant edits_only(id, change, old ledger, ledger, pending, altered)
    invariant every each: Position {
      if (old pending).has(each) { pending.has(each) }
    }

    invariant every each: EntityId {
      if (old altered).has(each) { altered.has(each) }
    }

    entry = Entry {
      inherited: inherited.swap_remove(party),
      carried: after.swap_remove(party) else Experience(),
    }

    prove is_entry_for(entry, party, transfer.after, transfer.inherited)
    key = (party, change.date, id)
    if ledger.get(key) == entry { continue }
    pending.add_change_of(next)
    altered.add(party)
    ledger.put(key, entry)
  }

  prove every party: EntityId, year: Year, measure: Measure {
    cents_into(entities, ledger, (party, change.date, id), year, measure)
      == cents_into(entities, old ledger, (party, change.date, id), year, measure)
  } by {
    built.same_input(entities, old ledger, ledger, (party, change.date, id))
  }

  prove is_recorded(transfer, entities, ledger, id, change)
}

// Whether each entry that differs is this change's, with its entity noted and its next change
// pending.
spec fn edits_only(
  id: ChangeId,
  change: Change,
  was: Ledger,
  now: Ledger,
  pending: Pending,
  altered: Set<EntityId>,
) -> Bool {
  every key: EntryKey {
    identical(was.row(key), now.row(key))
      or (key.1 == change.date
        and key.2 == id
        and change.terms.is_party(key.0)
        and altered.has(key.0)
        and pending.covers(next_entry(was, key)))
  }
}

// What each party carries into a change, and its next entry, which depends on this one.
data Inputs { held: Holdings = Map(), nexts: Map<EntityId, EntryKey?> = Map() }

fn inputs(entities: Entities, ledger: Ledger, id: ChangeId, change: Change) -> Inputs {
  claim starts_from(result.held, entities, ledger, id, change)
  claim every party: EntityId { result.nexts.has(party) == change.terms.is_party(party) }
  claim every party, next in result.nexts { next == next_entry(ledger, (party, change.date, id)) }

  parties = change.terms.parties()
  var held = Holdings(), nexts = Map<EntityId, EntryKey?>()
  for party in parties {
    invariant every each: EntityId {
      nexts.has(each) == (parties.has(each) and not _rest.has(each))
        and held.has(each) == nexts.has(each)
    }

    invariant every each, next in nexts { next == next_entry(ledger, (each, change.date, id)) }
    invariant every each: EntityId, year: Year, measure: Measure {
      if nexts.has(each) {
        cents_of(held, each, year, measure)
          == cents_into(entities, ledger, (each, change.date, id), year, measure)
      }
    }

    key = (party, change.date, id)
    neighbors = timeline.around_change(ledger, key)
    held[party] = carried.into_change(entities, ledger, key, neighbors.previous)
    nexts[party] = neighbors.next
  }

  Inputs { held, nexts }
}

pub fn change_by_id(state: State, id: ChangeId) -> Change {
  state.changes.get(id) else panic("the id is that of a stored change")
}
