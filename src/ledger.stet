// Builds the ledger, which has an entry for each party to each change, by replaying the changes in
// order. After an edit it replays just the changes whose input may be different.
import sorted { SortedSet }
import time { Date }
import ./built { Transfer, is_current, is_entry_for, is_recorded, starts_from }
import ./carried { Entities, cents_into }
import ./edits { Edits }
import ./experience { Experience, Measure, Year }
import ./ownership { Change, EntityId, Holdings, cents_of }
import ./state { ChangeId, Entry, State }
import ./timeline { EntryKey, Ledger, next_entry }

// The changes that have yet to be replayed, in the order that they take effect.
type Pending = SortedSet<(Date, ChangeId)>

// Replays every change, and removes any entry that no change accounts for. Like the other rebuilds,
// it returns the entities whose entries it altered.
pub fn rebuild_all(edit state: State) -> Set<EntityId> {
  var pending = Pending()
  for id in state.changes.all().keys() { _ = pending.add((state.date_of(id), id)) }
  strays = state.ledger.all().keys().filter(key => not is_accounted_for(state, key))
  rebuild(edit state, strays, pending)
}

fn is_accounted_for(state: State, key: EntryKey) -> Bool {
  (entity, date, id) = key
  state.changes.read(id, change => change.date == date and change.terms.involves(entity)) else false
}

// Brings the ledger up to date with the edits that were made to the records since `before`.
pub fn catch_up(before: State, edit after: State, edits: Edits) -> Set<EntityId> {
  var pending = Pending(), outdated = List<EntryKey>()
  for id in edits.changes {
    if after.changes.has(id) { _ = pending.add((after.date_of(id), id)) }
    if before.changes.get(id) is some(Change { date, terms }) {
      for party in terms.parties() { outdated.push((party, date, id)) }
    }
  }

  for (entity, year) in edits.years {
    first_day = Date { year, month: 1, day: 1 }
    schedule(edit pending, timeline.around_day(after.ledger, entity, first_day).next)
  }

  rebuild(edit after, outdated, pending)
}

// Removes the outdated entries, and replays the pending changes. Wherever that alters a party's
// entry, its next change is replayed too. The earliest always goes first, so none is replayed
// twice.
fn rebuild(edit state: State, outdated: [EntryKey], take pending: Pending) -> Set<EntityId> {
  var altered = Set<EntityId>()
  for key in outdated {
    schedule(edit pending, timeline.around_change(state.ledger, key).next)
    state.ledger.remove(key)
    altered.add(key.0)
  }

  while pending.pop_first() is some((date, id)) {
    // An entry that was scheduled may have turned out to be outdated itself.
    change = state.changes.get(id) else continue
    if change.date != date { continue }
    replay(state.entities, edit state.ledger, id, change, edit pending, edit altered)
  }

  altered
}

fn schedule(edit pending: Pending, entry: EntryKey?) {
  if entry is some((_, date, id)) { _ = pending.add((date, id)) }
}

// Works out a change's entries, saves those that are new or different, and schedules the changes
// that depend on them.
fn replay(
  entities: Entities,
  edit ledger: Ledger,
  id: ChangeId,
  change: Change,
  edit pending: Pending,
  edit altered: Set<EntityId>,
) {
  claim is_current(entities, ledger, id, change)

  Inputs { held, nexts } = take inputs(entities, ledger, id, change)
  var after = held
  spec before = after
  var inherited = change.terms.transfer(edit after)
  spec transfer = Transfer { before, after, inherited }
  for party, next in nexts {
    invariant every each: EntityId {
      if _rest.has(each) {
        identical(inherited.get(each), transfer.inherited.get(each))
          and identical(after.get(each), transfer.after.get(each))
      } else if nexts.has(each) {
        ledger.row((each, change.date, id)) is some(saved)
          and is_entry_for(saved, each, transfer.after, transfer.inherited)
      } else {
        true
      }
    }

    invariant every key: EntryKey {
      identical(ledger.row(key), (old ledger).row(key)) or (key.1 == change.date and key.2 == id)
    }

    entry = Entry {
      inherited: inherited.swap_remove(party),
      carried: after.swap_remove(party) else Experience(),
    }

    prove is_entry_for(entry, party, transfer.after, transfer.inherited)
    key = (party, change.date, id)
    if ledger.get(key) == entry { continue }
    schedule(edit pending, next)
    altered.add(party)
    ledger.put(key, entry)
  }

  prove every party: EntityId, year: Year, measure: Measure {
    cents_into(entities, ledger, (party, change.date, id), year, measure)
      == cents_into(entities, old ledger, (party, change.date, id), year, measure)
  } by {
    built.same_input(entities, old ledger, ledger, (party, change.date, id))
  }

  prove is_recorded(transfer, entities, ledger, id, change)
}

// What each party carries into a change, and its next entry, which depends on this one.
data Inputs { held: Holdings = Map(), nexts: Map<EntityId, EntryKey?> = Map() }

fn inputs(entities: Entities, ledger: Ledger, id: ChangeId, change: Change) -> Inputs {
  claim starts_from(result.held, entities, ledger, id, change)
  claim every party: EntityId { result.nexts.has(party) == change.terms.is_party(party) }
  claim every party, next in result.nexts { next == next_entry(ledger, (party, change.date, id)) }

  parties = change.terms.parties()
  var held = Holdings(), nexts = Map<EntityId, EntryKey?>()
  for party in parties {
    invariant every each: EntityId {
      nexts.has(each) == (parties.has(each) and not _rest.has(each))
        and held.has(each) == nexts.has(each)
    }

    invariant every each, next in nexts { next == next_entry(ledger, (each, change.date, id)) }
    invariant every each: EntityId, year: Year, measure: Measure {
      if nexts.has(each) {
        cents_of(held, each, year, measure)
          == cents_into(entities, ledger, (each, change.date, id), year, measure)
      }
    }

    key = (party, change.date, id)
    neighbors = timeline.around_change(ledger, key)
    held[party] = carried.into_change(entities, ledger, key, neighbors.previous)
    nexts[party] = neighbors.next
  }

  Inputs { held, nexts }
}

pub fn change_by_id(state: State, id: ChangeId) -> Change {
  state.changes.get(id) else panic("the id is that of a stored change")
}
