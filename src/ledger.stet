// Builds the ledger, which has an entry for each party to each change, by replaying the changes in
// order. After an edit it replays just the changes whose input may be different.
import sorted { SortedSet }
import time { Date }
import ./carried { Entities }
import ./edits { Edits }
import ./experience { Experience }
import ./ownership { Change, EntityId, Holdings }
import ./state { ChangeId, Entry, State }
import ./timeline { EntryKey, Ledger }

// The changes that have yet to be replayed, in the order that they take effect.
type Pending = SortedSet<(Date, ChangeId)>

// Replays every change, and removes any entry that no change accounts for. Like the other rebuilds,
// it returns the entities whose entries it altered.
pub fn rebuild_all(edit state: State) -> Set<EntityId> {
  var pending = Pending()
  for id in state.changes.all().keys() { _ = pending.add((state.date_of(id), id)) }
  strays = state.ledger.all().keys().filter(key => not is_accounted_for(state, key))
  rebuild(edit state, strays, pending)
}

fn is_accounted_for(state: State, key: EntryKey) -> Bool {
  (entity, date, id) = key
  state.changes.read(id, change => change.date == date and change.terms.involves(entity)) else false
}

// Brings the ledger up to date with the edits that were made to the records since `before`.
pub fn catch_up(before: State, edit after: State, edits: Edits) -> Set<EntityId> {
  var pending = Pending(), outdated = List<EntryKey>()
  for id in edits.changes {
    if after.changes.has(id) { _ = pending.add((after.date_of(id), id)) }
    if before.changes.get(id) is some(Change { date, terms }) {
      for party in terms.parties() { outdated.push((party, date, id)) }
    }
  }

  for (entity, year) in edits.years {
    first_day = Date { year, month: 1, day: 1 }
    schedule(edit pending, timeline.around_day(after.ledger, entity, first_day).next)
  }

  rebuild(edit after, outdated, pending)
}

// Removes the outdated entries, and replays the pending changes. Wherever that alters a party's
// entry, its next change is replayed too. The earliest always goes first, so none is replayed
// twice.
fn rebuild(edit state: State, outdated: [EntryKey], take pending: Pending) -> Set<EntityId> {
  var altered = Set<EntityId>()
  for key in outdated {
    schedule(edit pending, timeline.around_change(state.ledger, key).next)
    state.ledger.remove(key)
    altered.add(key.0)
  }

  while pending.pop_first() is some((date, id)) {
    // An entry that was scheduled may have turned out to be outdated itself.
    change = state.changes.get(id) else continue
    if change.date != date { continue }
    write(
      edit state.ledger,
      replay(state.entities, state.ledger, id, change),
      edit pending,
      edit altered,
    )
  }

  altered
}

fn schedule(edit pending: Pending, entry: EntryKey?) {
  if entry is some((_, date, id)) { _ = pending.add((date, id)) }
}

// An entry as it should be, and the same entity's next one, which depends on it.
data Update { key: EntryKey, entry: Entry, next: EntryKey? }

// Works out a change's entries from what its parties carry into it.
fn replay(entities: Entities, ledger: Ledger, id: ChangeId, change: Change) -> List<Update> {
  parties = change.terms.parties().keys()
  var held = Holdings(), nexts = List<EntryKey?>()
  for party in parties {
    key = (party, change.date, id)
    neighbors = timeline.around_change(ledger, key)
    held[party] = carried.into_change(entities, ledger, key, neighbors.previous)
    nexts.push(neighbors.next)
  }

  var inherited = change.terms.transfer(edit held), updates = List<Update>()
  for at, party in parties {
    entry = Entry {
      inherited: inherited.swap_remove(party),
      carried: held.swap_remove(party) else Experience(),
    }

    updates.push(Update { key: (party, change.date, id), entry, next: nexts[at] })
  }

  updates
}

// Saves the entries that are new or different, and schedules the changes that depend on those.
fn write(
  edit ledger: Ledger,
  take updates: List<Update>,
  edit pending: Pending,
  edit altered: Set<EntityId>,
) {
  for update in take updates {
    if ledger.get(update.key) == update.entry { continue }
    schedule(edit pending, update.next)
    altered.add(update.key.0)
    ledger.put(update.key, update.entry)
  }
}

pub fn change_by_id(state: State, id: ChangeId) -> Change {
  state.changes.get(id) else panic("the id is that of a stored change")
}
