// Builds the ledger, which has an entry for each party to each change, by replaying the changes in
// order. After an edit it replays just the changes whose input may be different.
part replay, proofs/ledger

import ./built {
  Transfer, accounts_for, has_no_strays, is_built, is_current, is_current_but_for, is_entry_for,
  is_recorded, starts_from,
}
import ./carried { cents_into, takes_up }
import ./edits { Edits }
import ./experience { Experience, Measure, Year }
import ./ownership { Change, EntityId, Holdings, cents_of }
import ./pending { Pending, Position }
import ./state { ChangeId, Changes, Entities, Entry, EntryKey, Ledger, State }
import ./timeline { has_entry, next_entry }

// Replays every change, and removes any entry that no change accounts for. Like `catch_up`, it
// returns the entities whose entries it altered.
pub fn rebuild_all(edit state: State) -> Set<EntityId> {
  claim is_built(state.entities, state.changes, state.ledger)
  claim differs_only_for(result, old state.ledger, state.ledger)

  var pending = Pending()
  ids = state.changes.all().keys()
  for done, id in ids {
    invariant every i in 0..done { is_scheduled(pending, state.changes, ids[i]) }

    schedule(edit pending, state.changes, id)
  }

  strays = state.ledger.all().keys().filter(key => not is_accounted_for(state.changes, key))
  prove every id: ChangeId { is_scheduled(pending, state.changes, id) }
  rebuild(state.entities, state.changes, edit state.ledger, strays, pending)
}

fn is_accounted_for(changes: Changes, key: EntryKey) -> Bool {
  claim result == accounts_for(changes, key)

  changes.read(key.2, change => change.date == key.1 and change.terms.compute_is_party(key.0))
    else false
}

// Brings the ledger up to date with the edits that were made to the records since `before`.
pub fn catch_up(before: State, edit after: State, edits: Edits) -> Set<EntityId> {
  claim differs_only_for(result, old after.ledger, after.ledger)
  claim if is_built(before.entities, before.changes, old after.ledger)
      and edits.are_complete(before, old after) {
    is_built(after.entities, after.changes, after.ledger)
  }

  pending = first_affected(after, edits)
  outdated = entry_keys(before.changes, edits.changes)
  prove if is_built(before.entities, before.changes, after.ledger)
      and edits.are_complete(before, after) {
    is_ready(pending, outdated, after.entities, after.changes, after.ledger)
  } by {
    only_affected_are_stale(before, after, edits, pending)
  }

  rebuild(after.entities, after.changes, edit after.ledger, outdated, pending)
}

// The changes that were edited, and those that take up a year that was.
fn first_affected(state: State, edits: Edits) -> Pending {
  claim has_affected(result, state, edits)

  var pending = Pending()
  for done, id in edits.changes {
    invariant every i in 0..done { is_scheduled(pending, state.changes, edits.changes[i]) }

    schedule(edit pending, state.changes, id)
  }

  for done, edited in edits.years {
    invariant every id in edits.changes { is_scheduled(pending, state.changes, id) }
    invariant every i in 0..done {
      has_taker(pending, state.ledger, edits.years[i].0, edits.years[i].1)
    }

    pending.add_change_of(carried.taker_of(state.ledger, edited.0, edited.1))
  }

  pending
}

spec fn has_affected(pending: Pending, state: State, edits: Edits) -> Bool {
  (every id in edits.changes { is_scheduled(pending, state.changes, id) })
    and every edited in edits.years { has_taker(pending, state.ledger, edited.0, edited.1) }
}

spec fn has_taker(pending: Pending, ledger: Ledger, entity: EntityId, year: Year) -> Bool {
  every key: EntryKey {
    if has_entry(ledger, entity, key) and takes_up(ledger, key, year) { pending.covers(key) }
  }
}

// The keys of the entries that these changes account for.
fn entry_keys(changes: Changes, ids: [ChangeId]) -> List<EntryKey> {
  claim every key: EntryKey {
    result.has(key) == (ids.has(key.2) and accounts_for(changes, key))
  }

  var keys = List<EntryKey>()
  for id in ids {
    change = changes.get(id) else continue
    spec earlier = keys
    parties = change.terms.parties()
    for party in parties {
      invariant every key: EntryKey {
        keys.has(key)
          == (earlier.has(key)
            or (key.1 == change.date
              and key.2 == id
              and parties.has(key.0)
              and not _rest.has(key.0)))
      }

      keys.push((party, change.date, id))
    }
  }

  keys
}

fn schedule(edit pending: Pending, changes: Changes, id: ChangeId) {
  claim is_scheduled(pending, changes, id)
  claim every each: Position {
    if (old pending).has(each) { pending.has(each) }
  }

  if changes.read(id, change => change.date) is some(date) { pending.add((date, id)) }
}

// Whether the change is pending, or isn't stored.
spec fn is_scheduled(pending: Pending, changes: Changes, id: ChangeId) -> Bool {
  if changes.row(id) is some(change) { pending.has((change.date, id)) } else { true }
}

pub spec fn differs_only_for(altered: Set<EntityId>, was: Ledger, now: Ledger) -> Bool {
  every key: EntryKey { altered.has(key.0) or identical(was.row(key), now.row(key)) }
}

// Whether removing these entries and replaying these changes is all that the ledger needs.
spec fn is_ready(
  pending: Pending,
  outdated: [EntryKey],
  entities: Entities,
  changes: Changes,
  ledger: Ledger,
) -> Bool {
  is_current_but_for(pending, entities, changes, ledger) and every key: EntryKey {
    ledger.row(key) is none or accounts_for(changes, key) or outdated.has(key)
  }
}

// Removes the outdated entries, and replays the pending changes.
fn rebuild(
  entities: Entities,
  changes: Changes,
  edit ledger: Ledger,
  outdated: [EntryKey],
  take pending: Pending,
) -> Set<EntityId> {
  proved require every key in outdated { is_scheduled(pending, changes, key.2) }
  claim differs_only_for(result, old ledger, ledger)
  claim if is_ready(old pending, outdated, entities, changes, old ledger) {
    is_built(entities, changes, ledger)
  }

  var altered = Set<EntityId>()
  for done, key in outdated {
    invariant differs_only_for(altered, old ledger, ledger)
    invariant every each: Position {
      if (old pending).has(each) { pending.has(each) }
    }

    invariant every each: EntryKey {
      ledger.row(each) is none
        or ((old ledger).row(each) is not none and not outdated[..done].has(each))
    }

    invariant if is_current_but_for(old pending, entities, changes, old ledger) {
      is_current_but_for(pending, entities, changes, ledger)
    }

    spec was = ledger
    pending.add_change_of(timeline.around_change(ledger, key).next)
    ledger.remove(key)
    altered.add(key.0)
    proof built.others_stay_current(entities, changes, was, ledger, pending, key.2)
  }

  replay_pending(entities, changes, edit ledger, pending, edit altered)
  altered
}

// Wherever a replay alters a party's entry, its next change is replayed too. The earliest always
// goes first, so none is replayed twice.
fn replay_pending(
  entities: Entities,
  changes: Changes,
  edit ledger: Ledger,
  take pending: Pending,
  edit altered: Set<EntityId>,
) {
  claim differs_only_for(altered, old ledger, ledger) and every each: EntityId {
    if (old altered).has(each) { altered.has(each) }
  }

  claim if has_no_strays(changes, old ledger) { has_no_strays(changes, ledger) }
  claim if is_current_but_for(old pending, entities, changes, old ledger) {
    every id: ChangeId {
      if changes.row(id) is some(change) { is_current(entities, ledger, id, change) }
    }
  }

  while pending.pop_first() is some((date, id)) {
    invariant if is_current_but_for(old pending, entities, changes, old ledger) {
      is_current_but_for(pending, entities, changes, ledger)
    }

    // An entry that was scheduled may have turned out to be outdated itself.
    change = changes.get(id) else continue
    if change.date != date { continue }
    spec was = ledger
    replay(entities, edit ledger, id, change, edit pending, edit altered)
    proof built.others_stay_current(entities, changes, was, ledger, pending, id)
  }
}
