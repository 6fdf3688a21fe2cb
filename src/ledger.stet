// Builds the ledger, which has an entry for each party to each change, by replaying the changes in
// order. After an edit it replays just the changes whose input may be different.
import sorted { SortedSet }
import time { Date }
import ./carried
import ./experience { Experience, Year }
import ./ownership { Change, EntityId, Holdings }
import ./state { ChangeId, Entry, State }
import ./timeline

// Where a change comes in the order that changes take effect.
type Position = (Date, ChangeId)

// Replays every change. Like the other rebuilds, it returns the entities whose entries it altered.
pub fn rebuild_all(edit state: State) -> Set<EntityId> {
  var altered = Set<EntityId>()
  for id in state.changes.all_by(it => it.order).keys() { altered.extend(replay(edit state, id)) }
  altered
}

// Call this once a change has been recorded, corrected or withdrawn. `replaced` is the version that
// was stored until then.
pub fn rebuild_from_change(edit state: State, id: ChangeId, replaced: Change?) -> Set<EntityId> {
  var stale = List<Position>(), former_parties = Set<EntityId>()
  if replaced is some(Change { date, terms }) {
    former_parties = terms.parties()
    for party in former_parties {
      state.ledger.remove((party, date, id))
      if next_change(state, party, (date, id)) is some(next) { stale.push(next) }
    }
  }

  if state.changes.get(id) is some(change) { stale.push((change.date, id)) }
  former_parties.union(rebuild(edit state, stale))
}

// Call this once one of an entity's own years has been reported, replaced or removed.
pub fn rebuild_from_year(edit state: State, entity: EntityId, year: Year) -> Set<EntityId> {
  first_day = Date { year, month: 1, day: 1 }
  later = state.changes.all_by(it => it.party).under(entity).after((entity, first_day))
  rebuild(edit state, later.limit(1).keys().map(next => (state.date_of(next), next)))
}

// Replays these changes. Wherever that alters a party's entry, its next change is replayed too. The
// earliest always goes first, so none is replayed twice.
fn rebuild(edit state: State, stale: [Position]) -> Set<EntityId> {
  var pending = SortedSet.of(stale), altered = Set<EntityId>()
  while pending.pop_first() is some(position) {
    for entity in replay(edit state, position.1) {
      altered.add(entity)
      if next_change(state, entity, position) is some(next) { _ = pending.add(next) }
    }
  }

  altered
}

// Writes a change's entries, and returns the parties whose entries are new or different.
fn replay(edit state: State, id: ChangeId) -> List<EntityId> {
  Change { date, terms } = change_by_id(state, id)
  parties = terms.parties().keys()
  var held: Holdings = Map.of(parties, party => {
    key = (party, date, id)
    (party, carried.into_change(state, key, timeline.around_change(state.ledger, key).previous))
  })

  var inherited = terms.transfer(edit held), altered = List<EntityId>()
  for party in parties {
    entry = Entry {
      inherited: inherited.swap_remove(party),
      carried: held.swap_remove(party) else Experience(),
    }

    if state.ledger.get((party, date, id)) == entry { continue }
    state.ledger.put((party, date, id), entry)
    altered.push(party)
  }

  altered
}

fn next_change(state: State, entity: EntityId, position: Position) -> Position? {
  (date, id) = position
  later = state.changes.all_by(it => it.party).under(entity).after((entity, date, id))
  later.limit(1).keys().map(next => (state.date_of(next), next)).first()
}

pub fn change_by_id(state: State, id: ChangeId) -> Change {
  state.changes.get(id) else panic("the id is that of a stored change")
}
