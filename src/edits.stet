// Finds what one write did to the records that the ledger is built from.
import server/store
import ./carried { own_cents }
import ./experience { Experience, Measure, Year }
import ./ownership { EntityId }
import ./state { ChangeId, Entities, State }

// The changes that were recorded, corrected or withdrawn, and the own years that were reported,
// replaced or removed.
pub data Edits { changes: List<ChangeId>, years: List<(EntityId, Year)> }

// Whether they include all that's different between the two states' records.
pub spec fn Edits.are_complete(self, before: State, after: State) -> Bool {
  (every id: ChangeId {
    @changes.has(id) or before.changes.row(id) == after.changes.row(id)
  })
    and every entity: EntityId, year: Year, measure: Measure {
      @years.has((entity, year))
        or own_cents(before.entities, entity, year, measure)
          == own_cents(after.entities, entity, year, measure)
    }
}

pub spec fn is_one_write(before: State, after: State) -> Bool {
  after.entities.has_same_origin(before.entities) and after.changes.has_same_origin(before.changes)
}

// `before` and `after` are the two ends of one transaction.
pub fn between(before: State, after: State) -> Edits {
  claim if is_one_write(before, after) { result.are_complete(before, after) }

  Edits {
    changes: edited_keys(before.changes, after.changes),
    years: edited_years(before.entities, after.entities),
  }
}

// A proof can't follow `all_changes` into a closure that collects, so this goes through the edited
// rows a second time, to check that it missed none.
fn edited_keys<K: store.SavedKey + Key + Copy + Owned, V: Equal + Copy + Owned, By: store.Indexes<K, V>>(
  before: store.Table<K, V, store.InMemory, By>,
  after: store.Table<K, V, store.InMemory, By>,
) -> List<K> {
  claim if after.has_same_origin(before) {
    every key: K { result.has(key) or before.row(key) == after.row(key) }
  }

  var keys = Set<K>()
  _ = after.all_changes(before, (key, _, _) => {
    keys.add(key)
    true
  })

  if not after.all_changes(before, (key, _, _) => keys.has(key)) {
    panic("each edit was collected")
  }

  keys.keys()
}

fn edited_years(before: Entities, after: Entities) -> List<(EntityId, Year)> {
  claim if after.has_same_origin(before) {
    every entity: EntityId, year: Year, measure: Measure {
      result.has((entity, year))
        or own_cents(before, entity, year, measure) == own_cents(after, entity, year, measure)
    }
  }

  var years = List<(EntityId, Year)>()
  ids = edited_keys(before, after)
  for done, id in ids {
    invariant every entity: EntityId, year: Year, measure: Measure {
      not ids[..done].has(entity)
        or years.has((entity, year))
        or own_cents(before, entity, year, measure) == own_cents(after, entity, year, measure)
    }

    differing =
      differing_years(before.get(id)?.own else Experience(), after.get(id)?.own else Experience())
    more = differing.map(year => (id, year))
    prove every year: Year {
      if differing.has(year) { more.has((id, year)) }
    }

    years.append(more)
  }

  years
}

fn differing_years(was: Experience, now: Experience) -> List<Year> {
  claim every year: Year { result.has(year) == (was.get(year) != now.get(year)) }

  was.keys().filter(year => now.get(year) != was.get(year))
    + now.keys().filter(year => not was.has(year))
}
