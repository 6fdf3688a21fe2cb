// Finds what one write did to the records that the ledger is built from.
import ./experience { Experience, Year }
import ./ownership { EntityId }
import ./state { ChangeId, State }

// The changes that were recorded, corrected or withdrawn, and the own years that were reported,
// replaced or removed.
pub data Edits { changes: List<ChangeId> = [], years: List<(EntityId, Year)> = [] }

// `before` and `after` are the two ends of one transaction.
pub fn between(before: State, after: State) -> Edits {
  var edits = Edits {}
  _ = after.changes.all_changes(before.changes, (id, _, _) => {
    edits.changes.push(id)
    true
  })

  _ = after.entities.all_changes(before.entities, (id, was, now) => {
    for year in differing_years(was?.own else Experience(), now?.own else Experience()) {
      edits.years.push((id, year))
    }

    true
  })

  edits
}

fn differing_years(was: Experience, now: Experience) -> List<Year> {
  was.keys().filter(year => now.get(year) != was.get(year))
    + now.keys().filter(year => not was.has(year))
}
