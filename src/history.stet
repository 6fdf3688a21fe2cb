// Finds the part of the records that a query about one entity's sources depends on. It follows the
// ledger's keys from one change to the next, so it never looks at unrelated history.
import time { Date }
import ./experience { Experience, Year }
import ./ownership { Change, EntityId, began_before }
import ./state { ChangeId, State }
import ./timeline { EntryKey }

// `changes` are in order of effect, and `own` has what the sources that matter reported.
pub data History { changes: List<(ChangeId, Change)>, own: Map<EntityId, Experience> }

// All that decides what an entity carries on a date, for the years from `first_year` on.
pub fn behind(state: State, entity: EntityId, as_of: Date, first_year: Year) -> History {
  var search = Search { first_year, sources: Set.of([entity]) }
  search.go_back(state, timeline.around_day(state.ledger, entity, as_of).previous)
  search.finish(state)
}

type Search {
  first_year: Year,
  sources: Set<EntityId>,
  // The changes whose predecessors have their whole past in the history.
  explained: Set<ChangeId> = Set(),
  visited: Set<EntryKey> = Set(),
}

// Adds the changes that made up what an entity carries after this entry.
fn Search.go_back(edit self, state: State, latest: EntryKey?) {
  var waiting: List<EntryKey?> = [latest]
  while waiting.pop() is some(next) {
    key = next else continue
    (_, date, id) = key
    if not began_before(@first_year, date) or @visited.has(key) { continue }
    @visited.add(key)
    waiting.push(timeline.around_change(state.ledger, key).previous)
    if @explained.has(id) { continue }
    terms = stored(state, id).terms
    if terms is :new_start(_) { continue }
    @explained.add(id)
    for predecessor in terms.predecessors() {
      @sources.add(predecessor)
      waiting.push((predecessor, date, id))
    }
  }
}

fn Search.finish(self, state: State) -> History {
  changes = @explained.map(id => (id, stored(state, id)))
  History {
    changes: changes.sorted_by(((id, change)) => (change.date, id[..])),
    own: Map.of(@sources.keys(), id => {
      (id, state.entities.get(id)?.own else panic("a change's entities are registered"))
    }),
  }
}

fn stored(state: State, id: ChangeId) -> Change {
  state.changes.get(id) else panic("an entry's change is stored")
}
