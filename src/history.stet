// Finds the part of the records that a query for sources or holders depends on. It follows the
// ledger's keys from one change to the next, so it never looks at unrelated history.
import time { Date }
import ./carried
import ./experience { Experience, Year }
import ./ownership { Change, EntityId, began_before }
import ./state { ChangeId, EntryKey, State }
import ./timeline

// `changes` are in order of effect, and `own` has what the sources that matter reported.
pub data History { changes: List<(ChangeId, Change)> = [], own: Map<EntityId, Experience> = Map() }

// All that decides what an entity carries on a date, for the years from `first_year` on.
pub fn behind(state: State, entity: EntityId, as_of: Date, first_year: Year) -> History {
  var search = Search { first_year, sources: Set.of([entity]) }
  search.go_back(state, timeline.around_day(state.ledger, entity, as_of).previous)
  search.finish(state)
}

// All that decides where an entity's own years, from `first_year` on, are on a date.
pub fn ahead(state: State, entity: EntityId, as_of: Date, first_year: Year) -> History {
  var search = Search { first_year, sources: Set.of([entity]) }
  search.go_forward(state, carried.taker_of(state.ledger, entity, first_year), as_of)
  search.finish(state)
}

type Search {
  first_year: Year,
  sources: Set<EntityId>,
  // The changes whose predecessors have their whole past in the history.
  explained: Set<ChangeId> = Set(),
  // The changes whose successors have been followed.
  followed: Set<ChangeId> = Set(),
  gone_back: Set<EntryKey> = Set(),
  gone_forward: Set<EntryKey> = Set(),
}

// Adds the changes that made up what an entity carries after this entry.
fn Search.go_back(edit self, state: State, latest: EntryKey?) {
  var waiting: List<EntryKey?> = [latest]
  while waiting.pop() is some(next) {
    key = next else continue
    (_, date, id) = key
    if not began_before(@first_year, date) or @gone_back.has(key) { continue }
    @gone_back.add(key)
    waiting.push(timeline.around_change(state.ledger, key).previous)
    if @explained.has(id) or @ignores(state, id) { continue }
    terms = stored(state, id).terms
    if terms is :new_start(_) { continue }
    @explained.add(id)
    for predecessor in terms.predecessors() {
      @sources.add(predecessor)
      waiting.push((predecessor, date, id))
    }
  }
}

// Adds the changes that pass on what an entity carries into this entry, wherever that goes.
fn Search.go_forward(edit self, state: State, first: EntryKey?, as_of: Date) {
  var waiting: List<EntryKey?> = [first]
  while waiting.pop() is some(next) {
    key = next else continue
    (holder, date, id) = key
    if date > as_of or @gone_forward.has(key) { continue }
    @gone_forward.add(key)
    if not passes_on(state, id, holder) or @ignores(state, id) {
      waiting.push(timeline.around_change(state.ledger, key).next)
      continue
    }

    if @followed.has(id) { continue }
    @followed.add(id)
    terms = stored(state, id).terms
    if terms is :new_start(_) { continue }

    // Who draws which cents depends on the seller's other sources. No other rule needs them.
    if terms is :partial_sale(_) { @go_back(state, key) }
    for successor in terms.successors() {
      waiting.push(timeline.around_change(state.ledger, (successor, date, id)).next)
    }
  }
}

// A sale that stops short of the first year leaves all the later ones alone too.
fn Search.ignores(self, state: State, id: ChangeId) -> Bool {
  state.read_change(id, change => not change.applies_to(@first_year))
}

fn Search.finish(self, state: State) -> History {
  changes = @explained.union(@followed).map(id => (id, stored(state, id)))
  History {
    changes: changes.sorted_by(((id, change)) => (change.date, id[..])),
    own: Map.of(@sources.keys(), id => {
      (id, state.entities.get(id)?.own else panic("a change's entities are registered"))
    }),
  }
}

fn stored(state: State, id: ChangeId) -> Change { state.read_change(id, change => change) }

fn passes_on(state: State, id: ChangeId, entity: EntityId) -> Bool {
  state.read_change(id, change => change.terms.compute_is_predecessor(entity))
}
