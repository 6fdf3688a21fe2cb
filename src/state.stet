// The stored data, and the rules that every change to it has to follow.
import time { Date }
import server/saved_state { Tx }
import server/store
import ./built { is_built }
import ./experience { Experience, Year }
import ./ownership { Change, EntityId, SaleKey, began_before }
import ./rebuilds

pub type Name = Text
  where not it.is_blank() and it.char_count() <= 200, "must have 1 to 200 characters"

// `own` is what the entity reported for itself, without anything that it inherited.
pub data Entity { name: Name, own: Experience = Map() }

// These come from `tx.new_id()`, so they sort in the order that the changes were first recorded.
pub type ChangeId = Text

pub data ChangeIndexes {
  // The order in which changes take effect.
  order: store.Index<(Date, ChangeId)>,
  // The same order, for each entity that takes part.
  party: store.Index<(EntityId, Date, ChangeId)>,
  ended: store.Index<EntityId>,
  // This isn't unique, since an older release may have saved a sale twice.
  sale: store.Index<SaleKey>,
}

pub ChangeIndexes is store.Indexes<ChangeId, Change> {
  fn add_keys(edit self, id: ChangeId, change: Change) {
    claim if change.sale_key() is some(key) { @sale.has(key) }

    @order.add((change.date, id))
    for entity in change.terms.parties() { @party.add((entity, change.date, id)) }
    for entity in change.terms.ended() { @ended.add(entity) }
    if change.sale_key() is some(key) { @sale.add(key) }
  }
}

// What one change did to one of its parties. `inherited` is none unless it's a successor, and
// `carried` is all that it had just afterward.
pub data Entry { inherited: Experience?, carried: Experience }

pub type EntryKey = (EntityId, Date, ChangeId)

pub type Entities = store.Table<EntityId, Entity>
pub type Changes = store.Table<ChangeId, Change, store.InMemory, ChangeIndexes>
pub type Ledger = store.Table<EntryKey, Entry>

const max_entities = 500_000

pub type State {
  pub entities: Entities = store.Table(max_rows: max_entities),
  pub changes: Changes = store.Table(),
  // ledger.stet works this out from the other two tables. It's saved all the same, since a server
  // that starts on a full disk can't edit even an unsaved table, and should still answer queries.
  pub ledger: Ledger = store.Table(),
}

pub State is store.Tables

pub const database = saved_state.Database<State>.new()

// Reads part of the change that an entry or an index refers to. A change may have thousands of
// parties, and be asked about once for each, so this doesn't copy it.
pub fn State.read_change<T: Owned>(self, id: ChangeId, part: fn(Change) -> T) -> T {
  @changes.read(id, part) else panic("the id is that of a stored change")
}

pub fn State.date_of(self, id: ChangeId) -> Date { @read_change(id, change => change.date) }

// The date on which an entity ends, which may be in the future.
pub fn State.end_of(self, id: EntityId) -> Date? {
  @date_of(try @changes.all_with_key(it => it.ended, id).keys().first())
}

// The first stored sale that this change repeats, other than the one with its own id.
pub fn State.repeated_by(self, id: ChangeId, change: Change) -> ChangeId? {
  claim (result is none) == repeats_none(@changes, id, change)
  claim if result is some(other) {
    other != id and @changes.row(other) is some(stored) and change.repeats(stored)
  }

  prove every other: ChangeId {
    if @changes.row(other) is some(stored) and change.repeats(stored) {
      change.sale_key() is not none and change.sale_key() == stored.sale_key()
    }
  } by {
    if @changes.row(other) is some(stored) { ownership.repeats_share_a_key(change, stored) }
  }

  alike = @changes.all_with_key(it => it.sale, try change.sale_key()).to_list()
  alike.first_where(((other, stored)) => other != id and change.is_same_sale(stored))?.0
}

// A way in which the records about one entity contradict each other.
pub type Conflict = unknown_entity | change_after_end(ends_on: Date) | year_after_end(ends_on: Date)

// An entity's end has to come after its other changes and the start of its own years. Otherwise it
// would be sold twice, or be left with experience that no successor gets.
pub fn State.conflict(self, id: EntityId) -> Conflict? {
  entity = @entities.get(id) else return :unknown_entity
  latest = @changes.all_by(it => it.party).under(id).reversed().limit(1).keys()
  for ending in @changes.all_with_key(it => it.ended, id).keys() {
    ends_on = @date_of(ending)
    if not latest.has(ending) { return :change_after_end(ends_on) }
    if entity.own.any((year, _) => not began_before(year, ends_on)) {
      return :year_after_end(ends_on)
    }
  }

  none
}

spec fn is_in_range(date: Date) -> Bool {
  Date { year: 1900, month: 1, day: 1 } <= date <= Date { year: 2199, month: 12, day: 31 }
}

// Whether no other stored change is the same sale.
pub spec fn repeats_none(changes: Changes, id: ChangeId, change: Change) -> Bool {
  every other: ChangeId {
    if other != id and changes.row(other) is some(stored) { not change.repeats(stored) }
  }
}

// Whether each change that a write recorded or corrected passes the test.
spec fn every_saved(before: State, after: State, test: fn(ChangeId, Change) -> Bool) -> Bool {
  every id: ChangeId {
    if after.changes.row(id) is some(change)
        and not identical(before.changes.row(id), some(change)) {
      test(id, change)
    }
  }
}

pub State is saved_state.Stored {
  fn add_to_change(before: State, edit after: State, edit tx: Tx) {
    rebuilds.after_write(before, edit after, edit tx)
  }

  fn rules(before: State, after: State, edit tx: Tx) {
    State { entities, changes, ledger } = after

    entities_fit = entities.all_changes(before.entities, (id, _, _) => after.conflict(id) is none)
    tx.guard_rule("an entity is never removed, and has no year after its end", entities_fit)

    changes_fit = changes.all_changes(before.changes, (_, _, saved) => {
      change = saved else return true
      change.terms.parties().all(id => after.conflict(id) is none)
    })

    tx.guard_rule("a change's entities are registered, and do nothing after they end", changes_fit)

    // These are proved of what every route saves. An older release's changes may break them.
    if not tx.skips_proof {
      proved require every_saved(before, after, (_, change) => is_in_range(change.date))
      proved require every_saved(before, after, (_, change) => change.terms.strands_nothing())
      proved require every_saved(before, after, (id, change) => repeats_none(changes, id, change))
    }

    // No write leaves any successor's experience stale. This is proved of every route and never
    // runs, since it would cost as much as the rebuild. `rebuilds.at_startup` makes it true at
    // first.
    if not tx.skips_proof {
      proved require if is_built(before.entities, before.changes, before.ledger) {
        is_built(entities, changes, ledger)
      }
    }
  }
}
