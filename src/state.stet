// The stored data. state_rules.stet has the rules that every write to it has to follow.
part state_rules

import time { Date }
import server/saved_state { Tx }
import server/store
import ./built { is_built }
import ./conflicts { repeats_none }
import ./experience { Experience }
import ./ownership { Change, EntityId }
import ./rebuilds
import ./sale_key { SaleKey }

pub type Name = Text
  where not it.is_blank() and it.char_count() <= 200, "must have 1 to 200 characters"

// `own` is what the entity reported for itself, without anything that it inherited.
pub data Entity { name: Name, own: Experience = Map() }

// These come from `tx.new_id()`, so they sort in the order that the changes were first recorded.
pub type ChangeId = Text

pub data ChangeIndexes {
  // The order in which changes take effect.
  order: store.Index<(Date, ChangeId)>,
  // The same order, for each entity that takes part.
  party: store.Index<(EntityId, Date, ChangeId)>,
  ended: store.Index<EntityId>,
  // This isn't unique, since an older release may have saved a sale twice.
  sale: store.Index<SaleKey>,
}

pub ChangeIndexes is store.Indexes<ChangeId, Change> {
  fn add_keys(edit self, id: ChangeId, change: Change) {
    claim if sale_key.of(change) is some(key) { @sale.has(key) }

    @order.add((change.date, id))
    for entity in change.terms.parties() { @party.add((entity, change.date, id)) }
    for entity in change.terms.ended() { @ended.add(entity) }
    if sale_key.of(change) is some(key) { @sale.add(key) }
  }
}

// What one change did to one of its parties. `inherited` is none unless it's a successor, and
// `carried` is all that it had just afterward.
pub data Entry { inherited: Experience?, carried: Experience }

pub type EntryKey = (EntityId, Date, ChangeId)

pub type Entities = store.Table<EntityId, Entity>
pub type Changes = store.Table<ChangeId, Change, store.InMemory, ChangeIndexes>
pub type Ledger = store.Table<EntryKey, Entry>

const max_entities = 500_000

pub type State {
  pub entities: Entities = store.Table(max_rows: max_entities),
  pub changes: Changes = store.Table(),
  // ledger.stet works this out from the other two tables. It's saved all the same, since a server
  // that starts on a full disk can't edit even an unsaved table, and should still answer queries.
  pub ledger: Ledger = store.Table(),
}

pub State is store.Tables

pub const database = saved_state.Database<State>.new()

// Reads part of the change that an entry or an index refers to. A change may have thousands of
// parties, and be asked about once for each, so this doesn't copy it.
pub fn State.read_change<T: Owned>(self, id: ChangeId, part: fn(Change) -> T) -> T {
  @changes.read(id, part) else panic("the id is that of a stored change")
}

pub fn State.date_of(self, id: ChangeId) -> Date { @read_change(id, change => change.date) }

// The date on which an entity ends, which may be in the future.
pub fn State.end_of(self, id: EntityId) -> Date? {
  @date_of(try @changes.all_with_key(it => it.ended, id).keys().first())
}
