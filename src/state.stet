// The stored data, and the rules that every change to it has to follow.
import server/saved_state { Tx }
import server/store
import ./experience { Experience }
import ./ownership { EntityId }

pub type Name = Text
  where not it.is_blank() and it.char_count() <= 200, "must have 1 to 200 characters"

// `own` is what the entity reported for itself, without anything that it inherited.
pub data Entity { name: Name, own: Experience = Map() }

const max_entities = 500_000

pub type State { pub entities: store.Table<EntityId, Entity> = store.Table(max_rows: max_entities) }

pub State is store.Tables

pub const database = saved_state.Database<State>.new()

pub State is saved_state.Stored {
  fn rules(before: State, after: State, edit tx: Tx) {
    State { entities } = after

    none_removed = entities.all_changes(before.entities, (_, _, entity) => entity is not none)
    tx.guard_rule("an entity is never removed", none_removed)
  }
}
