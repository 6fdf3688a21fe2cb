// Searches the records for two that contradict each other, or for a sale that's there twice.
import time { Date }
import ./ownership { Change, EntityId, began_before }
import ./sale_key
import ./state { ChangeId, Changes, State }

// Each name is also the `error` that a client is sent.
pub type Kind = unknown_entity | change_after_end | year_after_end | duplicate_change

// A way in which the records about one entity contradict each other. It has the day that the entity
// ends, or the sale that's repeated, if that's what it's about.
pub data Conflict {
  kind: Kind,
  entity: EntityId,
  ends_on: Date? = none,
  repeated: ChangeId? = none,
}

// An entity's end has to come after its other changes and the start of its own years. Otherwise it
// would be sold twice, or be left with experience that no successor gets.
pub fn of_entity(state: State, id: EntityId) -> Conflict? {
  entity = state.entities.get(id) else return Conflict { kind: :unknown_entity, entity: id }
  latest = state.changes.all_by(it => it.party).under(id).reversed().limit(1).keys()
  for ending in state.changes.all_with_key(it => it.ended, id).keys() {
    ends_on = state.date_of(ending)
    if not latest.has(ending) {
      return Conflict { kind: :change_after_end, entity: id, ends_on }
    }

    if entity.own.any((year, _) => not began_before(year, ends_on)) {
      return Conflict { kind: :year_after_end, entity: id, ends_on }
    }
  }

  none
}

// Whether no other stored change is the same sale.
pub spec fn repeats_none(changes: Changes, id: ChangeId, change: Change) -> Bool {
  every other: ChangeId {
    if other != id and changes.row(other) is some(stored) { not change.repeats(stored) }
  }
}

// The first stored sale that this change repeats, other than the one with its own id.
pub fn repeated_sale(changes: Changes, id: ChangeId, change: Change) -> ChangeId? {
  claim (result is none) == repeats_none(changes, id, change)
  claim if result is some(other) {
    other != id and changes.row(other) is some(stored) and change.repeats(stored)
  }

  prove every other: ChangeId {
    if changes.row(other) is some(stored) and change.repeats(stored) {
      sale_key.of(change) is not none and sale_key.of(change) == sale_key.of(stored)
    }
  } by {
    if changes.row(other) is some(stored) { sale_key.repeats_share_a_key(change, stored) }
  }

  alike = changes.all_with_key(it => it.sale, try sale_key.of(change)).to_list()
  alike.first_where(((other, stored)) => other != id and change.compute_repeats(stored))?.0
}
