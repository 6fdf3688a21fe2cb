// Why a write can only put out of date the changes that `first_affected` finds.
part of ledger

proof fn only_affected_are_stale(before: State, after: State, edits: Edits, pending: Pending) {
  require is_built(before.entities, before.changes, after.ledger)
  require edits.are_complete(before, after), has_affected(pending, after, edits)
  claim is_current_but_for(pending, after.entities, after.changes, after.ledger)
  claim every key: EntryKey {
    after.ledger.row(key) is none
      or accounts_for(after.changes, key)
      or (edits.changes.has(key.2) and accounts_for(before.changes, key))
  }

  prove every id: ChangeId {
    if after.changes.row(id) is some(change) and not pending.has((change.date, id)) {
      is_current(after.entities, after.ledger, id, change)
    }
  } by {
    if after.changes.row(id) is some(change) and before.changes.row(id) is some(was) {
      built.equal_change_is_current(before.entities, after.ledger, id, was, change)
      is_unaffected(before, after, edits, pending, id, change)
    }
  }
}

proof fn is_unaffected(
  before: State,
  after: State,
  edits: Edits,
  pending: Pending,
  id: ChangeId,
  change: Change,
) {
  require edits.are_complete(before, after), has_affected(pending, after, edits)
  require is_current(before.entities, after.ledger, id, change), not pending.has((change.date, id))
  claim is_current(after.entities, after.ledger, id, change)

  built.same_transfer(before.entities, after.ledger, after.entities, after.ledger, id, change)
}
