// What happens at the end of every write: the ledger is rebuilt, and the rules are checked.
part of state

spec fn is_in_range(date: Date) -> Bool {
  Date { year: 1900, month: 1, day: 1 } <= date <= Date { year: 2199, month: 12, day: 31 }
}

// Whether each change that a write recorded or corrected passes the test.
spec fn every_saved(before: State, after: State, test: fn(ChangeId, Change) -> Bool) -> Bool {
  every id: ChangeId {
    if after.changes.row(id) is some(change)
        and not identical(before.changes.row(id), some(change)) {
      test(id, change)
    }
  }
}

pub State is saved_state.Stored {
  fn add_to_change(before: State, edit after: State, edit tx: Tx) {
    rebuilds.after_write(before, edit after, edit tx)
  }

  fn rules(before: State, after: State, edit tx: Tx) {
    State { entities, changes, ledger } = after

    entities_fit =
      entities.all_changes(before.entities, (id, _, _) => conflicts.of_entity(after, id) is none)
    tx.guard_rule("an entity is never removed, and has no year after its end", entities_fit)

    changes_fit = changes.all_changes(before.changes, (_, _, saved) => {
      change = saved else return true
      change.terms.parties().all(id => conflicts.of_entity(after, id) is none)
    })

    tx.guard_rule("a change's entities are registered, and do nothing after they end", changes_fit)

    // The rest are proved of every route, and never run.
    if not tx.skips_proof {
      // These are only about what a write saves, since an older release's changes may break them.
      proved require every_saved(before, after, (_, change) => is_in_range(change.date))
      proved require every_saved(before, after, (_, change) => change.terms.strands_nothing())
      proved require every_saved(before, after, (id, change) => repeats_none(changes, id, change))

      // No write leaves any successor's experience stale. `rebuilds.at_startup` makes this true at
      // first.
      proved require if is_built(before.entities, before.changes, before.ledger) {
        is_built(entities, changes, ledger)
      }
    }
  }
}
