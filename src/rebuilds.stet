// Rebuilds the ledger in the same transaction as the edit that calls for it, so that a shutdown
// can't come between them, and logs each entity that's rebuilt with the cause.
import logging
import server/rules
import server/saved_state { Tx }
import ./experience { Year }
import ./ledger
import ./ownership { Change, EntityId }
import ./state { database, ChangeId, State }

pub fn after_recording(edit state: State, edit tx: Tx, id: ChangeId) {
  log(edit tx, ledger.rebuild_from_change(edit state, id, none), "cause=recorded change={id}")
}

pub fn after_correction(edit state: State, edit tx: Tx, id: ChangeId, replaced: Change) {
  log(edit tx, ledger.rebuild_from_change(edit state, id, replaced), "cause=corrected change={id}")
}

pub fn after_withdrawal(edit state: State, edit tx: Tx, id: ChangeId, removed: Change) {
  log(edit tx, ledger.rebuild_from_change(edit state, id, removed), "cause=withdrawn change={id}")
}

pub fn after_own_year(edit state: State, edit tx: Tx, entity: EntityId, year: Year) {
  rebuilt = ledger.rebuild_from_year(edit state, entity, year)
  log(edit tx, rebuilt, "cause=own_year of={entity} year={year}")
}

// Replays every stored change. That should give the ledger that was saved, unless another build
// wrote it, so it's tried on a copy and only saved if it's different.
pub fn at_startup() {
  var trial = copy database.state().value

  // allow(lost-edit): this is a dry run.
  if not ledger.rebuild_all(edit trial).is_empty() {
    database.change(rules.no_caller(), (state, tx) => {
      log(edit tx, ledger.rebuild_all(edit state), "cause=startup")
    })
  }

  logging.info("replayed the stored changes", [("changes", "{trial.changes.size()}")])
}

// A transaction may run twice or be refused, so these lines wait until it has been saved.
fn log(edit tx: Tx, rebuilt: Set<EntityId>, cause: LogLine) {
  for entity in rebuilt { tx.log_after_commit("info: rebuilt entity={entity} {cause}") }
}
