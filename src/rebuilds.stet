// Rebuilds the ledger in the same transaction as the edit that calls for it, so that a shutdown
// can't come between them, and logs each entity that's rebuilt with the cause.
import logging
import server/rules
import server/saved_state { Tx }
import ./edits { Edits }
import ./ledger
import ./ownership { EntityId }
import ./state { database, State }

// The store calls this at the end of every write, so a route only has to edit the records.
pub fn after_write(before: State, edit after: State, edit tx: Tx) {
  made = edits.between(before, after)
  rebuilt = ledger.catch_up(before, edit after, made)
  if not rebuilt.is_empty() { log(edit tx, rebuilt, cause(before, after, made)) }
}

// Names the write's first edit, and counts any others.
fn cause(before: State, after: State, made: Edits) -> LogLine {
  first: LogLine = if made.changes.first() is some(id) {
    if not before.changes.has(id) {
      "cause=recorded change={id}"
    } else if after.changes.has(id) {
      "cause=corrected change={id}"
    } else {
      "cause=withdrawn change={id}"
    }
  } else {
    (entity, year) = made.years.first() else panic("a rebuild follows an edit")
    "cause=own_year of={entity} year={year}"
  }

  others = made.changes.size + made.years.size - 1
  if others == 0 { first } else { "{first} other_edits={others}" }
}

// Replays every stored change. That should give the ledger that was saved, unless another build
// wrote it, so it's only saved if it's different.
pub fn at_startup() {
  if needs_mending(database.state()) {
    database.change(rules.no_caller(), (state, tx) => {
      log(edit tx, ledger.rebuild_all(edit state), "cause=startup")
    })
  }

  logging.info("replayed the stored changes", [("changes", "{database.state().changes.size()}")])
}

// Its copy may grow as large as the whole ledger, and is freed before the real one is built.
fn needs_mending(state: State) -> Bool {
  var trial = copy state

  // allow(lost-edit): this is a dry run.
  not ledger.rebuild_all(edit trial).is_empty()
}

// A transaction may run twice or be refused, so these lines wait until it has been saved.
fn log(edit tx: Tx, rebuilt: Set<EntityId>, why: LogLine) {
  for entity in rebuilt { tx.log_after_commit("info: rebuilt entity={entity} {why}") }
}
