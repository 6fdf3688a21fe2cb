// What it means for the ledger to be built from the records. None of this runs.
import ./carried { Entities, cents_into }
import ./experience { Measure, Year, cents }
import ./ownership { Change, EntityId, Holdings, cents_of }
import ./state { ChangeId, Entry }
import ./timeline { EntryKey, Ledger, previous_entry }

// What a change's parties carry just before and after it, and what its successors inherit.
pub data Transfer { before: Holdings, after: Holdings, inherited: Holdings }

// Whether a change's entries record a transfer that obeys its rule, and that starts from just what
// its parties carry into it.
pub spec fn is_current(entities: Entities, ledger: Ledger, id: ChangeId, change: Change) -> Bool {
  opaque
  any transfer: Transfer { is_recorded(transfer, entities, ledger, id, change) }
}

pub spec fn is_recorded(
  transfer: Transfer,
  entities: Entities,
  ledger: Ledger,
  id: ChangeId,
  change: Change,
) -> Bool {
  change.terms.is_obeyed(transfer.before, transfer.after, transfer.inherited)
    and starts_from(transfer.before, entities, ledger, id, change)
    and every party: EntityId {
      if change.terms.is_party(party) {
        ledger.row((party, change.date, id)) is some(entry)
          and is_entry_for(entry, party, transfer.after, transfer.inherited)
      }
    }
}

pub spec fn starts_from(
  before: Holdings,
  entities: Entities,
  ledger: Ledger,
  id: ChangeId,
  change: Change,
) -> Bool {
  (every party: EntityId { before.has(party) == change.terms.is_party(party) })
    and every party: EntityId, year: Year, measure: Measure {
      if change.terms.is_party(party) {
        cents_of(before, party, year, measure)
          == cents_into(entities, ledger, (party, change.date, id), year, measure)
      }
    }
}

pub spec fn is_entry_for(
  entry: Entry,
  party: EntityId,
  after: Holdings,
  inherited: Holdings,
) -> Bool {
  (entry.inherited is not none) == inherited.has(party) and every year: Year, measure: Measure {
    cents(entry.carried, year, measure) == cents_of(after, party, year, measure)
      and if entry.inherited is some(years) {
        cents(years, year, measure) == cents_of(inherited, party, year, measure)
      }
  }
}

// What an entity carries into a change depends on no entry before its previous one.
pub proof fn same_input(entities: Entities, was: Ledger, now: Ledger, key: EntryKey) {
  require every other: EntryKey {
    if other.0 == key.0
        and other < key
        and not (previous_entry(was, key) is some(previous) and other < previous) {
      identical(was.row(other), now.row(other))
    }
  }

  claim every year: Year, measure: Measure {
    cents_into(entities, now, key, year, measure) == cents_into(entities, was, key, year, measure)
  }

  prove previous_entry(now, key) == previous_entry(was, key)
}
