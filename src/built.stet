// What it means for the ledger to be built from the records. None of this runs.
part proofs/built

import ./carried { cents_into }
import ./experience { Measure, Year, cents }
import ./ownership { Change, EntityId, Holdings, cents_of }
import ./pending { Pending }
import ./state { ChangeId, Changes, Entities, Entry, EntryKey, Ledger }
import ./timeline { next_entry, previous_entry }

// The ledger has the right entries for every stored change, and no others.
pub spec fn is_built(entities: Entities, changes: Changes, ledger: Ledger) -> Bool {
  has_no_strays(changes, ledger) and every id: ChangeId {
    if changes.row(id) is some(change) { is_current(entities, ledger, id, change) }
  }
}

// Part-way through a rebuild, only the changes that are still to be replayed can be out of date.
pub spec fn is_current_but_for(
  pending: Pending,
  entities: Entities,
  changes: Changes,
  ledger: Ledger,
) -> Bool {
  every id: ChangeId {
    if changes.row(id) is some(change) {
      pending.has((change.date, id)) or is_current(entities, ledger, id, change)
    }
  }
}

pub spec fn has_no_strays(changes: Changes, ledger: Ledger) -> Bool {
  every key: EntryKey { ledger.row(key) is none or accounts_for(changes, key) }
}

pub spec fn accounts_for(changes: Changes, key: EntryKey) -> Bool {
  changes.row(key.2) is some(change) and change.date == key.1 and change.terms.is_party(key.0)
}

// What a change's parties carry just before and after it, and what its successors inherit.
pub data Transfer { before: Holdings, after: Holdings, inherited: Holdings }

// Whether a change's entries record a transfer that obeys its rule, and that starts from just what
// its parties carry into it.
pub spec fn is_current(entities: Entities, ledger: Ledger, id: ChangeId, change: Change) -> Bool {
  opaque
  any transfer: Transfer { is_recorded(transfer, entities, ledger, id, change) }
}

pub spec fn is_recorded(
  transfer: Transfer,
  entities: Entities,
  ledger: Ledger,
  id: ChangeId,
  change: Change,
) -> Bool {
  change.terms.is_obeyed(transfer.before, transfer.after, transfer.inherited)
    and starts_from(transfer.before, entities, ledger, id, change)
    and every party: EntityId {
      if change.terms.is_party(party) {
        ledger.row((party, change.date, id)) is some(entry)
          and is_entry_for(entry, party, transfer.after, transfer.inherited)
      }
    }
}

pub spec fn starts_from(
  before: Holdings,
  entities: Entities,
  ledger: Ledger,
  id: ChangeId,
  change: Change,
) -> Bool {
  (every party: EntityId { before.has(party) == change.terms.is_party(party) })
    and every party: EntityId, year: Year, measure: Measure {
      if change.terms.is_party(party) {
        cents_of(before, party, year, measure)
          == cents_into(entities, ledger, (party, change.date, id), year, measure)
      }
    }
}

pub spec fn is_entry_for(
  entry: Entry,
  party: EntityId,
  after: Holdings,
  inherited: Holdings,
) -> Bool {
  (entry.inherited is not none) == inherited.has(party) and every year: Year, measure: Measure {
    cents(entry.carried, year, measure) == cents_of(after, party, year, measure)
      and if entry.inherited is some(years) {
        cents(years, year, measure) == cents_of(inherited, party, year, measure)
      }
  }
}

// A sale does nothing to anyone for a year after its last.
pub proof fn later_years_stay_put(
  entities: Entities,
  changes: Changes,
  ledger: Ledger,
  key: EntryKey,
  year: Year,
  measure: Measure,
) {
  require is_built(entities, changes, ledger), ledger.row(key) is not none
  claim if changes.row(key.2) is some(change)
      and change.terms is :partial_sale(sale)
      and sale.last_year is some(last_year)
      and year > last_year {
    is_left_alone(entities, ledger, key, year, measure)
  }

  if changes.row(key.2) is some(change) and change.terms.stops_short_of(year) {
    entry_is_left_alone(entities, ledger, key.2, change, key.0, year, measure)
  }
}

// Whether the entry's party inherits nothing for that year, and is left with what it carried in.
spec fn is_left_alone(
  entities: Entities,
  ledger: Ledger,
  key: EntryKey,
  year: Year,
  measure: Measure,
) -> Bool {
  ledger.row(key) is some(entry)
    and cents(entry.carried, year, measure) == cents_into(entities, ledger, key, year, measure)
    and if entry.inherited is some(years) { cents(years, year, measure) == 0 }
}

// A business that ends carries nothing out of its last change.
pub proof fn nothing_stays_with_the_ended(
  entities: Entities,
  changes: Changes,
  ledger: Ledger,
  key: EntryKey,
  year: Year,
  measure: Measure,
) {
  require is_built(entities, changes, ledger)
  claim if ledger.row(key) is some(entry)
      and changes.row(key.2) is some(change)
      and change.terms.strands_nothing()
      and not change.terms.is_successor(key.0) {
    cents(entry.carried, year, measure) == 0
  }
}
