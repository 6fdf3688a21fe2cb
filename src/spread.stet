// Replays a history for one figure, such as losses for 2023, keeping each source's cents apart.
import maps
import ./experience { Dollars, Measure, Year, cents }
import ./history { History }
import ./ownership { EntityId, Shares, Terms }
import ./pool { Lot, Pool, cents_from }
import ./trails { StepNumber, Trails, unmoved }

// Where the figure is. A step's number is its position in the history's changes.
pub data Spread { held: Map<EntityId, Pool> = Map(), dropped: Map<StepNumber, Pool> = Map() }

// All of one source's cents, whether they're held or were dropped.
spec fn Spread.total_from(self, source: EntityId) -> Int {
  maps.sum(@held, lots => cents_from(lots, source))
    + maps.sum(@dropped, lots => cents_from(lots, source))
}

spec fn reported(history: History, source: EntityId, year: Year, measure: Measure) -> Int {
  own = history.own.get(source) else return 0
  cents(own, year, measure)
}

pub fn follow(history: History, year: Year, measure: Measure, edit trails: Trails) -> Spread {
  // What's held and dropped adds up to what each source reported, whatever changes the history has.
  claim every source: EntityId {
    result.total_from(source) == reported(history, source, year, measure)
  }

  var spread = Spread {}
  for source, own in history.own {
    invariant spread.dropped.is_empty() and every each, _ in spread.held { not _rest.has(each) }
    invariant every each: EntityId {
      spread.total_from(each)
        == if _rest.has(each) { 0 } else { reported(history, each, year, measure) }
    }

    amount = Dollars.units(cents(own, year, measure))
    if amount > 0 {
      spread.held[source] = Map.of_pairs([(source, Lot { amount, trail: unmoved })])
    }
  }

  for step, (_, change) in history.changes {
    invariant every each: EntityId {
      spread.total_from(each) == reported(history, each, year, measure)
    }

    if change.applies_to(year) { spread.apply(step, change.terms, edit trails) }
  }

  spread
}

fn Spread.apply(edit self, step: StepNumber, terms: Terms, edit trails: Trails) {
  claim every source: EntityId { @total_from(source) == (old self).total_from(source) }

  var moving = Pool()
  for predecessor in terms.predecessors() {
    invariant every source: EntityId {
      @total_from(source) + cents_from(moving, source) == (old self).total_from(source)
    }

    if @held.swap_remove(predecessor) is some(had) { pool.pour(edit moving, had, edit trails) }
  }

  if moving.is_empty() { return }
  for _, edit lot in moving { lot.trail = trails.extend(lot.trail, step) }
  match terms {
    :acquisition(handover) => @give(handover.successor, moving, edit trails)
    :merger(merger) => @give(merger.successor, moving, edit trails)
    :partial_sale(sale) => @share_out(moving, sale.shares, edit trails)
    :new_start(_) => pool.pour(edit @dropped.get_or_insert(step, Pool()), moving, edit trails)
  }
}

fn Spread.share_out(edit self, whole: Pool, shares: Shares, edit trails: Trails) {
  claim every source: EntityId {
    @total_from(source) == (old self).total_from(source) + cents_from(whole, source)
  }

  parties = ownership.in_id_order(shares)
  parts = pool.divide(whole, parties.map(party => party.value.units))
  spec drawn = parts
  for at, part in take parts {
    invariant every source: EntityId {
      @total_from(source)
        == (old self).total_from(source) + drawn[..at].sum(each => cents_from(each, source))
    }

    @give(parties[at].key, part, edit trails)
  }
}

fn Spread.give(edit self, successor: EntityId, take gain: Pool, edit trails: Trails) {
  claim every source: EntityId {
    @total_from(source) == (old self).total_from(source) + cents_from(old gain, source)
  }

  pool.pour(edit @held.get_or_insert(successor, Pool()), gain, edit trails)
}
