// Replays a history for one figure, such as losses for 2023, keeping each source's cents apart.
import ./experience { Dollars, Measure, Year, cents }
import ./history { History }
import ./ownership { EntityId, Shares, Terms, began_before }
import ./pool { Lot, Pool }
import ./trails { StepNumber, Trails, unmoved }

// Where the figure is. A step's number is its position in the history's changes.
pub data Spread { held: Map<EntityId, Pool> = Map(), dropped: Map<StepNumber, Pool> = Map() }

pub fn follow(history: History, year: Year, measure: Measure, edit trails: Trails) -> Spread {
  var spread = Spread {}
  for source, own in history.own {
    amount = Dollars.units(cents(own, year, measure))
    if amount > 0 {
      spread.held[source] = Map.of_pairs([(source, Lot { amount, trail: unmoved })])
    }
  }

  for step, (_, change) in history.changes {
    if began_before(year, change.date) { spread.apply(step, change.terms, edit trails) }
  }

  spread
}

fn Spread.apply(edit self, step: StepNumber, terms: Terms, edit trails: Trails) {
  var moving = Pool()
  for predecessor in terms.predecessors() {
    if @held.swap_remove(predecessor) is some(had) { pool.pour(edit moving, had, edit trails) }
  }

  if moving.is_empty() { return }
  for _, edit lot in moving { lot.trail = trails.extend(lot.trail, step) }
  match terms {
    :acquisition(handover) => @give(handover.successor, moving, edit trails)
    :merger(merger) => @give(merger.successor, moving, edit trails)
    :partial_sale(sale) => @share_out(moving, sale.shares, edit trails)
    :new_start(_) => @dropped[step] = moving
  }
}

fn Spread.share_out(edit self, whole: Pool, shares: Shares, edit trails: Trails) {
  parties = ownership.in_id_order(shares)
  for at, part in take pool.divide(whole, parties.map(party => party.value.units)) {
    @give(parties[at].key, part, edit trails)
  }
}

fn Spread.give(edit self, successor: EntityId, take gain: Pool, edit trails: Trails) {
  pool.pour(edit @held.get_or_insert(successor, Pool()), gain, edit trails)
}
