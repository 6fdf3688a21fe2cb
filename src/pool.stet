// One figure that an entity carries, such as its losses for 2023, broken down by source.
import ./experience { Amount, Dollars, is_share }
import ./ownership { EntityId }
import ./trails { Trail, Trails }

// The part that came from one source.
pub data Lot { amount: Amount, trail: Trail }

// No lot is empty, so a source's trail only has changes that moved some of its cents.
pub type Pool = Map<EntityId, Lot>

pub fn cents_from(pool: Pool, source: EntityId) -> Int {
  lot = pool.get(source) else return 0
  lot.amount.units
}

pub fn pour(edit pool: Pool, take more: Pool, edit trails: Trails) {
  claim every source: EntityId {
    cents_from(pool, source) == cents_from(old pool, source) + cents_from(old more, source)
  }

  if more.size > pool.size { swap(edit pool, edit more) }
  for source, lot in more {
    pool[source] = match pool.get(source) {
      none => lot
      some(had) => Lot { amount: had.amount + lot.amount, trail: trails.join(had.trail, lot.trail) }
    }
  }
}

// Returns one part for each weight. The parts are as large as `experience.split` makes them, and
// are drawn from the sources one after another.
pub fn divide(pool: Pool, weights: [Int]) -> List<Pool> {
  require weights.all(weight => weight >= 0) and weights.sum() > 0
  claim result.size == weights.size

  // No source's cents are lost, made up or put down to another.
  claim every source: EntityId {
    result.sum(part => cents_from(part, source)) == cents_from(pool, source)
  }

  lots = pool.entry_list().sorted_by(entry => entry.key[..])
  var undrawn = lots.map(entry => entry.value.amount.units), parts = List<Pool>()
  shares = experience.split_amount(Dollars.units(undrawn.sum()), weights)
  for done, share in shares {
    invariant parts.size == done and undrawn.size == lots.size
    invariant undrawn.all(cents => cents >= 0)
    invariant undrawn.sum() == shares[done..].sum(each => each.units)
    invariant every i in 0..lots.size {
      parts.sum(part => cents_from(part, lots[i].key)) + undrawn[i] == lots[i].value.amount.units
    }

    invariant every source: EntityId {
      pool.has(source) or parts.sum(part => cents_from(part, source)) == 0
    }

    parts.push(with_amounts(lots, draw(edit undrawn, share)))
  }

  parts
}

// Takes `share` out of the sources in proportion to their undrawn cents, and returns what each
// gave.
fn draw(edit undrawn: List<Int>, share: Dollars) -> List<Dollars> {
  proved require undrawn.all(cents => cents >= 0) and 0 <= share.units <= undrawn.sum()
  claim result.size == undrawn.size and undrawn.size == (old undrawn).size
  claim result.sum(amount => amount.units) == share.units
  claim undrawn.sum() == (old undrawn).sum() - share.units

  // No source gives more than it has left.
  claim every i in 0..undrawn.size {
    result[i] >= 0 and undrawn[i] >= 0 and result[i].units + undrawn[i] == (old undrawn)[i]
  }

  claim share == 0 or every i in 0..undrawn.size {
    is_share(result[i].units, share.units, (old undrawn)[i], (old undrawn).sum())
  }

  if share == 0 { return List.filled(undrawn.size, Dollars.units(0)) }
  drawn = experience.split_amount(share, undrawn)
  for at, amount in drawn { undrawn[at] -= amount.units }
  drawn
}

fn with_amounts(lots: [MapEntry<EntityId, Lot>], amounts: [Dollars]) -> Pool {
  proved require amounts.size == lots.size and amounts.all(amount => amount >= 0)
  proved require lots.all_distinct(entry => entry.key)
  claim every i in 0..lots.size { cents_from(result, lots[i].key) == amounts[i].units }
  claim every source, _ in result { lots.any(entry => entry.key == source) }

  var pool = Pool()
  for at, amount in amounts {
    if amount > 0 {
      pool[lots[at].key] = Lot { amount, trail: lots[at].value.trail }
    }
  }

  pool
}
