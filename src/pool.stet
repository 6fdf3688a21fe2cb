// One figure that an entity carries, such as its losses for 2023, broken down by source.
import ./experience { Amount, Dollars }
import ./ownership { EntityId }
import ./trails { Trail, Trails }

// The part that came from one source.
pub data Lot { amount: Amount, trail: Trail }

// No lot is empty, so a source's trail only has changes that moved some of its cents.
pub type Pool = Map<EntityId, Lot>

pub fn pour(edit pool: Pool, take more: Pool, edit trails: Trails) {
  if more.size > pool.size { swap(edit pool, edit more) }
  for source, lot in more {
    pool[source] = match pool.get(source) {
      none => lot
      some(had) => Lot { amount: had.amount + lot.amount, trail: trails.join(had.trail, lot.trail) }
    }
  }
}

// Returns one part for each weight. The parts are as large as `experience.split` makes them, and
// are drawn from the sources one after another.
pub fn divide(pool: Pool, weights: [Int]) -> List<Pool> {
  require weights.all(weight => weight >= 0) and weights.sum() > 0

  lots = pool.entry_list().sorted_by(entry => entry.key[..])
  var undrawn = lots.map(entry => entry.value.amount.units), parts = List<Pool>()
  for share in experience.split_amount(Dollars.units(undrawn.sum()), weights) {
    var part = Pool()
    for at, amount in draw(edit undrawn, share) {
      if amount > 0 {
        part[lots[at].key] = Lot { amount, trail: lots[at].value.trail }
      }
    }

    parts.push(part)
  }

  parts
}

// Takes `share` out of the sources in proportion to their undrawn cents, and returns what each
// gave.
fn draw(edit undrawn: List<Int>, share: Dollars) -> List<Dollars> {
  if share == 0 { return List.filled(undrawn.size, Dollars.units(0)) }
  drawn = experience.split_amount(share, undrawn)
  for at, amount in drawn { undrawn[at] -= amount.units }
  drawn
}
