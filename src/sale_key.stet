// The key under which a sale is indexed, so that one that repeats it can be found.
import siphash
import time { Date }
import ./ownership { Change, EntityId, Share }

// A sale's seller and date, and a hash of its shares, which may be too many for an index's key.
pub type SaleKey = (EntityId, Date, Int)

// A sale has the same key as any that repeats it, and seldom the same as another. Other changes
// have none.
pub fn of(change: Change) -> SaleKey? {
  claim never panics
  claim terminates

  :partial_sale(sale) = change.terms else return none
  (sale.predecessor, change.date, sale.shares.entry_list().sum(entry => hash_of_share(entry)))
}

// It has 30 bits, so that a sale's can be added up.
fn hash_of_share(entry: MapEntry<EntityId, Share>) -> Int {
  claim never panics
  claim terminates
  claim 0 <= result < 1 << 30

  Int(siphash.siphash13([0; 16], u64(entry.value.units), entry.key) >> 34)
}

pub proof fn repeats_share_a_key(change: Change, other: Change) {
  claim if change.repeats(other) { of(change) is not none and of(change) == of(other) }

  if change.repeats(other)
      and change.terms is :partial_sale(sale)
      and other.terms is :partial_sale(same) {
    permutation_of_equal_maps(sale.shares, same.shares)
  }
}
