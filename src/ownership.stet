// The ways in which a business can change hands, and who takes part in each.
//
// A spec function never runs. Where the server needs its answer, a function of the same name with
// `compute_` in front is proved to give it.
part transfer, proofs/ownership

import json { Json }
import maps
import time { Date }
import ./experience { Experience, Measure, Year, cents, is_share }

const id_characters = ascii_set("abcdefghijklmnopqrstuvwxyz0123456789-_")

// Analysts choose the ids. They're lower case, so that one entity can't be entered twice under two
// spellings of its id.
pub type EntityId = Text
  where 1 <= it.size <= 64 and it.skip(0, id_characters) == it.size,
    "must be 1 to 64 of a-z, 0-9, - and _"

pub data Change { date: Date, terms: Terms }

// The rule for a change, with the entities that take part in it.
pub type Terms =
  | acquisition(Handover)
  | merger(Merger)
  | partial_sale(PartialSale)
  | new_start(Handover)

pub Terms is Json { tag = :member("rule") }

pub data Handover { predecessor: EntityId, successor: EntityId }
  where predecessor != successor, "the successor can't be the predecessor"

pub data Merger { predecessors: Predecessors, successor: EntityId }
  where not predecessors.has(successor), "the successor can't be one of the predecessors"

pub type Predecessors = Set<EntityId> where it.size >= 2, "must name at least two entities"

// A seller that stays in business is one of its own successors, with the share that it keeps. Any
// years after `last_year` stay with the seller.
pub data PartialSale { predecessor: EntityId, shares: Shares, last_year: Year? = none }

pub type Percent = Decimal(2)
pub type Share = Percent where 0 < it < 100, "must be more than 0 and less than 100"

pub type Shares = Map<EntityId, Share>
  where maps.sum(it, share => share.units) == hundred_percent, "must add up to 100"

const hundred_percent = 10_000  // in a Percent's units

pub spec fn Terms.is_predecessor(self, entity: EntityId) -> Bool {
  match self {
    :acquisition(handover) | :new_start(handover) => entity == handover.predecessor
    :merger(merger) => merger.predecessors.has(entity)
    :partial_sale(sale) => entity == sale.predecessor
  }
}

pub fn Terms.compute_is_predecessor(self, entity: EntityId) -> Bool {
  claim result == @is_predecessor(entity)

  match self {
    :acquisition(handover) | :new_start(handover) => entity == handover.predecessor
    :merger(merger) => merger.predecessors.has(entity)
    :partial_sale(sale) => entity == sale.predecessor
  }
}

pub spec fn Terms.is_successor(self, entity: EntityId) -> Bool {
  match self {
    :acquisition(handover) | :new_start(handover) => entity == handover.successor
    :merger(merger) => entity == merger.successor
    :partial_sale(sale) => sale.shares.has(entity)
  }
}

pub spec fn Terms.is_party(self, entity: EntityId) -> Bool {
  @is_predecessor(entity) or @is_successor(entity)
}

// This is quick however many parties there are, unlike looking in `parties()`.
pub fn Terms.compute_is_party(self, entity: EntityId) -> Bool {
  claim result == @is_party(entity)

  match self {
    :acquisition(handover) | :new_start(handover) =>
      entity == handover.predecessor or entity == handover.successor
    :merger(merger) => merger.predecessors.has(entity) or entity == merger.successor
    :partial_sale(sale) => entity == sale.predecessor or sale.shares.has(entity)
  }
}

// Whether it's a sale that has a last year, and this year is after that.
pub spec fn Terms.stops_short_of(self, year: Year) -> Bool {
  self is :partial_sale(sale) and sale.last_year is some(last_year) and year > last_year
}

// Whether each predecessor either stays in business or gives up every year.
pub spec fn Terms.strands_nothing(self) -> Bool {
  every entity: EntityId, year: Year {
    if @is_predecessor(entity) and not @is_successor(entity) { not @stops_short_of(year) }
  }
}

// Whether both are sales by one seller on one day, and give everyone the same share.
pub spec fn Change.repeats(self, other: Change) -> Bool {
  @date == other.date
    and @terms is :partial_sale(sale)
    and other.terms is :partial_sale(other_sale)
    and sale.predecessor == other_sale.predecessor
    and every entity: EntityId { sale.shares.get(entity) == other_sale.shares.get(entity) }
}

pub fn Change.compute_repeats(self, other: Change) -> Bool {
  claim result == @repeats(other)

  @date == other.date
    and @terms is :partial_sale(sale)
    and other.terms is :partial_sale(other_sale)
    and sale.predecessor == other_sale.predecessor
    and sale.shares == other_sale.shares
}

pub fn Terms.predecessors(self) -> Set<EntityId> {
  claim every entity: EntityId { result.has(entity) == @is_predecessor(entity) }

  match self {
    :acquisition(handover) | :new_start(handover) => Set.of([handover.predecessor])
    :merger(merger) => merger.predecessors
    :partial_sale(sale) => Set.of([sale.predecessor])
  }
}

pub fn Terms.successors(self) -> Set<EntityId> {
  claim every entity: EntityId { result.has(entity) == @is_successor(entity) }

  match self {
    :acquisition(handover) | :new_start(handover) => Set.of([handover.successor])
    :merger(merger) => Set.of([merger.successor])
    :partial_sale(sale) => Set.of(sale.shares.keys())
  }
}

pub fn Terms.parties(self) -> Set<EntityId> {
  claim every entity: EntityId { result.has(entity) == @is_party(entity) }

  @predecessors().union(@successors())
}

// The predecessors that don't stay in business.
pub fn Terms.ended(self) -> Set<EntityId> { @predecessors().difference(@successors()) }

fn Terms.last_year(self) -> Year? {
  :partial_sale(sale) = self else return none
  sale.last_year
}

// Whether it moves, divides or drops what its predecessors carry for this year.
pub fn Change.applies_to(self, year: Year) -> Bool {
  claim result == (began_before(year, @date) and not @terms.stops_short_of(year))

  began_before(year, @date) and year <= (@terms.last_year() else year)
}

// A change takes effect as its day starts, so one on 1 January leaves that year alone.
pub fn began_before(year: Year, date: Date) -> Bool {
  claim result == (Date { year, month: 1, day: 1 } < date)

  year < date.year or (year == date.year and (date.month, date.day) != (1, 1))
}
