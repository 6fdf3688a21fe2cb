// What each rule does with its parties' experience. `Terms.is_obeyed` states the rules.
part of ownership

// Some entities' experience. One that isn't listed has none.
pub type Holdings = Map<EntityId, Experience>

pub fn cents_of(holdings: Holdings, entity: EntityId, year: Year, measure: Measure) -> Int {
  cents(holdings.get(entity) else return 0, year, measure)
}

pub fn total_cents(holdings: Holdings, year: Year, measure: Measure) -> i128 {
  maps.sum(holdings, held => cents(held, year, measure))
}

// Applies a change to what its parties carry, and returns what each successor inherits.
pub fn Terms.transfer(self, edit carried: Holdings) -> Holdings {
  claim @is_obeyed(old carried, carried, result)

  spec before = carried
  inherited = @inheritances(@take_from_predecessors(edit carried))
  give(edit carried, inherited)
  prove every entity: EntityId { inherited.has(entity) == @is_successor(entity) }
  prove every year: Year, measure: Measure {
    @follows_rule(inherited, @cents_of_predecessors(before, year, measure), year, measure)
  }

  prove every year: Year, measure: Measure {
    @adds_to_the_kept(before, carried, inherited, year, measure)
  }

  prove every year: Year, measure: Measure { @keeps_the_total(before, carried, year, measure) }
  inherited
}

// Whether a change keeps its rule, given what's carried before and after it and what its successors
// inherit.
pub spec fn Terms.is_obeyed(self, before: Holdings, after: Holdings, inherited: Holdings) -> Bool {
  opaque
  (every entity: EntityId { inherited.has(entity) == @is_successor(entity) })
    and every year: Year, measure: Measure {
      @follows_rule(inherited, @cents_of_predecessors(before, year, measure), year, measure)
        and @adds_to_the_kept(before, after, inherited, year, measure)
        and @keeps_the_total(before, after, year, measure)
    }
}

// A predecessor keeps only its stated share and the years after a sale's last, and a successor
// adds to what it had.
spec fn Terms.adds_to_the_kept(
  self,
  before: Holdings,
  after: Holdings,
  inherited: Holdings,
  year: Year,
  measure: Measure,
) -> Bool {
  every entity: EntityId {
    cents_of(after, entity, year, measure)
      == @cents_kept(before, entity, year, measure) + cents_of(inherited, entity, year, measure)
  }
}

// What an entity doesn't give up. A seller gives up the share that it keeps, and inherits it back.
spec fn Terms.cents_kept(
  self,
  before: Holdings,
  entity: EntityId,
  year: Year,
  measure: Measure,
) -> Int {
  gives_up = @is_predecessor(entity) and not @stops_short_of(year)
  if gives_up { 0 } else { cents_of(before, entity, year, measure) }
}

// Nothing is counted twice, and nothing is lost but the experience of a business that closed.
spec fn Terms.keeps_the_total(
  self,
  before: Holdings,
  after: Holdings,
  year: Year,
  measure: Measure,
) -> Bool {
  dropped = if self is :new_start(_) { @cents_of_predecessors(before, year, measure) } else { 0 }
  total_cents(after, year, measure) == total_cents(before, year, measure) - dropped
}

// What the predecessors give up between them.
spec fn Terms.cents_of_predecessors(self, holdings: Holdings, year: Year, measure: Measure) -> Int {
  match self {
    :acquisition(handover) | :new_start(handover) =>
      cents_of(holdings, handover.predecessor, year, measure)
    :merger(merger) =>
      merger.predecessors.keys().sum(each => cents_of(holdings, each, year, measure))
    :partial_sale(_) if @stops_short_of(year) => 0
    :partial_sale(sale) => cents_of(holdings, sale.predecessor, year, measure)
  }
}

// What each rule says that its successors inherit, if the predecessors give up `whole`.
spec fn Terms.follows_rule(
  self,
  inherited: Holdings,
  whole: Int,
  year: Year,
  measure: Measure,
) -> Bool {
  match self {
    :acquisition(handover) => cents_of(inherited, handover.successor, year, measure) == whole
    :merger(merger) => cents_of(inherited, merger.successor, year, measure) == whole
    :new_start(handover) => cents_of(inherited, handover.successor, year, measure) == 0
    :partial_sale(sale) => every successor, share in sale.shares {
      is_share(cents_of(inherited, successor, year, measure), whole, share.units, hundred_percent)
    }
  }
}

// Takes what the predecessors give up out of `holdings`, and returns it.
fn Terms.take_from_predecessors(self, edit holdings: Holdings) -> Holdings {
  claim every year: Year, measure: Measure {
    total_cents(result, year, measure) == @cents_of_predecessors(old holdings, year, measure)
      and total_cents(holdings, year, measure) + total_cents(result, year, measure)
        == total_cents(old holdings, year, measure)
  }

  claim every entity: EntityId {
    if @is_predecessor(entity) {
      @has_given_up(old holdings, holdings, entity)
    } else {
      identical(holdings.get(entity), (old holdings).get(entity))
    }
  }

  // A predecessor isn't left with so much as a year of zeros, unless a sale has a last year.
  claim every entity: EntityId {
    if @is_predecessor(entity) and holdings.has(entity) { @last_year() is not none }
  }

  var taken = Holdings()
  ids = @predecessors().keys()
  for done, id in ids {
    invariant every entity: EntityId {
      if ids[..done].has(entity) {
        @has_given_up(old holdings, holdings, entity)
          and (not holdings.has(entity) or @last_year() is not none)
      } else {
        not taken.has(entity) and identical(holdings.get(entity), (old holdings).get(entity))
      }
    }

    invariant every year: Year, measure: Measure {
      spec whole = ids[..done].sum(each => cents_of(old holdings, each, year, measure))
      total_cents(taken, year, measure) == (if @stops_short_of(year) { 0 } else { whole })
        and total_cents(holdings, year, measure) + total_cents(taken, year, measure)
          == total_cents(old holdings, year, measure)
    }

    var held = holdings.swap_remove(id) else continue
    if @last_year() is some(last) { holdings[id] = experience.remove_after(edit held, last) }
    taken[id] = held
  }

  taken
}

spec fn Terms.has_given_up(self, was: Holdings, now: Holdings, entity: EntityId) -> Bool {
  every year: Year, measure: Measure {
    cents_of(now, entity, year, measure) == @cents_kept(was, entity, year, measure)
  }
}

fn give(edit holdings: Holdings, more: Holdings) {
  claim every year: Year, measure: Measure, entity: EntityId {
    cents_of(holdings, entity, year, measure)
      == cents_of(old holdings, entity, year, measure) + cents_of(more, entity, year, measure)
  }

  claim every year: Year, measure: Measure {
    total_cents(holdings, year, measure)
      == total_cents(old holdings, year, measure) + total_cents(more, year, measure)
  }

  entries = more.entry_list()
  for done, entry in entries {
    invariant every year: Year, measure: Measure, entity: EntityId {
      cents_of(holdings, entity, year, measure)
        == cents_of(old holdings, entity, year, measure)
          + if entries[..done].any(each => each.key == entity) {
            cents_of(more, entity, year, measure)
          } else {
            0
          }
    }

    invariant every year: Year, measure: Measure {
      total_cents(holdings, year, measure)
        == total_cents(old holdings, year, measure)
          + entries[..done].sum(each => cents(each.value, year, measure))
    }

    experience.add(edit holdings.get_or_insert(entry.key, Experience()), entry.value)
  }
}

// Returns what each successor inherits, given what each predecessor passes on.
fn Terms.inheritances(self, passed: Holdings) -> Holdings {
  claim every entity: EntityId { result.has(entity) == @successors().has(entity) }
  claim every year: Year, measure: Measure {
    @follows_rule(result, total_cents(passed, year, measure), year, measure)
  }

  claim every year: Year, measure: Measure {
    total_cents(result, year, measure)
      == if self is :new_start(_) { 0 } else { total_cents(passed, year, measure) }
  }

  match self {
    :acquisition(handover) => only(handover.successor, combine(passed))
    :merger(merger) => only(merger.successor, combine(passed))
    :partial_sale(sale) => share_out(combine(passed), sale.shares)
    :new_start(handover) => only(handover.successor, Experience())
  }
}

fn only(entity: EntityId, take held: Experience) -> Holdings {
  var holdings = Holdings()
  holdings[entity] = held
  holdings
}

fn combine(holdings: Holdings) -> Experience {
  claim every year: Year, measure: Measure {
    cents(result, year, measure) == total_cents(holdings, year, measure)
  }

  var total = Experience()
  entries = holdings.entry_list()
  for done, entry in entries {
    invariant every year: Year, measure: Measure {
      cents(total, year, measure) == entries[..done].sum(each => cents(each.value, year, measure))
    }

    experience.add(edit total, entry.value)
  }

  total
}

fn share_out(whole: Experience, shares: Shares) -> Holdings {
  claim every entity: EntityId { result.has(entity) == shares.has(entity) }
  claim every year: Year, measure: Measure {
    total_cents(result, year, measure) == cents(whole, year, measure)
  }

  claim every year: Year, measure: Measure {
    every successor, share in shares {
      is_share(
        cents_of(result, successor, year, measure),
        cents(whole, year, measure),
        share.units,
        hundred_percent,
      )
    }
  }

  entries = in_id_order(shares)
  parts = experience.split(whole, entries.map(entry => entry.value.units))
  var holdings = Holdings()
  for done, entry in entries {
    invariant every i in 0..entries.size { holdings.has(entries[i].key) == (i < done) }
    invariant every i in 0..done { identical(holdings[entries[i].key], parts[i]) }
    invariant every year: Year, measure: Measure {
      total_cents(holdings, year, measure) == parts[..done].sum(part => cents(part, year, measure))
    }

    holdings[entry.key] = parts[done]
  }

  holdings
}

// An odd cent goes by id, so that it doesn't matter in which order the shares were written.
pub fn in_id_order(shares: Shares) -> List<MapEntry<EntityId, Share>> {
  shares.entry_list().sorted_by(entry => entry.key[..])
}
