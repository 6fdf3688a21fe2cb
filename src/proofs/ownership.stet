// Terms that are equal have the same rules, and those move nothing after a sale's last year.
part of ownership

// It doesn't matter in which order a merger's predecessors or a sale's shares are written.
pub proof fn equal_terms_agree(
  terms: Terms,
  other: Terms,
  before: Holdings,
  after: Holdings,
  inherited: Holdings,
) {
  require terms == other, terms.is_obeyed(before, after, inherited)
  claim other.is_obeyed(before, after, inherited)

  prove every entity: EntityId {
    terms.is_predecessor(entity) == other.is_predecessor(entity)
      and terms.is_successor(entity) == other.is_successor(entity)
  }

  prove every year: Year, measure: Measure {
    terms.cents_of_predecessors(before, year, measure)
      == other.cents_of_predecessors(before, year, measure)
  } by {
    if terms is :merger(merger) and other is :merger(same) {
      same_items(merger.predecessors, same.predecessors)
      permutation_sum(
        merger.predecessors.keys(),
        same.predecessors.keys(),
        each => cents_of(before, each, year, measure),
      )
    }
  }

  prove every year: Year, measure: Measure {
    other.follows_rule(inherited, other.cents_of_predecessors(before, year, measure), year, measure)
  } by {
    spec whole = terms.cents_of_predecessors(before, year, measure)
    prove terms.follows_rule(inherited, whole, year, measure)
    equal_terms_follow(terms, other, inherited, whole, year, measure)
  }
}

proof fn equal_terms_follow(
  terms: Terms,
  other: Terms,
  inherited: Holdings,
  whole: Int,
  year: Year,
  measure: Measure,
) {
  require terms == other, terms.follows_rule(inherited, whole, year, measure)
  claim other.follows_rule(inherited, whole, year, measure)
}

proof fn same_items(entities: Set<EntityId>, others: Set<EntityId>) {
  require entities == others
  claim is_permutation(entities.keys(), others.keys())

  prove entities.keys().all_distinct(key => key) and others.keys().all_distinct(key => key)
  prove every key in entities.keys() { others.keys().has(key) }
  prove every key in others.keys() { entities.keys().has(key) }
}

pub proof fn nothing_moves(
  terms: Terms,
  before: Holdings,
  after: Holdings,
  inherited: Holdings,
  entity: EntityId,
  year: Year,
  measure: Measure,
) {
  require terms.is_obeyed(before, after, inherited), terms.stops_short_of(year)
  claim cents_of(inherited, entity, year, measure) == 0
  claim cents_of(after, entity, year, measure) == cents_of(before, entity, year, measure)
}
