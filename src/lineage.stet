// Says whose history an entity carries, and where its own went. None of that is saved. Each query
// replays the changes that it depends on, so it's never stale and adds nothing to a write's cost.
import error
import json { Json }
import time { Date }
import ./carried
import ./experience { Amount, Dollars, Experience, Figures, Measure, Year, YearView, cents }
import ./history { History }
import ./ownership { EntityId }
import ./pool { Lot, Pool }
import ./queries { Question }
import ./spread
import ./state { ChangeId, State }
import ./trails { StepNumber, Trail, Trails }

// The years that a rating is for, including both of these.
pub data Period { first_year: Year, last_year: Year }

pub data Sources is Json { entity: Text, as_of: Date, sources: List<Item>, total: Figures }

pub data Holders {
  entity: Text,
  as_of: Date,
  ended: Date?,
  holders: List<Item>,
  dropped: List<Drop>,
  total: Figures,
}

pub Holders is Json { writes_null = true }

pub data Drop is Json { change: ChangeId, years: List<YearView>, total: Figures }

pub data Item is Json {
  entity: Text,
  name: Text,
  through: List<ChangeId>,
  years: List<YearView>,
  total: Figures,
}

pub fn sources(state: State, question: Question, period: Period) -> Sources {
  Question { entity, as_of } = question
  whole = period.listed(carried.on_date(state, entity, as_of), as_of)
  past = if whole.keys().min() is some(first_year) {
    history.behind(state, entity, as_of, first_year)
  } else {
    History {}
  }

  var trails = Trails(), tallies = Map<EntityId, Tally>()
  for year, _ in whole {
    for measure in Measure.all {
      lots = spread.follow(past, year, measure, edit trails).held.get(entity) else Pool()
      for source, lot in lots {
        tallies.get_or_insert(source, Tally {}).add(year, measure, lot)
      }
    }
  }

  items = list_items(state, past, trails, tallies)
  check_sum(items.map(item => item.years), whole)
  Sources { entity, as_of, sources: items, total: total_of(whole) }
}

pub fn holders(state: State, question: Question, period: Period) -> Holders {
  Question { entity, as_of } = question
  own = state.entities.get(entity)?.own else panic("the entity is registered")
  whole = period.listed(own, as_of)
  past = if whole.keys().min() is some(first_year) {
    history.ahead(state, entity, as_of, first_year)
  } else {
    History {}
  }

  var trails = Trails(), held = Map<EntityId, Tally>(), dropped = Map<StepNumber, Tally>()
  for year, _ in whole {
    for measure in Measure.all {
      found = spread.follow(past, year, measure, edit trails)
      tally_source(edit held, found.held, entity, year, measure)
      tally_source(edit dropped, found.dropped, entity, year, measure)
    }
  }

  items = list_items(state, past, trails, held)
  drops = dropped.keys().sorted().map(step => {
    years = dropped[step].years
    Drop { change: past.changes[step].0, years: experience.view(years), total: total_of(years) }
  })

  check_sum(items.map(item => item.years) + drops.map(drop => drop.years), whole)
  ended = if state.end_of(entity) is some(date) and date <= as_of { some(date) } else { none }
  Holders { entity, as_of, ended, holders: items, dropped: drops, total: total_of(whole) }
}

// The years that are in the rating period, have begun, and aren't all zeros.
fn Period.listed(self, years: Experience, as_of: Date) -> Experience {
  years.filter((year, figures) => {
    @first_year <= year <= min(@last_year, as_of.year) and figures != experience.zeros
  })
}

// The lots that make up one item of an answer.
data Tally { years: Experience = Map(), trails: Set<Trail> = Set() }

fn Tally.add(edit self, year: Year, measure: Measure, lot: Lot) {
  edit figures = @years.get_or_insert(year, experience.zeros)
  match measure {
    :payroll => figures.payroll += lot.amount
    :losses => figures.losses += lot.amount
  }

  @trails.add(lot.trail)
}

// Adds what each of these pools has from one source to the tally with the same key.
fn tally_source<K: Key + Copy + Owned>(
  edit tallies: Map<K, Tally>,
  pools: Map<K, Pool>,
  source: EntityId,
  year: Year,
  measure: Measure,
) {
  for key, lots in pools {
    if lots.get(source) is some(lot) {
      tallies.get_or_insert(key, Tally {}).add(year, measure, lot)
    }
  }
}

fn list_items(
  state: State,
  past: History,
  trails: Trails,
  tallies: Map<EntityId, Tally>,
) -> List<Item> {
  tallies
    .map((entity, tally) => Item {
      entity,
      name: state.entities.read(entity, row => row.name) else panic("its entities are registered"),
      through: trails.steps(tally.trails).map(step => past.changes[step].0),
      years: experience.view(tally.years),
      total: total_of(tally.years),
    })
    .sorted_by(item => item.entity[..])
}

// It's better to fail than to give a rater a breakdown that doesn't add up.
fn check_sum(parts: [List<YearView>], whole: Experience) {
  var sum = Experience()
  for part in parts {
    experience.add(edit sum, Map.of(part, row => {
      (row.year, Figures { payroll: row.payroll, losses: row.losses })
    }))
  }

  if sum != whole { panic("the parts add up to the whole") }
}

// Any one year fits in an Amount, but the sum of many may not.
fn total_of(years: Experience) -> Figures {
  var total = experience.zeros
  for _, figures in years {
    total = Figures {
      payroll: total.payroll.checked_add(figures.payroll) else fail queries.too_large(),
      losses: total.losses.checked_add(figures.losses) else fail queries.too_large(),
    }
  }

  total
}
