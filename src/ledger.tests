// What the proofs leave out: that the odd cents and the years of zeros come out the same however
// the ledger was built, and that the experience of all the entities together adds up. The records
// needn't fit together, and a write may edit several, as no route does yet.
import random
import time { Date }
import ./experience { Dollars, Figures, cents }
import ./ownership { Handover, Merger, PartialSale, Terms }
import ./samples { pick }
import ./state { Entity }

const ids: [EntityId] = ["a", "a-", "aa", "b"]
const years: [Year] = [1900, 2021, 2022, 2199]

const dates: [Date] = [
  Date { year: 1, month: 1, day: 1 },
  Date { year: 1900, month: 1, day: 2 },
  Date { year: 2021, month: 12, day: 31 },
  Date { year: 2022, month: 1, day: 1 },
  Date { year: 2022, month: 1, day: 2 },
  Date { year: 9999, month: 12, day: 31 },
]

fn random_terms(edit rng: random.Rng) -> Terms {
  var shuffled = copy ids
  rng.shuffle(edit shuffled)
  [w, x, y, z] = shuffled else panic("there are four")
  last_year = if rng.below(2) == 0 { none } else { some(pick(edit rng, years)) }
  match rng.below(6) {
    0 => :acquisition(Handover { predecessor: w, successor: x })
    1 => :new_start(Handover { predecessor: w, successor: x })
    2 => :merger(Merger { predecessors: Set.of([w, x, y]), successor: z })
    3 => :partial_sale(PartialSale {
      predecessor: w,
      shares: Map.of_pairs([(x, 0.01), (y, 99.99)]),
      last_year,
    })
    else => :partial_sale(PartialSale {
      predecessor: w,
      shares: Map.of_pairs([(w, 33.33), (x, 33.33), (y, 33.34)]),
      last_year,
    })
  }
}

fn random_figures(edit rng: random.Rng) -> Figures {
  if rng.below(4) == 0 { return Figures { payroll: 0, losses: 0 } }
  Figures { payroll: Dollars.units(rng.below(100_000)), losses: Dollars.units(rng.below(5)) }
}

fn random_edit(edit state: State, edit rng: random.Rng) {
  (id, entity, year) = ("change-{rng.below(6)}", pick(edit rng, ids), pick(edit rng, years))
  figures = random_figures(edit rng)
  date = pick(edit rng, dates)
  match rng.below(8) {
    0 | 1 => _ = state.entities.update(entity, row => row.own[year] = figures)
    2 => _ = state.entities.update(entity, row => _ = row.own.swap_remove(year))
    3 => state.changes.remove(id)
    4 => _ = state.changes.update(id, change => change.date = date)
    else => state.changes.put(id, Change { date, terms: random_terms(edit rng) })
  }
}

// Makes writes of one to three edits, and checks the state after each.
fn check_random_writes(seed: u64, check: fn(State)) {
  var state = State {}, rng = random.new(seed)
  for id in ids { state.entities.insert(id, Entity { name: "A business" }) }
  for _ in 0..30 {
    before = copy state
    for _ in 0..=rng.below(3) { random_edit(edit state, edit rng) }
    _ = catch_up(before, edit state, edits.between(before, state))
    check(state)
  }
}

test "after any writes, the ledger is what building it from nothing gives" (seed: u64) {
  check_random_writes(seed, state => {
    var fresh = copy state
    fresh.ledger.clear()
    _ = rebuild_all(edit fresh)
    expect fresh.ledger.all().to_list() == state.ledger.all().to_list()
  })
}

test "on any date, each cent that was reported is carried once, unless a new start dropped it" (
  seed: u64,
) {
  check_random_writes(
    seed,
    state => for date in dates {
      all_carried = ids.map(id => carried.on_date(state, id, date))
      all_dropped = dropped_by(state, date)
      all_reported = state.entities.all().values().map(entity => entity.own)
      for year in years {
        for measure in Measure.all {
          reported = if year <= date.year {
            all_reported.sum(own => cents(own, year, measure))
          } else {
            0
          }

          expect (all_carried + all_dropped).sum(each => cents(each, year, measure)) == reported
        }
      }
    },
  )
}

// What each business that has closed by this date had as it did.
fn dropped_by(state: State, date: Date) -> List<Experience> {
  state.changes.all().to_list().filter_map(((id, change)) => {
    :new_start(handover) = change.terms else return none
    if change.date > date { return none }
    inputs(state.entities, state.ledger, id, change).held
      .get(handover.predecessor)
      .map(held => copy held)
  })
}
