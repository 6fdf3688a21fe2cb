// Yearly payroll and losses, and how they're added up and divided.
import json { Json }

pub type Year = Int where 1900 <= it <= 2199

pub type Dollars = Decimal(2)
pub type Amount = Dollars where 0 <= it

pub data Figures is Json { payroll: Amount, losses: Amount }

pub const zeros = Figures { payroll: 0, losses: 0 }

// A year that isn't listed has no payroll and no losses.
pub type Experience = Map<Year, Figures>

// Each claim is made once, for both payroll and losses.
pub type Measure = payroll | losses

// One figure of one year, in cents. This is how claims and tests read an Experience.
pub fn cents(experience: Experience, year: Year, measure: Measure) -> Int {
  figures = experience.get(year) else return 0
  figures.cents(measure)
}

fn Figures.cents(self, measure: Measure) -> Int {
  match measure {
    :payroll => @payroll.units
    :losses => @losses.units
  }
}

pub fn add(edit total: Experience, more: Experience) {
  claim every year: Year, measure: Measure {
    cents(total, year, measure) == cents(old total, year, measure) + cents(more, year, measure)
  }

  for added_year, figures in more {
    invariant every year: Year, measure: Measure {
      cents(total, year, measure)
        == cents(old total, year, measure)
          + if _rest.has(year) { 0 } else { cents(more, year, measure) }
    }

    so_far = total.get(added_year) else zeros
    total[added_year] = Figures {
      payroll: so_far.payroll + figures.payroll,
      losses: so_far.losses + figures.losses,
    }
  }
}

// Removes the years after `last_year`, and returns them.
pub fn remove_after(edit experience: Experience, last_year: Year) -> Experience {
  claim every year: Year, measure: Measure {
    spec whole = cents(old experience, year, measure)
    (cents(experience, year, measure), cents(result, year, measure))
      == if year <= last_year { (whole, 0) } else { (0, whole) }
  }

  later = experience.filter((year, _) => year > last_year)
  experience.retain((year, _) => year <= last_year)
  later
}

// Returns one part for each weight. The cents that rounding down leaves over go to the parts that
// lost the most by it, or to the earlier of two that lost the same.
pub fn split(whole: Experience, weights: [Int]) -> List<Experience> {
  require weights.all(weight => weight >= 0) and weights.sum() > 0
  claim result.size == weights.size

  // No cent is lost or made up.
  claim every year: Year, measure: Measure {
    result.sum(part => cents(part, year, measure)) == cents(whole, year, measure)
  }

  // Each part is less than a cent from its exact share.
  claim every year: Year, measure: Measure {
    every i in 0..weights.size {
      is_share(
        cents(result[i], year, measure),
        cents(whole, year, measure),
        weights[i],
        weights.sum(),
      )
    }
  }

  var parts = List.filled(weights.size, Experience())
  for split_year, figures in whole {
    invariant parts.size == weights.size
    invariant every year: Year, measure: Measure {
      _rest.has(year)
        or parts.sum(part => cents(part, year, measure)) == cents(whole, year, measure)
    }

    invariant every year: Year, measure: Measure {
      _rest.has(year) or every i in 0..weights.size {
        is_share(
          cents(parts[i], year, measure),
          cents(whole, year, measure),
          weights[i],
          weights.sum(),
        )
      }
    }

    put_year(edit parts, split_year, figures.split(weights))
  }

  parts
}

fn put_year(edit parts: List<Experience>, year: Year, shares: [Figures]) {
  require shares.size == parts.size
  claim parts.size == shares.size
  claim every other: Year, measure: Measure {
    every i in 0..parts.size {
      cents(parts[i], other, measure)
        == if other == year {
          shares[i].cents(measure)
        } else {
          cents((old parts)[i], other, measure)
        }
    }
  }

  claim every other: Year, measure: Measure {
    parts.sum(part => cents(part, other, measure))
      == if other == year {
        shares.sum(share => share.cents(measure))
      } else {
        (old parts).sum(part => cents(part, other, measure))
      }
  }

  for i in 0..parts.size { parts[i][year] = shares[i] }
}

fn Figures.split(self, weights: [Int]) -> List<Figures> {
  require weights.all(weight => weight >= 0) and weights.sum() > 0
  claim result.size == weights.size
  claim every measure: Measure { result.sum(share => share.cents(measure)) == @cents(measure) }
  claim every measure: Measure {
    every i in 0..weights.size {
      is_share(result[i].cents(measure), @cents(measure), weights[i], weights.sum())
    }
  }

  payrolls = split_amount(@payroll, weights)
  losses = split_amount(@losses, weights)
  List.filled_by(weights.size, i => Figures { payroll: payrolls[i], losses: losses[i] })
}

// Whether `part` is less than one away from `whole * weight / total_weight`.
pub spec fn is_share(part: Int, whole: Int, weight: Int, total_weight: Int) -> Bool {
  -total_weight < part * total_weight - whole * weight < total_weight
}

pub fn split_amount(amount: Dollars, weights: [Int]) -> List<Dollars> {
  amount.split_by_weights(weights) else panic("no weight is negative, and one is positive")
}

pub data YearView is Json { year: Year, payroll: Amount, losses: Amount }

// Lists the years for a response, earliest first.
pub fn view(experience: Experience) -> List<YearView> {
  experience
    .map((year, figures) => YearView { year, payroll: figures.payroll, losses: figures.losses })
    .sorted_by(row => row.year)
}
