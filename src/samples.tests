// Makes values for tests, from a list or at random.
import random { Rng }
import ./experience { Amount, Experience, Figures, Year }

// Each year is given with its payroll and losses.
pub fn of_years(years: [(Year, Amount, Amount)]) -> Experience {
  Map.of(years, ((year, payroll, losses)) => (year, Figures { payroll, losses }))
}

pub fn pick<T: Copy + Owned>(edit rng: Rng, choices: [T]) -> T { choices[rng.below(choices.size)] }
