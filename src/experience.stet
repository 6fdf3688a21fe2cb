// Yearly payroll and losses.
import json { Json }

pub type Year = Int where 1900 <= it <= 2199

pub type Dollars = Decimal(2)
pub type Amount = Dollars where 0 <= it

pub data Figures is Json { payroll: Amount, losses: Amount }

// A year that isn't listed has no payroll and no losses.
pub type Experience = Map<Year, Figures>

pub data YearView is Json { year: Year, payroll: Amount, losses: Amount }

// Lists the years for a response, earliest first.
pub fn view(experience: Experience) -> List<YearView> {
  experience
    .map((year, figures) => YearView { year, payroll: figures.payroll, losses: figures.losses })
    .sorted_by(row => row.year)
}
