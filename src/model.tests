// A slow, plain version of the service, written from SPEC.md and NOTES.md. It follows one figure at
// a time through every change, and mustn't call any of the code that it checks.

pub type Business = a | b | c | d | e | f
pub type Year = Int where 2020 <= it <= 2022
pub type Cents = Int where 0 <= it <= 100_000

pub table Day | text: Str    | year: Int | last_year_passed_on: Int {
  early_2021  | "2021-01-01" | 2021      | 2020
  mid_2021    | "2021-07-01" | 2021      | 2021
  early_2022  | "2022-01-01" | 2022      | 2021
  mid_2022    | "2022-07-01" | 2022      | 2022
  early_2023  | "2023-01-01" | 2023      | 2022
}

pub type Percent = Int where 1 <= it <= 99

pub type Deal =
  | acquisition(from: Business, to: Business)
  | merger(first: Business, second: Business, to: Business)
  | partial_sale(from: Business, percent: Percent, to: Business, rest_to: Business)
  | new_start(from: Business, to: Business)

pub data Recorded { id: Text, day: Day, deal: Deal }

// `own` has payroll and then losses. `changes` is in the order that they were first recorded.
pub data Model { own: Map<(Business, Year), [Cents; 2]> = Map(), changes: List<Recorded> = [] }

pub fn Deal.is_well_formed(self) -> Bool {
  match self {
    :acquisition(from, to) | :new_start(from, to) => from != to
    :merger(first, second, to) => first != second and first != to and second != to
    :partial_sale(_, _, to, rest_to) => to != rest_to
  }
}

fn Model.in_order(self) -> List<Recorded> { @changes.sorted_by(change => Int(change.day)) }

// Whether nobody does anything, or has a year begin, after they've ended.
pub fn Model.is_consistent(self) -> Bool {
  var ended = List<Business>()
  for change in @in_order() {
    (from, to): (List<Business>, List<Business>) = match change.deal {
      :acquisition(from, to) | :new_start(from, to) => ([from], [to])
      :merger(first, second, to) => ([first, second], [to])
      :partial_sale(from, _, to, rest_to) => ([from], [to, rest_to])
    }

    if (from + to).any(business => ended.has(business)) { return false }
    for business in from.filter(each => not to.has(each)) {
      for year in change.day.last_year_passed_on + 1..=2022 {
        if @own.has((business, year)) { return false }
      }

      ended.push(business)
    }
  }

  true
}

// Every business's payroll (figure 0) or losses (figure 1) for one year, as of a day.
pub fn Model.balances(self, as_of: Day, year: Year, figure: Int) -> List<Int> {
  var held = List.filled(Business.all.size, 0)
  if year > as_of.year { return held }
  for (business, own_year), figures in @own {
    if own_year == year { held[Int(business)] = figures[figure] }
  }

  for change in @in_order() {
    if Int(change.day) > Int(as_of) or year > change.day.last_year_passed_on { continue }
    match change.deal {
      :acquisition(from, to) => held[Int(to)] += replace(edit held[Int(from)], 0)
      :new_start(from, _) => held[Int(from)] = 0
      :merger(first, second, to) => for from in [first, second] {
        held[Int(to)] += replace(edit held[Int(from)], 0)
      }
      :partial_sale(from, percent, to, rest_to) => {
        whole = replace(edit held[Int(from)], 0)

        // To the nearest cent, and half a cent goes to the earlier name.
        share = (whole * percent + if to.name < rest_to.name { 50 } else { 49 }) / 100
        held[Int(to)] += share
        held[Int(rest_to)] += whole - share
      }
    }
  }

  held
}
