// A slow, plain version of the service, written from SPEC.md and NOTES.md. It follows one figure at
// a time through every change, and mustn't call any of the code that it checks.

pub type Business = a | b | c | d | e | f | g | h
pub type Year = Int where 2020 <= it <= 2022
pub type Cents = Int where 0 <= it <= 100_000

pub table Day | text: Str    | year: Int | last_year_passed_on: Int {
  early_2021  | "2021-01-01" | 2021      | 2020
  mid_2021    | "2021-07-01" | 2021      | 2021
  early_2022  | "2022-01-01" | 2022      | 2021
  mid_2022    | "2022-07-01" | 2022      | 2022
  early_2023  | "2023-01-01" | 2023      | 2022
}

// Each share is in hundredths of a percent.
pub type Deal =
  | acquisition(from: Business, to: Business)
  | merger(from: List<Business>, to: Business)
  | partial_sale(from: Business, shares: List<(Business, Int)>, last_year: Int?)
  | new_start(from: Business, to: Business)

pub data Recorded { id: Text, day: Day, deal: Deal }

// `own` has payroll and then losses. `changes` is in the order that they were first recorded.
pub data Model { own: Map<(Business, Year), [Cents; 2]> = Map(), changes: List<Recorded> = [] }

pub fn Deal.rule(self) -> Text {
  match self {
    :acquisition(_, _) => "acquisition"
    :merger(_, _) => "merger"
    :partial_sale(_, _, _) => "partial_sale"
    :new_start(_, _) => "new_start"
  }
}

// Its predecessors, and then its successors.
pub fn Deal.sides(self) -> (List<Business>, List<Business>) {
  match self {
    :acquisition(from, to) | :new_start(from, to) => ([from], [to])
    :merger(from, to) => (from, [to])
    :partial_sale(from, shares, _) => ([from], shares.map(share => share.0))
  }
}

pub fn Deal.is_well_formed(self) -> Bool {
  (from, to) = @sides()
  named = if self is :partial_sale(_, _, _) { to } else { from + to }
  Set.of(named).size == named.size
}

// Whether it's a sale that has a last year, though its seller keeps no share.
pub fn Deal.strands_years(self) -> Bool {
  self is :partial_sale(seller, _, some(_)) and not @sides().1.has(seller)
}

// Whether it's a sale with the same day, seller and shares as another change.
pub fn Recorded.repeats(self, other: Recorded) -> Bool {
  :partial_sale(seller, shares, _) = @deal else return false
  :partial_sale(other_seller, other_shares, _) = other.deal else return false
  @id != other.id
    and (@day, seller, shares.size) == (other.day, other_seller, other_shares.size)
    and shares.all(share => other_shares.has(share))
}

// Whether the year is after a sale's last, or hadn't begun by the change's day.
pub fn Recorded.leaves_alone(self, year: Year) -> Bool {
  if @deal is :partial_sale(_, _, some(last_year)) and year > last_year { return true }
  year > @day.last_year_passed_on
}

pub fn Model.in_order(self) -> List<Recorded> { @changes.sorted_by(change => Int(change.day)) }

// Whether nobody does anything, or has a year begin, after they've ended.
pub fn Model.is_consistent(self) -> Bool {
  var ended = List<Business>()
  for change in @in_order() {
    (from, to) = change.deal.sides()
    if (from + to).any(business => ended.has(business)) { return false }
    for business in from.filter(each => not to.has(each)) {
      for year in change.day.last_year_passed_on + 1..=2022 {
        if @own.has((business, year)) { return false }
      }

      ended.push(business)
    }
  }

  true
}

// A figure's year, and 0 for payroll or 1 for losses.
pub const all_figures: [(Year, Int)] = [
  (2020, 0),
  (2020, 1),
  (2021, 0),
  (2021, 1),
  (2022, 0),
  (2022, 1),
]

// One business's experience. Each list of cents has an amount for each of `all_figures`.
pub data Answer { carried: List<Int>, inherited: List<Inheritance> }

pub data Inheritance {
  change: Text,
  date: Text,
  rule: Text,
  predecessors: List<Text>,
  cents: List<Int>,
}

// Every business's experience as of a day.
pub fn Model.answers(self, as_of: Day) -> List<Answer> {
  traces = all_figures.map(((year, figure)) => @follow(as_of, year, figure))
  changes = @in_order().filter(change => Int(change.day) <= Int(as_of))
  Business.all.map(business => Answer {
    carried: traces.map(each => each.carried[Int(business)]),
    inherited: changes
      .filter(change => change.deal.sides().1.has(business))
      .map(change => Inheritance {
        change: change.id,
        date: change.day.text,
        rule: change.deal.rule(),
        predecessors: change.deal.sides().0.map(from => Text(from.name)).sorted(),
        cents: traces.map(each => each.inherited.get((change.id, business)) else 0),
      }),
  })
}

// Where one figure has gone. `carried` has an amount for each business, and `inherited` has what
// each change, by its id, gave each successor.
data Trace { carried: List<Int>, inherited: Map<(Text, Business), Int> = Map() }

// Follows the payroll (figure 0) or losses (figure 1) of one year, up to a day.
fn Model.follow(self, as_of: Day, year: Year, figure: Int) -> Trace {
  var held = List.filled(Business.all.size, 0), inherited = Map<(Text, Business), Int>()
  if year > as_of.year { return Trace { carried: held } }
  for (business, own_year), figures in @own {
    if own_year == year { held[Int(business)] = figures[figure] }
  }

  for change in @in_order() {
    if Int(change.day) > Int(as_of) or change.leaves_alone(year) { continue }
    var whole = 0
    for from in change.deal.sides().0 { whole += replace(edit held[Int(from)], 0) }
    gains: List<(Business, Int)> = match change.deal {
      :acquisition(_, to) | :merger(_, to) => [(to, whole)]
      :partial_sale(_, shares, _) => divide(whole, shares)
      :new_start(_, _) => []
    }

    for (to, gain) in gains {
      held[Int(to)] += gain
      inherited[(change.id, to)] = gain
    }
  }

  Trace { carried: held, inherited }
}

// Rounds each share down, and gives the cents that are left to those that lost the most, or in a
// tie to the earlier name.
pub fn divide(whole: Int, shares: [(Business, Int)]) -> List<(Business, Int)> {
  var parts = shares
    .sorted_by(((to, share)) => (-(whole * share % 10_000), Int(to)))
    .map(((to, share)) => (to, whole * share / 10_000))
  for i in 0..whole - parts.sum(each => each.1) { parts[i].1 += 1 }
  parts
}
