// One change, written under each rule, for the tests that shut the server down while it's being
// corrected. Its successor s is later bought by z, so a correction has two changes to rebuild.
import ./scenes { acquisition, merger, new_start, partial_sale }

pub type Rule = acquisition | merger | partial_sale | new_start

pub const own_years: [(Str, [(Int, Str, Str)])] = [
  ("a", [(2020, "100.01", "10.01"), (2021, "50", "5")]),
  ("b", [(2020, "20", "2")]),
  ("c", [(2021, "3", "0")]),
  ("s", []),
  ("z", []),
]

pub fn later_change() -> Text { acquisition("2024-01-01", "s", "z") }

pub fn Rule.change(self) -> Text {
  match self {
    :acquisition => acquisition("2022-01-01", "a", "s")
    :merger => merger("2022-01-01", ["a", "b"], "s")
    :partial_sale => partial_sale("2022-01-01", "a", [("s", 60), ("c", 40)])
    :new_start => new_start("2022-01-01", "a", "s")
  }
}

// What each entity in `own_years` carries after both changes, worked out by hand.
pub fn Rule.expected(self) -> List<Text> {
  (b, c) = ("2020 20.00 2.00", "2021 3.00 0.00")
  match self {
    :acquisition => ["", b, c, "", "2020 100.01 10.01, 2021 50.00 5.00"]
    :merger => ["", "", c, "", "2020 120.01 12.01, 2021 50.00 5.00"]
    :partial_sale => [
      "",
      b,
      "2020 40.00 4.00, 2021 23.00 2.00",
      "",
      "2020 60.01 6.01, 2021 30.00 3.00",
    ]
    :new_start => ["", b, c, "", ""]
  }
}

// The rule that the change has before it's corrected to this one. So each rule is corrected to and
// from.
pub fn Rule.mistaken(self) -> Rule { Rule.all[(Int(self) + 1) % Rule.all.size] }
