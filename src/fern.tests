// The example that many scenes share. Fern has a good 2023 and a bad 2024, and sells to Gale and
// Ivy.
import ./ownership { Percent }
import ./scenes { add_entity, partial_sale, with_last_year }

pub const end_of_2024 = "2024-12-31"

pub fn add_fern_gale_and_ivy() {
  add_entity("fern", [(2023, "500000", "90000"), (2024, "700000", "400000")])
  for id in ["gale", "ivy"] { add_entity(id) }
}

// Gale buys `share` percent, and Fern keeps the rest. `last_year` is JSON, as in `with_last_year`.
pub fn sale_to_gale(date: Str, share: Int = 30, last_year: Str? = none) -> Text {
  shares: List<(Text, Percent)> = [("fern", Percent(100 - share)), ("gale", Percent(share))]
  sale = partial_sale(date, "fern", shares)
  if last_year is some(year) { with_last_year(sale, year) } else { sale }
}

// Gale and Ivy buy half each, so Fern ends.
pub fn sale_of_all(date: Str) -> Text { partial_sale(date, "fern", [("gale", 50), ("ivy", 50)]) }
