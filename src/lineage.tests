test "a total that's too large to count is refused, though each of its years fits" {
  large: Amount = 50_000_000_000_000_000
  figures = each(Figures { payroll: large, losses: 0 }, Figures { payroll: 0, losses: large })
  expect total_of(Map.of_pairs([(2022, figures)])) == figures
  expect total_of(Map.of_pairs([(2022, figures), (2023, figures)])) fails error.Error {
    status: 422,
    ..,
  }
}
