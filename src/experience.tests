import ./samples { of_years }

test "adding sums the years that both have, and keeps the others" {
  var total = of_years([(2021, 10, 1), (2022, 20, 2)])
  add(edit total, of_years([(2022, 0.05, 3), (2023, 40, 0)]))
  expect total == of_years([(2021, 10, 1), (2022, 20.05, 5), (2023, 40, 0)])
}

test "splitting gives an odd cent to the part that's closest to it, or else the earlier" {
  expect split(of_years([(2022, 100.01, 0.01)]), [1, 1])
    == [of_years([(2022, 50.01, 0.01)]), of_years([(2022, 50, 0)])]
  expect split(of_years([(2022, 100, 0.01)]), [1, 2])
    == [of_years([(2022, 33.33, 0)]), of_years([(2022, 66.67, 0.01)])]
}

expect split(of_years([]), [1, 1]) == [of_years([]), of_years([])]
