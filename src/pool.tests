import ./trails { unmoved }

fn of(amounts: [(EntityId, Amount)]) -> Pool {
  Map.of(amounts, ((source, amount)) => (source, Lot { amount, trail: unmoved }))
}

test "pouring adds up a source's lots, and keeps both of their trails" {
  var trails = Trails(), pool = of([("a", 1), ("b", 2)]), more = of([("b", 3), ("c", 4), ("d", 5)])
  pool["b"].trail = trails.extend(unmoved, 1)
  more["b"].trail = trails.extend(unmoved, 2)
  pour(edit pool, more, edit trails)
  expect pool.map((source, lot) => "{source} {lot.amount}").sorted()
    == ["a 1.00", "b 5.00", "c 4.00", "d 5.00"]
  expect trails.steps(Set.of([pool["b"].trail])) == [1, 2]
}

test "in a tie the odd cents come from the earlier ids, in whichever order they were pooled" {
  expect divide(of([("r", 100.01), ("q", 100.01), ("p", 100.01)]), [1, 1])
    == [of([("p", 50.01), ("q", 50.01), ("r", 50)]), of([("p", 50), ("q", 50), ("r", 50.01)])]
}

test "an odd cent comes from the source that lost most by rounding" {
  expect divide(of([("a", 0.01), ("b", 0.02)]), [1, 2])
    == [of([("b", 0.01)]), of([("a", 0.01), ("b", 0.01)])]
}

test "each party draws from what the earlier ones left" {
  expect divide(of([("a", 0.01), ("b", 0.01), ("c", 0.01)]), [1, 1, 1, 1])
    == [of([("a", 0.01)]), of([("b", 0.01)]), of([("c", 0.01)]), of([])]
}

test "the largest pool that the limits allow is divided exactly" {
  expect divide(of([("a", 49_999_900_000_000_000), ("b", 100_000_000_000)]), [1, 9999]) == [
    of([("a", 4_999_990_000_000), ("b", 10_000_000)]),
    of([("a", 49_994_900_010_000_000), ("b", 99_990_000_000)]),
  ]
}

expect divide(of([]), [1, 1]) == [of([]), of([])]
