import ./trails { unmoved }

fn pool_of(amounts: [(EntityId, Amount)]) -> Pool {
  Map.of(amounts, ((source, amount)) => (source, Lot { amount, trail: unmoved }))
}

test "pouring adds up a source's lots, and keeps both of their trails" {
  var trails = Trails()
  var pool = pool_of([("a", 1), ("b", 2)])
  var more = pool_of([("b", 3), ("c", 4), ("d", 5)])
  pool["b"].trail = trails.extend(unmoved, 1)
  more["b"].trail = trails.extend(unmoved, 2)
  pour(edit pool, more, edit trails)
  expect pool.map((source, lot) => "{source} {lot.amount}").sorted()
    == ["a 1.00", "b 5.00", "c 4.00", "d 5.00"]
  expect trails.steps(Set.of([pool["b"].trail])) == [1, 2]
}

test "in a tie the odd cents come from the earlier ids, in whichever order they were pooled" {
  expect divide(pool_of([("r", 100.01), ("q", 100.01), ("p", 100.01)]), [1, 1]) == [
    pool_of([("p", 50.01), ("q", 50.01), ("r", 50)]),
    pool_of([("p", 50), ("q", 50), ("r", 50.01)]),
  ]
}

test "an odd cent comes from the source that lost most by rounding" {
  expect divide(pool_of([("a", 0.01), ("b", 0.02)]), [1, 2])
    == [pool_of([("b", 0.01)]), pool_of([("a", 0.01), ("b", 0.01)])]
}

test "each party draws from what the earlier ones left" {
  expect divide(pool_of([("a", 0.01), ("b", 0.01), ("c", 0.01)]), [1, 1, 1, 1])
    == [pool_of([("a", 0.01)]), pool_of([("b", 0.01)]), pool_of([("c", 0.01)]), pool_of([])]
}

test "the largest pool that the limits allow is divided exactly" {
  expect divide(pool_of([("a", 49_999_900_000_000_000), ("b", 100_000_000_000)]), [1, 9999]) == [
    pool_of([("a", 4_999_990_000_000), ("b", 10_000_000)]),
    pool_of([("a", 49_994_900_010_000_000), ("b", 99_990_000_000)]),
  ]
}

expect divide(pool_of([]), [1, 1]) == [pool_of([]), pool_of([])]
