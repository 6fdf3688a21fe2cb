expect Trails().steps(Set.of([unmoved])).is_empty()

test "trails list each of their steps once, in order, and no others" {
  var trails = Trails()
  sold = trails.extend(unmoved, 1)
  left = trails.extend(sold, 3)
  right = trails.extend(sold, 2)
  both = trails.join(left, right)
  expect trails.steps(Set.of([left])) == [1, 3]
  expect trails.steps(Set.of([left, right])) == [1, 2, 3]
  expect trails.steps(Set.of([both])) == [1, 2, 3]
}

test "a figure that's divided and put together 100 times doesn't have each path visited" {
  var trails = Trails(), trail = unmoved
  for round in 0..100 {
    kept = trails.extend(trail, 2 * round)
    returned = trails.extend(kept, 2 * round + 1)
    trail = trails.join(kept, returned)
  }

  expect trails.steps(Set.of([trail])) == List.filled_by(200, step => step)
}
