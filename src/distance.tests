test "distances that no float could tell apart are still ranked" {
  // The two parts solve whole² - 2 * roots² = 1, so the first point is further by a hair.
  further = Distance.between(Point {}, Point { x: Coordinate { whole: 886_731_088_897 } })
  nearer = Distance.between(Point {}, Point { y: Coordinate { roots: 627_013_566_048 } })
  expect nearer.is_shorter_than(further) and not further.is_shorter_than(nearer)
}

test "the least offset decides whether two ends face each other" {
  east = Pose { heading: 0 }
  hair = Coordinate { whole: 886_731_088_897, roots: -627_013_566_048 }
  aside = Coordinate { whole: 92_000 }
  expect faces(east, Pose { at: Point { x: hair, y: aside }, heading: 4 })
  expect not faces(east, Pose { at: Point { y: aside }, heading: 4 })
  expect not faces(east, Pose { at: Point { x: Coordinate {}.minus(hair), y: aside }, heading: 4 })
}
