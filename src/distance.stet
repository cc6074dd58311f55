// Compares where points are on the floor. Nothing here is rounded, so a tie is a true one.
import ./geometry { Coordinate, Length, Point, Pose }

// The number `whole + roots * √2`, for claims. Unlike a coordinate's, its parts have no limit.
spec data Number { whole: Int, roots: Int }

spec fn Number.of(coordinate: Coordinate) -> Number {
  Number { whole: coordinate.whole, roots: coordinate.roots }
}

spec fn Number.plus(self, other: Number) -> Number {
  Number { whole: @whole + other.whole, roots: @roots + other.roots }
}

spec fn Number.minus(self, other: Number) -> Number {
  Number { whole: @whole - other.whole, roots: @roots - other.roots }
}

spec fn Number.times(self, other: Number) -> Number {
  Number {
    whole: @whole * other.whole + 2 * @roots * other.roots,
    roots: @whole * other.roots + @roots * other.whole,
  }
}

// Where the parts' signs differ, the one with the larger square wins.
spec fn Number.is_positive(self) -> Bool {
  (@whole > 0 and (@roots >= 0 or @whole * @whole > 2 * @roots * @roots))
    or (@roots > 0 and (@whole >= 0 or 2 * @roots * @roots > @whole * @whole))
}

// How far east and how far north it is from one point to the other.
spec fn offset(from: Point, to: Point) -> (Number, Number) {
  (Number.of(to.x).minus(Number.of(from.x)), Number.of(to.y).minus(Number.of(from.y)))
}

spec fn squared_distance(from: Point, to: Point) -> Number {
  (east, north) = offset(from, to)
  east.times(east).plus(north.times(north))
}

// Whether `first` is strictly nearer to `from` than `second` is.
pub spec fn lies_nearer(from: Point, first: Point, second: Point) -> Bool {
  opaque
  squared_distance(from, second).minus(squared_distance(from, first)).is_positive()
}

// Whether the point is strictly ahead of the line that's drawn squarely across the pose.
spec fn lies_ahead(point: Point, pose: Pose) -> Bool {
  (east, north) = offset(pose.at, point)
  step = Point {}.moved(pose.heading, 1)
  east.times(Number.of(step.x)).plus(north.times(Number.of(step.y))).is_positive()
}

pub spec fn face_each_other(first: Pose, second: Pose) -> Bool {
  opaque

  claim if result { first.at != second.at }

  lies_ahead(second.at, first) and lies_ahead(first.at, second)
}

// A distance, kept as its square, which is `whole + roots * √2`.
pub type Distance { whole: i128, roots: i128 }

pub fn Distance.between(from: Point, to: Point) -> Distance {
  claim result.measures(from, to)

  Point { x, y } = to.minus(from)
  wholes = i128(x.whole) * x.whole + i128(y.whole) * y.whole
  roots = i128(x.roots) * x.roots + i128(y.roots) * y.roots
  mixed = i128(x.whole) * x.roots + i128(y.whole) * y.roots
  Distance { whole: wholes + 2 * roots, roots: 2 * mixed }
}

pub spec fn Distance.measures(self, from: Point, to: Point) -> Bool {
  squared_distance(from, to) == Number { whole: @whole, roots: @roots }
}

pub fn Distance.is_shorter_than(self, other: Distance) -> Bool {
  is_above_zero(other.whole - @whole, other.roots - @roots)
}

// Whether the points are strictly less than the length apart.
pub fn lie_within(first: Point, second: Point, length: Length) -> Bool {
  // A coordinate's unit is half of a length's.
  claim result
    == Number { whole: 4 * length * length, roots: 0 }.minus(squared_distance(first, second))
      .is_positive()

  Distance.between(first, second)
    .is_shorter_than(Distance.between(Point {}, Point {}.moved(0, length)))
}

pub fn faces(first: Pose, second: Pose) -> Bool {
  claim result == face_each_other(first, second)

  is_ahead(second.at, first) and is_ahead(first.at, second)
}

fn is_ahead(point: Point, pose: Pose) -> Bool {
  claim result == lies_ahead(point, pose)

  // Only the sign matters, so a diagonal isn't divided by √2.
  Point { x, y } = if pose.heading < 4 { point.minus(pose.at) } else { pose.at.minus(point) }
  forward = match pose.heading % 4 {
    0 => x
    1 => x.plus(y)
    2 => y
    else => y.minus(x)
  }

  is_above_zero(forward.whole, forward.roots)
}

// Squaring the parts could overflow. So this multiplies the number by 1 + √2, which keeps its sign
// and shrinks parts whose signs differ, until they agree.
fn is_above_zero(whole: i128, roots: i128) -> Bool {
  claim result == Number { whole, roots }.is_positive()

  var a = whole, b = roots
  while (a > 0 and b < 0) or (a < 0 and b > 0) {
    invariant Number { whole: a, roots: b }.is_positive() == Number { whole, roots }.is_positive()

    (a, b) = (a + b + b, a + b)
  }

  a > 0 or b > 0
}

// Points can be ranked by distance, so keeping the nearest so far finds the nearest of all.
pub proof fn nearness_is_an_order(from: Point, first: Point, middle: Point, last: Point) {
  claim not (lies_nearer(from, first, last) and lies_nearer(from, last, first))
  claim if lies_nearer(from, first, last) {
    lies_nearer(from, first, middle) or lies_nearer(from, middle, last)
  }

  positive_sum_has_a_positive_term(
    squared_distance(from, middle).minus(squared_distance(from, first)),
    squared_distance(from, last).minus(squared_distance(from, middle)),
  )
}

// It's plain once each term's parts agree in sign, and scaling gets there as in `is_above_zero`.
proof fn positive_sum_has_a_positive_term(first: Number, second: Number) {
  claim if first.plus(second).is_positive() { first.is_positive() or second.is_positive() }
  decreases first.opposed_size() + second.opposed_size()

  if first.opposed_size() + second.opposed_size() > 0 {
    prove first.plus(second).scaled() == first.scaled().plus(second.scaled())
    positive_sum_has_a_positive_term(first.scaled(), second.scaled())
  }
}

spec fn Number.scaled(self) -> Number {
  claim result.is_positive() == @is_positive()

  @times(Number { whole: 1, roots: 1 })
}

spec fn Number.opposed_size(self) -> Int {
  if @whole.sign() * @roots.sign() < 0 { @whole.abs() + @roots.abs() } else { 0 }
}
