// Compares where points are on the floor. Nothing here is rounded, so a tie is a true one.
import ./geometry { Coordinate, Point }

// The number `whole + roots * √2`, for claims. Unlike a coordinate's, its parts have no limit.
spec data Number { whole: Int, roots: Int }

spec fn Number.of(coordinate: Coordinate) -> Number {
  Number { whole: coordinate.whole, roots: coordinate.roots }
}

spec fn Number.plus(self, other: Number) -> Number {
  Number { whole: @whole + other.whole, roots: @roots + other.roots }
}

spec fn Number.minus(self, other: Number) -> Number {
  Number { whole: @whole - other.whole, roots: @roots - other.roots }
}

spec fn Number.times(self, other: Number) -> Number {
  Number {
    whole: @whole * other.whole + 2 * @roots * other.roots,
    roots: @whole * other.roots + @roots * other.whole,
  }
}

// Where the parts' signs differ, the one with the larger square wins.
spec fn Number.is_positive(self) -> Bool {
  (@whole > 0 and (@roots >= 0 or @whole * @whole > 2 * @roots * @roots))
    or (@roots > 0 and (@whole >= 0 or 2 * @roots * @roots > @whole * @whole))
}

// How far east and how far north it is from one point to the other.
spec fn offset(from: Point, to: Point) -> (Number, Number) {
  (Number.of(to.x).minus(Number.of(from.x)), Number.of(to.y).minus(Number.of(from.y)))
}

spec fn squared_distance(from: Point, to: Point) -> Number {
  (east, north) = offset(from, to)
  east.times(east).plus(north.times(north))
}

// Whether `first` is strictly nearer to `from` than `second` is.
pub spec fn lies_nearer(from: Point, first: Point, second: Point) -> Bool {
  opaque
  squared_distance(from, second).minus(squared_distance(from, first)).is_positive()
}
