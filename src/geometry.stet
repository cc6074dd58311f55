// Exact positions on the floor. Track only ever points along an eighth of a circle, so every
// coordinate is a + b√2 for some integers a and b, and nothing has to be rounded.

// A length, in micrometers.
pub type Length = Int where 1 <= it <= max_length

pub const micrometers_per_mm = 1000
pub const max_length = 10_000_000

// A coordinate's unit is half a micrometer, because a diagonal step moves by half its length
// times √2 along each axis.
pub const units_per_mm = 2 * micrometers_per_mm

// The number `whole + roots * √2`.
pub data Coordinate { whole: Int = 0, roots: Int = 0 }

// x grows to the east, and y to the north.
pub data Point { x: Coordinate = Coordinate {}, y: Coordinate = Coordinate {} }

// Eighths of a circle, counterclockwise from east.
pub type Heading = Int where 0 <= it < 8

// Eighths of a circle to the left, or to the right if it's negative.
pub type Turn = Int where -7 <= it <= 7 and it != 0

pub data Pose { at: Point = Point {}, heading: Heading = 0 }

// The center line of a stretch of track, as a train that enters it sees it.
pub type Shape = straight(Length) | curve(radius: Length, turn: Turn)

// No two different pairs stand for the same number: if they did, their difference would make
// whole² equal to 2 * roots². That's why `==` on coordinates is exact.
pub proof fn root_two_is_irrational(whole: Int, roots: Int) {
  require whole * whole == 2 * roots * roots
  claim whole == 0 and roots == 0

  descend(whole.abs(), roots.abs())
}

// Any positive solution would give a smaller one, and that can't go on forever.
proof fn descend(whole: Int, roots: Int) {
  require whole >= 0, roots >= 0, whole * whole == 2 * roots * roots
  claim whole == 0 and roots == 0
  decreases whole

  if whole > 0 { descend(2 * roots - whole, whole - roots) }
}

pub fn Coordinate.plus(self, other: Coordinate) -> Coordinate {
  Coordinate { whole: @whole + other.whole, roots: @roots + other.roots }
}

pub fn Coordinate.minus(self, other: Coordinate) -> Coordinate {
  Coordinate { whole: @whole - other.whole, roots: @roots - other.roots }
}

// The value in millimeters, for showing and drawing. It's only 0 if the coordinate is.
pub fn Coordinate.mm(self) -> F64 {
  whole = F64(@whole)
  roots = F64(@roots) * F64(2).sqrt()
  if @whole.sign() * @roots.sign() >= 0 { return (whole + roots) / F64(units_per_mm) }

  // The two parts may nearly cancel, and then their sum would be mostly rounding error. This is
  // the same number, with the subtraction done in integers.
  difference = i128(@whole) * i128(@whole) - 2 * i128(@roots) * i128(@roots)
  F64(difference) / (whole - roots) / F64(units_per_mm)
}

pub fn Point.minus(self, other: Point) -> Point {
  Point { x: @x.minus(other.x), y: @y.minus(other.y) }
}

pub fn Point.mm_to(self, other: Point) -> F64 {
  offset = other.minus(self)
  offset.x.mm().hypot(offset.y.mm())
}

pub fn turned(heading: Heading, eighths: Int) -> Heading { (heading + eighths).floor_mod(8) }

// How far east a step of this length goes.
fn eastward(heading: Heading, length: Length) -> Coordinate {
  match heading {
    0 => Coordinate { whole: 2 * length }
    1 | 7 => Coordinate { roots: length }
    2 | 6 => Coordinate {}
    3 | 5 => Coordinate { roots: -length }
    else => Coordinate { whole: -2 * length }
  }
}

pub fn Point.moved(self, heading: Heading, length: Length) -> Point {
  Point { x: @x.plus(eastward(heading, length)), y: @y.plus(eastward(turned(heading, -2), length)) }
}

// A step covers exactly its length in every direction: x² + y² is length², with no √2 left over.
pub proof fn a_step_keeps_its_length(heading: Heading, length: Length) {
  spec x = Point {}.moved(heading, length).x
  spec y = Point {}.moved(heading, length).y
  claim x.whole * x.whole + 2 * x.roots * x.roots + y.whole * y.whole + 2 * y.roots * y.roots
    == 4 * length * length
  claim x.whole * x.roots + y.whole * y.roots == 0
}

pub fn Pose.reversed(self) -> Pose { Pose { at: @at, heading: turned(@heading, 4) } }

// Where a train is after it has run along the shape.
pub fn Pose.after(self, shape: Shape) -> Pose {
  match shape {
    :straight(length) => Pose { at: @at.moved(@heading, length), heading: @heading }
    :curve(radius, turn) => {
      // Go to the circle's center, and from there out to the far end.
      inward = 2 * turn.sign()
      heading = turned(@heading, turn)
      center = @at.moved(turned(@heading, inward), radius)
      Pose { at: center.moved(turned(heading, -inward), radius), heading }
    }
  }
}

// The shape when it's turned over, which is also the shape when it's entered from its far end.
pub fn Shape.mirrored(self) -> Shape {
  match self {
    :straight(_) => self
    :curve(radius, turn) => :curve(radius, -turn)
  }
}

// Backing out of a piece returns a train to exactly where it came in.
pub proof fn backing_out_returns(start: Pose, shape: Shape) {
  claim start.after(shape).reversed().after(shape.mirrored()).reversed() == start
}
