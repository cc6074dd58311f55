// Approximate positions along the track, in millimeters. They're for drawing and for noticing
// overlaps, and never decide whether two ends join.
import math { pi }
import ./geometry { Length, Pose, Shape, micrometers_per_mm }

// The angle is in radians, counterclockwise from east.
pub data Spot { x: F64, y: F64, angle: F64 }

pub fn Spot.of(pose: Pose) -> Spot {
  Spot { x: pose.at.x.mm(), y: pose.at.y.mm(), angle: F64(pose.heading) * pi / 4.0 }
}

pub fn Spot.shifted(self, ahead: F64, left: F64) -> Spot {
  cos = @angle.cos()
  sin = @angle.sin()
  Spot { x: @x + ahead * cos - left * sin, y: @y + ahead * sin + left * cos, angle: @angle }
}

// The spot that's this far along a shape that starts here.
pub fn Spot.along(self, shape: Shape, distance: F64) -> Spot {
  match shape {
    :straight(_) => @shifted(distance, 0.0)
    :curve(radius, turn) => {
      side = F64(turn.sign())
      swept = distance / mm(radius)
      spot = @shifted(mm(radius) * swept.sin(), side * mm(radius) * (1.0 - swept.cos()))
      Spot { ..spot, angle: @angle + side * swept }
    }
  }
}

// Evenly spaced spots along a shape, at most `spacing` apart, that leave `inset` free at each end.
pub fn Spot.spread(self, shape: Shape, spacing: F64, inset: F64 = 0.0) -> List<Spot> {
  span = length_of(shape) - 2.0 * inset
  steps = max((span / spacing).ceil().to_int() else panic("a spacing is never 0"), 1)
  List.filled_by(steps + 1, step => @along(shape, inset + span * F64(step) / F64(steps)))
}

// An upright rectangle. By default it's empty.
pub data Bounds {
  west: F64 = F64.infinity(),
  east: F64 = -F64.infinity(),
  south: F64 = F64.infinity(),
  north: F64 = -F64.infinity(),
}

// Grows to hold all that's within the margin of a point.
pub fn Bounds.include(edit self, x: F64, y: F64, margin: F64) {
  @west = min(@west, x - margin)
  @east = max(@east, x + margin)
  @south = min(@south, y - margin)
  @north = max(@north, y + margin)
}

pub fn Bounds.overlaps(self, other: Bounds) -> Bool {
  @west < other.east and other.west < @east and @south < other.north and other.south < @north
}

pub fn length_of(shape: Shape) -> F64 {
  match shape {
    :straight(length) => mm(length)
    :curve(radius, turn) => mm(radius) * F64(turn.abs()) * pi / 4.0
  }
}

pub fn mm(length: Length) -> F64 { F64(length) / F64(micrometers_per_mm) }

test "an outline ends where the exact track does" (shape: Shape, heading: geometry.Heading) {
  start = Pose { heading }
  drawn = Spot.of(start).along(shape, length_of(shape)).shifted(1.0, 0.0)
  exact = Spot.of(start.after(shape)).shifted(1.0, 0.0)
  expect (drawn.x - exact.x).hypot(drawn.y - exact.y) < 0.000_001
}
