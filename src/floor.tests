import math { pi }
import random
import ./geometry { Pose }
import ./layout { Width }
import ./samples { wooden_layout }
import ./survey { open_ends_of }

fn overlaps_in(lines: Str) -> List<(Size, Size)> {
  layout = wooden_layout(lines)
  Floor.of(layout).overlaps(layout, open_ends_of(layout))
}

test "track that's only joined doesn't overlap" {
  lines = each(
    "lay A2 4*E:left A2 4*E:left",
    "lay L:ab A; from 1c; lay E:right A",
    "piece T straight 0.001; piece C curve 3 left 90; lay A T C:left T",
  )
  expect overlaps_in(lines).is_empty()
}

test "track that's stacked or crosses overlaps" {
  expect overlaps_in("lay 9*E:left") == [(8, 0)]

  // The last two come down at x = 230, so the first of them also clips the piece that ends at 216.
  expect overlaps_in("lay 2*D 6*E:left D A") == [(8, 0), (9, 1)]
}

test "a strained joint is no overlap, but its piece still covers the floor" {
  lines = "lay A 4*E:left A1 4*E:left"
  layout = wooden_layout(lines)
  expect overlaps_in(lines).is_empty() and overlaps_in("width 36; {lines}") == [(9, 0)]
  expect Floor.of(layout).piece_under(Footprint.of(layout, layout.pieces[9])) == 0
}

test "a lifted piece covers no floor" {
  expect overlaps_in("lay 9*E:left; lift {each(1, 9)}").is_empty()
}

test "parallel track overlaps if it's closer than its width" {
  hairpin = "piece U curve 25 left 180; lay D; skip U:left; lay D"
  expect overlaps_in(hairpin).is_empty()
  expect overlaps_in("width 60; {hairpin}") == [(1, 0)]
}

type Step = straight | left | right

test "the squares find what comparing every pair does" (steps: List<Step>) {
  words = steps.map(step => if step is :straight { "A2" } else { "C:{step.name}" })
  layout = wooden_layout("piece C curve 70 left 90 flips; lay A {words.join(" ")}")
  footprints = layout.pieces.map(piece => Footprint.of(layout, piece))
  floor = Floor.of(layout)
  for footprint in footprints {
    expect floor.piece_under(footprint) == footprints.find_where(other => footprint.overlaps(other))
  }
}

test "long footprints overlap just if two of their discs do" (seed: u64) {
  var rng = random.new(seed), words = List<Text>()
  for _ in 0..24 {
    words.push(["A2", "C:left", "C:left", "C:right"][rng.below(4)])
  }

  layout = wooden_layout("width 20; piece C curve 70 left 90 flips; lay {words.join(" ")}")
  split = rng.between(0, 24)
  first = Footprint.of_all(layout, layout.pieces[..split])
  second = Footprint.of_all(layout, layout.pieces[split..])
  expect first.overlaps(second)
    == first.discs.any(disc => second.discs.any(each => disc.overlaps(each)))
}

// How far the point is inside a stretch of track that starts at (0, 0) and heads east.
fn depth_inside(shape: Shape, width: F64, x: F64, y: F64) -> F64 {
  :curve(radius, turn) = shape else return min(width / 2.0 - y.abs(), min(x, length_of(shape) - x))

  inward = mm(radius) - y * F64(turn.sign())
  from_center = x.hypot(inward)
  angle = x.atan2(inward) + if x < 0.0 { 2.0 * pi } else { 0.0 }
  to_an_end = min(angle, F64(45 * turn.abs()).to_radians() - angle)
  min(
    width / 2.0 - (from_center - mm(radius)).abs(),
    from_center * to_an_end.clamp(0.0, pi / 2.0).sin(),
  )
}

// If a disc stuck out, a bridge that fits on the floor could be ruled out.
test "a footprint lies inside its track, whatever the size" (shape: Shape, width: Width) {
  var discs = List<Disc>()
  cover(edit discs, Spot.of(Pose {}), shape, mm(width))
  expect not discs.is_empty()
  for disc in discs {
    expect 0.0 < disc.radius < depth_inside(shape, mm(width), disc.x, disc.y)
  }
}
