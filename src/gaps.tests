import ./geometry { Heading, Point, Pose }
import ./joints { Connector, End }
import ./samples { wooden_layout }
import ./survey { open_ends_of }

fn gaps_in(lines: Str) -> List<Text> {
  find_gaps(open_ends_of(wooden_layout(lines))).map(gap => "{gap.first.name()}-{gap.second.name()}")
}

test "each open end is paired with the nearest" {
  expect gaps_in("lay 4*E:left; skip A; lay 4*E:left; skip A") == ["1a-8b", "4b-5a"]
  expect gaps_in("lay A") == ["1a-1b"]
  expect gaps_in("lay L:ab; skip D; lay D") == ["1a-2a", "1b-2a", "1c-2a", "1b-2b"]
}

test "a lone open end has no gap, but is still open" {
  open = open_ends_of(wooden_layout("lay L:ab 4*E:left A 4*E:left"))
  expect open.map(end => end.name()) == ["1c"] and find_gaps(open).is_empty()
}

test "a tie goes to the end listed first, however the layout is turned" {
  // 3c is exactly as far from 1a as from 2b.
  lines = "skip {each(0..8)}*E:left; lay E:right E:left; skip 2*E:left L:ac; lay L:ab"
  expect gaps_in(lines) == ["1a-2b", "2b-3a", "2b-3b", "1a-3c"]
}

// Ends that are a few short steps from the origin often tie, coincide or lie exactly abreast.
type Few = Int where 1 <= it <= 3
type Steps = List<(Heading, Few)> where it.size <= 2
data Scattered { piece: Few, steps: Steps, heading: Heading, connector: Connector }

fn Scattered.end(self) -> End {
  var at = Point {}
  for (heading, mm) in @steps { at = at.moved(heading, 1000 * mm) }
  End { pose: Pose { at, heading: @heading }, connector: @connector }
}

// The model uses trigonometry. Among scattered ends, anything under this many mm is rounding error.
const noise = 0.000_000_001

fn model_is_ahead(from: Pose, other: Pose) -> Bool {
  angle = F64(45 * from.heading).to_radians()
  offset = other.at.minus(from.at)
  offset.x.mm() * angle.cos() + offset.y.mm() * angle.sin() > noise
}

fn model_nearest(from: Pose, candidates: [PieceEnd]) -> PieceEnd? {
  distances = candidates.map(other => from.at.mm_to(other.end.pose.at))
  least = try distances.min_by(mm => mm)
  candidates[try distances.find_where(mm => mm < least + noise)]
}

fn model_gaps(open: [PieceEnd]) -> List<Pair> {
  var gaps = List<Pair>()
  for end in open {
    pose = end.end.pose
    others = open.filter(other => other != end)
    facing = others.filter(
      other => model_is_ahead(pose, other.end.pose) and model_is_ahead(other.end.pose, pose)
    )
    elsewhere = others.filter(other => other.piece != end.piece)

    var partners = List<PieceEnd>()
    if model_nearest(pose, facing) is some(other) { partners.push(other) }
    if model_nearest(pose, if elsewhere.is_empty() { others } else { elsewhere }) is some(other) {
      if facing.is_empty() or other.end.pose.heading != pose.heading { partners.push(other) }
    }

    for partner in partners {
      both = open.filter(other => other == end or other == partner)
      gaps.push_unique(Pair { first: both[0], second: both[1] })
    }
  }

  gaps
}

test "the gaps, and their order, agree with a plain model" (ends: List<Scattered>) {
  open = Set.of(ends.map(each => PieceEnd { piece: each.piece, index: 0, end: each.end() })).keys()
  expect find_gaps(open) == model_gaps(open)
}

// In micrometers. It's negative if the loop falls short, and positive if it overshoots.
type Strain = Int where -20_000 <= it <= 20_000 and it != 0

test "a strained joint has a gap, with other track beside it and ahead of it" (strain: Strain) {
  length = 144_000 + strain
  gaps = gaps_in("""
    piece S straight {length / 1000}.{(length % 1000).zero_pad(3)}
    lay 4*E:left A 4*E:left S
    from 1a; skip E:left E:right; lay A
    from 10b; skip {each("A2", "D", "E:right E:left")}; lay A
    """)
  expect gaps.has("1a-10b")
}
