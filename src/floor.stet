// Notices track that lies on other track. Each piece is stood in for by a row of discs that fit
// just inside it. So pieces that are butted together or side by side never count as overlapping,
// and nor may two that only graze each other.
import ./distance { lie_within }
import ./geometry { Pose, Shape }
import ./layout { Layout, PieceEnd, Width }
import ./outline { Bounds, Spot, length_of, mm }
import ./pieces { Piece }

data Disc { x: F64, y: F64, radius: F64 }

// The floor that some track covers.
pub type Footprint { discs: List<Disc>, whole: Patch }

// A run of a footprint's discs. A long one is split in halves, so that two footprints are only
// compared disc by disc where they come close.
type Patch { first: Size, size: Size, bounds: Bounds, halves: List<Patch> = [] }

const max_unsplit_discs = 16

pub fn Footprint.of(layout: Layout, piece: Piece) -> Footprint { Footprint.of_all(layout, [piece]) }

pub fn Footprint.of_all(layout: Layout, pieces: [Piece]) -> Footprint {
  var discs = List<Disc>()
  for piece in pieces {
    start = Spot.of(piece.origin)
    for shape in piece.shapes(layout.kinds) { cover(edit discs, start, shape, mm(layout.width)) }
  }

  whole = Patch.of(discs, 0)
  Footprint { discs, whole }
}

pub fn Footprint.disc_count(self) -> Int { @discs.size }

fn cover(edit discs: List<Disc>, start: Spot, shape: Shape, width: F64) {
  var room = min(width, length_of(shape)) / 2.0
  if shape is :curve(radius, _) { room = min(room, mm(radius) / 2.0) }
  for spot in start.spread(shape, room, inset: room) {
    discs.push(Disc { x: spot.x, y: spot.y, radius: 0.9 * room })
  }
}

// `first` is where the run starts in its footprint.
fn Patch.of(run: [Disc], first: Size) -> Patch {
  var patch = Patch { first, size: run.size, bounds: Bounds {} }
  if run.size <= max_unsplit_discs {
    for disc in run { patch.bounds.include(disc.x, disc.y, disc.radius) }
    return patch
  }

  middle = run.size / 2
  patch.halves = [Patch.of(run[..middle], first), Patch.of(run[middle..], first + middle)]
  for half in patch.halves {
    patch.bounds.include(half.bounds.west, half.bounds.south, 0.0)
    patch.bounds.include(half.bounds.east, half.bounds.north, 0.0)
  }

  patch
}

fn Disc.overlaps(self, other: Disc) -> Bool {
  (@x - other.x).powi(2) + (@y - other.y).powi(2) < (@radius + other.radius).powi(2)
}

pub fn Footprint.overlaps(self, other: Footprint) -> Bool {
  @patch_overlaps(@whole, other, other.whole)
}

fn Footprint.patch_overlaps(self, mine: Patch, other: Footprint, theirs: Patch) -> Bool {
  if not mine.bounds.overlaps(theirs.bounds) { return false }
  if mine.size < theirs.size { return other.patch_overlaps(theirs, self, mine) }
  if not mine.halves.is_empty() {
    return mine.halves.any(half => @patch_overlaps(half, other, theirs))
  }

  @discs_in(mine).any(disc => other.discs_in(theirs).any(each => disc.overlaps(each)))
}

fn Footprint.discs_in(self, patch: Patch) -> [Disc] {
  @discs[patch.first..patch.first + patch.size]
}

// The laid track's discs, each with its piece's index, by the square of floor that it's centered
// in. A square is as wide as the track, so discs only overlap those in the squares around them.
pub type Floor { side: F64, squares: Map<(Int, Int), List<(Size, Disc)>> }

pub fn Floor.of(layout: Layout) -> Floor {
  var floor = Floor { side: mm(layout.width), squares: Map() }
  for index, piece in layout.pieces {
    if piece.is_lifted { continue }
    for disc in Footprint.of(layout, piece).discs {
      square = floor.square_of(disc)
      floor.squares.get_or_insert(square, []).push((index, disc))
    }
  }

  floor
}

pub fn Floor.disc_count(self) -> Int {
  var count = 0
  for _, discs in @squares { count += discs.size }
  count
}

fn Floor.square_of(self, disc: Disc) -> (Int, Int) {
  (square_index(disc.x / @side), square_index(disc.y / @side))
}

fn square_index(squares: F64) -> Int {
  squares.floor().to_int() else panic("track lies at exact coordinates, which fit in an Int")
}

// The index of the earliest laid piece that the footprint overlaps.
pub fn Floor.piece_under(self, footprint: Footprint) -> Size? {
  @piece_under_where(footprint, _ => true)
}

fn Floor.piece_under_where(self, footprint: Footprint, counts: fn(Size) -> Bool) -> Size? {
  var earliest: Size? = none
  for disc in footprint.discs {
    (column, row) = @square_of(disc)
    for x in column - 1..=column + 1 {
      for y in row - 1..=row + 1 {
        nearby = @squares.get((x, y)) else continue
        (index, _) =
          nearby.first_where(((at, other)) => disc.overlaps(other) and counts(at)) else continue
        earliest = min(earliest else index, index)
      }
    }
  }

  earliest
}

// The index of each piece that lies on an earlier one, and the index of that one. Two pieces that
// have a strained joint between them don't count, since its gap says what's wrong.
pub fn Floor.overlaps(self, layout: Layout, open: [PieceEnd]) -> List<(Size, Size)> {
  var open_on = List.filled(layout.pieces.size, List<Pose>())
  for end in open { open_on[end.piece].push(end.end.pose) }

  var overlaps = List<(Size, Size)>()
  for index, piece in layout.pieces {
    if piece.is_lifted { continue }
    under = @piece_under_where(Footprint.of(layout, piece), at => {
      not have_strained_joint(open_on[index], open_on[at], layout.width)
    })

    if under is some(other) and other < index { overlaps.push((index, other)) }
  }

  overlaps
}

// Whether two pieces, whose open ends are given, have a pair that could be pushed together.
fn have_strained_joint(mine: [Pose], theirs: [Pose], width: Width) -> Bool {
  mine.any(one => theirs.any(other => {
    one.reversed().heading == other.heading and lie_within(one.at, other.at, width)
  }))
}
