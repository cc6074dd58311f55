// Notices track that lies on other track. Each piece is stood in for by a row of discs that fit
// just inside it. So pieces that are butted together or side by side never count as overlapping,
// and nor may two that only graze each other.
import ./geometry { Shape }
import ./layout { Layout }
import ./outline { Bounds, Spot, length_of, mm }
import ./pieces { Piece }

data Disc { x: F64, y: F64, radius: F64 }

// The floor that some track covers.
pub type Footprint { discs: List<Disc>, bounds: Bounds }

pub fn Footprint.of(layout: Layout, piece: Piece) -> Footprint { Footprint.of_all(layout, [piece]) }

pub fn Footprint.of_all(layout: Layout, pieces: [Piece]) -> Footprint {
  var footprint = Footprint { discs: [], bounds: Bounds {} }
  for piece in pieces {
    start = Spot.of(piece.origin)
    for shape in piece.shapes(layout.kinds) { footprint.cover(start, shape, mm(layout.width)) }
  }

  footprint
}

fn Footprint.cover(edit self, start: Spot, shape: Shape, width: F64) {
  var room = min(width, length_of(shape)) / 2.0
  if shape is :curve(radius, _) { room = min(room, mm(radius) / 2.0) }
  for spot in start.spread(shape, room, inset: room) {
    @discs.push(Disc { x: spot.x, y: spot.y, radius: 0.9 * room })
    @bounds.include(spot.x, spot.y, room)
  }
}

fn Disc.overlaps(self, other: Disc) -> Bool {
  (@x - other.x).powi(2) + (@y - other.y).powi(2) < (@radius + other.radius).powi(2)
}

pub fn Footprint.overlaps(self, other: Footprint) -> Bool {
  @bounds.overlaps(other.bounds)
    and @discs.any(disc => other.discs.any(each => disc.overlaps(each)))
}

// The laid track's discs, each with its piece's index, by the square of floor that it's centered
// in. A square is as wide as the track, so discs only overlap those in the squares around them.
pub type Floor { side: F64, squares: Map<(Int, Int), List<(Size, Disc)>> }

pub fn Floor.of(layout: Layout) -> Floor {
  var floor = Floor { side: mm(layout.width), squares: Map() }
  for index, piece in layout.pieces {
    for disc in Footprint.of(layout, piece).discs {
      square = floor.square_of(disc)
      floor.squares.get_or_insert(square, []).push((index, disc))
    }
  }

  floor
}

fn Floor.square_of(self, disc: Disc) -> (Int, Int) {
  (square_index(disc.x / @side), square_index(disc.y / @side))
}

fn square_index(squares: F64) -> Int {
  squares.floor().to_int() else panic("track lies at exact coordinates, which fit in an Int")
}

// The index of the earliest laid piece that the footprint overlaps.
pub fn Floor.piece_under(self, footprint: Footprint) -> Size? {
  var earliest: Size? = none
  for disc in footprint.discs {
    (column, row) = @square_of(disc)
    for x in column - 1..=column + 1 {
      for y in row - 1..=row + 1 {
        nearby = @squares.get((x, y)) else continue
        (index, _) = nearby.first_where(((_, other)) => disc.overlaps(other)) else continue
        earliest = min(earliest else index, index)
      }
    }
  }

  earliest
}

// The index of each piece that lies on an earlier one, and the index of that one.
pub fn Floor.overlaps(self, layout: Layout) -> List<(Size, Size)> {
  var overlaps = List<(Size, Size)>()
  for index, piece in layout.pieces {
    if @piece_under(Footprint.of(layout, piece)) is some(other) and other < index {
      overlaps.push((index, other))
    }
  }

  overlaps
}
