// The owner's track: what's on the floor, and what's spare.
import ./geometry { max_length }
import ./joints { End }
import ./pieces { EndIndex, Kind, Piece, Way, end_letter }

// How wide the track is, in micrometers. The least is narrower than any toy's.
pub type Width = Int where 5000 <= it <= max_length

pub data Layout { kinds: List<Kind> = [], pieces: List<Piece> = [], width: Width = 40_000 }

// An end, and the index of the piece that it belongs to.
pub data PieceEnd { piece: Size, index: EndIndex, end: End }

// People count pieces from 1, so the third piece's far end is "3b".
pub fn PieceEnd.name(self) -> Text { "{@piece + 1}{end_letter(@index)}" }

// A laid piece has its end a, and one more for each of its routes. A lifted piece has none.
pub spec fn Layout.has_end(self, position: Size, index: EndIndex) -> Bool {
  @pieces.get(position) is some(piece)
    and not piece.is_lifted
    and @kinds.get(piece.kind) is some(kind)
    and index <= kind.routes.size
}

pub spec fn count_named(ends: [PieceEnd], position: Size, index: EndIndex) -> Int {
  ends.count(end => end.piece == position and end.index == index)
}

// How many pieces are on the floor.
pub fn Layout.laid_count(self) -> Size { @pieces.count(piece => not piece.is_lifted) }

// The same, for each kind of piece.
pub fn Layout.laid_counts(self) -> List<Size> {
  claim result.size == @kinds.size and every kind, count in result { count == @count_laid(kind) }

  var counts = List.filled(@kinds.size, Size(0))
  for piece in @pieces {
    if not piece.is_lifted { counts[piece.kind] += 1 }
  }

  counts
}

// Every end of every piece on the floor, in the order that the pieces were laid.
pub fn Layout.ends(self) -> List<PieceEnd> {
  claim every position: Size {
    every index: EndIndex {
      count_named(result, position, index) == Int(@has_end(position, index))
    }
  }

  var ends = List<PieceEnd>()
  for done, piece in @pieces {
    invariant every position: Size {
      every index: EndIndex {
        count_named(ends, position, index) == Int(position < done and @has_end(position, index))
      }
    }

    if not piece.is_lifted { ends.append(@ends_of(piece, done)) }
  }

  ends
}

// The ends of a piece that has, or would have, this position among the pieces.
pub fn Layout.ends_of(self, piece: Piece, position: Size) -> List<PieceEnd> {
  claim @kinds.get(piece.kind) is some(kind) and result.size == 1 + kind.routes.size
  claim every index, end in result { end.piece == position and end.index == index }

  ends = piece.ends(@kinds)
  List.filled_by(ends.size, index => PieceEnd { piece: position, index, end: ends[index] })
}

// How many of the pieces at these positions are of one kind.
pub spec fn Layout.count_among(self, positions: [Size], kind: Int) -> Int {
  positions.count(position => @pieces.get(position) is some(piece) and piece.kind == kind)
}

// How many pieces of one kind are on the floor.
pub spec fn Layout.count_laid(self, kind: Int) -> Int {
  @pieces.count(piece => piece.kind == kind and not piece.is_lifted)
}

// The layout with these pieces taken off the floor, and put with the spares.
pub fn Layout.after_lifting(self, positions: [Size]) -> Layout {
  claim result.kinds.size == @kinds.size and result.pieces.size == @pieces.size
  claim every index, kind in @kinds {
    result.kinds[index].spare == kind.spare + @count_among(positions, index)
      and result.count_laid(index) == @count_laid(index) - @count_among(positions, index)
  }

  claim every index, kind in @kinds {
    result.kinds[index] == Kind { ..kind, spare: result.kinds[index].spare }
  }

  var after = copy self
  for position in positions {
    edit piece = after.pieces[position]
    if piece.is_lifted { panic("a piece is only lifted once") }
    piece.is_lifted = true
    after.kinds[piece.kind].spare += 1
  }

  after
}

// Lays a piece against the tip, and returns the new tip.
pub fn Layout.lay(edit self, tip: End, way: Way) -> End {
  @pieces.push(way.piece_at(tip))
  way.exit_from(tip)
}
