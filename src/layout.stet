// The owner's track: what's on the floor, and what's spare.
import ./geometry { max_length }
import ./joints { End }
import ./pieces { EndIndex, Kind, Piece, Way, end_letter }

// How wide the track is, in micrometers. The least is narrower than any toy's.
pub type Width = Int where 5000 <= it <= max_length

pub data Layout { kinds: List<Kind> = [], pieces: List<Piece> = [], width: Width = 40_000 }

// An end, and the index of the piece that it belongs to.
pub data PieceEnd { piece: Size, index: EndIndex, end: End }

// People count pieces from 1, so the third piece's far end is "3b".
pub fn PieceEnd.name(self) -> Text { "{@piece + 1}{end_letter(@index)}" }

// A laid piece has its end a, and one more for each of its routes. A lifted piece has none.
pub spec fn Layout.has_end(self, position: Size, index: EndIndex) -> Bool {
  @pieces.get(position) is some(piece)
    and not piece.is_lifted
    and @kinds.get(piece.kind) is some(kind)
    and index <= kind.routes.size
}

pub spec fn count_named(ends: [PieceEnd], position: Size, index: EndIndex) -> Int {
  ends.count(end => end.piece == position and end.index == index)
}

// How many pieces are on the floor.
pub fn Layout.laid_count(self) -> Size { @pieces.count(piece => not piece.is_lifted) }

// Every end of every piece on the floor, in the order that the pieces were laid.
pub fn Layout.ends(self) -> List<PieceEnd> {
  claim every position: Size {
    every index: EndIndex {
      count_named(result, position, index) == Int(@has_end(position, index))
    }
  }

  var ends = List<PieceEnd>()
  for done, piece in @pieces {
    invariant every position: Size {
      every index: EndIndex {
        count_named(ends, position, index) == Int(position < done and @has_end(position, index))
      }
    }

    if not piece.is_lifted { ends.append(@ends_of(piece, done)) }
  }

  ends
}

// The ends of a piece that has, or would have, this position among the pieces.
pub fn Layout.ends_of(self, piece: Piece, position: Size) -> List<PieceEnd> {
  claim @kinds.get(piece.kind) is some(kind) and result.size == 1 + kind.routes.size
  claim every index, end in result { end.piece == position and end.index == index }

  ends = piece.ends(@kinds)
  List.filled_by(ends.size, index => PieceEnd { piece: position, index, end: ends[index] })
}

// Lays a piece against the tip, and returns the new tip.
pub fn Layout.lay(edit self, tip: End, way: Way) -> End {
  @pieces.push(way.piece_at(tip))
  way.exit_from(tip)
}
