// The owner's track: what's on the floor, and what's spare.
import ./geometry { max_length }
import ./joints { End }
import ./pieces { EndIndex, Kind, Piece, Way, end_letter }

// How wide the track is, in micrometers. The least is narrower than any toy's.
pub type Width = Int where 5000 <= it <= max_length

pub data Layout { kinds: List<Kind> = [], pieces: List<Piece> = [], width: Width = 40_000 }

// An end, and the index of the piece that it belongs to.
pub data PieceEnd { piece: Size, index: EndIndex, end: End }

// People count pieces from 1, so the third piece's far end is "3b".
pub fn PieceEnd.name(self) -> Text { "{@piece + 1}{end_letter(@index)}" }

// Every end of every piece, in the order that the pieces were laid.
pub fn Layout.ends(self) -> List<PieceEnd> {
  var ends = List<PieceEnd>()
  for position, piece in @pieces { ends.append(@ends_of(piece, position)) }
  ends
}

// The ends of a piece that has, or would have, this position among the pieces.
pub fn Layout.ends_of(self, piece: Piece, position: Size) -> List<PieceEnd> {
  ends = piece.ends(@kinds)
  List.filled_by(ends.size, index => PieceEnd { piece: position, index, end: ends[index] })
}

// Lays a piece against the tip, and returns the new tip.
pub fn Layout.lay(edit self, tip: End, way: Way) -> End {
  @pieces.push(way.piece_at(tip))
  way.exit_from(tip)
}
