// A run of spare pieces from one open end to another.
import ./joints { End }
import ./layout { PieceEnd }
import ./pieces { Kind, Piece, Way }

// However a bridge was found, it's followed piece by piece as it's made.
pub data Bridge { start: PieceEnd, ways: List<Way>, finish: PieceEnd }
  where closes(start.end, ways, finish.end)

// Whether each piece fits the one before it, and the last one joins the finish.
fn closes(start: End, ways: [Way], finish: End) -> Bool {
  var tip = start
  for way in ways {
    if not way.fits(tip) { return false }
    tip = way.exit_from(tip)
  }

  tip.mate() == finish
}

pub fn Bridge.pieces(self) -> List<Piece> {
  var pieces = List<Piece>(), tip = @start.end
  for way in @ways {
    pieces.push(way.piece_at(tip))
    tip = way.exit_from(tip)
  }

  pieces
}

pub fn Bridge.count_of(self, kind: Int) -> Size { @ways.count(way => way.kind == kind) }

pub fn Bridge.shares_an_end(self, other: Bridge) -> Bool {
  [@start, @finish].any(end => end == other.start or end == other.finish)
}

// Each switch leaves a new open end, so it counts against a bridge more than its length does.
pub fn Bridge.cost(self, kinds: [Kind]) -> (Int, Int) {
  (@ways.count(way => kinds[way.kind].is_switch()), @ways.size)
}

// The bridge goes from one open end to a later one, and each of its pieces is what it's counted as.
pub spec fn Bridge.is_real(self, kinds: [Kind], open: [PieceEnd]) -> Bool {
  (every way in @ways { way.is_real(kinds) }) and any later in 0..open.size {
    open[later] == @finish and any earlier in 0..later { open[earlier] == @start }
  }
}

pub spec fn no_end_is_shared(bridges: [Bridge]) -> Bool {
  every i in 0..bridges.size {
    every j in 0..i {
      bridges[i].start != bridges[j].start
        and bridges[i].start != bridges[j].finish
        and bridges[i].finish != bridges[j].start
        and bridges[i].finish != bridges[j].finish
    }
  }
}

pub spec fn is_within_spares(ways: [Way], kinds: [Kind]) -> Bool {
  every index in 0..kinds.size { ways.count(way => way.kind == index) <= kinds[index].spare }
}

pub fn are_spare(ways: [Way], kinds: [Kind]) -> Bool {
  claim result == is_within_spares(ways, kinds)

  for index, kind in kinds {
    if ways.count(way => way.kind == index) > kind.spare { return false }
  }

  true
}
