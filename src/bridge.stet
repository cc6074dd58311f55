// A run of spare pieces from one open end to another.
import ./joints { End }
import ./layout { PieceEnd }
import ./pieces { Kind, Piece, Way }
import ./tally { Tally }

// However a bridge was found, it's followed piece by piece as it's made.
pub data Bridge {
  start: PieceEnd,
  ways: List<Way>,
  finish: PieceEnd,
  also_joins: List<PieceEnd>,  // the other open ends that its switches' third ends join
} where closes(start.end, ways, finish.end)

// Whether each piece fits the one before it, and the last one joins the finish.
fn closes(start: End, ways: [Way], finish: End) -> Bool {
  var tip = start
  for way in ways {
    if not way.fits(tip) { return false }
    tip = way.exit_from(tip)
  }

  tip.mate() == finish
}

pub fn Bridge.pieces(self) -> List<Piece> {
  claim every kind: Int {
    result.count(piece => piece.kind == kind and not piece.is_lifted)
      == @ways.count(way => way.kind == kind)
  }

  var pieces = List<Piece>(), tip = @start.end
  for way in @ways {
    pieces.push(way.piece_at(tip))
    tip = way.exit_from(tip)
  }

  pieces
}

// The same track, laid from its other end.
pub fn Bridge.reversed(self) -> Bridge {
  claim every kinds: List<Kind> { result.is_cut_from(self, kinds) }

  ways = @ways.reversed().map(way => way.reversed())
  Bridge { ..self, start: @finish, ways, finish: @start }
}

pub fn Bridge.count_of(self, kind: Int) -> Size { @ways.count(way => way.kind == kind) }

// All of the open ends that the bridge joins.
pub fn Bridge.ends(self) -> List<PieceEnd> { [@start, @finish] + @also_joins }

pub fn Bridge.joins(self, end: PieceEnd) -> Bool {
  end == @start or end == @finish or @also_joins.has(end)
}

pub fn Bridge.shares_an_end(self, other: Bridge) -> Bool {
  other.joins(@start) or other.joins(@finish) or @also_joins.any(end => other.joins(end))
}

pub fn Bridge.switch_count(self, kinds: [Kind]) -> Size {
  @ways.count(way => kinds[way.kind].is_switch())
}

pub fn Bridge.tally(self, kinds: [Kind]) -> Tally {
  Tally {
    ends_joined: 2 + @also_joins.size,
    new_ends: @switch_count(kinds) - @also_joins.size,
    pieces: @ways.size,
  }
}

// The bridge goes from one open end to a later one, and each of its pieces is what it's counted as.
pub spec fn Bridge.is_real(self, kinds: [Kind], open: [PieceEnd]) -> Bool {
  (every way in @ways { way.is_real(kinds) }) and any later in 0..open.size {
    open[later] == @finish and any earlier in 0..later { open[earlier] == @start }
  }
}

// The bridge is no longer than the whole one, and its pieces are real if all of that one's are.
pub spec fn Bridge.is_cut_from(self, whole: Bridge, kinds: [Kind]) -> Bool {
  @ways.size <= whole.ways.size
    and if every way in whole.ways { way.is_real(kinds) } {
      every way in @ways { way.is_real(kinds) }
    }
}

// Each bridge runs between two of these ends.
pub spec fn run_between(bridges: [Bridge], open: [PieceEnd]) -> Bool {
  every bridge in bridges { open.has(bridge.start) and open.has(bridge.finish) }
}

// No end is counted for two bridges, whether they start there, finish there or join it on the way.
pub spec fn no_end_is_shared(bridges: [Bridge]) -> Bool {
  every i in 0..bridges.size {
    every j in 0..i {
      every end in [bridges[i].start, bridges[i].finish] + bridges[i].also_joins {
        end != bridges[j].start and end != bridges[j].finish and not bridges[j].also_joins.has(end)
      }
    }
  }
}

pub spec fn is_within_spares(ways: [Way], kinds: [Kind]) -> Bool {
  every index in 0..kinds.size { ways.count(way => way.kind == index) <= kinds[index].spare }
}

pub fn are_spare(ways: [Way], kinds: [Kind]) -> Bool {
  claim result == is_within_spares(ways, kinds)

  for index, kind in kinds {
    if ways.count(way => way.kind == index) > kind.spare { return false }
  }

  true
}
