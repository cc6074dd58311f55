// Measures bridges, so that one bridge or one choice of them can be ranked against another.

pub data Tally {
  ends_joined: Int = 0,
  new_ends: Int = 0,  // the third ends that switches leave open
  pieces: Int = 0,
}

// A key that sorts the better tally first.
pub fn Tally.rank(self) -> (Int, Int, Int) { (-@ends_joined, @new_ends, @pieces) }

pub fn Tally.is_better_than(self, other: Tally) -> Bool { @rank() < other.rank() }

pub fn Tally.plus(self, other: Tally) -> Tally {
  Tally {
    ends_joined: @ends_joined + other.ends_joined,
    new_ends: @new_ends + other.new_ends,
    pieces: @pieces + other.pieces,
  }
}

pub fn Tally.minus(self, other: Tally) -> Tally {
  Tally {
    ends_joined: @ends_joined - other.ends_joined,
    new_ends: @new_ends - other.new_ends,
    pieces: @pieces - other.pieces,
  }
}
