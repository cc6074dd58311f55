// Lists the pieces that may be lifted together. They come up in runs. A run starts at an open end,
// has no switch, and stops at a piece that stays, whose end it lays bare.
import ../layout { Layout, PieceEnd }
import ../pieces { EndIndex }
import ../survey { Survey }

pub type Runs {
  open: List<PieceEnd>,
  // For each end from which its piece can be lifted, the end that's then laid bare.
  beyond: Map<(Size, EndIndex), PieceEnd>,
}

// Some runs, in the order of the open ends that they start at. By default there are none.
data PiecesToLift {
  pieces: List<Size> = [],
  last_bare: PieceEnd? = none,  // where the last run stops
  next_open: Size = 0,          // the index of the first open end after the last run's
}

// Gives out each lift just once, with the smallest first.
pub type LiftQueue {
  runs: read Runs,
  ungrown: Deque<PiecesToLift>,  // these have been given out, but not the lifts that grow from them
}

// The lifts that grow from one smaller lift.
pub data Batch {
  lifts: List<List<Size>>,  // for each, its pieces' positions in rising order
  complete_up_to: Size,     // every lift of this many pieces or fewer came in an earlier batch
}

pub fn LiftQueue.new(runs: Runs) -> LiftQueue {
  var ungrown = Deque<PiecesToLift>()
  ungrown.push_back(PiecesToLift {})
  LiftQueue { runs, ungrown }
}

pub fn LiftQueue.next_batch(edit self) -> Batch? {
  claim if result is some(batch) {
    every lift in batch.lifts { lift.size == batch.complete_up_to + 1 }
  }

  smaller = try @ungrown.pop_front()
  var lifts = List<List<Size>>()
  for lift in take @runs.grow(smaller) {
    lifts.push(lift.pieces.sorted())
    @ungrown.push_back(lift)
  }

  Batch { lifts, complete_up_to: smaller.pieces.size }
}

pub fn Runs.of(layout: Layout, survey: Survey) -> Runs {
  var beyond = Map<(Size, EndIndex), PieceEnd>()
  for joint in survey.joints {
    for (far, bare) in [(joint.first, joint.second), (joint.second, joint.first)] {
      if layout.kinds[layout.pieces[far.piece].kind].is_switch() { continue }
      beyond[(far.piece, 1 - far.index)] = bare
    }
  }

  Runs { open: survey.open, beyond }
}

// The end that's laid bare when a run lifts a piece, coming to it by this end.
pub fn Runs.bare_beyond(self, end: PieceEnd) -> PieceEnd? { @beyond.get((end.piece, end.index)) }

// The lifts that take one more piece, in the last run or in a new one after it. Growing the empty
// lift again and again reaches each lift just once.
fn Runs.grow(self, lift: PiecesToLift) -> List<PiecesToLift> {
  claim every each in result { each.pieces.size == lift.pieces.size + 1 }

  var grown = List<PiecesToLift>()
  if lift.last_bare is some(end) and @lift_from(end, lift, lift.next_open) is some(longer) {
    grown.push(longer)
  }

  for index in lift.next_open..@open.size {
    if @lift_from(@open[index], lift, index + 1) is some(wider) { grown.push(wider) }
  }

  grown
}

fn Runs.lift_from(self, end: PieceEnd, lift: PiecesToLift, next_open: Size) -> PiecesToLift? {
  bare = try @bare_beyond(end)

  // Runs from the two ends of one stretch have to leave a piece between them.
  if lift.pieces.has(bare.piece) { return none }
  PiecesToLift { pieces: lift.pieces + [end.piece], last_bare: bare, next_open }
}
