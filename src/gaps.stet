// Decides which open ends belong together as a gap. README.md gives the rule in words.
import ./distance { Distance, face_each_other, faces, lies_nearer, nearness_is_an_order }
import ./layout { PieceEnd }
import ./survey { Pair }

// Whether the end at `first` is nearer than the one at `second` to the end at `index`.
spec fn is_nearer(open: [PieceEnd], index: Size, first: Size, second: Size) -> Bool {
  require index < open.size, first < open.size, second < open.size

  lies_nearer(open[index].end.pose.at, open[first].end.pose.at, open[second].end.pose.at)
}

// The same, but a tie goes to the end that's listed first.
spec fn is_preferred(open: [PieceEnd], index: Size, first: Size, second: Size) -> Bool {
  require index < open.size, first < open.size, second < open.size

  if first <= second {
    not is_nearer(open, index, second, first)
  } else {
    is_nearer(open, index, first, second)
  }
}

spec fn is_nearest_facing(open: [PieceEnd], index: Size, nearest: Size) -> Bool {
  require index < open.size, nearest < open.size

  pose = open[index].end.pose
  face_each_other(pose, open[nearest].end.pose) and every at, other in open {
    if face_each_other(pose, other.end.pose) { is_preferred(open, index, nearest, at) }
  }
}

spec fn is_nearest_on_another_piece(open: [PieceEnd], index: Size, nearest: Size) -> Bool {
  require index < open.size, nearest < open.size

  piece = open[index].piece
  open[nearest].piece != piece and every at, other in open {
    if other.piece != piece { is_preferred(open, index, nearest, at) }
  }
}

spec fn point_the_same_way(open: [PieceEnd], one: Size, other: Size) -> Bool {
  require one < open.size, other < open.size

  open[one].end.pose.heading == open[other].end.pose.heading
}

// The nearest on another piece, or on its own piece if no other has an open end.
spec fn is_nearest_open(open: [PieceEnd], index: Size, nearest: Size) -> Bool {
  require index < open.size, nearest < open.size

  if any other in open { other.piece != open[index].piece } {
    is_nearest_on_another_piece(open, index, nearest)
  } else {
    nearest != index
      and every at in 0..open.size { at == index or is_preferred(open, index, nearest, at) }
  }
}

spec fn faces_any(open: [PieceEnd], index: Size) -> Bool {
  require index < open.size

  any other in open { face_each_other(open[index].end.pose, other.end.pose) }
}

// README.md's whole rule for when the end at `index` has a gap to the one at `other`.
spec fn calls_for_gap(open: [PieceEnd], index: Size, other: Size) -> Bool {
  require index < open.size, other < open.size

  is_nearest_facing(open, index, other)
    or (is_nearest_open(open, index, other)
      and not (faces_any(open, index) and point_the_same_way(open, index, other)))
}

// Whether one of the first `count` ends calls for this gap.
spec fn is_called_for(open: [PieceEnd], count: Size, gap: Pair) -> Bool {
  require count <= open.size

  any index in 0..count {
    any other in 0..open.size {
      calls_for_gap(open, index, other)
        and gap.first == open[min(index, other)]
        and gap.second == open[max(index, other)]
    }
  }
}

// Pairs each open end with the nearest one that faces it, and then with its nearest of all. There's
// no limit on how near or far those are.
pub fn find_gaps(open: [PieceEnd]) -> List<Pair> {
  // A hole is reported, however many ends lie beside it.
  claim every index in 0..open.size {
    every other in 0..open.size {
      if is_nearest_facing(open, index, other) { result.has(pair_of(open, index, other)) }
    }
  }

  // So is a strained joint, even if its ends have passed each other.
  claim every index in 0..open.size {
    every other in 0..open.size {
      if is_nearest_on_another_piece(open, index, other) {
        point_the_same_way(open, index, other) or result.has(pair_of(open, index, other))
      }
    }
  }

  // The gaps are just those that the rule calls for, and each is listed once.
  claim every gap: Pair { result.has(gap) == is_called_for(open, open.size, gap) }
  claim result.all_distinct(gap => gap)

  // The report is never swamped with pairs, whatever the rule says.
  claim result.size <= 2 * open.size

  var gaps = Set<Pair>()
  for index, end in open {
    invariant gaps.size <= 2 * index
    invariant every gap: Pair { gaps.has(gap) == is_called_for(open, index, gap) }
    invariant every done in 0..index {
      every other in 0..open.size {
        if is_nearest_facing(open, done, other) { gaps.has(pair_of(open, done, other)) }
      }
    }

    invariant every done in 0..index {
      every other in 0..open.size {
        if is_nearest_on_another_piece(open, done, other) {
          point_the_same_way(open, done, other) or gaps.has(pair_of(open, done, other))
        }
      }
    }

    // This is worked out first because a proof can't use a callback that might overflow.
    is_facing = open.map(other => faces(end.end.pose, other.end.pose))
    facing = nearest_where(open, index, at => is_facing[at])
    prove (facing is not none) == faces_any(open, index)
    prove every at in 0..open.size { is_nearest_facing(open, index, at) == (facing == at) }
    if facing is some(other) { gaps.add(pair_of(open, index, other)) }

    // An end that points the same way is most likely on the next track, so it's a last resort.
    nearest = nearest_other(open, index) else continue
    if facing is none or open[nearest].end.pose.heading != end.end.pose.heading {
      gaps.add(pair_of(open, index, nearest))
    }
  }

  gaps.keys()
}

// The end that's listed first comes first.
fn pair_of(open: [PieceEnd], one: Size, other: Size) -> Pair {
  claim (result.first, result.second)
    == if one <= other { (open[one], open[other]) } else { (open[other], open[one]) }

  Pair { first: open[min(one, other)], second: open[max(one, other)] }
}

// A switch's branches end side by side, but that's no gap, so another piece's end is preferred.
fn nearest_other(open: [PieceEnd], index: Size) -> Size? {
  require index < open.size
  claim if result is some(nearest) { nearest < open.size }
  claim every at in 0..open.size { is_nearest_open(open, index, at) == (result == at) }

  nearest_where(open, index, at => open[at].piece != open[index].piece)
    else nearest_where(open, index, _ => true)
}

// Of the other ends that are candidates, finds the one that's nearest to the end at `index`.
fn nearest_where(open: [PieceEnd], index: Size, is_candidate: fn(Size) -> Bool) -> Size? {
  require index < open.size
  claim if result is some(best) { best < open.size and best != index and is_candidate(best) }
  claim every at in 0..open.size {
    if at != index and is_candidate(at) {
      result is some(best) and is_preferred(open, index, best, at)
    }
  }

  from = open[index].end.pose.at
  var nearest: (Size, Distance)? = none
  for at, other in open {
    invariant if nearest is some((best, least)) {
      best < at
        and best != index
        and is_candidate(best)
        and least.measures(from, open[best].end.pose.at)
    }

    invariant every seen in 0..at {
      if seen != index and is_candidate(seen) {
        nearest is some((best, _)) and is_preferred(open, index, best, seen)
      }
    }

    if at == index or not is_candidate(at) { continue }
    here = other.end.pose.at
    distance = Distance.between(from, here)
    if nearest is some((best, least)) {
      if not distance.is_shorter_than(least) { continue }
      prove every seen in 0..at {
        if is_preferred(open, index, best, seen) { is_preferred(open, index, at, seen) }
      } by {
        nearness_is_an_order(from, here, open[seen].end.pose.at, open[best].end.pose.at)
        nearness_is_an_order(from, open[seen].end.pose.at, here, open[best].end.pose.at)
      }
    }

    nearest = (at, distance)
  }

  nearest?.0
}
