// Sorts a layout's ends into joints and open ends, and finds the gaps between the open ones.
import ./joints { find_partners, joins }
import ./layout { PieceEnd }

pub data Pair { first: PieceEnd, second: PieceEnd }

pub data Survey { joints: List<Pair>, open: List<PieceEnd> }

pub fn Survey.of(ends: [PieceEnd]) -> Survey {
  claim every joint in result.joints { joins(joint.first.end, joint.second.end) }
  claim every first in result.open {
    every second in result.open { not joins(first.end, second.end) }
  }

  // No end goes unreported, and none is made up.
  claim every end in ends {
    result.open.has(end) or any joint in result.joints { joint.first == end or joint.second == end }
  }

  claim every end in result.open { ends.has(end) }

  partners = find_partners(ends.map(each => each.end))
  var joints = List<Pair>(), open = List<PieceEnd>()
  for index, end in ends {
    invariant every listed in open {
      any at in 0..index { ends[at] == listed and partners[at] is none }
    }

    invariant every at in 0..index {
      if partners[at] is some(other) and at < other {
        any joint in joints { joint.first == ends[at] and joint.second == ends[other] }
      }
    }

    match partners[index] {
      none => open.push(end)
      some(other) => if index < other { joints.push(Pair { first: end, second: ends[other] }) }
    }
  }

  Survey { joints, open }
}

// Pairs each open end with the nearest other one. There's no limit on how near or far that is.
pub fn Survey.gaps(self) -> List<Pair> {
  var gaps = Set<Pair>()
  for index, end in @open {
    nearest = nearest_other(@open, index) else continue
    other = @open[nearest]
    gaps.add(
      if index < nearest {
        Pair { first: end, second: other }
      } else {
        Pair { first: other, second: end }
      }
    )
  }

  gaps.keys()
}

// A switch's branches end side by side, but that's no gap, so another piece's end is preferred.
fn nearest_other(open: [PieceEnd], index: Size) -> Size? {
  end = open[index]
  var nearest: Size? = none, least = (true, F64.infinity())
  for other_index, other in open {
    if other_index == index { continue }
    remoteness = (other.piece == end.piece, end.end.pose.at.mm_to(other.end.pose.at))
    if remoteness < least {
      nearest = other_index
      least = remoteness
    }
  }

  nearest
}
