// Sorts a layout's ends into joints and open ends.
import ./joints { are_true_joints, find_partners, joins }
import ./layout { Layout, PieceEnd, count_named }

pub data Pair { first: PieceEnd, second: PieceEnd }

pub data Survey { joints: List<Pair>, open: List<PieceEnd> }

// How often the survey lists the end, as open or on either side of a joint.
pub spec fn Survey.mentions(self, end: PieceEnd) -> Int {
  @open.count(listed => listed == end)
    + @joints.count(joint => joint.first == end)
    + @joints.count(joint => joint.second == end)
}

pub fn Survey.of(ends: [PieceEnd]) -> Survey {
  claim every joint in result.joints { joins(joint.first.end, joint.second.end) }
  claim every first in result.open {
    every second in result.open { not joins(first.end, second.end) }
  }

  // No end goes unreported and none is made up, and one that's given once is either open or in just
  // one joint.
  claim every end: PieceEnd { result.mentions(end) == ends.count(given => given == end) }

  partners = find_partners(ends.map(each => each.end))
  var joints = List<Pair>(), open = List<PieceEnd>()
  for index, end in ends {
    invariant every listed in open {
      any at in 0..index { ends[at] == listed and partners[at] is none }
    }

    invariant every at in 0..index {
      if partners[at] is some(other) and at < other {
        any joint in joints { joint.first == ends[at] and joint.second == ends[other] }
      }
    }

    invariant every one: PieceEnd {
      open.count(listed => listed == one)
          + joints.count(joint => joint.first == one)
          + joints.count(joint => joint.second == one)
        == ends[..index].count(given => given == one) + listed_early(ends, partners, index, one)
    }

    prove every one: PieceEnd {
      listed_early(ends, partners, index + 1, one) - listed_early(ends, partners, index, one)
        == match partners[index] {
          none => 0
          some(other) => if index < other { Int(ends[other] == one) } else { -Int(end == one) }
        }
    } by {
      one_turn_lists_its_partner(ends, partners, index, one)
    }

    match partners[index] {
      none => open.push(end)
      some(other) => if index < other { joints.push(Pair { first: end, second: ends[other] }) }
    }
  }

  Survey { joints, open }
}

pub fn open_ends_of(layout: Layout) -> List<PieceEnd> { Survey.of(layout.ends()).open }

// No end of a layout is in two joints, or both joined and open, or neither.
pub proof fn each_end_is_listed_once(layout: Layout) {
  claim if layout.ends() returns ends {
    every end in ends { Survey.of(ends).mentions(end) == 1 }
  }

  prove if layout.ends() returns ends {
    every end in ends {
      1 <= ends.count(given => given == end) <= count_named(ends, end.piece, end.index)
    }
  }
}

// A joint is listed at its earlier end's turn. This counts the copies of an end that were listed
// that way in the first `done` turns, and whose own turns are still to come.
spec fn listed_early(ends: [PieceEnd], partners: [Size?], done: Int, end: PieceEnd) -> Int {
  range_list(0, ends.size).count(at => is_early(partners, at, done) and ends.get(at) == end)
}

spec fn is_early(partners: [Size?], at: Int, done: Int) -> Bool {
  partners.get(at) is some(some(other)) and other < done <= at
}

proof fn one_turn_lists_its_partner(
  ends: [PieceEnd],
  partners: [Size?],
  index: Size,
  end: PieceEnd,
) {
  require index < ends.size, are_true_joints(ends.map(each => each.end), partners)
  claim listed_early(ends, partners, index + 1, end) - listed_early(ends, partners, index, end)
    == match partners[index] {
      none => 0
      some(other) => if index < other { Int(ends[other] == end) } else { -Int(ends[index] == end) }
    }

  count_differs_at(
    range_list(0, ends.size),
    max(index, partners[index] else index),
    at => is_early(partners, at, index) and ends.get(at) == end,
    at => is_early(partners, at, index + 1) and ends.get(at) == end,
  )
}
