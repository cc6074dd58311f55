// Decides which ends of track meet.
import ./geometry { Pose }

// A peg goes into a socket. A clip, as on plastic track, takes another clip.
pub table Connector | mate: Connector {
  peg               | :socket
  socket            | :peg
  clip              | :clip
}

// The pose points out of the piece.
pub data End { pose: Pose, connector: Connector }

// The rule for a joint, in the spec's words. It shares nothing with the code.
pub spec fn joins(first: End, second: End) -> Bool {
  first.pose.at == second.pose.at
    and (first.pose.heading - second.pose.heading).abs() == 4
    and (first.connector, second.connector) is (:peg, :socket) | (:socket, :peg) | (:clip, :clip)
}

// The only end that can join this one.
pub fn End.mate(self) -> End {
  claim every other: End { joins(self, other) == (other == result) }

  End { pose: @pose.reversed(), connector: @connector.mate }
}

// Each joint is a true one, and belongs to just two ends.
pub spec fn are_true_joints(ends: [End], partners: [Size?]) -> Bool {
  partners.size == ends.size and every index in 0..ends.size {
    if partners[index] is some(other) {
      other < ends.size and partners[other] == index and joins(ends[index], ends[other])
    }
  }
}

// No two ends that were left open could have joined.
pub spec fn no_joint_is_missed(ends: [End], partners: [Size?]) -> Bool {
  partners.size == ends.size and every first in 0..ends.size {
    every second in 0..ends.size {
      if partners[first] is none and partners[second] is none {
        not joins(ends[first], ends[second])
      }
    }
  }
}

// For each end, returns the index of the end that it joins, or none if it's open. Where track is
// stacked and several would fit, an end takes the latest of those before it that are still open.
pub fn find_partners(ends: [End]) -> List<Size?> {
  claim are_true_joints(ends, result)
  claim no_joint_is_missed(ends, result)

  var partners = List<Size?>()
  var waiting = Map<End, List<Size>>()
  for index, end in ends {
    invariant partners.size == index

    // The waiting lists hold each open end just once, and nothing else.
    invariant every key, list in waiting {
      every at in list { at < index and ends[at] == key and partners[at] is none }
    }

    invariant every _, list in waiting {
      every i in 0..list.size {
        every j in 0..i { list[j] < list[i] }
      }
    }

    invariant every at in 0..index {
      if partners[at] is none { waiting.get(ends[at]) is some(list) and list.has(at) }
    }

    invariant every first in 0..index {
      every second in 0..index {
        if partners[first] is none and partners[second] is none {
          not joins(ends[first], ends[second])
        }
      }
    }

    if waiting.get_or_insert(end.mate(), []).pop() is some(other) {
      partners[other] = index
      partners.push(other)
    } else {
      waiting.get_or_insert(end, []).push(index)
      partners.push(none)
    }
  }

  partners
}
