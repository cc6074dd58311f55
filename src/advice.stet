// What the owner is told about bridging the gaps.
import ./bridge { Bridge }
import ./floor { Floor }
import ./layout { Layout, PieceEnd }
import ./plan { Plan, choose }
import ./search { find_bridges }

// The best few bridges between one pair of ends, and how many there are in all.
pub data Alternatives { best: List<Bridge>, count: Size }

pub data Advice {
  // Each bridge here is a suggestion on its own. Two of them may need the same spare.
  alternatives: List<Alternatives>,
  plan: Plan,
  max_pieces: Int,
  complete_up_to: Int,
}

pub fn Advice.of(
  layout: Layout,
  floor: Floor,
  open: [PieceEnd],
  max_pieces: Int,
  max_ways: Int,
) -> Advice {
  found = find_bridges(layout, floor, open, max_pieces)

  var alternatives = List<Alternatives>()
  for _, bridges in found.bridges.group_by(bridge => (bridge.start, bridge.finish)) {
    ranked = bridges.sorted_by(bridge => bridge.cost(layout.kinds))
    alternatives.push(Alternatives {
      best: ranked.first_items(min(max_ways, ranked.size)),
      count: ranked.size,
    })
  }

  Advice {
    alternatives,
    plan: choose(layout, found.bridges),
    max_pieces,
    complete_up_to: found.complete_up_to,
  }
}
