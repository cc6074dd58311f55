// What the owner is told about bridging the gaps.
import ./bridge { Bridge, is_within_spares, no_end_is_shared }
import ./floor { Floor }
import ./layout { Layout, PieceEnd }
import ./plan { Plan, choose }
import ./search { find_bridges }

// The best few bridges between one pair of ends, and how many there are in all.
pub data Alternatives { best: List<Bridge>, count: Size }

pub data Advice {
  // Each bridge here is a suggestion on its own. Two of them may need the same spare.
  alternatives: List<Alternatives>,
  plan: Plan,
  max_pieces: Int,
  complete_up_to: Int,
}

// The owner has the pieces for any one of the alternatives, and for all of the plan at once.
pub spec fn Advice.keeps_to_spares(self, layout: Layout) -> Bool {
  (every each in @alternatives {
    every bridge in each.best { is_within_spares(bridge.ways, layout.kinds) }
  }) and @plan.keeps_to_spares(layout)
}

pub fn Advice.of(
  layout: Layout,
  floor: Floor,
  open: [PieceEnd],
  max_pieces: Int,
  max_ways: Int,
) -> Advice {
  claim result.keeps_to_spares(layout)
  claim result.plan.lifted.is_empty()
  claim no_end_is_shared(result.plan.bridges)
  claim every bridge in result.plan.bridges { bridge.is_real(layout.kinds, open) }
  claim every each in result.alternatives {
    every bridge in each.best { bridge.is_real(layout.kinds, open) }
  }

  // The owner is only told that there's no bridge if the search found none, as far as it went.
  claim if find_bridges(layout, floor, open, max_pieces) returns searched {
    result.alternatives.is_empty() == searched.bridges.is_empty()
      and result.complete_up_to == searched.complete_up_to
  }

  found = find_bridges(layout, floor, open, max_pieces)

  var alternatives = List<Alternatives>()
  for _, bridges in found.bridges.group_by(bridge => (bridge.start, bridge.finish)) {
    ranked = bridges.sorted_by(bridge => bridge.cost(layout.kinds))
    alternatives.push(Alternatives {
      best: ranked.first_items(min(max_ways, ranked.size)),
      count: ranked.size,
    })
  }

  Advice {
    alternatives,
    plan: choose(layout, found.bridges),
    max_pieces,
    complete_up_to: found.complete_up_to,
  }
}
