// What the owner is told about bridging the gaps.
import ./bridge { Bridge, is_within_spares, no_end_is_shared }
import ./choosing { choose }
import ./floor { Floor }
import ./layout { Layout, PieceEnd }
import ./lifting { find_lift }
import ./plan { Plan }
import ./search { find_bridges }
import ./survey { Survey }

// The best few bridges between one pair of ends, and how many there are in all.
pub data Alternatives { best: List<Bridge>, count: Size }

// How many pieces the plan was allowed to lift, and how many were fully tried.
pub data LiftProgress { max_lifted: Int, complete_up_to: Int }

pub data Advice {
  // Each bridge here is a suggestion on its own. Two of them may need the same spare.
  alternatives: List<Alternatives>,
  plan: Plan,
  is_plan_best: Bool,  // the plan isn't just the best of those that there was time to try
  max_pieces: Int,
  complete_up_to: Int,
  lifting: LiftProgress? = none,
}

// The owner has the pieces for any one of the alternatives, and for all of the plan at once.
pub spec fn Advice.keeps_to_spares(self, layout: Layout) -> Bool {
  (every each in @alternatives {
    every bridge in each.best { is_within_spares(bridge.ways, layout.kinds) }
  }) and @plan.keeps_to_spares(layout)
}

pub fn Advice.of(
  layout: Layout,
  floor: Floor,
  open: [PieceEnd],
  max_pieces: Int,
  max_ways: Int,
) -> Advice {
  claim result.keeps_to_spares(layout)
  claim result.plan.lifted.is_empty()
  claim no_end_is_shared(result.plan.bridges)
  claim every bridge in result.plan.bridges { bridge.is_real(layout.kinds, open) }
  claim every each in result.alternatives {
    every bridge in each.best { bridge.is_real(layout.kinds, open) }
  }

  // The owner is only told that there's no bridge if the search found none, as far as it went.
  claim if find_bridges(layout, floor, open, max_pieces) returns searched {
    result.alternatives.is_empty() == searched.bridges.is_empty()
      and result.complete_up_to == searched.complete_up_to
  }

  found = find_bridges(layout, floor, open, max_pieces)

  var alternatives = List<Alternatives>()
  for _, bridges in found.bridges.group_by(bridge => (bridge.start, bridge.finish)) {
    ranked = bridges.sorted_by(bridge => bridge.tally(layout.kinds).rank())
    alternatives.push(Alternatives {
      best: ranked.first_items(min(max_ways, ranked.size)),
      count: ranked.size,
    })
  }

  chosen = choose(layout, found.bridges)
  Advice {
    alternatives,
    plan: Plan { bridges: chosen.bridges },
    is_plan_best: chosen.is_best,
    max_pieces,
    complete_up_to: found.complete_up_to,
  }
}

// Lets the plan lift some pieces first. The rest of the advice is still about the track as it lies.
pub fn Advice.with_lifting(take self, layout: Layout, survey: Survey, max_lifted: Int) -> Advice {
  proved require @keeps_to_spares(layout)
  claim result.keeps_to_spares(layout) and result.alternatives == @alternatives

  // The owner is given the plan that was found, and only told of lifts that were fully tried.
  claim if find_lift(layout, survey, @plan, max_lifted, @max_pieces) returns searched {
    result.plan == searched.plan
      and result.lifting is some(lifting)
      and lifting.complete_up_to == searched.complete_up_to
  }

  best = find_lift(layout, survey, @plan, max_lifted, @max_pieces)
  is_complete = best.complete_up_to == max_lifted
  is_plan_best = @is_plan_best and (is_complete or best.plan == @plan)
  Advice {
    ..self,
    plan: best.plan,
    is_plan_best,
    lifting: LiftProgress { max_lifted, complete_up_to: best.complete_up_to },
  }
}
