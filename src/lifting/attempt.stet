// Tries one lift: it bridges what the lift leaves open, just as it would any other layout, and
// charges that work to the effort that all of the lifts share.
import ../bridge { Bridge, no_end_is_shared, run_between }
import ../choosing { choose }
import ../floor { Floor }
import ../layout { Layout, PieceEnd }
import ../plan { Plan }
import ../search { Prices, find_bridges }
import ../survey { open_ends_of }

// One limit covers the attempts at all of the lifts, and keeps them to seconds. Its unit is about
// the time that it takes to look at the floor under one of a footprint's discs, and the prices are
// in that unit. A change to any price moves the point where lifting gives up.
pub const usual_effort = 100_000_000
const price_of_surveying = 40  // for each piece, and each kind
const price_of_comparing_bridges = 4

pub data Attempt {
  // The best plan with this lift. It may leave a break, if there's no plan that doesn't.
  plan: Plan,
  is_complete: Bool,  // the effort didn't run out on the way
}

// No bridge is too long, and each of its pieces is what it's counted as.
pub spec fn are_buildable(layout: Layout, bridges: [Bridge], max_pieces: Int) -> Bool {
  every bridge in bridges {
    bridge.ways.size <= max_pieces and every way in bridge.ways { way.is_real(layout.kinds) }
  }
}

// Takes what it spends from `effort`, which it may overdraw. It's none if there was none left.
pub fn try_lift(
  layout: Layout,
  was_open: Set<PieceEnd>,
  lifted: [Size],
  max_pieces: Int,
  edit effort: Int,
) -> Attempt? {
  claim if result is some(Attempt { plan, .. }) {
    plan.lifted == lifted
      and plan.keeps_to_spares(layout)
      and no_end_is_shared(plan.bridges)
      and are_buildable(layout, plan.bridges, max_pieces)
  }

  claim if layout.after_lifting(lifted) returns staying and open_ends_of(staying) returns ends {
    if result is some(Attempt { plan, .. }) { run_between(plan.bridges, ends) }
  }

  if effort <= 0 { return none }
  rest = layout.after_lifting(lifted)
  open = open_ends_of(rest)
  floor = Floor.of(rest)
  prices = search_prices(rest, max_pieces)
  found = find_bridges(rest, floor, open, max_pieces, effort, prices)
  effort -= price_of_setting_up(rest, floor, prices) + found.spent

  bare = open.filter(end => not was_open.has(end))
  comparisons = max(effort, 0) / price_of_comparing_bridges
  chosen = choose(rest, found.bridges, comparisons, must_join: bare)
  effort -= price_of_comparing_bridges * chosen.spent

  Attempt {
    plan: Plan { lifted, bridges: chosen.bridges },
    is_complete: chosen.is_best and found.complete_up_to == max_pieces,
  }
}

// Longer bridges and more kinds make the search's steps slower.
fn search_prices(layout: Layout, max_pieces: Int) -> Prices {
  longest = min(max_pieces, layout.kinds.sum(kind => kind.spare))
  Prices { step: 2 + longest / 16, bridge: 8 + longest + layout.kinds.size, disc: 1 }
}

// For surveying the layout, covering its floor and starting the search. The search only counts its
// stubs and meetings, but it goes through every kind and every length even if it has none of those.
// The price of one bridge grows with the same two things, so it stands in for that work.
fn price_of_setting_up(layout: Layout, floor: Floor, prices: Prices) -> Int {
  price_of_surveying * (layout.pieces.size + layout.kinds.size) + floor.disc_count() + prices.bridge
}
