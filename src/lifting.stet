// Looks for a better plan that first lifts some track. It tries every lift of one piece, then of
// two, and so on, and bridges what each leaves open just as it would any other layout.
import ./bridge { no_end_is_shared }
import ./floor { Floor }
import ./layout { Layout, PieceEnd }
import ./plan { Plan, choose }
import ./runs { Lift, Runs }
import ./search { Prices, find_bridges }
import ./survey { Survey }

// One limit covers all of the lifts, and keeps them to seconds. Its unit is about the time that it
// takes to look at the floor under one of a footprint's discs, and these prices are in that unit.
pub const usual_effort = 100_000_000
const price_of_surveying = 40  // for each piece, and each kind
const price_of_comparing_bridges = 4

pub data Lifted {
  plan: Plan,
  // No lift of this many pieces or fewer does better. It's less than was asked for if the effort
  // ran out.
  complete_up_to: Int,
}

// What a plan leaves and takes. The fields are compared in this order, and lower is better.
data Score {
  still_open: Int,  // ends that were open before
  branches: Int,    // open ends of the pieces that are added
  lifted: Int,
  laid: Int,
  positions: List<Size>,
}

Score is Ordered

// The best plan with one lift. It may leave a break, if there's no plan that doesn't.
data Attempt { plan: Plan, is_complete: Bool, spent: Int }

// The plan lifts some pieces, and can be built within the owner's limits.
spec fn is_allowed(layout: Layout, plan: Plan, max_lifted: Int, max_pieces: Int) -> Bool {
  1 <= plan.lifted.size <= max_lifted
    and plan.keeps_to_spares(layout)
    and no_end_is_shared(plan.bridges)
    and every bridge in plan.bridges {
      bridge.ways.size <= max_pieces and every way in bridge.ways { way.is_real(layout.kinds) }
    }
}

// Each end that's open afterwards was open before, or is on a piece that has been added.
spec fn has_no_new_break(layout: Layout, before: [PieceEnd], after: [PieceEnd]) -> Bool {
  every end in after { before.has(end) or end.piece >= layout.pieces.size }
}

// Fewer of the ends that were open stay so, or just as many do and there are fewer new ones.
spec fn is_better(before: [PieceEnd], after: [PieceEnd], otherwise: [PieceEnd]) -> Bool {
  staying = after.count(end => before.has(end))
  staying_otherwise = otherwise.count(end => before.has(end))
  staying < staying_otherwise or (staying == staying_otherwise and after.size < otherwise.size)
}

// `unlifted` is the plan to beat, which lifts nothing.
pub fn find_lift(
  layout: Layout,
  survey: Survey,
  unlifted: Plan,
  max_lifted: Int,
  max_pieces: Int,
  effort: Size = usual_effort,
) -> Lifted {
  claim result.plan == unlifted or is_allowed(layout, result.plan, max_lifted, max_pieces)

  // However early it gives up, lifting leaves no new break, and is only suggested if it's better.
  claim if unlifted.lifted.is_empty()
      and result.plan.open_ends(layout) returns after
      and unlifted.open_ends(layout) returns otherwise {
    result.plan == unlifted
      or (has_no_new_break(layout, survey.open, after) and is_better(survey.open, after, otherwise))
  }

  runs = Runs.of(layout, survey)
  open = Set.of(survey.open)
  otherwise_open = unlifted.open_ends(layout)
  unlifted_score = Score.of(unlifted, open, otherwise_open)
  var best = copy unlifted, best_score = copy unlifted_score, left = Int(effort)

  // The lifts that have been tried but not grown, with the smallest first.
  var tried = Deque<Lift>()
  tried.push_back(Lift {})
  while tried.pop_front() is some(smaller) {
    // Each new best beats the last, and so it beats the plan that lifts nothing.
    invariant best_score <= unlifted_score

    // A better score can't come from the pieces lifted, so it comes from the ends left open.
    invariant if unlifted.lifted.is_empty() and best.open_ends(layout) returns ends {
      best == unlifted or is_better(survey.open, ends, otherwise_open)
    }

    done = smaller.pieces.size
    if done >= max_lifted { break }
    if best.lifted.size <= done and best_score.is_unbeatable(layout, open.size) { break }

    for lift in runs.grow(smaller) {
      invariant best_score <= unlifted_score
      invariant if unlifted.lifted.is_empty() and best.open_ends(layout) returns ends {
        best == unlifted or is_better(survey.open, ends, otherwise_open)
      }

      if left <= 0 { return Lifted { plan: best, complete_up_to: done } }
      attempt = try_lift(layout, open, lift.pieces.sorted(), max_pieces, left)
      left -= attempt.spent

      // A plan is judged by surveying afresh, and not by what its bridges are meant to join.
      after = attempt.plan.open_ends(layout)
      has_break = after.any(end => end.piece < layout.pieces.size and not open.has(end))
      score = Score.of(attempt.plan, open, after)
      if not has_break and score < best_score {
        best = attempt.plan
        best_score = score
      }

      if not attempt.is_complete { return Lifted { plan: best, complete_up_to: done } }
      tried.push_back(lift)
    }
  }

  Lifted { plan: best, complete_up_to: max_lifted }
}

fn Score.of(plan: Plan, before: Set<PieceEnd>, after: [PieceEnd]) -> Score {
  still_open = after.count(end => before.has(end))
  Score {
    still_open,
    branches: after.size - still_open,
    lifted: plan.lifted.size,
    laid: plan.laid_count(),
    positions: plan.lifted,
  }
}

// Whether lifting more can't help. Ends are joined in pairs, unless a spare switch joins three.
fn Score.is_unbeatable(self, layout: Layout, open_count: Size) -> Bool {
  has_switch = layout.kinds.any(kind => kind.is_switch() and kind.spare > 0)
  fewest_open = if has_switch and open_count >= 3 { 0 } else { open_count % 2 }
  @still_open <= fewest_open and @branches == 0
}

fn try_lift(
  layout: Layout,
  was_open: Set<PieceEnd>,
  lifted: [Size],
  max_pieces: Int,
  effort: Size,
) -> Attempt {
  claim result.plan.lifted == lifted and result.plan.keeps_to_spares(layout)
  claim no_end_is_shared(result.plan.bridges)
  claim every bridge in result.plan.bridges {
    bridge.ways.size <= max_pieces and every way in bridge.ways { way.is_real(layout.kinds) }
  }

  rest = layout.after_lifting(lifted)
  open = Survey.of(rest.ends()).open
  floor = Floor.of(rest)
  prices = search_prices(rest, max_pieces)
  found = find_bridges(rest, floor, open, max_pieces, effort, prices)

  surveyed = rest.pieces.size + rest.kinds.size
  spent = price_of_surveying * surveyed + floor.disc_count() + prices.bridge + found.spent
  comparisons = max(effort - spent, 0) / price_of_comparing_bridges
  bare = open.filter(end => not was_open.has(end))
  chosen = choose(rest, found.bridges, comparisons, must_join: bare)
  Attempt {
    plan: Plan { ..chosen, lifted },
    is_complete: chosen.is_best and found.complete_up_to == max_pieces,
    spent: spent + price_of_comparing_bridges * chosen.spent,
  }
}

// Longer bridges and more kinds make the search's steps slower.
fn search_prices(layout: Layout, max_pieces: Int) -> Prices {
  longest = min(max_pieces, layout.kinds.sum(kind => kind.spare))
  Prices { step: 2 + longest / 16, bridge: 8 + longest + layout.kinds.size, disc: 1 }
}
