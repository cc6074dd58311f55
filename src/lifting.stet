// Looks for a better plan that first lifts some track. It tries every lift of one piece, then of
// two, and so on, and bridges what each leaves open just as it would any other layout.
import ./floor { Floor }
import ./layout { Layout, PieceEnd }
import ./plan { Plan, choose }
import ./runs { Lift, Runs }
import ./search { Prices, find_bridges }
import ./survey { Survey }

// One limit covers all of the lifts, and keeps them to seconds. Its unit is about the time that it
// takes to look at the floor under one of a footprint's discs, and these prices are in that unit.
pub const usual_effort = 100_000_000
const price_of_surveying = 40  // for each piece, and each kind
const price_of_comparing_bridges = 4

pub data Lifted {
  plan: Plan,
  // No lift of this many pieces or fewer does better. It's less than was asked for if the effort
  // ran out.
  complete_up_to: Int,
}

// What a plan leaves and takes. The fields are compared in this order, and lower is better.
data Score {
  breaks: Int,      // ends of the owner's track that were joined, and are left open
  still_open: Int,  // ends that were open before
  branches: Int,    // open ends of the pieces that are added
  lifted: Int,
  laid: Int,
  positions: List<Size>,
}

Score is Ordered

// The best plan with one lift. It may leave a break, if there's no plan that doesn't.
data Attempt { plan: Plan, is_complete: Bool, spent: Int }

// `unlifted` is the plan to beat, which lifts nothing.
pub fn find_lift(
  layout: Layout,
  survey: Survey,
  unlifted: Plan,
  max_lifted: Int,
  max_pieces: Int,
  effort: Size = usual_effort,
) -> Lifted {
  runs = Runs.of(layout, survey)
  open = Set.of(survey.open)
  var best = copy unlifted, best_score = Score.of(layout, open, unlifted)
  var lifts: List<Lift> = [Lift {}], left = Int(effort)
  for count in 1..=max_lifted {
    if lifts.is_empty() or best_score.is_unbeatable(layout, open.size) { break }

    var tried = List<Lift>()
    for shorter in lifts {
      for lift in runs.grow(shorter) {
        if left <= 0 { return Lifted { plan: best, complete_up_to: count - 1 } }
        attempt = try_lift(layout, open, lift.pieces.sorted(), max_pieces, left)
        left -= attempt.spent
        score = Score.of(layout, open, attempt.plan)
        if score.breaks == 0 and score < best_score {
          best = attempt.plan
          best_score = score
        }

        if not attempt.is_complete { return Lifted { plan: best, complete_up_to: count - 1 } }
        tried.push(lift)
      }
    }

    lifts = tried
  }

  Lifted { plan: best, complete_up_to: max_lifted }
}

// A plan is judged by surveying the layout afresh, and not by what its bridges are meant to join.
fn Score.of(layout: Layout, open: Set<PieceEnd>, plan: Plan) -> Score {
  after = plan.open_ends(layout)
  Score {
    breaks: after.count(end => end.piece < layout.pieces.size and not open.has(end)),
    still_open: after.count(end => open.has(end)),
    branches: after.count(end => end.piece >= layout.pieces.size),
    lifted: plan.lifted.size,
    laid: plan.laid_count(),
    positions: plan.lifted,
  }
}

// Whether lifting more can't help. Ends are joined in pairs, unless a spare switch joins three.
fn Score.is_unbeatable(self, layout: Layout, open_count: Size) -> Bool {
  has_switch = layout.kinds.any(kind => kind.is_switch() and kind.spare > 0)
  fewest_open = if has_switch and open_count >= 3 { 0 } else { open_count % 2 }
  @still_open <= fewest_open and @branches == 0
}

fn try_lift(
  layout: Layout,
  was_open: Set<PieceEnd>,
  lifted: [Size],
  max_pieces: Int,
  effort: Size,
) -> Attempt {
  rest = layout.after_lifting(lifted)
  open = Survey.of(rest.ends()).open
  floor = Floor.of(rest)
  prices = search_prices(rest, max_pieces)
  found = find_bridges(rest, floor, open, max_pieces, effort, prices)

  surveyed = rest.pieces.size + rest.kinds.size
  spent = price_of_surveying * surveyed + floor.disc_count() + prices.bridge + found.spent
  comparisons = max(effort - spent, 0) / price_of_comparing_bridges
  bare = open.filter(end => not was_open.has(end))
  chosen = choose(rest, found.bridges, comparisons, must_join: bare)
  Attempt {
    plan: Plan { ..chosen, lifted },
    is_complete: chosen.is_best and found.complete_up_to == max_pieces,
    spent: spent + price_of_comparing_bridges * chosen.spent,
  }
}

// Longer bridges and more kinds make the search's steps slower.
fn search_prices(layout: Layout, max_pieces: Int) -> Prices {
  longest = min(max_pieces, layout.kinds.sum(kind => kind.spare))
  Prices { step: 2 + longest / 16, bridge: 8 + longest + layout.kinds.size, disc: 1 }
}
