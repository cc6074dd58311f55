// Judges the plans that lifting finds, and keeps the best. A plan is judged by surveying afresh the
// layout that it would leave, and not by what its bridges are meant to join.
import ../layout { Layout, PieceEnd }
import ../plan { Plan }

// What a plan leaves and takes. The fields are compared in this order, and lower is better.
data Score {
  still_open: Int,  // ends that were open before
  branches: Int,    // open ends of the pieces that are added
  lifted: Int,
  laid: Int,
  positions: List<Size>,
}

Score is Ordered

pub type Judge {
  layout: read Layout,
  was_open: Set<PieceEnd>,
  unlifted_score: Score,
  pub readonly best: Plan,
  best_score: Score,
}

// `unlifted` is the plan to beat, which lifts nothing.
pub fn Judge.new(layout: Layout, was_open: Set<PieceEnd>, unlifted: Plan) -> Judge {
  score = Score.of(unlifted, was_open, unlifted.open_ends(layout))
  Judge { layout, was_open, unlifted_score: score, best: unlifted, best_score: score }
}

// Keeps the plan if it's sound, does better than not lifting, and is the best so far.
pub fn Judge.consider(edit self, take plan: Plan) {
  after = plan.open_ends(@layout)
  has_break = after.any(end => end.piece < @layout.pieces.size and not @was_open.has(end))
  score = Score.of(plan, @was_open, after)
  helps = score.leaves_less_open_than(@unlifted_score)
  if not has_break and helps and score < @best_score and joins_what_it_names(plan, after) {
    @best = plan
    @best_score = score
  }
}

// Whether no lift of more than this many pieces can beat the best plan. Ends are joined in pairs,
// unless a spare switch joins three.
pub fn Judge.is_settled(self, lifted_count: Size) -> Bool {
  if @best.lifted.size > lifted_count { return false }
  has_switch = @layout.kinds.any(kind => kind.is_switch() and kind.spare > 0)
  fewest_open = if has_switch and @was_open.size >= 3 { 0 } else { @was_open.size % 2 }
  @best_score.still_open <= fewest_open and @best_score.branches == 0
}

fn joins_what_it_names(plan: Plan, after: [PieceEnd]) -> Bool {
  plan.bridges.all(bridge => not after.any(end => bridge.joins(end)))
}

fn Score.of(plan: Plan, before: Set<PieceEnd>, after: [PieceEnd]) -> Score {
  claim result.still_open == after.count(end => before.has(end))
  claim result.still_open + result.branches == after.size

  still_open = after.count(end => before.has(end))
  Score {
    still_open,
    branches: after.size - still_open,
    lifted: plan.lifted.size,
    laid: plan.laid_count(),
    positions: plan.lifted,
  }
}

fn Score.leaves_less_open_than(self, other: Score) -> Bool {
  (@still_open, @branches) < (other.still_open, other.branches)
}
