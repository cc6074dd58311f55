// Looks for a better plan that first lifts some track. It tries every lift of one piece, then of
// two, and so on. Each step of that has a module in lifting/: runs puts the lifts in order, attempt
// bridges what one leaves open, leaving_down shortens that plan, and judge keeps the best.
import ./bridge { no_end_is_shared, run_between }
import ./layout { Layout, PieceEnd }
import ./lifting/attempt { are_buildable, try_lift, usual_effort }
import ./lifting/judge { Judge }
import ./lifting/leaving_down { without_putting_back }
import ./lifting/runs { Batch, LiftQueue, Runs }
import ./plan { Plan }
import ./survey { Survey, open_ends_of }

// The best plan that was found, which may lift nothing.
pub data BestLift {
  plan: Plan,
  // No lift of this many pieces or fewer does better. It's less than was asked for if the effort
  // ran out.
  complete_up_to: Int,
}

// The plan can be built within the owner's limits.
spec fn is_allowed(layout: Layout, plan: Plan, max_lifted: Int, max_pieces: Int) -> Bool {
  plan.lifted.size <= max_lifted
    and plan.keeps_to_spares(layout)
    and no_end_is_shared(plan.bridges)
    and are_buildable(layout, plan.bridges, max_pieces)
}

// Each end that's open afterwards was open before, or is on a piece that has been added.
spec fn has_no_new_break(layout: Layout, before: [PieceEnd], after: [PieceEnd]) -> Bool {
  every end in after { before.has(end) or end.piece >= layout.pieces.size }
}

// Fewer of the ends that were open stay so, or just as many do and there are fewer new ones.
spec fn is_better(before: [PieceEnd], after: [PieceEnd], otherwise: [PieceEnd]) -> Bool {
  staying = after.count(end => before.has(end))
  staying_otherwise = otherwise.count(end => before.has(end))
  staying < staying_otherwise or (staying == staying_otherwise and after.size < otherwise.size)
}

// `unlifted` is the plan to beat, which lifts nothing.
pub fn find_lift(
  layout: Layout,
  survey: Survey,
  unlifted: Plan,
  max_lifted: Int,
  max_pieces: Int,
  effort: Size = usual_effort,
) -> BestLift {
  claim result.plan == unlifted or is_allowed(layout, result.plan, max_lifted, max_pieces)

  // Even where pieces stay down, each bridge runs between ends that are open after the lift.
  claim if layout.after_lifting(result.plan.lifted) returns staying
      and open_ends_of(staying) returns ends {
    result.plan == unlifted or run_between(result.plan.bridges, ends)
  }

  // No end that a bridge names is left open.
  claim if result.plan.open_ends(layout) returns after {
    result.plan == unlifted or every bridge in result.plan.bridges {
      every end in [bridge.start, bridge.finish] + bridge.also_joins { not after.has(end) }
    }
  }

  // However early it gives up, lifting leaves no new break, and is only suggested if it's better.
  claim if unlifted.lifted.is_empty()
      and result.plan.open_ends(layout) returns after
      and unlifted.open_ends(layout) returns otherwise {
    result.plan == unlifted
      or (has_no_new_break(layout, survey.open, after) and is_better(survey.open, after, otherwise))
  }

  runs = Runs.of(layout, survey)
  open = Set.of(survey.open)
  var queue = LiftQueue.new(runs), judge = Judge.new(layout, open, unlifted), left = Int(effort)
  while queue.next_batch() is some(Batch { lifts, complete_up_to }) {
    invariant if unlifted.lifted.is_empty()
        and judge.best.open_ends(layout) returns after
        and unlifted.open_ends(layout) returns otherwise {
      judge.best == unlifted or is_better(survey.open, after, otherwise)
    }

    if complete_up_to >= max_lifted or judge.is_settled(complete_up_to) { break }

    for lifted in lifts {
      attempt = try_lift(layout, open, lifted, max_pieces, edit left)
        else return BestLift { plan: judge.best, complete_up_to }
      judge.consider(without_putting_back(layout, runs, attempt.plan))
      if not attempt.is_complete { return BestLift { plan: judge.best, complete_up_to } }
    }
  }

  BestLift { plan: judge.best, complete_up_to: max_lifted }
}
