// Chooses bridges that can all be built at once, from one box of spares.
import ./allotment { Allotment, used }
import ./bridge { Bridge, no_end_is_shared }
import ./floor { Footprint }
import ./layout { Layout }

// How many comparisons of bridges may go into improving on the first plan.
const usual_effort = 20_000_000

pub data Plan {
  bridges: List<Bridge>,
  is_best: Bool,  // no other choice among the candidates is better
}

// A candidate, with what's worked out about it once.
data Option { bridge: Bridge, cost: (Int, Int), footprint: Footprint }

// Lower is better: more bridges, then fewer switches, then fewer pieces.
type Score = (Int, Int, Int)

// The plan that's being tried. `chosen` has the index of each allotted bridge's option.
type Draft { allotment: Allotment, chosen: List<Size> = [], switches: Int = 0, pieces: Int = 0 }

spec fn Draft.is_drawn_from(self, options: [Option]) -> Bool {
  @chosen.size == @allotment.bridges.size and every at, index in @chosen {
    index < options.size and @allotment.bridges[at] == options[index].bridge
  }
}

// Backtracks over the candidates. Its first descent is greedy, and always runs to the end.
pub fn choose(layout: Layout, candidates: [Bridge], effort: Size = usual_effort) -> Plan {
  claim every index, kind in layout.kinds { used(result.bridges, index) <= kind.spare }
  claim every bridge in result.bridges { candidates.has(bridge) }
  claim no_end_is_shared(result.bridges)

  options = options_for(layout, candidates)
  starts_left = starts_from_each(options)
  most_bridges = Set.of(candidates.flat_map(bridge => [bridge.start, bridge.finish])).size / 2

  var draft = Draft { allotment: Allotment.new(layout.kinds) }
  var best = List<Bridge>(), best_score: Score = (0, 0, 0), next = 0, spent = 0
  loop {
    // The best plan is only ever a copy of the allotment, which can't overdraw the spares.
    invariant every index, kind in layout.kinds { used(best, index) <= kind.spare }
    invariant draft.is_drawn_from(options) and no_end_is_shared(draft.allotment.bridges)
    invariant no_end_is_shared(best) and every bridge in best { candidates.has(bridge) }

    hope = draft.score_with(min(starts_left[next], most_bridges - draft.chosen.size))
    if next < options.size and hope < best_score {
      spent += 1 + draft.chosen.size
      draft.add_if_possible(options, next)
      next += 1
      continue
    }

    if draft.score_with(0) < best_score {
      best = draft.allotment.bridges
      best_score = draft.score_with(0)
    }

    if draft.chosen.is_empty() or spent > effort { break }
    next = draft.remove_last(options) + 1
  }

  Plan { bridges: best, is_best: draft.chosen.is_empty() }
}

// Keeps the options for each starting end together, with the cheapest first.
fn options_for(layout: Layout, candidates: [Bridge]) -> List<Option> {
  claim every option in result { candidates.has(option.bridge) }

  var options = candidates.map(bridge => Option {
    bridge,
    cost: bridge.cost(layout.kinds),
    footprint: Footprint.of_all(layout, bridge.pieces()),
  })

  options.sort_by(option => (option.bridge.start.piece, option.bridge.start.index, option.cost))
  options
}

// For each position, up to the list's size, how many starting ends the options from there on have.
fn starts_from_each(options: [Option]) -> List<Int> {
  var counts = List.filled(options.size + 1, 0)
  for index, option in reverse options {
    shares_start = options.get(index + 1)?.bridge.start == option.bridge.start
    counts[index] = counts[index + 1] + if shares_start { 0 } else { 1 }
  }

  counts
}

// The best score that the draft could have with this many more bridges.
fn Draft.score_with(self, more: Int) -> Score {
  (-(@chosen.size + more), @switches, @pieces + more)
}

fn Option.conflicts_with(self, other: Option) -> Bool {
  @bridge.shares_an_end(other.bridge) or @footprint.overlaps(other.footprint)
}

fn Draft.add_if_possible(edit self, options: [Option], index: Size) {
  option = options[index]
  if @chosen.any(other => options[other].conflicts_with(option)) { return }
  if not @allotment.try_add(option.bridge) { return }
  @chosen.push(index)
  @switches += option.cost.0
  @pieces += option.cost.1
}

// Returns the index of the option that was removed.
fn Draft.remove_last(edit self, options: [Option]) -> Size {
  index = @chosen.pop() else panic("only a draft with bridges is backtracked")
  @allotment.remove_last()
  @switches -= options[index].cost.0
  @pieces -= options[index].cost.1
  index
}

// The layout with the plan's pieces laid after the others, and taken out of the spares.
pub fn Plan.applied_to(self, layout: Layout) -> Layout {
  claim result.kinds.size == layout.kinds.size
  claim every index, kind in layout.kinds {
    result.kinds[index].spare == kind.spare - used(@bridges, index)
  }

  var built = copy layout
  for done, bridge in @bridges {
    built.pieces.append(bridge.pieces())
    for at, way in bridge.ways {
      invariant every index, kind in layout.kinds {
        built.kinds[index].spare + bridge.ways[..at].count(each => each.kind == index)
          == kind.spare - used(@bridges[..done], index)
      }

      built.kinds[way.kind].spare -= 1
    }
  }

  built
}
