// Chooses bridges that can all be built at once, from one box of spares.
import ./allotment { Allotment, used }
import ./bridge { Bridge, no_end_is_shared }
import ./floor { Footprint }
import ./layout { Layout, PieceEnd }
import ./tally { Tally }

// How many comparisons of bridges may go into improving on the first choice.
const usual_effort = 20_000_000

// The bridges that were chosen, and how the choosing went.
pub data Choice {
  bridges: List<Bridge>,
  is_best: Bool,  // no other choice among the candidates is better
  spent: Int,     // the effort that went into it
}

// A candidate, with what's worked out about it once.
data Option { bridge: Bridge, tally: Tally, footprint: Footprint }

// The choice that's being tried. `chosen` has the index of each allotted bridge's option.
type Draft { allotment: Allotment, chosen: List<Size> = [], tally: Tally = Tally {} }

// The most that some options could add to a choice: a bridge from each starting end, and the ends
// that those bridges' switches join.
data Prospect { bridges: Int = 0, branches: Int = 0 }

// An end that the choice has to join, and the index of the last option that joins it.
data Duty { end: PieceEnd, last_option: Size? }

spec fn Draft.is_drawn_from(self, options: [Option]) -> Bool {
  @chosen.size == @allotment.bridges.size and every at, index in @chosen {
    index < options.size and @allotment.bridges[at] == options[index].bridge
  }
}

// The choice joins all of the ends in `must_join`, or else it has no bridges.
pub fn choose(
  layout: Layout,
  candidates: [Bridge],
  effort: Size = usual_effort,
  must_join: [PieceEnd] = [],
) -> Choice {
  claim every index, kind in layout.kinds { used(result.bridges, index) <= kind.spare }
  claim every bridge in result.bridges { candidates.has(bridge) }
  claim no_end_is_shared(result.bridges)

  mixed = backtrack(layout, candidates, effort, must_join)
  if mixed.is_best or candidates.all(bridge => bridge.also_joins.is_empty()) { return mixed }

  // Bridges that join a third end are tried first, and may have used up the effort to no purpose.
  two_ended = candidates.filter(bridge => bridge.also_joins.is_empty())
  plain = backtrack(layout, two_ended, effort, must_join)
  is_plain_better = tally_of(layout, plain.bridges).is_better_than(tally_of(layout, mixed.bridges))
  bridges = if is_plain_better { plain.bridges } else { mixed.bridges }
  Choice { bridges, is_best: false, spent: mixed.spent + plain.spent }
}

fn tally_of(layout: Layout, bridges: [Bridge]) -> Tally {
  var total = Tally {}
  for bridge in bridges { total = total.plus(bridge.tally(layout.kinds)) }
  total
}

// The first descent is greedy, and always runs to the end.
fn backtrack(layout: Layout, candidates: [Bridge], effort: Size, must_join: [PieceEnd]) -> Choice {
  claim every index, kind in layout.kinds { used(result.bridges, index) <= kind.spare }
  claim every bridge in result.bridges { candidates.has(bridge) }
  claim no_end_is_shared(result.bridges)

  options = options_for(layout, candidates)
  prospects = prospects_from_each(options)
  most_ends = Set.of(candidates.flat_map(bridge => bridge.ends())).size
  duties = must_join.map(end => {
    Duty { end, last_option: options.find_last_where(option => option.bridge.joins(end)) }
  })

  var draft = Draft { allotment: Allotment.new(layout.kinds) }
  var best = List<Bridge>(), best_tally = Tally {}, next = 0, spent = 0
  loop {
    // The best choice is only ever a copy of the allotment, which can't overdraw the spares.
    invariant every index, kind in layout.kinds { used(best, index) <= kind.spare }

    hope = draft.best_case_with(prospects[next], most_ends)
    if next < options.size
        and hope.is_better_than(best_tally)
        and draft.can_still_do(duties, next) {
      spent += 1 + draft.chosen.size
      draft.add_if_possible(options, next)
      next += 1
      continue
    }

    if draft.tally.is_better_than(best_tally) and must_join.all(end => draft.joins(end)) {
      best = draft.allotment.bridges
      best_tally = draft.tally
    }

    if draft.chosen.is_empty() or spent > effort { break }
    next = draft.remove_last(options) + 1
  }

  Choice { bridges: best, is_best: draft.chosen.is_empty(), spent }
}

// Keeps the options for each starting end together, with the best first.
fn options_for(layout: Layout, candidates: [Bridge]) -> List<Option> {
  claim every option in result { candidates.has(option.bridge) }

  var options = candidates.map(bridge => Option {
    bridge,
    tally: bridge.tally(layout.kinds),
    footprint: Footprint.of_all(layout, bridge.pieces()),
  })

  options.sort_by(option => {
    (option.bridge.start.piece, option.bridge.start.index, option.tally.rank())
  })

  options
}

// For each position, up to the list's size, what the options from there on could add.
fn prospects_from_each(options: [Option]) -> List<Prospect> {
  var prospects = List.filled(options.size + 1, Prospect {}), later_starts = Prospect {}
  for index, option in reverse options {
    if options.get(index + 1)?.bridge.start != option.bridge.start {
      later_starts = prospects[index + 1]
    }

    // No later option from the same start joins more ends than this one.
    prospects[index] = Prospect {
      bridges: later_starts.bridges + 1,
      branches: later_starts.branches + option.bridge.also_joins.size,
    }
  }

  prospects
}

// No choice that goes on from the draft can do better than this.
fn Draft.best_case_with(self, prospect: Prospect, most_ends: Int) -> Tally {
  ends_left = most_ends - @tally.ends_joined
  more_ends = min(2 * min(prospect.bridges, ends_left / 2) + prospect.branches, ends_left)
  fewest_bridges = max(more_ends - prospect.branches, 0) / 2
  @tally.plus(Tally { ends_joined: more_ends, pieces: fewest_bridges })
}

fn Draft.joins(self, end: PieceEnd) -> Bool { @allotment.bridges.any(bridge => bridge.joins(end)) }

fn Draft.can_still_do(self, duties: [Duty], next: Size) -> Bool {
  duties.all(duty => (duty.last_option is some(last) and last >= next) or @joins(duty.end))
}

fn Option.conflicts_with(self, other: Option) -> Bool {
  @bridge.shares_an_end(other.bridge) or @footprint.overlaps(other.footprint)
}

fn Draft.add_if_possible(edit self, options: [Option], index: Size) {
  proved require @is_drawn_from(options) and no_end_is_shared(@allotment.bridges)
  claim @is_drawn_from(options) and no_end_is_shared(@allotment.bridges)
  claim @allotment.spares == old @allotment.spares

  option = options[index]
  if @chosen.any(other => options[other].conflicts_with(option)) { return }
  if not @allotment.try_add(option.bridge) { return }
  @chosen.push(index)
  @tally = @tally.plus(option.tally)
}

// Returns the index of the option that was removed.
fn Draft.remove_last(edit self, options: [Option]) -> Size {
  proved require @is_drawn_from(options) and no_end_is_shared(@allotment.bridges)
  claim @is_drawn_from(options) and no_end_is_shared(@allotment.bridges)
  claim @allotment.spares == old @allotment.spares

  index = @chosen.pop() else panic("only a draft with bridges is backtracked")
  @allotment.remove_last()
  @tally = @tally.minus(options[index].tally)
  index
}
