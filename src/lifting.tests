import ./advice { advice_for }
import ./allotment { Allotment }
import ./bridge { Bridge }
import ./choosing { choose }
import ./floor { Floor, Footprint }
import ./joints { End }
import ./model { Model, model_with_holes, model_with_stacked_ends, model_with_strays }
import ./pieces { Piece }
import ./reader
import ./samples { wooden_layout }
import ./search { find_bridges }
import ./writer { plan_lines }

fn best_lift_in(
  layout: Layout,
  max_lifted: Int,
  max_pieces: Int,
  effort: Size = usual_effort,
) -> BestLift {
  unlifted = advice_for(layout, max_pieces, 1).plan
  find_lift(layout, Survey.of(layout.ends()), unlifted, max_lifted, max_pieces, effort)
}

// The suggestion's lines without their comments, from a search that has to finish.
fn lines_for(lines: Str, max_lifted: Int, max_pieces: Int = 8) -> List<Text> {
  layout = wooden_layout(lines)
  found = best_lift_in(layout, max_lifted, max_pieces)
  expect found.complete_up_to == max_lifted
  plan_lines(layout, found.plan).map(line => copy line.cut('#').0.trim())
}

const strained = "lay A 2*E:left A E:left D 3*E:left 2*A 2*E:left; spare D"

test "a strained loop is closed by the fewest pieces that will do" {
  expect lines_for(strained, 3) == []
  expect lines_for(strained, each(4, 5, 1 << 60))
    == ["lift 1 11 12 13", "from 2a lay E:right D E:right"]
}

test "the limit on a bridge's pieces still holds" { expect lines_for(strained, 4, 2) == [] }

test "a bare end may meet another directly, and a tie lifts the lowest number" {
  expect lines_for("lay 2*A 4*E:left A 4*E:left", 2) == ["lift 1"]
  expect lines_for("lay A1 4*E:left A A1 4*E:left A1; spare A", 2) == ["lift 1", "from 2a lay A"]
}

test "nothing is lifted if the spares do as well, even with more pieces" {
  expect lines_for("lay A1 4*E:left D 4*E:left; spare D 2*A2", 3) == ["from 1a lay 2*A2"]
}

test "a piece is lifted so that a switch isn't needed" {
  expect lines_for("lay A1 4*E:left A A1 4*E:left; piece T straight 252; spare L T", 1)
    == ["lift 1", "from 2a lay T"]
}

test "a siding isn't robbed to fill a hole" {
  expect lines_for("lay L:ab 4*E:left; skip A; lay 4*E:left; from 1c lay A", 1 << 60) == []
}

test "an end isn't laid bare if its bridge would join track that's stacked on it" {
  lines = "lay L:ab A1; skip A2; lay A; piece T straight 162; spare T"
  expect lines_for(lines, 1) == ["lift 2", "from 1b lay T"]
  expect lines_for("{lines}; from 2a lay A", 1) == []
}

test "a loop with a siding is done once the loop closes" {
  layout = wooden_layout("lay A L:ab 4*E:left A 4*E:left; from 2c lay 20*A2")
  found = best_lift_in(layout, 20, 8, 20_000)
  expect found.plan.lifted == [0] and found.complete_up_to == 20
}

test "a search that runs out of effort has tried all that it says, and loses nothing" (
  effort: u16,
) {
  layout = wooden_layout("lay A1 4*E:left A; skip A1; lay 4*E:left A1; spare A A1")
  cut = best_lift_in(layout, 3, 8, effort / 16)
  if cut.complete_up_to >= 1 { expect cut.plan.lifted == [0] }
  expect cut.plan.open_ends(layout).size == if cut.plan.lifted.is_empty() { 2 } else { 0 }
  expect best_lift_in(layout, 3, 8, 0).complete_up_to == 0
}

// How README.md ranks suggestions: the most open ends joined, the fewest new ones, the fewest
// pieces lifted, the fewest laid, and the lowest numbers. Lower is better.
type Rank = (Int, Int, Int, Int, List<Int>)

// `rest` is the layout once the numbered pieces are lifted. It's none if a bare end is left open.
fn rank_of(open: [Text], rest: Layout, numbers: [Int], bridges: [Bridge]) -> Rank? {
  var built = copy rest
  built.pieces.append(bridges.flat_map(bridge => bridge.pieces()))
  var joined = Int(open.size), new = 0
  for end in open_ends_of(built) {
    if end.piece >= rest.pieces.size {
      new += 1
    } else if open.has(end.name()) {
      joined -= 1
    } else {
      return none
    }
  }

  (-joined, new, numbers.size, built.pieces.size - rest.pieces.size, copy numbers)
}

// Every choice of the candidates that can be built at once.
fn choices_among(layout: Layout, candidates: [Bridge]) -> List<List<Bridge>> {
  var choices: List<List<Bridge>> = [[]]
  for bridge in candidates {
    footprint = Footprint.of_all(layout, bridge.pieces())
    fitting = choices.filter(taken => {
      var allotment = Allotment.new(layout.kinds)
      for other in taken + [bridge] {
        if not allotment.try_add(other) { return false }
      }

      not taken.any(other => other.shares_an_end(bridge))
        and not Footprint.of_all(layout, taken.flat_map(other => other.pieces()))
          .overlaps(footprint)
    })

    choices.append(fitting.map(taken => taken + [bridge]))
  }

  choices
}

// Nothing is built on from a suggested switch, so two third ends only meet each other by luck.
fn has_crossover(layout: Layout, bridges: [Bridge]) -> Bool {
  var branches = List<End>()
  for bridge in bridges {
    var tip = bridge.start.end
    for way in bridge.ways {
      if way.branch_at(tip, layout.kinds) is some(branch) { branches.push(branch) }
      tip = way.exit_from(tip)
    }
  }

  branches.any(branch => branches.has(branch.mate()))
}

// The owner edits the file by hand.
fn lifted_by_hand(model: Model, numbers: [Int]) -> Layout {
  var edited = copy model
  for number in numbers { edited.lift(number) }
  reader.parse(edited.file)
}

// Tries every choice of bridges after every lift that the model allows. Returns how many are
// lifted.
fn expect_best_lift(model: Model, max_lifted: Int) -> Int {
  layout = reader.parse(model.file)
  open = model.survey().1.map(end => copy end.name)
  var ranks = List<Rank>(), lucky_ranks = List<Rank>()
  for numbers in model.liftable_sets(max_lifted) + [List<Int>()] {
    rest = lifted_by_hand(model, numbers)
    candidates = find_bridges(rest, Floor.of(rest), open_ends_of(rest), 3).bridges
    for choice in choices_among(rest, candidates) {
      rank = rank_of(open, rest, numbers, choice) else continue
      if has_crossover(rest, choice) { lucky_ranks.push(rank) } else { ranks.push(rank) }

      // What's left of a bridge once its pieces stay down may be in an order that wasn't tried.
      put_back = put_back_by(layout, numbers, choice)
      lifted = numbers.filter(number => not put_back.has(number))
      if not put_back.is_empty() {
        lucky_ranks.push((rank.0, rank.1, lifted.size, rank.3 - put_back.size, lifted))
      }
    }
  }

  found = best_lift_in(layout, max_lifted, 3)
  numbers = found.plan.lifted.map(position => position + 1)
  expect found.complete_up_to == max_lifted
  expect rank_of(open, lifted_by_hand(model, numbers), numbers, found.plan.bridges) is some(rank)
    and ranks.min() is some(best)
    and (rank == best or (rank < best and lucky_ranks.has(rank)))
  numbers.size
}

test "no lift and choice of bridges beats the plan" (seed: u64) {
  set_time_limit(120s)
  _ = expect_best_lift(model_with_strays(seed), 2)
}

// Generated seeds would pass even if nothing was ever lifted, so these are counted.
test "the model's layouts have plenty of lifts of each size" {
  set_time_limit(120s)
  var sizes = List<Int>()
  for seed in 0..60 {
    sizes.push(expect_best_lift(model_with_strays(u64(seed)), 3))
  }

  for size in 0..=3 { expect sizes.count(each => each == size) >= 5 }
}

fn lie_alike(layout: Layout, one: Piece, other: Piece) -> Bool {
  one.kind == other.kind and Set.of(one.ends(layout.kinds)) == Set.of(other.ends(layout.kinds))
}

// The numbers of the lifted pieces that the bridges begin or finish by putting back.
fn put_back_by(layout: Layout, numbers: [Int], bridges: [Bridge]) -> List<Int> {
  joints = Survey.of(layout.ends()).joints.map(joint => (joint.first.piece, joint.second.piece))
  var put_back = List<Int>()
  for bridge in bridges {
    var pieces = bridge.pieces()
    for end in [bridge.finish, bridge.start] {
      var bare = Int(end.piece)
      while pieces.last() is some(piece) {
        number = numbers.first_where(each => {
          joints.any(joint => joint.0 == min(bare, each - 1) and joint.1 == max(bare, each - 1))
            and lie_alike(layout, layout.pieces[each - 1], piece)
        }) else break

        put_back.push(number)
        bare = number - 1
        _ = pieces.pop()
      }

      pieces.reverse()
    }
  }

  put_back
}

// The search without lifting gives up early here, so lifting finds bridges that need no lift.
// Returns whether the plan is one of those.
fn expect_no_needless_lift(seed: u64, effort: Size) -> Bool {
  model = match seed % 3 {
    0 => model_with_holes(seed)
    1 => model_with_strays(seed)
    else => model_with_stacked_ends(seed)
  }

  layout = reader.parse(model.file)
  survey = Survey.of(layout.ends())
  unlifted = advice_for(layout, Int(seed % 2), 1).plan
  BestLift { plan, complete_up_to } = find_lift(layout, survey, unlifted, 2, 4, effort)
  numbers = plan.lifted.map(position => position + 1)
  expect put_back_by(layout, numbers, plan.bridges) == []
  expect numbers.is_empty() or model.liftable_sets(2).has(numbers)

  // Its bridges are in the usual order, between ends that can be joined once it has lifted.
  var edited = copy model
  for number in numbers { edited.lift(number) }
  joinable = edited.joinable_ends().map(end => copy end.name)
  places = plan.bridges.map(bridge => {
    bridge.ends().map(end => joinable.find(end.name()) else panic("{end.name()} can't be joined"))
  })

  expect places.is_sorted() and places.all(ends => ends[0] < ends[1])

  // It joins as much as any lift that was tried could, with or without putting pieces back.
  open = survey.open.map(end => end.name())
  rank =
    rank_of(open, reader.parse(edited.file), numbers, plan.bridges) else panic("it has a break")
  for other in model.liftable_sets(complete_up_to) {
    rest = lifted_by_hand(model, other)
    left_open = open_ends_of(rest)
    bare = left_open.filter(end => not open.has(end.name()))
    candidates = find_bridges(rest, Floor.of(rest), left_open, 4).bridges
    rival =
      rank_of(open, rest, other, choose(rest, candidates, must_join: bare).bridges) else continue
    expect (rank.0, rank.1) <= (rival.0, rival.1)
  }

  numbers.is_empty() and plan != unlifted
}

test "no piece is lifted only to go back, wherever a search gives up" (seed: u64, effort: u16) {
  set_time_limit(120s)
  _ = expect_no_needless_lift(seed, each(Size(effort), usual_effort))
}

test "the model's layouts have plenty of pieces that stay down" {
  set_time_limit(120s)
  var count = 0
  for seed in 0..150 {
    count += Int(expect_no_needless_lift(u64(seed), usual_effort))
  }

  expect count >= 10
}
