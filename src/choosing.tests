import random
import ./floor { Floor }
import ./model { model_with_holes }
import ./plan { Plan }
import ./reader
import ./samples { wooden_layout }
import ./search { find_bridges }
import ./survey { open_ends_of }

fn candidates_for(layout: Layout, max_pieces: Int = 4) -> List<Bridge> {
  find_bridges(layout, Floor.of(layout), open_ends_of(layout), max_pieces).bridges
}

fn built_from(layout: Layout, choice: Choice) -> Layout {
  Plan { bridges: choice.bridges }.applied_to(layout)
}

fn choice_in(lines: Str, effort: Size = usual_effort) -> (List<Text>, Bool) {
  layout = wooden_layout(lines)
  choice = choose(layout, candidates_for(layout), effort)
  names =
    choice.bridges.map(bridge => bridge.ways.map(way => layout.kinds[way.kind].name).join(" "))
  (names, choice.is_best)
}

test "two gaps don't share one spare" {
  two_gaps = "lay 4*E:left; skip D; lay 4*E:left"
  expect choice_in("{two_gaps}; spare D") == (["D"], true)
  expect choice_in("{two_gaps}; spare D 2*A1") == (["D", "A1 A1"], true)
  expect choice_in(two_gaps) == ([], true)
}

test "the first gap gives up a piece that only the second can use" {
  lines = "lay A; skip D; lay A; skip A1; lay A; piece T straight 72; spare 2*A1 3*T"
  expect choice_in(lines) == (["T T T", "A1"], true)
  expect choice_in(lines, 0) == (["A1 A1"], false)
}

test "a switch is only used where plain pieces won't do" {
  gap = "lay A; skip A; lay A; piece T straight 72"
  expect choice_in("{gap}; spare L 2*T").0 == ["T T"]
  expect choice_in("{gap}; spare L T").0 == ["L"]
}

test "ten holes are all filled, though a switch could join three of their ends" {
  layout = wooden_layout("""
    piece F curve 110 left flips
    piece R switch straight 144 curve 202 right ends peg socket socket
    lay A1; skip D D A1; lay A1 A A E:left A1; skip A1 A A D; lay D; skip A E:right
    lay A 2*E:left A1 A A1 D D A1 A1; skip A1 A1 E:right; lay A; skip 2*E:left A1 A A
    lay A; skip E:right A 2*E:left; lay A1 D D A1 A1 A A E:left A1 A1; skip A
    lay A D D A E:right A; skip 2*E:left A1 A A1; lay D D 4*A1 E:right A E:left; skip E:left
    lay A1 3*A E:right; skip A; lay 2*E:left
    spare 12*A 12*A1 8*A2 12*D 16*E 8*F 2*L 2*R
    """)
  candidates = candidates_for(layout, 8)
  expect candidates.any(bridge => not bridge.also_joins.is_empty())
  expect open_ends_of(built_from(layout, choose(layout, candidates))).is_empty()
}

test "two bridges don't cross" {
  eight = "piece R straight 404; skip R; lay 6*E:left; skip R; lay 6*E:right; spare 2*R"
  expect candidates_for(wooden_layout(eight)).size == 2 and choice_in(eight).0 == ["R"]
}

// The fewest pieces that fill the most holes, by trying every way to fill each.
fn best_filling(holes: [Quarters], long: Int, medium: Int, short: Int) -> (Int, Int) {
  hole = holes.first() else return (0, 0)
  var best = best_filling(holes[1..], long, medium, short)
  for longs in 0..=long {
    for mediums in 0..=medium {
      shorts = hole - 4 * longs - 2 * mediums
      if not (0 <= shorts <= short) { continue }
      (unfilled, pieces) = best_filling(holes[1..], long - longs, medium - mediums, short - shorts)
      filling = (unfilled - 1, pieces + longs + mediums + shorts)
      if filling < best { best = filling }
    }
  }

  best
}

type Quarters = Int where 1 <= it <= 4
type Holes = List<Quarters> where it.size <= 4
type Few = Int where 0 <= it <= 4

test "fills the most holes with the fewest pieces" (
  holes: Holes,
  long: Few,
  medium: Few,
  short: Few,
) {
  track = holes.map(hole => "; skip {hole}*A2; lay A").join("")
  layout = wooden_layout("lay A{track}; spare {long}*D {medium}*A1 {short}*A2")
  choice = choose(layout, candidates_for(layout))
  built = built_from(layout, choice)
  expect choice.is_best
  expect (-choice.bridges.size, built.pieces.size - layout.pieces.size)
    == best_filling(holes, long, medium, short)
  expect open_ends_of(built).size == 2 + 2 * (holes.size - choice.bridges.size)
}

// The most ends joined, then the fewest new open ends, then the fewest pieces. Lower is better.
fn score_of(layout: Layout, bridges: [Bridge]) -> (Int, Int, Int) {
  ways = bridges.flat_map(bridge => bridge.ways)
  branches = ways.count(way => layout.kinds[way.kind].routes.size == 2)
  joined_branches = bridges.sum(bridge => bridge.also_joins.size)
  (-(2 * bridges.size + joined_branches), branches - joined_branches, ways.size)
}

// Whether the bridge can be built as well as those that are taken.
fn can_add(layout: Layout, taken: [Bridge], bridge: Bridge) -> Bool {
  ways = taken.flat_map(other => other.ways) + bridge.ways
  for index, kind in layout.kinds {
    if ways.count(way => way.kind == index) > kind.spare { return false }
  }

  ends = (taken + [bridge]).flat_map(each => [each.start, each.finish] + each.also_joins)
  if Set.of(ends).size < ends.size { return false }
  covered = Footprint.of_all(layout, taken.flat_map(other => other.pieces()))
  not covered.overlaps(Footprint.of_all(layout, bridge.pieces()))
}

fn joins_all(bridges: [Bridge], ends: [PieceEnd]) -> Bool {
  joined = bridges.flat_map(each => [each.start, each.finish] + each.also_joins)
  ends.all(end => joined.has(end))
}

fn best_of_every_choice(
  layout: Layout,
  taken: [Bridge],
  rest: [Bridge],
  must_join: [PieceEnd] = [],
) -> (Int, Int, Int) {
  var best = score_of(layout, if joins_all(taken, must_join) { taken } else { [] })
  for index, bridge in rest {
    if not can_add(layout, taken, bridge) { continue }
    score = best_of_every_choice(layout, taken + [bridge], rest[index + 1..], must_join)
    if score < best { best = score }
  }

  best
}

test "with curves and switches too, no choice of bridges beats the plan" (seed: u64) {
  layout = reader.parse(model_with_holes(seed).file)
  candidates = candidates_for(layout)
  choice = choose(layout, candidates)
  expect choice.is_best
  expect score_of(layout, choice.bridges) == best_of_every_choice(layout, [], candidates)
}

test "a plan joins the ends that it must, even if another would lay fewer pieces" {
  layout = wooden_layout("lay A; skip D; lay A; skip A1; lay A; spare 2*A1")
  open = open_ends_of(layout)
  candidates = candidates_for(layout)
  expect choose(layout, candidates).bridges.map(bridge => bridge.start.name()) == ["2b"]
  expect choose(layout, candidates, must_join: [open[2]]).bridges.map(bridge => bridge.start.name())
    == ["1b"]
  expect choose(layout, candidates, must_join: [open[2], open[3]]).bridges.is_empty()
}

test "no choice of bridges that joins the ends that it must beats the plan" (seed: u64) {
  var rng = random.new(seed)
  layout = reader.parse(model_with_holes(seed).file)
  candidates = candidates_for(layout)
  var must_join = List<PieceEnd>()
  for end in Set.of(candidates.flat_map(bridge => bridge.ends())) {
    if rng.chance(0.3) { must_join.push(end) }
  }

  choice = choose(layout, candidates, must_join: must_join)
  expect choice.is_best and (choice.bridges.is_empty() or joins_all(choice.bridges, must_join))
  expect score_of(layout, choice.bridges) == best_of_every_choice(layout, [], candidates, must_join)
}

table Word | text: Str | backward: Str {
  long     | "A"       | "A"
  short    | "A2"      | "A2"
  left     | "E:left"  | "E:right"
  right    | "E:right" | "E:left"
}

type Arm = List<Word> where it.size <= 2

// The owner could put back what was taken up, so the plan has to leave no more ends open than that.
test "a run of pieces with a switch in it is put back" (before: Arm, after: Arm, extra: Arm) {
  (through, branch) = each(("b", "c"), ("c", "b"))
  approach = before.map(word => word.text).join(" ")
  onward = after.map(word => word.text).join(" ")
  back = after.reversed().map(word => word.backward).join(" ")
  (switch, run, to_branch) = each(
    ("L", "{approach} L:a{through} {onward}", "from 1b; skip {approach} L:a{branch}"),
    ("M", "{approach} M:{through}a {onward}", "from 2a; skip {back} M:a{branch}"),
  )

  spares = (before + after + extra).map(word => word.text.cut(':').0).join(" ")
  lines = "lay A; skip {run}; lay A; {to_branch}; lay A; spare {switch} {spares}"
  whole = wooden_layout("{lines}; from 1b lay {run}")
  if not Floor.of(whole).overlaps(whole, []).is_empty() { return }
  expect open_ends_of(whole).size == 3

  layout = wooden_layout(lines)
  built = built_from(layout, choose(layout, candidates_for(layout, 5)))
  expect open_ends_of(built).size <= 3
}

// Fine track is covered by many more discs. That mustn't make each comparison slow, or the limit on
// effort wouldn't limit the time.
test "choosing is quick, however long and thin the pieces are" {
  set_time_limit(60s)
  size = each(100, 1000, 5000)
  ring = "lay Q:left; skip 2*S; ".repeat(8)
  layout = wooden_layout("""
    piece S straight {size}; piece Q curve {size} left flips; piece R curve {2 * size} left flips
    {ring} spare 6*S 8*Q 8*R
    """)
  candidates = candidates_for(layout, 7)
  choice = choose(Layout { ..layout, width: each(5_000, 40_000) }, candidates, 500_000)
  expect not choice.is_best and choice.bridges.size >= 3
}
