import ./advice { advice_for }
import ./samples { wooden_layout }
import ./survey { open_ends_of }

fn findings_in(lines: Str) -> Text {
  layout = wooden_layout(lines)
  findings(layout, Survey.of(layout.ends()))
}

test "a closed layout lists its joints" {
  expect findings_in("lay A 4*E:left A 4*E:left") == """
    The layout closes exactly: 10 pieces, 10 joints, 0 open ends.

    Ends that meet:
      1a=10b  1b=2a  2b=3a  3b=4a  4b=5a  5b=6a  6b=7a  7b=8a
      8b=9a  9b=10a

    """
}

test "a loop that only closes under strain has a gap" {
  expect findings_in("lay 4*A 4*E:left E:right 2*E:left E:right 4*E:left").ends_with("""
    Open ends:
      1a: socket of A at (0, 0), facing west
      16b: peg of E at (4.66, 0), facing east

    Gaps:
      1a to 16b: 4.66 mm apart
        exactly 576 - 404√2 mm east and 0 mm north

    """)
}

test "a gap of less than a nanometer is reported" {
  lines = """
    piece S straight 665.857
    piece C curve 235.416 left flips
    lay S 4*E:left C:right 2*C:left C:right 4*E:left
    """
  expect findings_in(lines).contains("1a to 13b: 0.000000000751 mm apart\n")
}

test "ends in the same place don't join if they're out of line or don't fit" {
  pegs = "piece P straight 144 ends peg peg; lay A 4*E:left P 4*E:left"
  expect findings_in(pegs).contains("1b to 10b: in the same place, a peg doesn't fit a peg\n")
  teardrop = "piece R straight 202; lay R 6*E:left R"
  expect findings_in(teardrop).ends_with("1a to 8b: in the same place, 90° out of line\n")
}

fn suggestions_for(lines: Str) -> Text {
  layout = wooden_layout(lines)
  suggestions(layout, advice_for(layout))
}

test "the best few bridges are listed, and then one is suggested" {
  expect suggestions_for("lay 4*E:left D 4*E:left; spare D 2*A1 4*A2") == """

    Bridges, if you build just one:
      1a to 9b (4 ways, 2 shown)
        from 1a lay D
        from 1a lay 2*A1

    Suggestion:
      from 1a lay D  # joins 9b
      That takes 1 piece, and closes the layout exactly.
      Still spare after that: 2*A1 4*A2

    """
}

test "what a suggestion leaves open is reported, with its own switch's branch" {
  expect suggestions_for("lay 4*E:left; skip A; lay 4*E:left; spare L").ends_with("""
    Suggestion:
      from 1a lay L:ba  # joins 8b
      That takes 1 piece, and leaves 3 open ends.
      Still spare after that: nothing

    Ends still open:
      4b: peg of E at (0, 404), facing west
      5a: socket of E at (-144, 404), facing east
      9c: peg of L at (-1.16, 59.16), facing northeast

    Gaps that remain:
      4b to 5a: 144 mm apart
        exactly -144 mm east and 0 mm north
      4b to 9c: 344.84 mm apart, 45° out of line, a peg doesn't fit a peg
        exactly 101√2 - 144 mm east and -202 - 101√2 mm north

    """)
}

test "a switch that's missing is put back, and not a straight that leaves its branch open" {
  lines = "lay L:ab 4*E:left; skip R:ba; lay 4*E:left; from 1c lay 2*E:left; spare R A"
  switch = "piece R switch straight 144 curve 202 right ends peg socket socket"
  expect suggestions_for("{switch}; {lines}") == """

    Bridges, if you build just one:
      5b to 6a (2 ways)
        from 5b lay R:ba  # adds 1 switch, and also joins 11b
        from 5b lay A
      6a to 11b (1 way)
        from 6a lay R:ac  # adds 1 switch, and also joins 5b

    Suggestion:
      from 5b lay R:ba  # joins 6a and 11b
      That takes 1 piece, and closes the layout exactly.
      Still spare after that: A

    """
}

test "a search that was cut short doesn't claim more than it tried" {
  layout = wooden_layout("lay A")
  expect suggestions(layout, Advice { ..advice_for(layout), complete_up_to: 5 }) == """

    There were too many ways to try, so the search stopped at bridges of 5 pieces.

    The spares make no bridge of up to 5 pieces.

    """
}

test "a choice that was cut short isn't called the best" {
  layout = wooden_layout("lay 4*E:left D 4*E:left; spare D")
  var advice = advice_for(layout)
  advice.is_plan_best = false
  expect suggestions(layout, advice)
    .contains("\nSuggestion (the best of those there was time to try):\n  from 1a lay D")
}

test "a plan that lifts pieces lists them first, and counts them as spare" {
  layout = wooden_layout("lay E:left 2*A 4*E:left; spare D")
  plan = Plan { lifted: [0, 1, 6] }
  expect plan_text(layout, plan, is_best: true).starts_with("""

    Suggestion:
      lift 1 2 7  # A 2*E
      That lifts 3 pieces, lays 0 pieces, and leaves 2 open ends.
      Still spare after that: A D 2*E

    Ends still open:
      3a:
    """)
}

test "lifting that was cut short doesn't claim more than it tried" {
  layout = wooden_layout("lay A")
  lifting = LiftProgress { max_lifted: 5, complete_up_to: 1 }
  expect suggestions(layout, Advice { ..advice_for(layout), lifting }) == """

    The spares make no bridge of up to 8 pieces.

    There were too many ways to try, so the search stopped at lifting 1 piece.

    Lifting up to 1 piece doesn't help.

    """
}

test "searches that finished nothing give no verdict" {
  layout = wooden_layout("lay A")
  lifting = LiftProgress { max_lifted: 1, complete_up_to: 0 }
  expect suggestions(layout, Advice { ..advice_for(layout), complete_up_to: 0, lifting }) == """

    There were too many ways to try, so the search stopped at bridges of 0 pieces.

    There were too many ways to try, so the search stopped at lifting 0 pieces.

    """
}

test "each search gives a verdict just if it finished something, wherever it stops" {
  layout = wooden_layout(each("lay A", "lay 4*E:left D 4*E:left; spare D"))
  (bridged, lifted) = (each(0..=3), each(0..=3))
  lifting = LiftProgress { max_lifted: 3, complete_up_to: lifted }
  advice = Advice { ..advice_for(layout, 3), complete_up_to: bridged, lifting }
  text = suggestions(layout, advice)
  has_failed = advice.plan.is_empty()
  expect text.contains("make no bridge") == (has_failed and bridged > 0)
  expect text.contains("doesn't help") == (has_failed and lifted > 0)
  expect text.count("the search stopped") == Int(bridged < 3) + Int(lifted < 3)
  expect not text.contains("up to 0") and not text.contains("\n\n\n") and not text.ends_with("\n\n")
}

table Word | text: Str {
  straight | "A"
  left     | "E:left"
  right    | "E:right"
  clips    | "C:right"
  adapter  | "X"
  facing   | "F:ac:flipped"
  trailing | "M:ca"
}

type Hole = List<Word> where 1 <= it.size <= 4

test "each printed bridge joins its ends when it's added to the file" (hole: Hole) {
  words = hole.map(word => word.text)
  lines = """
    piece C curve 202 left flips ends clip clip
    piece X straight 144 ends socket clip
    piece F switch straight 144 curve 202 left flips
    lay A; skip {words.join(" ")}; lay A
    spare 2*X A E {words.map(word => word.cut(':').0).join(" ")}
    """
  layout = wooden_layout(lines)
  for bridge in advice_for(layout, 4).alternatives.flat_map(each => each.best) {
    built = wooden_layout("{lines}; {bridge_line(layout, bridge)}")
    open = open_ends_of(built)
    expect not open.has(bridge.start) and not open.has(bridge.finish)
    expect open.size == 2 + bridge.switch_count(layout.kinds) - 2 * bridge.also_joins.size
    for index, kind in layout.kinds {
      expect built.pieces[2..].count(piece => piece.kind == index) <= kind.spare
    }
  }
}
