import ./advice { Advice }
import ./report { plan_lines }
import ./samples { wooden_layout }

fn lifted_in(
  layout: Layout,
  max_lifted: Int,
  max_pieces: Int,
  effort: Size = usual_effort,
) -> Lifted {
  survey = Survey.of(layout.ends())
  unlifted = Advice.of(layout, Floor.of(layout), survey.open, max_pieces, 1).plan
  find_lift(layout, survey, unlifted, max_lifted, max_pieces, effort)
}

// The suggestion's lines without their comments, from a search that has to finish.
fn lines_for(lines: Str, max_lifted: Int, max_pieces: Int = 8) -> List<Text> {
  layout = wooden_layout(lines)
  lifted = lifted_in(layout, max_lifted, max_pieces)
  expect lifted.complete_up_to == max_lifted
  plan_lines(layout, lifted.plan).map(line => copy line.cut('#').0.trim())
}

const strained = "lay A 2*E:left A E:left D 3*E:left 2*A 2*E:left; spare D"

test "a strained loop is closed by the fewest pieces that will do" {
  expect lines_for(strained, 3) == []
  expect lines_for(strained, each(4, 5, 1 << 60))
    == ["lift 1 11 12 13", "from 2a lay E:right D E:right"]
}

test "the limit on a bridge's pieces still holds" { expect lines_for(strained, 4, 2) == [] }

test "a bare end may meet another directly, and a tie lifts the lowest number" {
  expect lines_for("lay 2*A 4*E:left A 4*E:left", 2) == ["lift 1"]
  expect lines_for("lay A1 4*E:left A A1 4*E:left A1; spare A", 2) == ["lift 1", "from 2a lay A"]
}

test "nothing is lifted if the spares do as well, even with more pieces" {
  expect lines_for("lay A1 4*E:left D 4*E:left; spare D 2*A2", 3) == ["from 1a lay 2*A2"]
}

test "a piece is lifted so that a switch isn't needed" {
  expect lines_for("lay A1 4*E:left A A1 4*E:left; piece T straight 252; spare L T", 1)
    == ["lift 1", "from 2a lay T"]
}

test "a siding isn't robbed to fill a hole" {
  expect lines_for("lay L:ab 4*E:left; skip A; lay 4*E:left; from 1c lay A", 1 << 60) == []
}

test "a loop with a siding is done once the loop closes" {
  layout = wooden_layout("lay A L:ab 4*E:left A 4*E:left; from 2c lay 20*A2")
  lifted = lifted_in(layout, 20, 8, 20_000)
  expect lifted.plan.lifted == [0] and lifted.complete_up_to == 20
}

test "a search that runs out of effort has tried all that it says, and loses nothing" (
  effort: u16,
) {
  layout = wooden_layout("lay A1 4*E:left A; skip A1; lay 4*E:left A1; spare A A1")
  cut = lifted_in(layout, 3, 8, effort / 16)
  if cut.complete_up_to >= 1 { expect cut.plan.lifted == [0] }
  expect cut.plan.open_ends(layout).size == if cut.plan.lifted.is_empty() { 2 } else { 0 }
  expect lifted_in(layout, 3, 8, 0).complete_up_to == 0
}
