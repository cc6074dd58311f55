import ../samples { wooden_layout }
import ../survey { Survey }
import ../writer { plan_lines }
import ./attempt { try_lift, usual_effort }

// The lines of the best plan that lifts the numbered pieces, less those that it would put back.
fn lines_left_by(lines: Str, numbers: [Int]) -> List<Text> {
  layout = wooden_layout(lines)
  survey = Survey.of(layout.ends())
  lifted = numbers.map(number => Size(number - 1))
  var effort = usual_effort
  plan =
    try_lift(layout, Set.of(survey.open), lifted, 8, edit effort)?.plan else panic("it has effort")
  expect not plan.bridges.is_empty()
  plan_lines(layout, without_putting_back(layout, Runs.of(layout, survey), plan))
}

test "pieces stay down at both ends of a bridge, and several in a row" {
  expect lines_left_by("lay 2*A E:left; skip E:right; lay E:left A; spare E", [2, 3, 4])
    == ["from 3b lay E:right  # joins 4a"]
}

test "a piece stays down even if it would go back the other way round" {
  clips = "piece C straight 50 ends clip clip; piece K curve 90 left flips ends clip clip"
  expect lines_left_by("{clips}; lay C; skip C; lay {each("C", "K:left", "K:right")} C; spare C", [
    2,
  ]) == ["from 1b lay C  # joins 2a"]
}

test "a piece is still lifted if it goes back turned over" {
  expect lines_left_by("lay A; skip E:right; lay A; from 1b lay E:left", [3])
    == ["lift 3  # E", "from 1b lay E:right  # joins 2a"]
}

test "a bridge that only puts a piece back is no bridge" {
  expect lines_left_by("lay 2*A 4*E:left A 4*E:left", [1, 11]) == ["lift 1  # A"]
}

test "a shorter bridge names the last end that's stacked where it now starts" {
  tiny = "piece S straight 143; piece T straight 1; from 1b; skip S; lay T"
  expect lines_left_by("lay 2*A; skip E:left; lay A; {tiny}; spare E", [2])
    == ["from 3a lay E:right  # joins 4b"]
}
