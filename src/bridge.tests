import ./geometry { Length, Point, Pose }
import ./joints { Connector }

fn straight(length: Length, entry_connector: Connector, exit_connector: Connector) -> Way {
  shape = geometry.Shape.straight(length)
  Way { kind: 0, entry: 0, exit: 1, is_flipped: false, shape, entry_connector, exit_connector }
}

// The search never offers this check a bad bridge, so no other test would notice if it let one by.
test "a bridge has to fit at every joint, and end exactly at its finish" {
  start = End { pose: Pose {}, connector: :peg }
  finish = End { pose: Pose { at: Point {}.moved(0, 10), heading: 4 }, connector: :socket }
  half = straight(5, :socket, :peg)
  expect closes(start, [half, half], finish)
  expect closes(start, [straight(5, :socket, :clip), straight(5, :clip, :peg)], finish)

  expect not closes(start, [half, straight(each(4, 6), :socket, :peg)], finish)
  expect not closes(start, [straight(5, :peg, :peg), half], finish)
  expect not closes(start, [half, straight(5, :clip, :peg)], finish)
  expect not closes(start, [half, straight(5, :socket, :socket)], finish)
  expect not closes(start, [half, half], End { ..finish, pose: finish.pose.reversed() })
}
