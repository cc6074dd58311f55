import ./geometry { Coordinate, Heading, Point }

fn end_at(whole: Int, roots: Int, heading: Heading, connector: Connector) -> End {
  End { pose: Pose { at: Point { x: Coordinate { whole, roots } }, heading }, connector }
}

fn do_join(first: End, second: End) -> Bool { find_partners([first, second]) == [1, 0] }

test "a joint needs the same place, opposite directions and connectors that fit" {
  peg = end_at(0, 0, 0, :peg)
  expect do_join(peg, end_at(0, 0, 4, :socket))
  expect do_join(end_at(0, 0, 7, :clip), end_at(0, 0, 3, :clip))
  expect not do_join(peg, end_at(1, 0, 4, :socket))
  expect not do_join(peg, end_at(665_857, -470_832, 4, :socket))  // Less than a picometer off.
  expect not do_join(peg, end_at(0, 0, each(0, 1, 2, 3, 5, 6, 7), :socket))
  expect not do_join(peg, end_at(0, 0, 4, each(Connector.peg, Connector.clip)))
}

test "of two stacked ends, only the later one is joined" {
  peg = end_at(0, 0, 0, :peg)
  expect find_partners([peg, peg, peg.mate()]) == [none, 2, 1]
}

test "a pile of ends makes as many joints as it can" (pile: List<(Bool, Connector)>) {
  ends = pile.map(((is_east, connector)) => end_at(0, 0, if is_east { 0 } else { 4 }, connector))
  possible = [(Connector.peg, Connector.socket), (:socket, :peg), (:clip, :clip)].sum(
    ((east, west)) => min(
      pile.count(end => end == (true, east)),
      pile.count(end => end == (false, west)),
    )
  )
  expect find_partners(ends).count(partner => partner is not none) == 2 * possible
}
