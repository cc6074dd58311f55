import ./geometry { Heading }

fn curve(near_connector: Connector, far_connector: Connector, can_flip: Bool) -> Kind {
  Kind {
    name: "E",
    near_connector,
    routes: [Route { shape: :curve(5, 1), far_connector }],
    can_flip,
  }
}

fn words_after(kind: Kind, connector: Connector) -> List<Text> {
  tip = End { pose: Pose {}, connector }
  kind.ways(0).filter(way => way.fits(tip)).map(way => kind.word_for(way))
}

test "a curve turns both ways only if it can be flipped or has the same connector at each end" {
  expect words_after(curve(:socket, :peg, false), :peg) == ["E:left"]
  expect words_after(curve(:socket, :peg, false), :socket) == ["E:right"]
  expect words_after(curve(:socket, :peg, true), :peg) == ["E:left", "E:right"]
  expect words_after(curve(:clip, :clip, each(false, true)), :clip) == ["E:left", "E:right"]
  expect words_after(curve(:clip, :clip, true), :peg).is_empty()
}

test "a train can't run from one branch of a switch to the other" {
  routes: Routes = [
    Route { shape: :straight(5), far_connector: :peg },
    Route { shape: :curve(5, 1), far_connector: :peg },
  ]
  kind = Kind { name: "L", near_connector: :socket, routes }
  expect words_after(kind, :peg) == ["L:ab", "L:ac"]
  expect words_after(kind, :socket) == ["L:ba", "L:ca"]
  expect words_after(Kind { ..kind, can_flip: true }, :peg)
    == ["L:ab", "L:ac", "L:ab:flipped", "L:ac:flipped"]
}

test "a laid piece has its ends where its way says" (kind: Kind, heading: Heading) {
  for way in kind.ways(0) {
    tip = End { pose: Pose { heading }, connector: way.entry_connector.mate }
    ends = way.piece_at(tip).ends([kind])
    expect ends[way.entry] == tip.mate() and ends[way.exit] == way.exit_from(tip)
    expect way.reversed().piece_at(way.exit_from(tip).mate()) == way.piece_at(tip)
  }
}
