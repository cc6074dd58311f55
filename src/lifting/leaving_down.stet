// Leaves a piece down if a bridge would begin or finish by putting it back. The search may have
// found that bridge only with the piece lifted, so the plan is shortened and not thrown away.
import ../bridge { Bridge, no_end_is_shared, run_between }
import ../choosing { choose }
import ../layout { Layout, PieceEnd }
import ../pieces { Kind, Way }
import ../plan { Plan }
import ../survey { open_ends_of }
import ./runs { Runs }

spec fn are_cut_from(bridges: [Bridge], wholes: [Bridge], kinds: [Kind]) -> Bool {
  every bridge in bridges {
    any whole in wholes { bridge.is_cut_from(whole, kinds) }
  }
}

// A plan that builds the same track, and lifts no piece only to put it back.
pub fn without_putting_back(layout: Layout, runs: Runs, take plan: Plan) -> Plan {
  proved require plan.keeps_to_spares(layout) and no_end_is_shared(plan.bridges)
  claim result.keeps_to_spares(layout) and no_end_is_shared(result.bridges)
  claim result.lifted.size <= plan.lifted.size
  claim if layout.after_lifting(result.lifted) returns staying
      and open_ends_of(staying) returns ends {
    result == plan or run_between(result.bridges, ends)
  }

  claim are_cut_from(result.bridges, plan.bridges, layout.kinds)

  var lifted = copy plan.lifted, shortened = List<Bridge>()
  for bridge in plan.bridges {
    invariant are_cut_from(shortened, plan.bridges, layout.kinds)

    half_done = shorten(layout, runs, bridge, edit lifted)
    shortened.push(shorten(layout, runs, half_done.reversed(), edit lifted))
  }

  if lifted.size == plan.lifted.size { return plan }
  rest = layout.after_lifting(lifted)
  open = open_ends_of(rest)
  var bridges = List<Bridge>()
  for bridge in shortened {
    invariant run_between(bridges, open) and are_cut_from(bridges, plan.bridges, layout.kinds)

    if as_found_among(open, bridge) is some(named) { bridges.push(named) }
  }

  // The bridges' ends have changed, so choosing again puts them in the usual order, and makes sure
  // that they still keep to the spares and share no end. It isn't charged to lifting's effort, and
  // has its own limit, since the last attempt's plan has to be shortened even with no effort left.
  // That costs little, because the only candidates are the bridges of this one plan.
  Plan { lifted, bridges: choose(rest, bridges).bridges }
}

// Takes the pieces that only go back off the start of the bridge, and out of those that are lifted.
fn shorten(layout: Layout, runs: Runs, bridge: Bridge, edit lifted: List<Size>) -> Bridge {
  claim result.is_cut_from(bridge, layout.kinds) and lifted.size <= (old lifted).size

  var start = bridge.start, dropped = 0
  for way in bridge.ways {
    start = put_back(layout, runs, lifted, start, way) else break
    lifted.retain(position => position != start.piece)
    dropped += 1
  }

  Bridge { ..bridge, start, ways: bridge.ways[dropped..] }
}

// If laying this way at a bare end only puts a lifted piece's kind back where that piece lay, this
// is that piece's far end.
fn put_back(layout: Layout, runs: Runs, lifted: [Size], bare: PieceEnd, way: Way) -> PieceEnd? {
  for position in lifted {
    piece = layout.pieces[position]
    if piece.kind != way.kind { continue }
    for far in layout.ends_of(piece, position) {
      if runs.bare_beyond(far) == bare and far.end == way.exit_from(bare.end) { return far }
    }
  }

  none
}

// The bridge as the search would give it: from the earlier of its ends, and naming the last of any
// that are stacked. It's none if an end isn't open, as when the two now meet directly.
fn as_found_among(open: [PieceEnd], bridge: Bridge) -> Bridge? {
  claim if result is some(named) { open.has(named.start) and open.has(named.finish) }
  claim every kinds: List<Kind> {
    if result is some(named) { named.is_cut_from(bridge, kinds) }
  }

  start = try open.find_last_where(end => end.end == bridge.start.end)
  finish = try open.find_last_where(end => end.end == bridge.finish.end)
  named = Bridge { ..bridge, start: open[start], finish: open[finish] }
  if start < finish { named } else { named.reversed() }
}
