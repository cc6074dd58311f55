// Finds bridges by meeting in the middle. Stubs of spare track grow from every open end, and two
// stubs whose tips join make a bridge. So a bridge of 8 pieces takes only stubs of 4.
import ./bridge { Bridge, are_spare, is_within_spares }
import ./floor { Floor, Footprint }
import ./joints { End }
import ./layout { Layout, PieceEnd }
import ./pieces { Way }

// How many stubs and meetings a search may try. This keeps it to seconds, and under a gigabyte.
pub const usual_effort = 4_000_000

// What each part of the work takes from the effort.
pub data Prices {
  step: Size = 1,    // to grow a stub, or to find that two meet
  bridge: Size = 0,  // to put two stubs' pieces together
  disc: Size = 0,    // for each disc of a footprint that's checked for room
}

pub data Found {
  // There's one for each pair of ends and each handful of pieces, in whatever order those go. An
  // order in which a switch joins some other end counts separately.
  bridges: List<Bridge>,
  // No bridge of this many pieces or fewer was missed. It's less than was asked for if the search
  // ran out of effort.
  complete_up_to: Int,
  spent: Int = 0,  // how much of the effort was used
}

// `root` indexes the open ends, `parent` the stubs that are one piece shorter, and `way` the
// choices. A stub of no pieces has no use for the last two.
data Stub { tip: End, root: Size, parent: Size = 0, way: Size = 0 }

type Search {
  layout: read Layout,
  floor: read Floor,
  open: [PieceEnd],
  open_at: Map<End, Size>,  // the index of each open end, or of the latest if they're stacked
  choices: List<Way>,
  stubs: List<List<Stub>>,  // by their number of pieces
  effort: Int,
  prices: Prices,
}
  claim every way in @choices { way.is_real(@layout.kinds) }

type OutOfEffort {}

pub fn find_bridges(
  layout: Layout,
  floor: Floor,
  open: [PieceEnd],
  max_pieces: Int,
  effort: Size = usual_effort,
  prices: Prices = Prices {},
) -> Found {
  claim every bridge in result.bridges { is_within_spares(bridge.ways, layout.kinds) }
  claim every bridge in result.bridges { bridge.is_real(layout.kinds, open) }
  claim every bridge in result.bridges { 1 <= bridge.ways.size <= max_pieces }

  var bridges = List<Bridge>()
  var roots = List.filled_by(open.size, root => Stub { tip: open[root].end, root })
  open_at = Map.of(roots, stub => (stub.tip, stub.root))

  // Of stacked open ends, only the one that was laid last can be joined.
  roots.retain(stub => open_at.get(stub.tip) == stub.root)
  if roots.size < 2 { return Found { bridges, complete_up_to: max_pieces } }

  choices = spare_ways(layout)
  var search = Search { layout, floor, open, open_at, choices, stubs: [roots], effort, prices }
  longest = min(max_pieces, layout.kinds.sum(kind => kind.spare))
  for length in 1..=longest {
    found = search.bridges_of(length, longest) catch _ {
      return Found { bridges, complete_up_to: length - 1, spent: effort }
    }

    bridges.append(found)
  }

  Found { bridges, complete_up_to: max_pieces, spent: effort - search.effort }
}

fn spare_ways(layout: Layout) -> List<Way> {
  claim every way in result { way.is_real(layout.kinds) }

  var ways = List<Way>()
  for index, kind in layout.kinds {
    if kind.spare > 0 { ways.append(kind.ways(index)) }
  }

  ways
}

// Each shorter length has to have been searched first.
fn Search.bridges_of(edit self, length: Size, longest: Int) -> List<Bridge> {
  claim if succeeds {
    every bridge in result { is_within_spares(bridge.ways, @layout.kinds) }
  }

  claim if succeeds {
    every bridge in result {
      bridge.is_real(@layout.kinds, @open) and bridge.ways.size == length
    }
  }

  back_length = length / 2
  front_length = length - back_length
  if front_length == @stubs.size { @grow(is_last: 2 * front_length >= longest) }

  var backs_by_tip = Map<End, List<Size>>()
  for index, back in @stubs[back_length] { backs_by_tip.get_or_insert(back.tip, []).push(index) }

  var bridges = List<Bridge>(), seen = Set<(Size, Size, List<Size>, List<Size>)>()
  for front in @stubs[front_length] {
    for index in backs_by_tip.get(front.tip.mate()) else continue {
      spend(edit @effort, @prices.step)
      back = @stubs[back_length][index]
      if front.root >= back.root { continue }  // It's also found from its other end.

      spend(edit @effort, @prices.bridge)
      back_ways = @ways_of(back, back_length).reversed().map(way => way.reversed())
      ways = @ways_of(front, front_length) + back_ways
      others = @joined_by_branches(front.root, ways, back.root) else continue
      also_joins = others.map(other => @open[other])
      handful = (front.root, back.root, others, ways.map(way => way.kind).sorted())
      if seen.has(handful) or not are_spare(ways, @layout.kinds) { continue }

      bridge = Bridge { start: @open[front.root], ways, finish: @open[back.root], also_joins }
      footprints = bridge.pieces().map(piece => Footprint.of(@layout, piece))
      spend(edit @effort, @prices.disc * footprints.sum(each => each.disc_count()))
      if any_overlap(footprints) { continue }
      seen.add(handful)
      bridges.push(bridge)
    }
  }

  bridges
}

// The other open ends that are joined by the third ends of a bridge's switches, in order. It's
// none if a third end is stacked on an open end, whose joint it would take. The floor doesn't rule
// that out where a piece is very short.
fn Search.joined_by_branches(self, start: Size, ways: [Way], finish: Size) -> List<Size>? {
  var joined = List<Size>(), tip = @open[start].end
  for way in ways {
    if way.branch_at(tip, @layout.kinds) is some(branch) {
      if @open_at.has(branch) { return none }
      if @open_at.get(branch.mate()) is some(other) and other != start and other != finish {
        joined.push_unique(other)
      }
    }

    tip = way.exit_from(tip)
  }

  joined.sorted()
}

// Adds every stub that's one piece longer than the longest so far.
fn Search.grow(edit self, is_last: Bool) {
  length = @stubs.size - 1
  var longer = List<Stub>()
  for parent, stub in @stubs[length] {
    used = @ways_of(stub, length)
    for index, way in @choices {
      if not way.fits(stub.tip) { continue }
      if used.count(each => each.kind == way.kind) >= @layout.kinds[way.kind].spare { continue }
      spend(edit @effort, @prices.step)

      // A search that's given more effort isn't given more memory.
      if longer.size == usual_effort { fail OutOfEffort {} }
      longer.push(Stub { tip: way.exit_from(stub.tip), root: stub.root, parent, way: index })
    }
  }

  // Looking at the floor is the slow part, and most stubs are among the last and meet no other.
  if is_last {
    var tips = Set<End>()
    for stub in @stubs[length] { tips.add(stub.tip) }
    for stub in longer { tips.add(stub.tip) }
    longer.retain(stub => tips.has(stub.tip.mate()))
  }

  var clear = List<Stub>()
  for stub in longer {
    piece = @choices[stub.way].piece_at(@stubs[length][stub.parent].tip)
    footprint = Footprint.of(@layout, piece)
    spend(edit @effort, @prices.disc * footprint.disc_count())
    if @floor.piece_under(footprint) is none { clear.push(stub) }
  }

  @stubs.push(clear)
}

// The stub's pieces, from its root to its tip.
fn Search.ways_of(self, stub: Stub, length: Size) -> List<Way> {
  claim result.size == length and every way in result { way.is_real(@layout.kinds) }

  var ways = List<Way>(), last = stub
  for shorter in reverse 0..length {
    ways.push(@choices[last.way])
    last = @stubs[shorter][last.parent]
  }

  ways.reverse()
  ways
}

fn spend(edit effort: Int, price: Int) {
  if effort < price { fail OutOfEffort {} }
  effort -= price
}

fn any_overlap(footprints: [Footprint]) -> Bool {
  for index, footprint in footprints {
    if footprints[..index].any(earlier => earlier.overlaps(footprint)) { return true }
  }

  false
}
