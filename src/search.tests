import random
import ./model { Laid, Model, Named, Room, Tip, model_with_stacked_ends, room_for }
import ./reader
import ./samples { wooden_layout }
import ./survey { open_ends_of }

fn search_in(layout: Layout, max_pieces: Size, effort: Size = usual_effort) -> Found {
  find_bridges(layout, Floor.of(layout), open_ends_of(layout), max_pieces, effort)
}

// The ends and the pieces' names, in alphabetical order.
fn describe(layout: Layout, start: PieceEnd, ways: [Way], finish: PieceEnd) -> Text {
  names = ways.map(way => layout.kinds[way.kind].name).sorted()
  "{start.name()}-{finish.name()} {names.join(" ")}"
}

fn bridges_in(lines: Str, max_pieces: Size = 8) -> List<Text> {
  layout = wooden_layout(lines)
  bridges = search_in(layout, max_pieces).bridges
  bridges.map(bridge => describe(layout, bridge.start, bridge.ways, bridge.finish))
}

const oval = "lay 4*E:left D 4*E:left"

test "each handful of pieces is found once, shortest first" {
  expect bridges_in("{oval}; spare D 2*A1 4*A2")
    == ["1a-9b D", "1a-9b A1 A1", "1a-9b A1 A2 A2", "1a-9b A2 A2 A2 A2"]
  expect bridges_in("{oval}; spare D 2*A1 4*A2", 2) == ["1a-9b D", "1a-9b A1 A1"]
}

test "the two halves of a bridge can't both use the last spare" {
  expect bridges_in(oval + each("", "; spare A1", "; spare 3*A2")).is_empty()
}

test "a piece that's a micrometer off is no bridge" {
  expect bridges_in("{oval}; piece N straight {each("215.999", "216.001")}; spare N").is_empty()
}

test "two pegs need a piece with two sockets" {
  pegs = "piece P straight 216 ends peg peg; piece S straight 216 ends socket socket"
  expect bridges_in("{pegs}; lay P; skip D; lay P; spare D P S") == ["1b-2a S"]
}

test "a bridge doesn't run over track that's there" {
  expect bridges_in("lay A; skip A; lay A; skip A; lay A; spare 3*A") == ["1b-2a A", "2b-3a A"]
}

test "a bridge doesn't cross itself" {
  // The only way from the first straight to the second is three quarters of a loop, then across.
  loop_over = "lay D; skip 2*D 6*E:left 2*D; lay D; piece Q curve 202 left 270"
  expect bridges_in("{loop_over}; spare Q 4*D").is_empty()

  // If the gap ends before the crossing, the same loop is fine.
  expect bridges_in("lay D; skip 2*D 6*E:left; lay A2; piece Q curve 202 left 270; spare Q 2*D")
    == ["1b-2a D D Q"]
}

test "a search that runs out of effort says how far it got" (effort: u8) {
  layout = wooden_layout("{oval}; spare D 2*A1 4*A2")
  whole = search_in(layout, 4)
  cut = search_in(layout, 4, effort)
  expect whole.complete_up_to == 4 and search_in(layout, 4, 0).complete_up_to == 0
  expect cut.bridges == whole.bridges.filter(bridge => bridge.ways.size <= cut.complete_up_to)
}

test "a huge limit on pieces costs nothing if there are few spares" {
  expect bridges_in("{oval}; spare D", 1 << 50) == ["1a-9b D"]
}

// A slow, plain search: lay every sequence of spares from the start, and see what it meets.
fn lay_every_sequence(
  layout: Layout,
  laid: Layout,
  start: PieceEnd,
  tip: End,
  ways: [Way],
  edit found: Set<Text>,
) {
  for finish in open_ends_of(layout) {
    is_later = (start.piece, start.index) < (finish.piece, finish.index)
    if is_later and finish.end == tip.mate() { found.add(describe(layout, start, ways, finish)) }
  }

  if ways.size == 3 { return }
  for index, kind in layout.kinds {
    if ways.count(way => way.kind == index) == kind.spare { continue }
    for way in kind.ways(index).filter(way => way.fits(tip)) {
      footprint = Footprint.of(layout, way.piece_at(tip))
      if laid.pieces.any(piece => Footprint.of(layout, piece).overlaps(footprint)) { continue }
      var longer = copy laid
      next = longer.lay(tip, way)
      lay_every_sequence(layout, longer, start, next, ways + [way], edit found)
    }
  }
}

table Word | text: Str {
  long     | "A1"
  short    | "A2"
  left     | "E:left"
  right    | "E:right"
  facing   | "L:ac"
  trailing | "M:ca"
}

type Hole = List<Word> where 1 <= it.size <= 3
type Spares = List<Word> where it.size <= 5

test "finds just what trying every sequence does" (hole: Hole, extra: Spares, owns_hole: Bool) {
  skipped = hole.map(word => word.text).join(" ")
  spares = (if owns_hole { extra + hole } else { extra }).map(word => word.text.cut(':').0)
  lines = "lay A; skip {skipped}; lay A; spare 0*A {spares.join(" ")}"
  layout = wooden_layout(lines)

  var expected = Set<Text>()
  for start in open_ends_of(layout) {
    lay_every_sequence(layout, layout, start, start.end, [], edit expected)
  }

  expect bridges_in(lines, 3).sorted() == expected.keys().sorted()
  expect not owns_hole or not expected.is_empty()
}

// A plain search of the model: it tries every sequence of spares, from one end only.
type Trial {
  model: Model,
  open: List<Named>,
  start: Named,
  finishes: List<Named>,
  spares: List<Int>,
  laid: List<Laid> = [],
}

fn Trial.joined_by_branches(self, finish: Named) -> List<Text> {
  met = @laid.filter_map(piece => @open.find_where(end => piece.branch_meets(end.tip)))
  names = Set.of(met).keys().sorted().map(at => copy @open[at].name)
  names.filter(name => name != @start.name and name != finish.name)
}

// Notes the most room that each handful of pieces has, in any order that joins the same ends.
fn Trial.go_on(edit self, tip: Tip, pieces_left: Int, edit rooms: Map<Text, Room>) {
  for finish in @finishes {
    if not tip.meets(finish.tip) { continue }
    names = @laid.map(piece => @model.molds[piece.move.mold].name).sorted()
    others = @joined_by_branches(finish).map(name => "+{name}").join("")
    handful = "{@start.name}-{finish.name} {names.join(" ")}{others}"
    edit room = rooms.get_or_insert(handful, :blocked)
    if room is not :clear {
      room = Room.all[max(Int(room), Int(room_for(@laid, @model.laid)))]
    }
  }

  if pieces_left == 0 { return }

  // To be quick, stop if every finish is further away than all of the spares could reach.
  var reach = 1.0
  for mold, count in @spares { reach += F64(count) * @model.spans[mold] }
  if @finishes.all(finish => tip.place.mm_to(finish.tip.place) > reach) { return }

  var tried = List<Text>()
  for index in 0..@model.moves.size {
    move = @model.moves[index]
    if @spares[move.mold] == 0 or not move.fits(tip) or tried.has(move.word) { continue }
    tried.push(move.word)
    @spares[move.mold] -= 1
    @laid.push(Laid { move, at: tip.place })
    @go_on(move.end_at(tip.place, move.exit), pieces_left - 1, edit rooms)
    _ = @laid.pop()
    @spares[move.mold] += 1
  }
}

// Every handful of spares that closes a gap, whether or not there's room for it.
fn rooms_in(model: Model, max_pieces: Size) -> Map<Text, Room> {
  var rooms = Map<Text, Room>()
  open = model.joinable_ends()
  for index, start in open {
    var trial = Trial { model, open, start, finishes: open[index + 1..], spares: model.spares }
    trial.go_on(start.tip, max_pieces, edit rooms)
  }

  rooms
}

// Some track, a hole of this many pieces, and more track. The spares fill the hole, with one over.
fn model_with_hole(seed: u64, pieces: Int) -> Model {
  var rng = random.new(seed)
  var model = Model.draw(edit rng)
  model.lay_some(edit rng, 1 + rng.below(2))
  for mold in model.skip_some(edit rng, pieces) { model.add_spare(mold) }
  model.lay_some(edit rng, 1 + rng.below(2))
  model.add_spare(rng.below(model.molds.size))
  model
}

// Returns the bridges that the search had to find.
fn expect_model_bridges(model: Model, max_pieces: Size = 8) -> List<Text> {
  layout = reader.parse(model.file)
  search = search_in(layout, max_pieces)
  found = search.bridges.map(bridge => {
    describe(layout, bridge.start, bridge.ways, bridge.finish)
      + bridge.also_joins.map(end => "+{end.name()}").join("")
  })

  rooms = rooms_in(model, max_pieces)
  clear = rooms.filter_map((handful, room) => if room is :clear { copy handful } else { none })

  expect search.complete_up_to == max_pieces and Set.of(found).size == found.size
  expect clear.filter(handful => not found.has(handful)) == []
  expect found.filter(handful => rooms.get(handful) is none | some(:blocked)) == []
  clear
}

test "bridges of up to 8 pieces agree with a plain model" (seed: u64) {
  _ = expect_model_bridges(model_with_hole(seed, each(1..=8)))
}

test "where ends are stacked, the bridges are just those of the last one" (seed: u64) {
  _ = expect_model_bridges(model_with_stacked_ends(seed), 3)
}

// Generated seeds would pass even if the drawn layouts had no long bridges, so these are counted.
test "the model's layouts have plenty of bridges of every length" {
  set_time_limit(120s)
  var clear = List<Text>()
  for seed in 0..400 {
    clear.append(expect_model_bridges(model_with_hole(u64(seed), 1 + seed % 8)))
  }

  for pieces in 1..=8 {
    expect clear.count(handful => handful.count(" ") == pieces) >= 20
  }
}
