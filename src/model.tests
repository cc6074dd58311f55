// A plain model of a train set, for the other modules' tests. It shares no code with the program:
// a piece is a rigid body that's moved into place by trigonometry. It writes its own layout file.
import random

pub type Fitting = peg | socket | clip

// In mm, and in eighths of a circle from east.
pub data Place { x: F64 = 0.0, y: F64 = 0.0, eighths: Int = 0 }

// The place points out of its piece.
pub data Tip { place: Place, fitting: Fitting }

// A route's length, or its radius if it turns.
data Run { mm: Int, eighths: Int }

// A kind of piece. It has a fitting for each end, starting with a.
pub data Mold { name: Text, runs: List<Run>, fittings: List<Fitting>, flips: Bool }

// A piece that's laid at a tip at (0, 0), which points east. Its spine is points along its center
// lines, which stop half of the track's width short of each end.
pub data Move {
  mold: Size,
  word: Text,
  entry: Size,
  exit: Size,
  ends: List<Tip>,
  spine: List<Place>,
}

pub data Laid { move: Move, at: Place }
pub data Named { name: Text, tip: Tip }

pub type Model {
  pub readonly molds: List<Mold>,
  pub readonly moves: List<Move>,
  pub readonly spans: List<F64>,  // for each mold, the furthest that it can take the track
  pub readonly laid: List<Laid> = [],
  pub readonly lifted: List<Int> = [],  // by their numbers
  pub readonly spares: List<Int>,
  pub readonly file: Text,
  pub readonly tip: Tip = Tip { place: Place {}, fitting: :peg },
}

// Every size is a multiple of 50 mm, so anything under this is rounding error.
const noise = 0.000_001

const width = 40.0

fn radians(eighths: Int) -> F64 { F64(45 * eighths).to_radians() }

// The other place is given as it's seen from this one.
pub fn Place.then(self, other: Place) -> Place {
  (sin, cos) = (radians(@eighths).sin(), radians(@eighths).cos())
  Place {
    x: @x + other.x * cos - other.y * sin,
    y: @y + other.x * sin + other.y * cos,
    eighths: (@eighths + other.eighths).floor_mod(8),
  }
}

pub fn Place.mm_to(self, other: Place) -> F64 { (@x - other.x).hypot(@y - other.y) }

pub fn Fitting.takes(self, other: Fitting) -> Bool {
  (self, other) is (:peg, :socket) | (:socket, :peg) | (:clip, :clip)
}

pub fn Tip.meets(self, other: Tip) -> Bool {
  @fitting.takes(other.fitting)
    and (@place.eighths - other.place.eighths).abs() == 4
    and @place.mm_to(other.place) < noise
}

// Whether the tips point opposite ways, and are strictly less than this far apart.
pub fn Tip.nearly_meets(self, other: Tip, mm: F64) -> Bool {
  (@place.eighths - other.place.eighths).abs() == 4 and @place.mm_to(other.place) < mm - noise
}

fn Run.length(self) -> F64 {
  F64(@mm) * if @eighths == 0 { 1.0 } else { radians(@eighths.abs()) }
}

// The point that's this many mm along the route. A side of -1 turns the piece over.
fn Run.point(self, mm: F64, side: Int) -> Place {
  if @eighths == 0 { return Place { x: mm } }
  radius = F64(@mm)
  bulge = radius * (1.0 - (mm / radius).cos())
  Place { x: radius * (mm / radius).sin(), y: F64(side * @eighths.sign()) * bulge }
}

fn Run.text(self) -> Text {
  if @eighths == 0 { return "straight {@mm}" }
  "curve {@mm} {if @eighths > 0 { "left" } else { "right" }} {45 * @eighths.abs()}"
}

fn Mold.line(self) -> Text {
  runs = @runs.map(run => run.text()).join(" ")
  shape = if @runs.size == 2 { "switch {runs}" } else { runs }
  ends = @fittings.map(fitting => fitting.name).join(" ")
  "piece {@name} {shape} ends {ends}{if @flips { " flips" } else { "" }}\n"
}

const letters: List<Text> = ["a", "b", "c"]

// Moves the whole piece so that its entry is at (0, 0), and points west.
fn Mold.move(self, mold: Size, entry: Size, exit: Size, side: Int) -> Move {
  var places: List<Place> = [Place { eighths: 4 }]
  for run in @runs {
    places.push(Place { ..run.point(run.length(), side), eighths: side * run.eighths })
  }

  door = places[entry]
  frame = Place { eighths: 4 - door.eighths }.then(Place { x: -door.x, y: -door.y })
  ends = List.filled_by(places.size, at => {
    Tip { place: frame.then(places[at]), fitting: @fittings[at] }
  })

  spine = @runs.flat_map(run => {
    span = run.length() - width
    steps = (span / 10.0).ceil().to_int_clamped(1, 100)
    List.filled_by(steps + 1, step => {
      frame.then(run.point(width / 2.0 + span * F64(step) / F64(steps), side))
    })
  })

  suffix = if @runs.size == 2 {
    ":{letters[entry]}{letters[exit]}{if side < 0 { ":flipped" } else { "" }}"
  } else if @runs[0].eighths == 0 {
    ""
  } else if ends[exit].place.y > 0.0 {
    ":left"
  } else {
    ":right"
  }

  Move { mold, word: "{@name}{suffix}", entry, exit, ends, spine }
}

pub fn Move.fits(self, tip: Tip) -> Bool { tip.fitting.takes(@ends[@entry].fitting) }

pub fn Move.end_at(self, at: Place, index: Size) -> Tip {
  Tip { place: at.then(@ends[index].place), fitting: @ends[index].fitting }
}

// Track that would fit on the floor is never less than clear. The program may or may not notice a
// graze.
pub type Room = blocked | grazing | clear

// The least room between any of the added pieces and those before it.
pub fn room_for(added: [Laid], laid: [Laid]) -> Room {
  var earlier = laid.flat_map(piece => piece.spine()), least = width
  for piece in added {
    spine = piece.spine()
    for point in spine {
      for other in earlier { least = min(least, point.mm_to(other)) }
    }

    if least < 0.7 * width { return :blocked }
    earlier.append(spine)
  }

  if least < 0.95 * width { :grazing } else { :clear }
}

// Whether the piece is a switch whose third end meets the tip.
pub fn Laid.branch_meets(self, tip: Tip) -> Bool {
  for index in 0..@move.ends.size {
    if index != @move.entry and index != @move.exit { return @move.end_at(@at, index).meets(tip) }
  }

  false
}

fn Laid.spine(self) -> List<Place> { @move.spine.map(point => @at.then(point)) }

fn draw_mold(edit rng: random.Rng, name: Str, runs: [Run]) -> Mold {
  var fittings = List<Fitting>()
  for _ in 0..=runs.size { fittings.push(Fitting.all[rng.below(3)]) }
  Mold { name, runs, fittings, flips: rng.below(2) == 0 }
}

fn draw_curve(edit rng: random.Rng) -> Run {
  Run { mm: 100, eighths: [1, 1, 2, 2, 3, 4, 6][rng.below(7)] * [1, -1][rng.below(2)] }
}

// A set with any connectors, whose sizes go together, so that a hole can often be filled in several
// ways. It has a plain straight, so that some piece fits every tip.
pub fn Model.draw(edit rng: random.Rng) -> Model {
  straight = Run { mm: 50 * (1 + rng.below(4)), eighths: 0 }
  (first, second) = (draw_curve(edit rng), draw_curve(edit rng))
  through = if rng.below(3) == 0 { Run { mm: 100, eighths: -first.eighths } } else { straight }
  molds: List<Mold> = [
    Mold {
      name: "A",
      runs: [Run { mm: 100, eighths: 0 }],
      fittings: [:socket, :peg],
      flips: false,
    },
    draw_mold(edit rng, "B", [straight]),
    draw_mold(edit rng, "C", [first]),
    draw_mold(edit rng, "D", [second]),
    draw_mold(edit rng, "S", [through, first]),
  ]

  var moves = List<Move>()
  for index, mold in molds {
    for (entry, exit) in [(0, 1), (0, 2), (1, 0), (2, 0)] {
      for side in [1, -1] {
        if max(entry, exit) > mold.runs.size or (side < 0 and not mold.flips) { continue }
        moves.push(mold.move(index, entry, exit, side))
      }
    }
  }

  spans = molds.map(mold => {
    mold.runs.map(run => run.point(run.length(), 1).mm_to(Place {})).max_by(mm => mm) else 0.0
  })

  Model {
    molds,
    moves,
    spans,
    spares: molds.map(_ => 0),
    file: molds.map(mold => mold.line()).join(""),
  }
}

// The first move that's written this way and fits the tip.
fn Model.move_for(self, word: Str) -> Move? {
  @moves.first_where(move => move.word == word and move.fits(@tip))
}

// Lays or skips a piece, which has to fit.
fn Model.follow(edit self, word: Str, is_laid: Bool) -> Move {
  move = @move_for(word) else panic("{word} doesn't fit")
  if is_laid { @laid.push(Laid { move, at: @tip.place }) }
  @tip = move.end_at(@tip.place, move.exit)
  @file += "{if is_laid { "lay" } else { "skip" }} {word}\n"
  move
}

fn Model.draw_word(self, edit rng: random.Rng) -> Text {
  fitting = @moves.filter(move => move.fits(@tip))
  molds = Set.of(fitting.map(move => move.mold)).keys()
  mold = molds[rng.below(molds.size)]
  words = fitting.filter(move => move.mold == mold).map(move => move.word)
  words[rng.below(words.size)]
}

pub fn Model.lay_some(edit self, edit rng: random.Rng, count: Int) {
  for _ in 0..count { _ = @follow(@draw_word(edit rng), is_laid: true) }
}

// Leaves a hole, and returns the mold of each piece that would fill it.
pub fn Model.skip_some(edit self, edit rng: random.Rng, count: Int) -> List<Size> {
  var molds = List<Size>()
  for _ in 0..count {
    molds.push(@follow(@draw_word(edit rng), is_laid: false).mold)
  }

  molds
}

// Where there's no track behind the tip, the next piece can go down with either end first.
pub fn Model.free_the_tip(edit self, edit rng: random.Rng) {
  move = @moves[rng.below(@moves.size)]
  @tip.fitting = move.ends[move.exit].fitting
}

pub fn Model.add_spare(edit self, mold: Size) {
  @spares[mold] += 1
  @file += "spare {@molds[mold].name}\n"
}

// Takes a piece off the floor, and puts it with the spares.
pub fn Model.lift(edit self, number: Int) {
  @lifted.push(number)
  @file += "lift {number}\n"
  @add_spare(@laid[number - 1].move.mold)
}

pub fn Model.on_the_floor(self) -> List<Laid> {
  var pieces = List<Laid>()
  for position, piece in @laid {
    if not @lifted.has(position + 1) { pieces.push(piece) }
  }

  pieces
}

// The model's file counts its spares by hand. This says the same with `own` lines for most molds,
// which are scattered below the `piece` lines. Some of their spares may stay, as borrowed ones.
pub fn Model.file_with_own_lines(self, seed: u64) -> Text {
  var rng = random.new(seed), lines = @file.lines().map(line => copy line)
  for index, mold in @molds {
    if rng.chance(0.25) { continue }
    boxed = [0, rng.between(0, @spares[index]), @spares[index]][rng.below(3)]
    for _ in 0..boxed {
      _ = lines.remove(lines.find("spare {mold.name}") else panic("each spare has a line"))
    }

    owned = boxed + @on_the_floor().count(piece => piece.move.mold == index)
    first = rng.between(0, owned)
    for count in [first, owned - first] {
      lines.insert(rng.between(@molds.size, lines.size), "own {count}*{mold.name}")
    }
  }

  lines.map(line => "{line}\n").join("")
}

pub fn Model.spares_text(self) -> Text {
  var words = List<Text>()
  for index, count in @spares {
    if count > 0 {
      words.push("{if count > 1 { "{count}*" } else { "" }}{@molds[index].name}")
    }
  }

  if words.is_empty() { "nothing" } else { words.join(" ") }
}

pub fn Model.go_to(edit self, name: Str) {
  @tip = @end_called(name)
  @file += "from {name}\n"
}

// Lays a word such as 2*C:left from the spares. Returns false if they run out, or it doesn't fit.
pub fn Model.lay_spares(edit self, counted: Str) -> Bool {
  (count, word) = match counted.cut('*') {
    (digits, some(rest)) => (digits.to_int() else return false, rest)
    else => (1, counted)
  }

  for _ in 0..count {
    move = @move_for(word) else return false
    if @spares[move.mold] == 0 { return false }
    @spares[@follow(word, is_laid: true).mold] -= 1
  }

  true
}

pub fn Model.ends(self) -> List<Named> {
  var ends = List<Named>()
  for position, piece in @laid {
    if @lifted.has(position + 1) { continue }
    for index in 0..piece.move.ends.size {
      name = "{position + 1}{letters[index]}"
      ends.push(Named { name, tip: piece.move.end_at(piece.at, index) })
    }
  }

  ends
}

pub fn Model.end_called(self, name: Str) -> Tip {
  @ends().first_where(end => end.name == name)?.tip else panic("there's no end {name}")
}

// The joints, as in "1b=2a", and the open ends. An end joins the latest one that it meets.
pub fn Model.survey(self) -> (List<Text>, List<Named>) {
  var joints = List<Text>(), open = List<Named>()
  for end in @ends() {
    if open.find_last_where(other => other.tip.meets(end.tip)) is some(at) {
      joints.push("{open.remove(at).name}={end.name}")
    } else {
      open.push(end)
    }
  }

  (joints, open)
}

// The open ends that no later one is stacked on, with the same place, direction and connector.
pub fn Model.joinable_ends(self) -> List<Named> {
  var ends = List<Named>()
  for end in @survey().1 {
    ends.retain(other => {
      other.tip.fitting != end.tip.fitting
        or other.tip.place.eighths != end.tip.place.eighths
        or other.tip.place.mm_to(end.tip.place) >= noise
    })

    ends.push(end)
  }

  ends
}

// The number of the piece that has an end such as "12b".
pub fn number_in(name: Str) -> Int {
  name[..name.size - 1].to_int() else panic("{name} is no end")
}

// Whether the numbered pieces make runs: each has no switch, and has one open end and one joint
// with a piece that stays.
fn Model.are_runs(self, numbers: [Int], joints: [(Int, Int)], open: [Int]) -> Bool {
  for number in numbers {
    var run = Set.of([number])
    for _ in numbers {
      for (one, other) in joints {
        if run.has(one) and numbers.has(other) { run.add(other) }
      }
    }

    if @laid[number - 1].move.ends.size == 3
        or open.count(piece => run.has(piece)) != 1
        or joints.count(((one, other)) => run.has(one) and not run.has(other)) != 1 {
      return false
    }
  }

  true
}

// Tries every set of up to this many pieces, and returns the numbers of those that may be lifted.
pub fn Model.liftable_sets(self, max_pieces: Int) -> List<List<Int>> {
  (named_joints, open_ends) = @survey()
  var joints = List<(Int, Int)>()
  for joint in named_joints {
    [one, other] = joint.split('=').map(name => number_in(name)) else panic("{joint} is no joint")
    joints.extend([(one, other), (other, one)])
  }

  var sets: List<List<Int>> = [[]]
  for number in 1..=@laid.size {
    sets.append(sets.filter(set => set.size < max_pieces).map(set => set + [number]))
  }

  open = open_ends.map(end => number_in(end.name))
  sets.filter(set => not set.is_empty() and @are_runs(set, joints, open))
}

// A walk with up to four holes. The owner may lack a piece for one, or have others that would do.
pub fn model_with_holes(seed: u64) -> Model {
  var rng = random.new(seed)
  var model = Model.draw(edit rng)
  model.lay_some(edit rng, 1)
  for _ in 0..rng.between(2, 4) {
    for mold in model.skip_some(edit rng, rng.between(1, 3)) {
      model.add_spare(if rng.chance(0.9) { mold } else { rng.below(model.molds.size) })
    }

    model.lay_some(edit rng, rng.between(1, 2))
  }

  model
}

// The same, but stray pieces have been laid at some open ends. They may be needed somewhere else.
pub fn model_with_strays(seed: u64) -> Model {
  var model = model_with_holes(seed), rng = random.new(~seed)
  for end in copy model.survey().1 {
    if rng.chance(0.7) { continue }
    model.go_to(end.name)
    for _ in 0..rng.between(1, 2) {
      mold = model.follow(model.draw_word(edit rng), is_laid: true).mold
      line = "spare {model.molds[mold].name}\n"
      if model.file.cut_text(line) is (above, some(below)) {
        model.file = "{above}{below}"
        model.spares[mold] -= 1
      }
    }
  }

  model
}

// A walk with holes that's followed again from its first piece, so open ends are often stacked.
pub fn model_with_stacked_ends(seed: u64) -> Model {
  var model = model_with_holes(seed), rng = random.new(~seed)
  steps = model.file.lines().filter_map(line => match line.words().list() {
    [command, word] if command is "lay" | "skip" => (command == "lay", copy word)
    else => none
  })

  model.go_to("1{letters[model.laid[0].move.exit]}")
  for (was_laid, word) in steps[1..] { _ = model.follow(word, was_laid and rng.chance(0.6)) }
  model
}
