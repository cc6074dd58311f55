// Reads a layout file. README.md describes the format.
import ./chain { Chain, Choices, Link }
import ./geometry { Length, Shape, max_length, micrometers_per_mm }
import ./joints { Connector, End }
import ./layout { Layout, Width }
import ./owning { with_unlaid_as_spares }
import ./pieces { Kind, Route, end_letter }

pub data Mistake { line_number: Int, message: Text }

// A mistake whose line isn't known yet.
type Problem { message: Text }

pub const max_repeats = 1000

// The chain has the pieces since the last `from`, which aren't in the layout yet. A `lift` line
// doesn't end it, since that could change how its pieces are turned.
type Reader {
  layout: Layout = Layout {},
  chain: Chain = Chain {},
  is_lifted: List<Bool> = [],  // for each piece that's laid so far, in the layout or the chain
}

// The words of a line that haven't been read yet.
type Words { rest: [Str] }

pub fn parse(text: Str) -> Layout {
  var reader = Reader {}
  for index, line in text.trim_prefix("\u{feff}").lines() {
    words = words_in(line)
    if words.is_empty() { continue }
    reader.read_line(words) catch problem {
      fail Mistake { line_number: index + 1, message: problem.message }
    }
  }

  reader.chain.lay_in(edit reader.layout)
  for index, is_lifted in reader.is_lifted { reader.layout.pieces[index].is_lifted = is_lifted }
  with_unlaid_as_spares(reader.layout)
}

fn words_in(line: Str) -> List<Str> { line.cut('#').0.words().list() }

pub fn is_spare_line(line: Str) -> Bool { words_in(line).first() == "spare" }

fn Reader.read_line(edit self, line: [Str]) {
  var words = Words { rest: line }
  match words.next("a command") {
    "piece" => @define(read_kind(edit words))
    "width" => @layout.width = read_width(edit words)
    "own" => for word in words.all_left("pieces, such as 4*A") { @add_owned(word) }
    "spare" => for word in words.all_left("pieces, such as 4*A") { @add_spares(word) }
    "lay" => @follow_all(edit words, is_laid: true)
    "skip" => @follow_all(edit words, is_laid: false)
    "lift" => for word in words.all_left("pieces' numbers, such as 3 4") { @lift(word) }
    "from" => {
      @chain.lay_in(edit @layout)
      @chain = Chain { start: @find_end(words.next("an end, such as 3c")) }
      if words.accept("lay") { @follow_all(edit words, is_laid: true) }
    }
    other => fail expected("piece, width, own, spare, lay, skip, lift or from", other)
  }

  if words.rest.first() is some(extra) { fail expected("the end of the line", extra) }
}

fn Reader.define(edit self, take kind: Kind) {
  if @layout.kinds.any(other => other.name == kind.name) {
    fail Problem { message: "there's already a piece called {kind.name}" }
  }

  @layout.kinds.push(kind)
}

fn Reader.add_owned(edit self, word: Str) {
  (count, name) = split_count(word)
  edit kind = @layout.kinds[@find_kind(name)]
  kind.owned = (kind.owned else 0) + count
}

fn Reader.add_spares(edit self, word: Str) {
  (count, name) = split_count(word)
  index = @find_kind(name)
  @layout.kinds[index].spare += count
}

fn Reader.follow_all(edit self, edit words: Words, is_laid: Bool) {
  for word in words.all_left("pieces, such as A 4*E:left") { @follow(word, is_laid) }
}

fn Reader.follow(edit self, word: Str, is_laid: Bool) {
  (count, way_word) = split_count(word)
  @chain.links.grow_by(count, Link { choices: @find_ways(way_word), is_laid })
  if is_laid { @is_lifted.grow_by(count, false) }
}

fn Reader.lift(edit self, word: Str) {
  if word.parse_digits(10) is some(number) and 1 <= number <= @is_lifted.size {
    @refuse_if_lifted(Int(number))
    @is_lifted[Int(number) - 1] = true
  } else {
    fail expected("the number of a piece that's already laid", word)
  }
}

fn Reader.refuse_if_lifted(self, number: Int) {
  if @is_lifted[number - 1] {
    fail Problem { message: "piece {number} has already been lifted" }
  }
}

fn Reader.find_kind(self, name: Str) -> Size {
  @layout.kinds.find_where(kind => kind.name == name)
    else fail Problem { message: "no piece called '{name}' has been defined above this line" }
}

fn Reader.find_ways(self, word: Str) -> Choices {
  index = @find_kind(word.cut(':').0)
  kind = @layout.kinds[index]
  ways = kind.ways(index)
  matching = ways.filter(way => kind.word_for(way) == word)
  if matching.is_empty() {
    fail expected(Set.of(ways.map(way => kind.word_for(way))).keys().join(" or "), word)
  }

  matching
}

fn Reader.find_end(self, word: Str) -> End {
  number = word.trim_chars(ascii_set("abc")).parse_digits(10)
  if number is some(n) and 1 <= n <= @layout.pieces.size {
    @refuse_if_lifted(Int(n))
    for index, end in @layout.pieces[Int(n) - 1].ends(@layout.kinds) {
      if word == "{n}{end_letter(index)}" { return end }
    }
  }

  fail expected("an end of a piece that's already laid, such as 1a", word)
}

// Reads what follows `piece`, as in `L switch straight 144 curve 202 left ends peg socket socket`.
fn read_kind(edit words: Words) -> Kind {
  name = words.next("a name for the piece")
  if name.has(':') or name.has('*') or name.chars.any(c => c.is_unsafe_to_print()) {
    fail expected("a printable name without : or *", name)
  }

  shape_count = if words.accept("switch") { 2 } else { 1 }
  var routes = List<Route>()
  for _ in 0..shape_count {
    routes.push(Route { shape: read_shape(edit words), far_connector: :peg })
  }

  if routes is [first, second] and first == second {
    fail Problem { message: "a switch's two routes have to differ" }
  }

  var near_connector = Connector.socket, can_flip = words.accept("flips")
  if words.accept("ends") {
    near_connector = read_connector(edit words)
    for edit route in routes { route.far_connector = read_connector(edit words) }
    can_flip = can_flip or words.accept("flips")
  }

  Kind { name, near_connector, routes, can_flip }
}

fn read_shape(edit words: Words) -> Shape {
  match words.next("straight or curve") {
    "straight" => :straight(read_length(edit words))
    "curve" => {
      radius = read_length(edit words)
      side = match words.next("left or right") {
        "left" => 1
        "right" => -1
        other => fail expected("left or right", other)
      }

      :curve(radius, side * read_eighths(edit words))
    }
    other => fail expected("straight or curve", other)
  }
}

// Reads a curve's angle, which is 45 degrees if it's left out.
fn read_eighths(edit words: Words) -> Int {
  if not (words.rest.first() is some(word) and word[0].is_digit()) { return 1 }
  angle = words.next("an angle")
  for eighths in 1..=7 {
    if angle == "{eighths * 45}" { return eighths }
  }

  fail expected("an angle of 45, 90, 135, 180, 225, 270 or 315 degrees", angle)
}

fn read_connector(edit words: Words) -> Connector {
  wanted = "peg, socket or clip, for each end"
  word = words.next(wanted)
  Connector.from_name(word) else fail expected(wanted, word)
}

fn read_length(edit words: Words) -> Length {
  wanted = "a length from 0.001 to {max_length / micrometers_per_mm} mm, with at most 3 decimals"
  word = words.next(wanted)
  parse_length(word) else fail expected(wanted, word)
}

fn read_width(edit words: Words) -> Width {
  Width.of(read_length(edit words)) else fail Problem { message: "track is at least 5 mm wide" }
}

fn parse_length(word: Str) -> Length? {
  (whole, fraction) = word.cut('.')
  decimals = fraction else "0"
  if whole.is_empty() or not (1 <= decimals.size <= 3) { return none }
  Length.of(try "{whole}{decimals.pad_end(3, '0')}".parse_digits(10))
}

// Splits a word such as 4*A, in which the count is optional.
fn split_count(word: Str) -> (Int, Str) {
  (digits, some(rest)) = word.cut('*') else return (1, word)
  if digits.parse_digits(10) is some(count) and count <= max_repeats { return (Int(count), rest) }
  fail expected("a count from 0 to {max_repeats} before the *", word)
}

fn Words.next(edit self, wanted: Str) -> Str {
  word = @rest.first() else fail Problem { message: "expected {wanted}, but the line ends" }
  @rest = @rest[1..]
  word
}

fn Words.accept(edit self, word: Str) -> Bool {
  if @rest.first() != word { return false }
  @rest = @rest[1..]
  true
}

fn Words.all_left(edit self, wanted: Str) -> [Str] {
  words = @rest
  _ = @next(wanted)
  @rest = []
  words
}

fn expected(wanted: Str, found: Str) -> Problem {
  Problem { message: "expected {wanted}, but found '{found}'" }
}
