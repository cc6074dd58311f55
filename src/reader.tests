import random
import ./model { Model }
import ./samples { wooden, wooden_layout }

fn mistake_in(lines: Str) -> Text {
  _ = wooden_layout(lines) catch Mistake(mistake) {
    return "{mistake.line_number}: {mistake.message}"
  }

  "none"
}

test "a piece has a shape, connectors and a count of spares" {
  text = "\u{feff}# A set\r\n\r\npiece Y switch curve 9.5 left 90 curve 0.001 right flips ends clip peg socket"
  routes: pieces.Routes = [
    Route { shape: :curve(9500, 2), far_connector: :peg },
    Route { shape: :curve(1, -1), far_connector: :socket },
  ]
  expect parse("{text}\nspare 2*Y Y 0*Y  # Y").kinds
    == [Kind { name: "Y", near_connector: :clip, routes, can_flip: true, spare: 3 }]
}

test "every length reads back exactly" (length: Length) {
  expect parse_length("{length / 1000}.{(length % 1000).zero_pad(3)}") == length
}

test "a length is never rounded or guessed" {
  word =
    each("0", "-1", "+1", "1.", ".5", "1.0001", "1e3", "1.-5", "10000.001", "99999999999999999999")
  expect parse_length(word) is none
}

test "a piece is turned so that its connector fits" {
  layout = wooden_layout("lay A; from 1a; lay A E:right")
  ends = layout.ends()
  expect ends[3].end == ends[0].end.mate()
  expect ends[5].end == ends[2].end.mate() and ends[4].end.pose.heading == 3
}

// Whether the piece at this index is joined to the one before it.
fn is_joined_on(layout: Layout, index: Size) -> Bool {
  behind = layout.pieces[index - 1].ends(layout.kinds)
  layout.pieces[index].ends(layout.kinds).any(end => behind.has(end.mate()))
}

test "track that goes together on the floor is read with no misfit" (seed: u64) {
  var rng = random.new(seed)
  var model = Model.draw(edit rng), starts = List<Size>()
  for _ in 0..3 {
    starts.push(model.laid.size)
    model.free_the_tip(edit rng)
    model.lay_some(edit rng, rng.between(1, 6))
    _ = model.skip_some(edit rng, rng.between(1, 2))
  }

  layout = parse(model.file)
  for index in 0..model.laid.size { expect starts.has(index) or is_joined_on(layout, index) }
}

test "pieces that were taken up from sound track fit their hole" (seed: u64) {
  var rng = random.new(seed)
  var model = Model.draw(edit rng)
  model.free_the_tip(edit rng)
  model.lay_some(edit rng, rng.between(1, 3))
  hole = model.laid.size
  missing = model.skip_some(edit rng, rng.between(1, 3)).size
  model.lay_some(edit rng, rng.between(1, 3))

  whole = parse(model.file.replace("skip", "lay"))
  for index in 1..whole.pieces.size { expect is_joined_on(whole, index) }
  expect parse(model.file).pieces == whole.pieces[..hole] + whole.pieces[hole + missing..]
}

test "a misfit that can't be helped is at a hole, or else as late as it can be" {
  layout = wooden_layout("lay L:ab A A L:ba")
  expect [1, 2, 3].map(index => is_joined_on(layout, index)) == [true, true, false]
  holed = wooden_layout("lay L:ab A; skip D; lay A L:ba")
  expect is_joined_on(holed, 1) and is_joined_on(holed, 3)
}

test "skip leaves a hole where its pieces would be" {
  whole = wooden_layout("lay A 2*E:left L:ac").pieces
  expect wooden_layout("lay A; skip 2*E:left; lay L:ac").pieces == [whole[0], whole[3]]
}

test "a mistake is reported with its line" {
  expect mistake_in("go A")
    == "8: expected piece, width, own, spare, lay, skip, lift or from, but found 'go'"
  expect mistake_in("width 4.9") == "8: track is at least 5 mm wide"
  expect mistake_in("lay") == "8: expected pieces, such as A 4*E:left, but the line ends"
  expect mistake_in("lay A;;lay Z") == "10: no piece called 'Z' has been defined above this line"
  expect mistake_in("lay E") == "8: expected E:left or E:right, but found 'E'"
  expect mistake_in("lay L:bc") == "8: expected L:ab or L:ac or L:ba or L:ca, but found 'L:bc'"
  expect mistake_in("spare 1001*A")
    == "8: expected a count from 0 to 1000 before the *, but found '1001*A'"
  expect mistake_in("piece A straight 1") == "8: there's already a piece called A"
  expect mistake_in("piece B:1 straight 1")
    == "8: expected a printable name without : or *, but found 'B:1'"
  expect mistake_in("piece B straight 1 left")
    == "8: expected the end of the line, but found 'left'"
  expect mistake_in("piece B curve 90 left 30")
    == "8: expected an angle of 45, 90, 135, 180, 225, 270 or 315 degrees, but found '30'"
  expect mistake_in("piece B straight 1 ends peg")
    == "8: expected peg, socket or clip, for each end, but the line ends"
  expect mistake_in("piece B switch straight 1 straight 1")
    == "8: a switch's two routes have to differ"
}

test "an own line has the same mistakes refused as a spare line" {
  words = each("", "Z", "A Z", "E:left", "1001*A", "-1*A", "*A", "2*", "2*2*A", "2 A")
  rest = "{words}; piece Z straight 1"
  expect mistake_in("own {rest}").starts_with("8: ")
  expect mistake_in("own {rest}") == mistake_in("spare {rest}")
}

test "from has to name an end that exists" {
  word = each("0a", "2a", "1c", "1", "a", "1ab", "a1", "1é", "99999999999999999999a")
  expect mistake_in("lay A; from {word}")
    == "9: expected an end of a piece that's already laid, such as 1a, but found '{word}'"
}

test "lift has to name pieces that are laid above it, and are still there" {
  word = each("0", "3", "1a", "-1", "2*1", "A", "99999999999999999999")
  expect mistake_in("lay A; skip A; lay A; lift {word}; lay A")
    == "11: expected the number of a piece that's already laid, but found '{word}'"
  expect mistake_in("lay A; lift") == "9: expected pieces' numbers, such as 3 4, but the line ends"
  expect mistake_in("lay 2*A; lift 2 2") == "9: piece 2 has already been lifted"
  expect mistake_in("lay 2*A; lift 2; {each("lift 1 2", "from 2a", "from 2b lay A")}")
    == "10: piece 2 has already been lifted"
  expect mistake_in("lay 2*A; from 2b; lift 2; lay A; lift 3") == "none"
}

test "a lift line changes nothing but the piece that it names" (seed: u64) {
  var rng = random.new(seed)
  var model = Model.draw(edit rng)
  model.free_the_tip(edit rng)
  model.lay_some(edit rng, rng.between(1, 4))
  above = copy model.file
  index = rng.below(model.laid.size)
  model.lay_some(edit rng, rng.between(1, 4))
  model.add_spare(model.laid[index].move.mold)

  var expected = parse(model.file)
  expected.pieces[index].is_lifted = true
  expect parse("{above}lift {index + 1}\n{model.file[above.size..]}") == expected
}

test "a piece above a lift line is still turned to fit those below it" {
  expect is_joined_on(wooden_layout("lay 2*A; lift 1; lay L:ba"), 2)
}

test "a damaged file is read or refused, with no panic" (position: u16, noise: Text) {
  text = wooden + "spare 2*A\nown 3*E L\nlay L:ab 2*E:left\nfrom 1c\nskip A\nlift 2 3\n"
  at = Int(position) % text.size
  _ = parse("{text[..at]}{noise}{text[at + 1..]}") catch _ { Layout {} }
}
