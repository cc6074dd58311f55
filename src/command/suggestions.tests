// That bridges and suggestions join the ends that they name, even where ends are stacked.
import server/scenarios { CommandResult, run_command, write_file }
import ../floor { Floor }
import ../model { Model, model_with_holes, model_with_stacked_ends }
import ../reader
import ../samples { wooden }
import ./against_model {
  expect_as_promised, expect_survey, expect_to_lay, expect_to_lift_and_save,
  expect_to_take_suggestion,
}
import ./harness { expect_report, section_of, with_tool }

test "a bridge is listed, suggested and sketched, with the gap that remains" with scenarios {
  layout = """
    piece A straight 144
    piece D straight 216
    lay A
    skip D
    lay A
    spare D
    """
  report = """
    The layout doesn't close: 2 pieces, 0 joints, 4 open ends.

    Open ends:
      1a: socket of A at (0, 0), facing west
      1b: peg of A at (144, 0), facing east
      2a: socket of A at (360, 0), facing west
      2b: peg of A at (504, 0), facing east

    Gaps:
      1a to 2a: 360 mm apart, 180° out of line, a socket doesn't fit a socket
        exactly 360 mm east and 0 mm north
      1b to 2a: 216 mm apart
        exactly 216 mm east and 0 mm north
      1b to 2b: 360 mm apart, 180° out of line, a peg doesn't fit a peg
        exactly 360 mm east and 0 mm north

    Bridges, if you build just one:
      1b to 2a (1 way)
        from 1b lay D

    Suggestion:
      from 1b lay D  # joins 2a
      That takes 1 piece, and leaves 2 open ends.
      Still spare after that: nothing

    Ends still open:
      1a: socket of A at (0, 0), facing west
      2b: peg of A at (504, 0), facing east

    Gaps that remain:
      1a to 2b: 504 mm apart
        exactly 504 mm east and 0 mm north

         1a                1b                         2a                2b
          ⠉⠉⠉⠉⠉⠉⠉⠉⠉⠉⠉⠉⠉⠉⠉⠉⠉⠉############################⠉⠉⠉⠉⠉⠉⠉⠉⠉⠉⠉⠉⠉⠉⠉⠉⠉⠉

    The suggested pieces are drawn as #.

    """
  with_tool(() => {
    expect run_command("", input: layout) == CommandResult { exit_code: 1, stdout: report }
  })
}

test "a switch that joins three ends is the one way that's shown" with scenarios {
  layout = """
    piece A straight 144
    piece E curve 202 left flips
    piece L switch straight 144 curve 202 left
    piece R switch straight 144 curve 202 right ends peg socket socket
    lay L:ab 4*E:left
    skip R:ba
    lay 4*E:left
    from 1c lay 2*E:left
    spare R A
    """
  report = """
    The layout doesn't close: 11 pieces, 10 joints, 3 open ends.

    Ends that meet:
      1a=9b  1b=2a  1c=10a  2b=3a  3b=4a  4b=5a  6b=7a  7b=8a
      8b=9a  10b=11a

    Open ends:
      5b: peg of E at (144, 404), facing west
      6a: socket of E at (0, 404), facing east
      11b: peg of E at (142.84, 344.84), facing northwest

    Gaps:
      5b to 11b: 59.18 mm apart, 135° out of line, a peg doesn't fit a peg
        exactly 101√2 - 144 mm east and 101√2 - 202 mm north
      5b to 6a: 144 mm apart
        exactly -144 mm east and 0 mm north

    Bridges, if you build just one:
      5b to 6a (2 ways, 1 shown)
        from 5b lay R:ba  # adds 1 switch, and also joins 11b
      6a to 11b (1 way)
        from 6a lay R:ac  # adds 1 switch, and also joins 5b

    Suggestion:
      from 5b lay R:ba  # joins 6a and 11b
      That takes 1 piece, and closes the layout exactly.
      Still spare after that: A

    """
  expect_report(layout, report, "-w 1")
}

test "a suggestion that closes the layout does so when it's added to the file" with scenarios {
  with_tool(() => {
    layout = wooden + """
      piece R switch straight 144 curve 202 right ends peg socket socket
      lay L:ab D 4*E:left
      skip A1 2*A2
      lay R:ba D 4*E:left
      spare D A1 2*A2 3*E

      """
    suggestion = section_of(run_command("", input: layout).stdout, "Suggestion")
    expect suggestion[3] == "That takes 6 pieces, and closes the layout exactly."

    pasted = run_command("", input: layout + suggestion[..3].join("\n"))
    expect pasted.exit_code == 0
    expect pasted.stdout.starts_with(
      "The layout closes exactly: 18 pieces, 19 joints, 0 open ends."
    )
  })
}

// Takes the suggestion both in the model and in the file, and returns how many bridges it has.
fn expect_suggestion_to_work(before: Model) -> Int {
  report = run_command("--no-sketch", input: before.file).stdout
  suggestion = section_of(report, "Suggestion")
  lines = suggestion.filter(line => line.starts_with("from "))
  if lines.is_empty() { return 0 }

  var after = copy before
  joined = expect_to_take_suggestion(edit after, report)
  added = after.laid[before.laid.size..]
  open = after.survey().1.size

  // Each bridge closes the ends that it names, and only a switch's branch can open another.
  loose_branches = added.count(piece => piece.move.ends.size == 3) - (joined - 2 * lines.size)
  expect open <= before.survey().1.size - joined + loose_branches

  pasted = run_command("--no-sketch -n 1", input: before.file + lines.join("\n"))
  expect_as_promised(pasted, report, after)

  // The bridges add no overlap, though one that was there is noted once it's no strained joint.
  laid = reader.parse(before.file)
  still_open = laid.ends().filter(end => after.survey().1.any(other => other.name == end.name()))
  overlaps = Floor.of(laid).overlaps(laid, still_open)
  expect section_of(pasted.stdout, "Overlaps")
    == overlaps.map(((upper, lower)) => "piece {upper + 1} lies across piece {lower + 1}")

  outcome = if open == 0 {
    "closes the layout exactly"
  } else {
    "leaves {open.with_noun("open end", "open ends")}"
  }

  expect suggestion[lines.size..suggestion.size - 1]
    == ["That takes {added.size.with_noun("piece", "pieces")}, and {outcome}."]
  lines.size
}

test "a whole suggestion does what it says when it's added to the file" (seed: u64) with scenarios {
  with_tool(() => { _ = expect_suggestion_to_work(model_with_holes(seed)) })
}

// Generated seeds would pass even if nothing was ever suggested, so these are counted.
test "the model's layouts have plenty of suggestions of several bridges" with scenarios {
  set_time_limit(120s)
  with_tool(() => {
    var sizes = List<Int>()
    for seed in 0..100 {
      sizes.push(expect_suggestion_to_work(model_with_holes(u64(seed))))
    }

    expect sizes.count(size => size >= 2) >= 30 and sizes.count(size => size >= 3) >= 10
  })
}

test "of two stacked ends, a bridge names the one that it will join" with scenarios {
  layout = """
    piece E curve 202 left flips
    lay 2*E:left
    skip E:left
    lay 7*E:left
    spare E
    """
  report = """
    The layout doesn't close: 9 pieces, 7 joints, 4 open ends.

    Ends that meet:
      1a=7b  1b=2a  3b=4a  4b=5a  5b=6a  6b=7a  8b=9a

    Open ends:
      2b: peg of E at (202, 202), facing north
      3a: socket of E at (142.84, 344.84), facing southeast
      8a: socket of E at (0, 0), facing west
      9b: peg of E at (202, 202), facing north

    Gaps:
      2b to 3a: 154.6 mm apart, 45° out of line
        exactly 101√2 - 202 mm east and 101√2 mm north
      2b to 8a: 285.67 mm apart, 90° out of line
        exactly -202 mm east and -202 mm north
      3a to 9b: 154.6 mm apart, 45° out of line
        exactly 202 - 101√2 mm east and -101√2 mm north

    Overlaps:
      piece 8 lies across piece 1
      piece 9 lies across piece 2

    Bridges, if you build just one:
      3a to 9b (1 way)
        from 3a lay E:right

    Suggestion:
      from 3a lay E:right  # joins 9b
      That takes 1 piece, and leaves 2 open ends.
      Still spare after that: nothing

    Ends still open:
      2b: peg of E at (202, 202), facing north
      8a: socket of E at (0, 0), facing west

    Gaps that remain:
      2b to 8a: 285.67 mm apart, 90° out of line
        exactly -202 mm east and -202 mm north

    """
  read_back = """
    The layout doesn't close: 10 pieces, 9 joints, 2 open ends.

    Ends that meet:
      1a=7b  1b=2a  3a=10b  3b=4a  4b=5a  5b=6a  6b=7a  8b=9a
      9b=10a

    Open ends:
      2b: peg of E at (202, 202), facing north
      8a: socket of E at (0, 0), facing west

    Gaps:
      2b to 8a: 285.67 mm apart, 90° out of line
        exactly -202 mm east and -202 mm north

    Overlaps:
      piece 8 lies across piece 1
      piece 9 lies across piece 2

    The spares make no bridge of up to 8 pieces.

    """
  with_tool(() => {
    write_file("next.track", "")
    expect run_command("--no-sketch --save next.track", input: layout)
      == CommandResult { exit_code: 1, stdout: report }
    expect run_command("next.track --no-sketch")
      == CommandResult { exit_code: 1, stdout: read_back }
  })
}

// Piece 3 is too short to be noticed on the floor, and L:ac from 1b would stack an end on 3b.
test "a switch's third end doesn't take the joint of an end that's named" with scenarios {
  layout = wooden + """
    piece S straight 143
    piece T straight 1
    lay A
    skip L:ac
    lay A
    from 1b
    skip S
    lay T
    skip D
    lay A
    spare L D
    """
  with_tool(() => {
    report = run_command("--no-sketch", input: layout).stdout
    expect section_of(report, "Suggestion")[0..2]
      == ["from 1b lay L:ab D  # joins 4a and 2a", "That takes 2 pieces, and leaves 5 open ends."]
  })
}

// Adds each bridge that's listed to the file by itself, and then saves the suggestion. Returns how
// many of those bridges start or finish where open ends are stacked.
fn expect_named_ends_to_join(seed: u64) -> Int {
  before = model_with_stacked_ends(seed)
  report = run_command("--no-sketch -n 3", input: before.file).stdout
  open = before.survey().1
  var ends = List<Text>(), stacked = 0
  for line in section_of(report, "Bridges, if you build just one") {
    if line.words().list() is [start, "to", finish, ..] {
      ends = [start, finish]
      continue
    }

    others = line.cut_text(", and also joins").1 else ""
    var after = copy before
    _ = expect_to_lay(edit after, "{line.cut('#').0}# joins {ends[1]}{others}")
    expect_survey(run_command("--no-sketch -n 1", input: before.file + line), after)
    stacked += Int(ends.any(name => open.count(end => end.tip == before.end_called(name)) > 1))
  }

  var model = copy before
  write_file("track", before.file)
  _ = expect_to_lift_and_save(edit model)
  stacked
}

test "where ends are stacked, every bridge joins those that it names" (seed: u64) with scenarios {
  set_time_limit(120s)
  with_tool(() => { _ = expect_named_ends_to_join(seed) })
}

test "the model's layouts have plenty of bridges at stacked ends" with scenarios {
  set_time_limit(120s)
  with_tool(() => {
    var stacked = 0
    for seed in 0..40 { stacked += expect_named_ends_to_join(u64(seed)) }
    expect stacked >= 40
  })
}
