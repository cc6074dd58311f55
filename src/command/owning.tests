// The spares that `own` lines give.
import random
import server/scenarios { CommandResult, read_file, run_command, write_file }
import ../model { model_with_strays }
import ../reader
import ./against_model { expect_survey }
import ./harness { expect_report, refusal, with_tool }
import ./lifting { strained_findings, strained_loop, strained_suggestion }

test "what's owned and isn't on the floor is spare, even if it was skipped" with scenarios {
  layout = """
    piece A straight 144
    piece E curve 202 left flips
    own 3*A 9*E
    lay A 4*E:left
    skip A
    lay 4*E:left
    """
  expect_report(layout, """
    The layout doesn't close: 9 pieces, 8 joints, 2 open ends.

    Ends that meet:
      1a=9b  1b=2a  2b=3a  3b=4a  4b=5a  6b=7a  7b=8a  8b=9a

    Open ends:
      5b: peg of E at (144, 404), facing west
      6a: socket of E at (0, 404), facing east

    Gaps:
      5b to 6a: 144 mm apart
        exactly -144 mm east and 0 mm north

    Bridges, if you build just one:
      5b to 6a (1 way)
        from 5b lay A

    Suggestion:
      from 5b lay A  # joins 6a
      That takes 1 piece, and closes the layout exactly.
      Still spare after that: A E

    """)
}

test "nothing is spare when all that's owned is on the floor" with scenarios {
  layout = """
    piece A straight 144
    piece E curve 202 left flips
    own A 8*E
    lay A 4*E:left
    skip A
    lay 4*E:left
    """
  expect_report(layout, """
    The layout doesn't close: 9 pieces, 8 joints, 2 open ends.

    Ends that meet:
      1a=9b  1b=2a  2b=3a  3b=4a  4b=5a  6b=7a  7b=8a  8b=9a

    Open ends:
      5b: peg of E at (144, 404), facing west
      6a: socket of E at (0, 404), facing east

    Gaps:
      5b to 6a: 144 mm apart
        exactly -144 mm east and 0 mm north

    The spares make no bridge of up to 8 pieces.

    """)
}

test "own lines add up wherever they stand, and a spare line adds more" with scenarios {
  layout = """
    piece A straight 144
    piece D straight 216
    piece E curve 202 left flips
    own 2*A  # the first box
    lay 2*A D 4*E:left
    skip 2*A D
    lay 4*E:left
    own A 0*E 8*E
    spare 2*A D
    """
  expect_report(layout, """
    The layout doesn't close: 11 pieces, 10 joints, 2 open ends.

    Ends that meet:
      1a=11b  1b=2a  2b=3a  3b=4a  4b=5a  5b=6a  6b=7a  8b=9a
      9b=10a  10b=11a

    Open ends:
      7b: peg of E at (504, 404), facing west
      8a: socket of E at (0, 404), facing east

    Gaps:
      7b to 8a: 504 mm apart
        exactly -504 mm east and 0 mm north

    Bridges, if you build just one:
      7b to 8a (1 way)
        from 7b lay 2*A D

    Suggestion:
      from 7b lay 2*A D  # joins 8a
      That takes 3 pieces, and closes the layout exactly.
      Still spare after that: A

    """)
}

test "a lift line gives back only the kinds that are owned" with scenarios {
  layout = """
    piece A straight 144
    piece E curve 202 left flips
    own 4*A
    lay 2*A 4*E:left 2*A 4*E:left
    lift 7 8 10
    """
  expect_report(layout, """
    The layout doesn't close: 9 pieces, 7 joints, 4 open ends.

    Ends that meet:
      1a=12b  1b=2a  2b=3a  3b=4a  4b=5a  5b=6a  11b=12a

    Open ends:
      6b: peg of E at (288, 404), facing west
      9a: socket of E at (0, 404), facing east
      9b: peg of E at (-142.84, 344.84), facing southwest
      11a: socket of E at (-202, 202), facing north

    Gaps:
      6b to 9a: 288 mm apart
        exactly -288 mm east and 0 mm north
      9a to 11a: 285.67 mm apart, 90° out of line, a socket doesn't fit a socket
        exactly -202 mm east and -202 mm north
      9b to 11a: 154.6 mm apart, 45° out of line
        exactly 101√2 - 202 mm east and -101√2 mm north

    Bridges, if you build just one:
      6b to 9a (1 way)
        from 6b lay 2*A

    Suggestion:
      from 6b lay 2*A  # joins 9a
      That takes 2 pieces, and leaves 2 open ends.
      Still spare after that: nothing

    Ends still open:
      9b: peg of E at (-142.84, 344.84), facing southwest
      11a: socket of E at (-202, 202), facing north

    Gaps that remain:
      9b to 11a: 154.6 mm apart, 45° out of line
        exactly 101√2 - 202 mm east and -101√2 mm north

    """)
}

test "a suggestion lifts and relays with what's owned" with scenarios {
  layout = """
    piece A straight 144
    piece D straight 216
    piece E curve 202 left flips
    own 4*A 2*D 8*E
    lay A 2*E:left A E:left D 3*E:left 2*A 2*E:left
    """
  expect_report(layout, strained_findings + strained_suggestion, "--lift 4")
}

test "what a saved suggestion lifts is spare just once, whether or not it's owned" with scenarios {
  own = each("own 4*A 8*E", "own 4*A", "own 8*E", "own 4*A D 8*E")
  with_tool(() => {
    write_file("loop", "{strained_loop}{own}\n")
    expect run_command("loop --no-sketch --lift 4 --save fixed")
      == CommandResult { exit_code: 1, stdout: strained_findings + strained_suggestion }
    expect run_command("fixed").exit_code == 0
    expect read_file("fixed") is some(fixed)
      and reader.parse(fixed).kinds.map(kind => Int(kind.spare)) == [2, 0, 0]
  })
}

test "a piece too many is refused, unless it's lifted again" with scenarios {
  layout = "piece E curve 202 left flips\nown 8*E\nlay 9*E:left\n"
  closed = """
    The layout closes exactly: 8 pieces, 8 joints, 0 open ends.

    Ends that meet:
      1a=8b  1b=2a  2b=3a  3b=4a  4b=5a  5b=6a  6b=7a  7b=8a

    """
  with_tool(() => {
    expect run_command("--no-sketch", input: layout)
      == refusal("the layout has 9 of E on the floor, but you own 8")
    expect run_command("--no-sketch", input: layout + "lift 9\n")
      == CommandResult { exit_code: 0, stdout: closed }
  })
}

test "a mistake on a line is reported before a piece too many" with scenarios {
  with_tool(() => {
    expect run_command("", input: "piece E curve 202 left flips\nown 7*E\nlay 8*E:left\nlift 9\n")
      == refusal("line 4: expected the number of a piece that's already laid, but found '9'")
  })
}

test "of the kinds that fall short, the one that's defined first is named" with scenarios {
  layout = """
    piece A straight 144
    piece D straight 216
    piece E curve 202 left flips
    own E 0*D 2*A
    lay 2*E:left A D
    """
  with_tool(() => {
    expect run_command("--no-sketch", input: layout)
      == refusal("the layout has 1 of D on the floor, but you own 0")
  })
}

test "own lines give the same report and picture as counting by hand" (seed: u64) with scenarios {
  set_time_limit(120s)
  var model = model_with_strays(seed), rng = random.new(seed)
  for number in 2..=model.laid.size {
    if rng.chance(0.2) { model.lift(number) }
  }

  options = "-n 3{if rng.chance(0.5) { " --lift 1" } else { "" }}"
  with_tool(() => {
    by_hand = run_command("{options} --svg by_hand.svg", input: model.file)
    expect_survey(by_hand, model)
    expect run_command("{options} --svg owned.svg", input: model.file_with_own_lines(seed))
      == by_hand
    expect read_file("owned.svg") == read_file("by_hand.svg")
  })
}
