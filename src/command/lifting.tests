// Lifting track, by a `lift` line or by --lift.
import server/scenarios { CommandResult, read_file, run_command, write_file }
import ../samples { wooden }
import ./harness { expect_report, refusal, with_tool }

pub const strained_loop = """
  # Closes only with a push.
  piece A straight 144
  piece D straight 216
  piece E curve 202 left flips
  lay A 2*E:left A E:left D 3*E:left 2*A 2*E:left
  spare D

  """

pub const strained_findings = """
  The layout doesn't close: 13 pieces, 12 joints, 2 open ends.

  Ends that meet:
    1b=2a  2b=3a  3b=4a  4b=5a  5b=6a  6b=7a  7b=8a  8b=9a
    9b=10a  10b=11a  11b=12a  12b=13a

  Open ends:
    1a: socket of A at (0, 0), facing west
    13b: peg of E at (-8.74, 8.74), facing east

  Gaps:
    1a to 13b: 12.35 mm apart
      exactly 144 - 108√2 mm east and 108√2 - 144 mm north

  The spares make no bridge of up to 8 pieces.

  """

pub const strained_suggestion = """

  Suggestion:
    lift 1 11 12 13  # 2*A 2*E
    from 2a lay E:right D E:right  # joins 10b
    That lifts 4 pieces, lays 3 pieces, and closes the layout exactly.
    Still spare after that: 2*A

  """

test "lifted pieces have no ends, and their numbers aren't used again" with scenarios {
  layout = """
    piece A straight 144
    piece E curve 202 left flips
    lay 2*A 4*E:left 2*A 4*E:left
    lift 7 8
    from 6b lay A
    spare A
    """
  expect_report(layout, """
    The layout doesn't close: 11 pieces, 10 joints, 2 open ends.

    Ends that meet:
      1a=12b  1b=2a  2b=3a  3b=4a  4b=5a  5b=6a  6b=13a  9b=10a
      10b=11a  11b=12a

    Open ends:
      9a: socket of E at (0, 404), facing east
      13b: peg of A at (144, 404), facing west

    Gaps:
      9a to 13b: 144 mm apart
        exactly 144 mm east and 0 mm north

    Bridges, if you build just one:
      9a to 13b (1 way)
        from 9a lay A

    Suggestion:
      from 9a lay A  # joins 13b
      That takes 1 piece, and closes the layout exactly.
      Still spare after that: nothing

    """)
}

test "a strained loop is lifted and relaid, and then reads back as closed" with scenarios {
  closed = """
    The layout closes exactly: 12 pieces, 12 joints, 0 open ends.

    Ends that meet:
      2a=14b  2b=3a  3b=4a  4b=5a  5b=6a  6b=7a  7b=8a  8b=9a
      9b=10a  10b=16a  14a=15b  15a=16b

    """
  with_tool(() => {
    write_file("loop.track", strained_loop)
    expect run_command("loop.track --no-sketch --lift 4 --save fixed.track")
      == CommandResult { exit_code: 1, stdout: strained_findings + strained_suggestion }
    expect read_file("fixed.track") == strained_loop.trim_suffix("spare D\n") + """
      lift 1 11 12 13  # 2*A 2*E
      from 2a lay E:right D E:right  # joins 10b
      spare 2*A

      """
    expect run_command("fixed.track --no-sketch") == CommandResult { exit_code: 0, stdout: closed }
    expect run_command("fixed.track --lift 4") == run_command("fixed.track")
    expect run_command("loop.track --no-sketch --lift 4 --save loop.track")
      == refusal("--save would overwrite the layout")
  })
}

test "the report says when lifting too few pieces doesn't help" with scenarios {
  expect_report(
    strained_loop,
    "{strained_findings}\nLifting up to 3 pieces doesn't help.\n",
    "--lift 3",
  )
}

test "a loop that overshoots by a piece closes when that's lifted" with scenarios {
  layout = """
    piece A straight 144
    piece E curve 202 left flips
    lay 2*A 4*E:left A 4*E:left
    """
  report = """
    The layout doesn't close: 11 pieces, 10 joints, 2 open ends.

    Ends that meet:
      1b=2a  2b=3a  3b=4a  4b=5a  5b=6a  6b=7a  7b=8a  8b=9a
      9b=10a  10b=11a

    Open ends:
      1a: socket of A at (0, 0), facing west
      11b: peg of E at (144, 0), facing east

    Gaps:
      1a to 11b: 144 mm apart
        exactly 144 mm east and 0 mm north

    Overlaps:
      piece 11 lies across piece 1

    The spares make no bridge of up to 8 pieces.

    Suggestion:
      lift 1  # A
      That lifts 1 piece, lays 0 pieces, and closes the layout exactly.
      Still spare after that: A

    """
  expect_report(layout, report, "--lift 2")
}

test "a lifted piece can fill another hole" with scenarios {
  layout = """
    piece A straight 144
    piece A1 straight 108
    piece E curve 202 left flips
    lay A1 4*E:left A
    skip A1
    lay 4*E:left A1
    spare A
    """
  report = """
    The layout doesn't close: 11 pieces, 9 joints, 4 open ends.

    Ends that meet:
      1b=2a  2b=3a  3b=4a  4b=5a  5b=6a  7b=8a  8b=9a  9b=10a
      10b=11a

    Open ends:
      1a: socket of A1 at (0, 0), facing west
      6b: peg of A at (-36, 404), facing west
      7a: socket of E at (-144, 404), facing east
      11b: peg of A1 at (-36, 0), facing east

    Gaps:
      1a to 11b: 36 mm apart
        exactly -36 mm east and 0 mm north
      6b to 7a: 108 mm apart
        exactly -108 mm east and 0 mm north

    The spares make no bridge of up to 8 pieces.

    Suggestion:
      lift 1  # A1
      from 2a lay A  # joins 11b
      from 6b lay A1  # joins 7a
      That lifts 1 piece, lays 2 pieces, and closes the layout exactly.
      Still spare after that: nothing

    """
  expect_report(layout, report, "--lift 2")
}

test "a siding isn't lifted to fill a hole, since that would leave it bare" with scenarios {
  layout = """
    piece A straight 144
    piece E curve 202 left flips
    piece L switch straight 144 curve 202 left
    lay L:ab 4*E:left
    skip A
    lay 4*E:left
    from 1c lay A
    """
  report = """
    The layout doesn't close: 10 pieces, 9 joints, 3 open ends.

    Ends that meet:
      1a=9b  1b=2a  1c=10a  2b=3a  3b=4a  4b=5a  6b=7a  7b=8a
      8b=9a

    Open ends:
      5b: peg of E at (144, 404), facing west
      6a: socket of E at (0, 404), facing east
      10b: peg of A at (244.66, 160.99), facing northeast

    Gaps:
      5b to 6a: 144 mm apart
        exactly -144 mm east and 0 mm north
      5b to 10b: 263.03 mm apart, 45° out of line, a peg doesn't fit a peg
        exactly 173√2 - 144 mm east and -202 - 29√2 mm north

    The spares make no bridge of up to 8 pieces.

    Lifting up to 2 pieces doesn't help.

    """
  expect_report(layout, report, "--lift 2")
}

test "the sketch leaves out what the suggestion lifts" with scenarios {
  with_tool(() => {
    layout = wooden + "lay D 4*E:left A 4*E:left\nspare A\n"
    lifted = run_command("--lift 1", input: layout).stdout
    by_hand = run_command("", input: layout + "lift 1").stdout
    expect lifted.cut_text("Still spare after that: D\n").1 is some(sketch)
      and sketch.contains("#")
      and by_hand.ends_with(sketch)
  })
}

test "lifting is only said not to help if ends stay open" with scenarios {
  with_tool(() => {
    expect run_command("oval --lift 2") == run_command("oval")
    expect run_command("oval --lift 0").exit_code == 2

    write_file("switch", wooden + "lay 4*E:left A 4*E:left\nspare L\n")
    expect run_command("switch --no-sketch --lift 1").stdout
      == run_command("switch --no-sketch").stdout + "\nLifting up to 1 piece doesn't help.\n"
  })
}
