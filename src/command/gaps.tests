// The joints, open ends and gaps that the command reports.
import random
import server/scenarios { run_command }
import ../model { Model }
import ./against_model { expect_survey }
import ./harness { expect_report, with_tool }

test "an oval without its sides has a gap on each side" with scenarios {
  layout = """
    piece D straight 216
    piece E curve 202 left flips
    lay 4*E:left
    skip 2*D
    lay 4*E:left
    """
  expect_report(layout, """
    The layout doesn't close: 8 pieces, 6 joints, 4 open ends.

    Ends that meet:
      1b=2a  2b=3a  3b=4a  5b=6a  6b=7a  7b=8a

    Open ends:
      1a: socket of E at (0, 0), facing west
      4b: peg of E at (0, 404), facing west
      5a: socket of E at (-432, 404), facing east
      8b: peg of E at (-432, 0), facing east

    Gaps:
      1a to 8b: 432 mm apart
        exactly -432 mm east and 0 mm north
      4b to 5a: 432 mm apart
        exactly -432 mm east and 0 mm north

    The spares make no bridge of up to 8 pieces.

    """)
}

test "an unfinished passing loop has a gap on each track" with scenarios {
  layout = """
    piece A straight 144
    piece D straight 216
    piece E curve 202 left flips
    piece L switch straight 144 curve 202 left
    piece M switch straight 144 curve 202 right ends peg socket socket
    lay L:ab A
    skip D
    lay A M:ba 4*E:left 4*A D 4*E:left
    from 1c lay E:right
    from 4c lay E:left
    """
  expect_report(layout, """
    The layout doesn't close: 19 pieces, 18 joints, 4 open ends.

    Ends that meet:
      1a=17b  1b=2a  1c=18a  3b=4b  4a=5a  4c=19b  5b=6a  6b=7a
      7b=8a  8b=9a  9b=10a  10b=11a  11b=12a  12b=13a  13b=14a  14b=15a
      15b=16a  16b=17a

    Open ends:
      2b: peg of A at (288, 0), facing east
      3a: socket of A at (504, 0), facing west
      18b: peg of E at (285.67, 118.33), facing east
      19a: socket of E at (506.33, 118.33), facing west

    Gaps:
      2b to 3a: 216 mm apart
        exactly 216 mm east and 0 mm north
      18b to 19a: 220.66 mm apart
        exactly 792 - 404√2 mm east and 0 mm north

    The spares make no bridge of up to 8 pieces.

    """)
}

test "a hole is reported when it's longer than the track on each side" with scenarios {
  layout = """
    piece A straight 144
    piece D straight 216
    lay 2*A
    skip 3*D
    lay 2*A
    """
  expect_report(layout, """
    The layout doesn't close: 4 pieces, 2 joints, 4 open ends.

    Ends that meet:
      1b=2a  3b=4a

    Open ends:
      1a: socket of A at (0, 0), facing west
      2b: peg of A at (288, 0), facing east
      3a: socket of A at (936, 0), facing west
      4b: peg of A at (1224, 0), facing east

    Gaps:
      1a to 2b: 288 mm apart
        exactly 288 mm east and 0 mm north
      2b to 3a: 648 mm apart
        exactly 648 mm east and 0 mm north
      3a to 4b: 288 mm apart
        exactly 288 mm east and 0 mm north

    The spares make no bridge of up to 8 pieces.

    """)
}

test "a loop that overshoots keeps its gap when its ends face others" with scenarios {
  layout = """
    piece A straight 144
    piece D straight 216
    piece E curve 202 left flips
    lay 4*A 4*E:left E:right 2*E:left E:right 4*E:left
    from 4b
    skip 2*D
    lay A
    from 1a
    skip 2*D
    lay A
    """
  expect_report(layout, """
    The layout doesn't close: 18 pieces, 15 joints, 6 open ends.

    Ends that meet:
      1b=2a  2b=3a  3b=4a  4b=5a  5b=6a  6b=7a  7b=8a  8b=9a
      9b=10a  10b=11a  11b=12a  12b=13a  13b=14a  14b=15a  15b=16a

    Open ends:
      1a: socket of A at (0, 0), facing west
      16b: peg of E at (4.66, 0), facing east
      17a: socket of A at (1008, 0), facing west
      17b: peg of A at (1152, 0), facing east
      18a: socket of A at (-576, 0), facing west
      18b: peg of A at (-432, 0), facing east

    Gaps:
      1a to 18b: 432 mm apart
        exactly -432 mm east and 0 mm north
      1a to 16b: 4.66 mm apart
        exactly 576 - 404√2 mm east and 0 mm north
      16b to 17a: 1003.34 mm apart
        exactly 432 + 404√2 mm east and 0 mm north
      16b to 17b: 1147.34 mm apart, 180° out of line, a peg doesn't fit a peg
        exactly 576 + 404√2 mm east and 0 mm north
      1a to 18a: 576 mm apart, 180° out of line, a socket doesn't fit a socket
        exactly -576 mm east and 0 mm north

    The spares make no bridge of up to 8 pieces.

    """)
}

test "ends that point the same way have a gap if nothing faces them" with scenarios {
  layout = """
    piece E curve 202 left flips
    lay 4*E:left
    """
  expect_report(layout, """
    The layout doesn't close: 4 pieces, 3 joints, 2 open ends.

    Ends that meet:
      1b=2a  2b=3a  3b=4a

    Open ends:
      1a: socket of E at (0, 0), facing west
      4b: peg of E at (0, 404), facing west

    Gaps:
      1a to 4b: 404 mm apart, 180° out of line
        exactly 0 mm east and 404 mm north

    The spares make no bridge of up to 8 pieces.

    """)
}

test "ends in the same place have a gap if their connectors don't fit" with scenarios {
  layout = """
    piece Q curve 110 left 90 ends clip clip
    piece S straight 128 ends clip clip
    piece T straight 128 ends clip peg
    lay S 2*Q:right T 2*Q:right
    """
  expect_report(layout, """
    The layout doesn't close: 6 pieces, 5 joints, 2 open ends.

    Ends that meet:
      1a=6a  1b=2b  2a=3b  3a=4a  5a=6b

    Open ends:
      4b: peg of T at (0, -220), facing west
      5b: clip of Q at (0, -220), facing east

    Gaps:
      4b to 5b: in the same place, a peg doesn't fit a clip

    The spares make no bridge of up to 8 pieces.

    """)
}

test "a gap of a few micrometers is shown to three digits" with scenarios {
  layout = """
    piece A straight 144
    piece B straight 139.34
    piece E curve 202 left flips
    lay 3*A B 4*E:left E:right 2*E:left E:right 4*E:left
    """
  expect_report(layout, """
    The layout doesn't close: 16 pieces, 15 joints, 2 open ends.

    Ends that meet:
      1b=2a  2b=3a  3b=4a  4b=5a  5b=6a  6b=7a  7b=8a  8b=9a
      9b=10a  10b=11a  11b=12a  12b=13a  13b=14a  14b=15a  15b=16a

    Open ends:
      1a: socket of A at (0, 0), facing west
      16b: peg of E at (-0.00228, 0), facing east

    Gaps:
      1a to 16b: 0.00228 mm apart
        exactly 571.34 - 404√2 mm east and 0 mm north

    The spares make no bridge of up to 8 pieces.

    """)
}

test "the gaps that remain after a suggestion are between facing ends too" with scenarios {
  layout = """
    piece A straight 144
    piece D straight 216
    piece E curve 202 left flips
    piece L switch straight 144 curve 202 left
    piece M switch straight 144 curve 202 right ends peg socket socket
    lay L:ab A
    skip D
    lay A M:ba 4*E:left A
    skip A
    lay 2*A D 4*E:left
    from 1c lay E:right
    from 4c lay E:left
    spare A
    """
  expect_report(layout, """
    The layout doesn't close: 18 pieces, 16 joints, 6 open ends.

    Ends that meet:
      1a=16b  1b=2a  1c=17a  3b=4b  4a=5a  4c=18b  5b=6a  6b=7a
      7b=8a  8b=9a  10b=11a  11b=12a  12b=13a  13b=14a  14b=15a  15b=16a

    Open ends:
      2b: peg of A at (288, 0), facing east
      3a: socket of A at (504, 0), facing west
      9b: peg of A at (648, 404), facing west
      10a: socket of A at (504, 404), facing east
      17b: peg of E at (285.67, 118.33), facing east
      18a: socket of E at (506.33, 118.33), facing west

    Gaps:
      2b to 3a: 216 mm apart
        exactly 216 mm east and 0 mm north
      9b to 10a: 144 mm apart
        exactly -144 mm east and 0 mm north
      17b to 18a: 220.66 mm apart
        exactly 792 - 404√2 mm east and 0 mm north

    Bridges, if you build just one:
      9b to 10a (1 way)
        from 9b lay A

    Suggestion:
      from 9b lay A  # joins 10a
      That takes 1 piece, and leaves 4 open ends.
      Still spare after that: nothing

    Ends still open:
      2b: peg of A at (288, 0), facing east
      3a: socket of A at (504, 0), facing west
      17b: peg of E at (285.67, 118.33), facing east
      18a: socket of E at (506.33, 118.33), facing west

    Gaps that remain:
      2b to 3a: 216 mm apart
        exactly 216 mm east and 0 mm north
      17b to 18a: 220.66 mm apart
        exactly 792 - 404√2 mm east and 0 mm north

    """)
}

test "the report lists the joints and open ends that a plain model has" (seed: u64) with scenarios {
  var rng = random.new(seed)
  var model = Model.draw(edit rng)
  for _ in 0..4 {
    model.lay_some(edit rng, 1 + rng.below(6))
    ends = model.ends()
    model.go_to(ends[rng.below(ends.size)].name)
  }

  with_tool(() => expect_survey(run_command("--no-sketch", input: model.file), model))
}
