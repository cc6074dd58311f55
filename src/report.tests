import ./samples { wooden_layout }

fn findings_in(lines: Str) -> Text {
  layout = wooden_layout(lines)
  findings(layout, Survey.of(layout.ends()))
}

test "a closed layout lists its joints" {
  expect findings_in("lay A 4*E:left A 4*E:left") == """
    The layout closes exactly: 10 pieces, 10 joints, 0 open ends.

    Ends that meet:
      1a=10b  1b=2a  2b=3a  3b=4a  4b=5a  5b=6a  6b=7a  7b=8a
      8b=9a  9b=10a

    """
}

test "a loop that only closes under strain has a gap" {
  expect findings_in("lay 4*A 4*E:left E:right 2*E:left E:right 4*E:left").ends_with("""
    Open ends:
      1a: socket of A at (0, 0), facing west
      16b: peg of E at (4.66, 0), facing east

    Gaps:
      1a to 16b: 4.66 mm apart
        exactly 576 - 404√2 mm east and 0 mm north

    """)
}

test "a gap of less than a nanometer is reported" {
  lines = """
    piece S straight 665.857
    piece C curve 235.416 left flips
    lay S 4*E:left C:right 2*C:left C:right 4*E:left
    """
  expect findings_in(lines).contains("1a to 13b: 0.000000000751 mm apart\n")
}

test "ends in the same place don't join if they're out of line or don't fit" {
  pegs = "piece P straight 144 ends peg peg; lay A 4*E:left P 4*E:left"
  expect findings_in(pegs).contains("5b to 6a: in the same place, a peg doesn't fit a peg\n")
  teardrop = "piece R straight 202; lay R 6*E:left R"
  expect findings_in(teardrop).ends_with("1a to 8b: in the same place, 90° out of line\n")
}
