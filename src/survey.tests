import ./samples { wooden_layout }

fn survey_of(lines: Str) -> Survey { Survey.of(wooden_layout(lines).ends()) }

test "loops that close have no open end" {
  lines =
    each("", "lay 8*E:right", "lay D 4*E:left A1 2*A2 4*E:left", "lay E:left A 4*E:left A 3*E:left")
  expect survey_of(lines).open.is_empty()
}

test "a shortcut between two switches closes" {
  survey = survey_of("""
    piece R switch straight 144 curve 202 right ends peg socket socket
    lay L:ab 4*E:left R:ba 4*E:left
    from 1c
    lay 2*E:left
    """)
  expect survey.open.is_empty() and survey.joints.size == 13
}

test "an oval with a trailing switch closes, whichever piece is written first" {
  lines = each("lay L:ba 4*E:left A 4*E:left", "lay 4*E:left L:ba 4*E:left A")
  expect survey_of(lines).open.map(end => end.index) == [2]
}
