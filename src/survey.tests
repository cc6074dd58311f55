import ./samples { wooden_layout }

fn survey_of(lines: Str) -> Survey { Survey.of(wooden_layout(lines).ends()) }

fn gaps_in(lines: Str) -> List<Text> {
  survey_of(lines).gaps().map(gap => "{gap.first.name()}-{gap.second.name()}")
}

test "loops that close have no open end" {
  lines =
    each("", "lay 8*E:right", "lay D 4*E:left A1 2*A2 4*E:left", "lay E:left A 4*E:left A 3*E:left")
  expect survey_of(lines).open.is_empty()
}

test "a shortcut between two switches closes" {
  survey = survey_of("""
    piece R switch straight 144 curve 202 right ends peg socket socket
    lay L:ab 4*E:left R:ba 4*E:left
    from 1c
    lay 2*E:left
    """)
  expect survey.open.is_empty() and survey.joints.size == 13
}

test "each open end is paired with the nearest" {
  expect gaps_in("lay 4*E:left; skip A; lay 4*E:left; skip A") == ["1a-8b", "4b-5a"]
  expect gaps_in("lay A") == ["1a-1b"]
  expect gaps_in("lay L:ab; skip D; lay D") == ["1a-2a", "1b-2a", "1c-2a", "1b-2b"]
}

test "a lone open end has no gap, but is still open" {
  survey = survey_of("lay L:ab 4*E:left A 4*E:left")
  expect survey.open.map(end => end.name()) == ["1c"] and survey.gaps().is_empty()
}

test "a tie goes to the end listed first, however the layout is turned" {
  // 3c is exactly as far from 1a as from 2b.
  lines = "skip {each(0..8)}*E:left; lay E:right E:left; skip 2*E:left L:ac; lay L:ab"
  expect gaps_in(lines) == ["1a-2b", "2b-3a", "2b-3b", "1a-3c"]
}
