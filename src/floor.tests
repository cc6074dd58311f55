import ./samples { wooden_layout }

fn overlaps_in(lines: Str) -> List<(Size, Size)> {
  layout = wooden_layout(lines)
  Floor.of(layout).overlaps(layout)
}

test "track that's only joined doesn't overlap" {
  lines = each(
    "lay A2 4*E:left A2 4*E:left",
    "lay L:ab A; from 1c; lay E:right A",
    "piece T straight 0.001; piece C curve 3 left 90; lay A T C:left T",
  )
  expect overlaps_in(lines).is_empty()
}

test "track that's stacked or crosses overlaps" {
  expect overlaps_in("lay 9*E:left") == [(8, 0)]

  // The last two come down at x = 230, so the first of them also clips the piece that ends at 216.
  expect overlaps_in("lay 2*D 6*E:left D A") == [(8, 0), (9, 1)]
}

test "parallel track overlaps if it's closer than its width" {
  hairpin = "piece U curve 25 left 180; lay D; skip U:left; lay D"
  expect overlaps_in(hairpin).is_empty()
  expect overlaps_in("width 60; {hairpin}") == [(1, 0)]
}

type Step = straight | left | right

test "the squares find what comparing every pair does" (steps: List<Step>) {
  words = steps.map(step => if step is :straight { "A2" } else { "C:{step.name}" })
  layout = wooden_layout("piece C curve 70 left 90 flips; lay A {words.join(" ")}")
  footprints = layout.pieces.map(piece => Footprint.of(layout, piece))
  floor = Floor.of(layout)
  for footprint in footprints {
    expect floor.piece_under(footprint) == footprints.find_where(other => footprint.overlaps(other))
  }
}
