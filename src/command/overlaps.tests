// The notes on pieces that lie across others.
import random
import server/scenarios { run_command }
import ../floor { Footprint }
import ../model { Model, number_in }
import ../reader
import ../samples { wooden }
import ./harness { expect_report, section_of, with_tool }

test "a layout that crosses itself can still close" with scenarios {
  with_tool(() => {
    eight = run_command("", input: wooden + "piece R straight 404\nlay R 6*E:left R 6*E:right")
    expect eight.exit_code == 0
    expect eight.stdout.contains("Overlaps:\n  piece 8 lies across piece 1\n")
  })
}

test "a loop that overshoots by less than its width isn't said to cross itself" with scenarios {
  layout = """
    piece A straight 144
    piece B straight 104.001
    piece E curve 202 left flips
    lay A 4*E:left B 4*E:left
    """
  expect_report(layout, """
    The layout doesn't close: 10 pieces, 9 joints, 2 open ends.

    Ends that meet:
      1b=2a  2b=3a  3b=4a  4b=5a  5b=6a  6b=7a  7b=8a  8b=9a
      9b=10a

    Open ends:
      1a: socket of A at (0, 0), facing west
      10b: peg of E at (40, 0), facing east

    Gaps:
      1a to 10b: 40 mm apart
        exactly 39.999 mm east and 0 mm north

    The spares make no bridge of up to 8 pieces.

    """)
}

test "a loop that overshoots by just its width is said to cross itself" with scenarios {
  layout = """
    piece A straight 144
    piece B straight 114
    piece E curve 202 left flips
    width 30
    lay A 4*E:left B 4*E:left
    """
  expect_report(layout, """
    The layout doesn't close: 10 pieces, 9 joints, 2 open ends.

    Ends that meet:
      1b=2a  2b=3a  3b=4a  4b=5a  5b=6a  6b=7a  7b=8a  8b=9a
      9b=10a

    Open ends:
      1a: socket of A at (0, 0), facing west
      10b: peg of E at (30, 0), facing east

    Gaps:
      1a to 10b: 30 mm apart
        exactly 30 mm east and 0 mm north

    Overlaps:
      piece 10 lies across piece 1

    The spares make no bridge of up to 8 pieces.

    """)
}

// The overlap notes by the rule's words, from comparing every pair of pieces. Also returns how many
// pairs overlap and go without a note.
fn notes_for(model: Model, width: Int) -> (List<Text>, Int) {
  layout = reader.parse("{model.file}width {width}")
  footprints = layout.pieces.map(piece => Footprint.of(layout, piece))
  open = model.survey().1
  var notes = List<Text>(), excused = 0
  for upper in 1..=footprints.size {
    for lower in 1..upper {
      if not footprints[upper - 1].overlaps(footprints[lower - 1]) { continue }
      is_strained = open.any(one => open.any(other => {
        number_in(one.name) == upper
          and number_in(other.name) == lower
          and one.tip.nearly_meets(other.tip, F64(width))
      }))

      if not is_strained {
        notes.push("piece {upper} lies across piece {lower}")
        break
      }

      excused += 1
    }
  }

  (notes, excused)
}

// The model's sizes are multiples of 50 mm, so ends are often just one of these widths apart.
fn expect_overlap_notes(seed: u64) -> Int {
  var rng = random.new(seed)
  var model = Model.draw(edit rng)
  for _ in 0..6 {
    model.lay_some(edit rng, rng.between(1, 3))
    ends = model.ends()
    model.go_to(ends[rng.below(ends.size)].name)
    _ = model.skip_some(edit rng, rng.below(2))
  }

  width = [40, 50, 100, 101, 200][rng.below(5)]
  (notes, excused) = notes_for(model, width)
  report = run_command("--no-sketch", input: "{model.file}width {width}").stdout
  expect section_of(report, "Overlaps") == notes
  excused
}

test "a piece is noted against the earliest under it, but for a strained joint" (seed: u64)
    with scenarios {
  with_tool(() => { _ = expect_overlap_notes(seed) })
}

test "the model's layouts have plenty of strained joints that overlap" with scenarios {
  set_time_limit(120s)
  with_tool(() => {
    var excused = 0
    for seed in 0..300 { excused += expect_overlap_notes(u64(seed)) }
    expect excused >= 20
  })
}
