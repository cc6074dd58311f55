// Puts numbers and directions into words.
import ./geometry { Coordinate, Heading, units_per_mm }

// Rounds to a hundredth, but keeps three digits of anything under 1, so that only 0 reads as 0.
pub fn millimeters(mm: F64) -> Text {
  if mm == 0.0 { return "0" }
  var places = 2
  while mm.abs() * F64(10).powi(places) < 100.0 { places += 1 }
  without_trailing_zeros(mm.to_fixed(places))
}

// The coordinate in millimeters with nothing rounded, as in "288 - 202√2".
pub fn exact(coordinate: Coordinate) -> Text {
  whole = exact_part(coordinate.whole.abs())
  roots = "{exact_part(coordinate.roots.abs())}√2"
  match (coordinate.whole.sign(), coordinate.roots.sign()) {
    (-1, 0) => "-{whole}"
    (_, 0) => whole
    (0, 1) => roots
    (0, _) => "-{roots}"
    (1, 1) => "{whole} + {roots}"
    (1, _) => "{whole} - {roots}"
    (_, 1) => "{roots} - {whole}"
    else => "-{whole} - {roots}"
  }
}

// A unit is 0.0005 mm, so four decimals hold any number of them.
fn exact_part(units: Int) -> Text {
  decimals = units % units_per_mm * 10_000 / units_per_mm
  without_trailing_zeros("{units / units_per_mm}.{decimals.zero_pad(4)}")
}

// The number has to have a decimal point.
fn without_trailing_zeros(number: Str) -> Text {
  var text = copy number
  while text.ends_with("0") { _ = text.pop() }
  text.trim_suffix(".")
}

pub fn compass(heading: Heading) -> Str {
  ["east", "northeast", "north", "northwest", "west", "southwest", "south", "southeast"][heading]
}

expect millimeters(100.0) == "100" and millimeters(-2.328_860) == "-2.33"
expect millimeters(0.000_012_345) == "0.0000123" and millimeters(-0.0) == "0"
expect exact(Coordinate { whole: 576_000, roots: -404_001 }) == "288 - 202.0005√2"
expect exact(Coordinate { whole: -1, roots: 20_000 }) == "10√2 - 0.0005"
expect exact(Coordinate {}) == "0" and exact(Coordinate { roots: -4000 }) == "-2√2"

test "only zero reads as zero" (whole: i32, roots: i32) {
  coordinate = Coordinate { whole, roots }
  expect (millimeters(coordinate.mm()).to_float() == 0.0) == (coordinate == Coordinate {})
}

// Generated parts hardly ever cancel. Those of (√2 - 1)ⁿ come as near to it as any of their size.
test "the least gaps that there can be keep three digits" {
  sign = each(1, -1)
  var coordinate = Coordinate { whole: sign }
  for power in 1..=48 {
    Coordinate { whole, roots } = coordinate
    coordinate = Coordinate { whole: 2 * roots - whole, roots: whole - roots }
    mm = F64(sign) * (F64(2).sqrt() - 1.0).powi(power) / 2000.0
    expect millimeters(coordinate.mm()).to_float() is some(shown)
      and (shown / mm - 1.0).abs() <= 0.005
  }
}

test "an exact offset reads back as the same coordinate" (whole: i32, roots: i32) {
  var read_back = Coordinate {}
  for term in exact(Coordinate { whole, roots }).replace("+ ", "").replace("- ", "-").words() {
    mm = term.trim_suffix("√2").to_float() else panic("{term} isn't a number")
    units = (mm * 2000.0).round().to_int() else panic("{term} is too large")
    if term.ends_with("√2") { read_back.roots += units } else { read_back.whole += units }
  }

  expect read_back == Coordinate { whole, roots }
}
