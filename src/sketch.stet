// Draws track as text. A Braille character is a grid of 2 by 4 dots, which are about square.
import ./outline { Bounds, Spot }
import ./scene { Marker, Overlay, Stretch, bounds_of }

// The track is scaled to fit this many characters, and the margins leave room for labels.
const max_columns = 64
const max_rows = 20
const margin_columns = 6
const margin_rows = 1

const added_mark = '#'

// The bit of a Braille character for each row and column of dots.
const dot_bits: [[u8; 2]; 4] = [[0x01, 0x08], [0x02, 0x10], [0x04, 0x20], [0x40, 0x80]]

type Cell = dots(u8) | added | letter(Char)

type Canvas { bounds: Bounds, dots_per_mm: F64, rows: List<List<Cell>> }

// There has to be some laid track that the overlay doesn't lift.
pub fn draw(laid: [Stretch], overlay: Overlay) -> Text {
  staying = laid.filter(stretch => not overlay.lifts(stretch))
  var canvas = Canvas.new(bounds_of(staying, [overlay], 0.0))
  for stretch in staying { canvas.trace(stretch, is_added: false) }
  for stretch in overlay.added { canvas.trace(stretch, is_added: true) }
  for marker in overlay.markers { canvas.label(marker) }

  var picture = canvas.text()
  if not overlay.added.is_empty() {
    picture += "\nThe suggested pieces are drawn as {added_mark}.\n"
  }

  picture
}

fn Canvas.new(bounds: Bounds) -> Canvas {
  width = bounds.east - bounds.west
  height = bounds.north - bounds.south
  dots_per_mm = 1.0 / max(width / F64(2 * max_columns - 1), height / F64(4 * max_rows - 1))
  row = List.filled(max_columns + 2 * margin_columns, Cell.dots(0))
  Canvas { bounds, dots_per_mm, rows: List.filled(max_rows + 2 * margin_rows, row) }
}

// The dot's column and row.
fn Canvas.dot_at(self, x: F64, y: F64) -> (Int, Int) {
  column = ((x - @bounds.west) * @dots_per_mm).round().to_int_clamped(0, 2 * max_columns - 1)
  row = ((@bounds.north - y) * @dots_per_mm).round().to_int_clamped(0, 4 * max_rows - 1)
  (column + 2 * margin_columns, row + 4 * margin_rows)
}

fn Canvas.trace(edit self, stretch: Stretch, is_added: Bool) {
  for line in stretch.lines {
    for index in 1..line.size { @join(line[index - 1], line[index], is_added) }
  }
}

fn Canvas.join(edit self, start: Spot, finish: Spot, is_added: Bool) {
  dots = (finish.x - start.x).hypot(finish.y - start.y) * @dots_per_mm
  steps = 1 + (dots.to_int() else panic("a line is no longer than the canvas"))
  for step in 0..=steps {
    part = F64(step) / F64(steps)
    (x, y) = @dot_at(start.x + (finish.x - start.x) * part, start.y + (finish.y - start.y) * part)
    edit cell = @rows[y / 4][x / 2]
    if is_added {
      cell = :added
    } else if cell is :dots(bits) {
      cell = :dots(bits | dot_bits[y % 4][x % 2])
    }
  }
}

// Writes the label in the nearest blank space. In a crowd there may be none, and it's left out.
fn Canvas.label(edit self, marker: Marker) {
  (x, y) = @dot_at(marker.spot.x, marker.spot.y)
  size = marker.label.size
  centered = x / 2 - size / 2
  for row_offset in [-1, 1, 0] {
    for column in [centered, x / 2 + 2, x / 2 - size - 1] {
      edit row = @rows[y / 4 + row_offset]
      if column < 1 or column + size >= row.size { continue }
      if row[column - 1..column + size + 1].any(cell => cell != :dots(0)) { continue }
      for index, letter in marker.label.char_list() { row[column + index] = :letter(letter) }
      return
    }
  }
}

fn Cell.char(self) -> Char {
  match self {
    :dots(0) => ' '
    :dots(bits) => Char.of(0x2800 + u32(bits)) else panic("every Braille pattern is a character")
    :added => added_mark
    :letter(letter) => letter
  }
}

// Blank rows are left out at the top and the bottom.
fn Canvas.text(self) -> Text {
  var text = ""
  for row in @rows {
    var line = ""
    for cell in row { line.push_char(cell.char()) }
    text += "{line.trim_end()}\n"
  }

  "\n{text.trim_chars("\n")}\n"
}
