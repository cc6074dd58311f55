// Reads the layout from a file or from standard input, and refuses one that can't be used.
import cli
import io
import ./layout { Layout }
import ./outcome { bad_input }
import ./owning
import ./reader

// What was read. It counts as piped unless it came from an ordinary file by that file's name.
pub data Input { file: cli.File?, text: Text, is_piped: Bool }

pub fn Input.read(file: cli.File?) -> Input {
  (bytes, is_piped) = read_bytes(file) catch e { fail bad_input("{e}") }
  text = bytes.into_text() else fail bad_input("the layout isn't UTF-8 text")
  Input { file, text, is_piped }
}

// Also returns whether they count as piped.
fn read_bytes(file: cli.File?) -> (List<u8>, Bool) {
  stream = io.reader_or_stdin(file?.path())
  is_stdin = file?.text() is none | some("/dev/stdin" | "/dev/fd/0")
  is_piped = is_stdin or stream.size() is none
  (stream.read_all(), is_piped)
}

pub fn Input.layout(self) -> Layout {
  layout = reader.parse(@text) catch e {
    fail bad_input(match e {
      reader.Mistake(mistake) => "line {mistake.line_number}: {mistake.message}"
      owning.Shortage(short) => {
        "the layout has {short.laid} of {short.name} on the floor, but you own {short.owned}"
      }
    })
  }

  if layout.pieces.is_empty() { fail bad_input("the layout lays no pieces") }
  if layout.laid_count() == 0 { fail bad_input("the layout lifts all of its pieces") }
  layout
}
