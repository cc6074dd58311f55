// The command: it reads a layout, prints what it finds, and may save a picture and a new layout.
import cli
import file_details
import io
import system
import ./advice { Advice }
import ./floor { Floor }
import ./layout { Layout }
import ./owning
import ./picture
import ./reader
import ./report
import ./saving
import ./scene { Overlay, laid_track }
import ./sketch
import ./survey { Survey }

// Checks whether a layout of toy track closes exactly, and bridges its gaps with spare pieces.
data Options {
  file: cli.File?,        // the layout, or else it's read from standard input
  max_pieces: Count = 8,  // the most pieces in one bridge
  ways: Count = 3,        // how many bridges to show for each pair of ends
  lift: Count?,           // the most pieces that the suggestion may lift first
  svg: cli.File?,         // save a picture of the layout and of each bridge
  save: cli.File?,        // save the layout with the suggestion taken
  no_sketch: Bool,        // don't draw in the terminal
}

type Count = Int where it >= 1

Options is cli.Cli {
  file as "FILE",
  max_pieces as "-n --max-pieces N",
  ways as "-w --ways N",
  lift as "--lift N",
  svg as "--svg FILE",
  save as "--save FILE"
}

table Outcome | exit_code: u8 {
  closed      | 0
  open        | 1
  bad_input   | 2
  lost_output | 3
}

table Output | option: Str | noun: Str {
  picture    | "--svg"     | "picture"
  new_layout | "--save"    | "layout"
}

// No file is saved until it's known not to be the layout.
claim before io.save(path, _) { last holds_layout(path, _) returned false }

type Failure { outcome: Outcome, message: Text }

// What was read. It counts as piped unless it came from an ordinary file by that file's name.
data Input { file: cli.File?, bytes: List<u8>, is_piped: Bool }

fn Input.read(file: cli.File?) -> Input {
  stream = io.reader_or_stdin(file?.path())
  is_stdin = file?.text() is none | some("/dev/stdin" | "/dev/fd/0")
  is_piped = is_stdin or stream.size() is none
  Input { file, bytes: stream.read_all(), is_piped }
}

fn read_layout(text: Str) -> Layout {
  layout = reader.parse(text) catch e {
    fail bad_input(match e {
      reader.Mistake(mistake) => "line {mistake.line_number}: {mistake.message}"
      owning.Shortage(short) => {
        "the layout has {short.laid} of {short.name} on the floor, but you own {short.owned}"
      }
    })
  }

  if layout.pieces.is_empty() { fail bad_input("the layout lays no pieces") }
  if layout.laid_count() == 0 { fail bad_input("the layout lifts all of its pieces") }
  layout
}

fn bad_input(take message: Text) -> Failure { Failure { outcome: :bad_input, message } }

fn print(text: Str) {
  io.with_stdout(add => add(text)) catch e {
    fail Failure { outcome: :lost_output, message: "the report is incomplete: {e}" }
  }
}

// Piped text may have come from any files, so this goes by the contents too.
fn holds_layout(path: Path, input: Input) -> Bool {
  if input.file is some(file) and io.is_same_file(file.path(), path) { return true }
  stat = io.stat(path) else return false
  least_size = if input.is_piped { 1 } else { input.bytes.size }
  if stat.kind is not :file or not (least_size <= stat.size <= input.bytes.size) { return false }
  input.bytes.contains(io.read(path))
}

fn refuse_to_overwrite(output: Output, path: Path, input: Input) {
  is_layout = holds_layout(path, input) catch e { fail unsaved(output, e) }
  if is_layout { fail bad_input("{output.option} would overwrite the layout") }
}

// The file needn't exist yet, and a save would follow a link to it even then.
fn name_one_file(first: Path, second: Path) -> Bool {
  one = file_details.resolve_link(first)
  other = file_details.resolve_link(second)
  io.is_same_file(one, other) or (io.is_within(one, other) and io.is_within(other, one))
}

fn unsaved(output: Output, reason: io.Error) -> Failure {
  Failure { outcome: :lost_output, message: "the {output.noun} wasn't saved: {reason}" }
}

fn run(options: Options) -> Outcome {
  input = Input.read(options.file) catch e { fail bad_input("{e}") }
  source = input.bytes.utf8() else fail bad_input("the layout isn't UTF-8 text")
  layout = read_layout(source)

  picture_path = options.svg?.path()
  layout_path = options.save?.path()
  if picture_path is some(path) { refuse_to_overwrite(:picture, path, input) }
  if layout_path is some(path) { refuse_to_overwrite(:new_layout, path, input) }
  if picture_path is some(first) and layout_path is some(second) {
    is_shared = name_one_file(first, second) catch e { fail unsaved(:new_layout, e) }
    if is_shared { fail bad_input("--svg and --save name the same file") }
  }

  survey = Survey.of(layout.ends())
  floor = Floor.of(layout)
  print(report.findings(layout, survey) + report.overlaps(floor.overlaps(layout, survey.open)))

  var advice = Advice.of(layout, floor, survey.open, options.max_pieces, options.ways)
  if options.lift is some(count) { advice = advice.with_lifting(layout, survey, count) }
  if not survey.open.is_empty() { print(report.suggestions(layout, advice)) }
  if not options.no_sketch {
    print(sketch.draw(laid_track(layout), Overlay.of_plan(layout, survey.open, advice.plan)))
  }

  if picture_path is some(path) {
    io.save(path, picture.draw(layout, survey.open, advice)) catch e { fail unsaved(:picture, e) }
  }

  if layout_path is some(path) {
    if advice.plan.is_empty() {
      io.print_error("toytrack: there's no suggestion, so nothing was saved for --save")
    } else {
      text = saving.layout_file(source, layout, advice.plan)
      io.save(path, text) catch e { fail unsaved(:new_layout, e) }
    }
  }

  if survey.open.is_empty() { :closed } else { :open }
}

fn main() -> u8 {
  options = cli.read<Options>("toytrack") catch e { return cli.report(e) }
  outcome = run(options) catch failure {
    return io.report(failure.outcome.exit_code, "toytrack: {system.unquoted_line(failure.message)}")
  }

  outcome.exit_code
}
