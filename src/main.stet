// The command: it reads a layout, prints what it finds, and may save a picture.
import cli
import io
import system
import ./advice { Advice }
import ./floor { Floor }
import ./layout { Layout }
import ./picture
import ./reader
import ./report
import ./scene { Overlay, laid_track }
import ./sketch
import ./survey { Survey }

// Checks whether a layout of toy track closes exactly, and bridges its gaps with spare pieces.
data Options {
  file: cli.File?,        // the layout, or else it's read from standard input
  max_pieces: Count = 8,  // the most pieces in one bridge
  ways: Count = 3,        // how many bridges to show for each pair of ends
  svg: cli.File?,         // save a picture of the layout and of each bridge
  no_sketch: Bool,        // don't draw in the terminal
}

type Count = Int where it >= 1

Options is cli.Cli {
  file as "FILE", max_pieces as "-n --max-pieces N", ways as "-w --ways N", svg as "--svg FILE"
}

table Outcome | exit_code: u8 {
  closed      | 0
  open        | 1
  bad_input   | 2
  lost_output | 3
}

// Nothing is saved until it's known not to replace the layout.
claim before io.save(_, _) { last holds_layout(_, _, _) returned false }

type Failure { outcome: Outcome, message: Text }

fn read_layout(bytes: [u8]) -> Layout {
  text = bytes.utf8() else fail bad_input("the layout isn't UTF-8 text")
  layout = reader.parse(text) catch e { fail bad_input("line {e.line_number}: {e.message}") }
  if layout.pieces.is_empty() { fail bad_input("the layout lays no pieces") }
  if layout.laid_count() == 0 { fail bad_input("the layout lifts all of its pieces") }
  layout
}

fn bad_input(take message: Text) -> Failure { Failure { outcome: :bad_input, message } }

fn print(text: Str) {
  io.with_stdout(add => add(text)) catch e {
    fail Failure { outcome: :lost_output, message: "the report is incomplete: {e}" }
  }
}

// A layout that was piped in has no file to compare, so this goes by the contents too.
fn holds_layout(output: cli.File, input: cli.File?, bytes: [u8]) -> Bool {
  if input is some(file) and io.is_same_file(file.path(), output.path()) { return true }
  stat = io.stat(output.path()) else return false
  stat.kind is :file and stat.size == bytes.size and io.read(output.path()) == bytes
}

fn unsaved(reason: io.Error) -> Failure {
  Failure { outcome: :lost_output, message: "the picture wasn't saved: {reason}" }
}

fn run(options: Options) -> Outcome {
  bytes = io.reader_or_stdin(options.file?.path()).read_all() catch e { fail bad_input("{e}") }
  layout = read_layout(bytes)
  if options.svg is some(output) {
    is_layout = holds_layout(output, options.file, bytes) catch e { fail unsaved(e) }
    if is_layout { fail bad_input("--svg would overwrite the layout") }
  }

  survey = Survey.of(layout.ends())
  floor = Floor.of(layout)
  print(report.findings(layout, survey) + report.overlaps(floor.overlaps(layout)))

  advice = Advice.of(layout, floor, survey.open, options.max_pieces, options.ways)
  if not survey.open.is_empty() { print(report.suggestions(layout, advice)) }
  if not options.no_sketch {
    print(sketch.draw(laid_track(layout), Overlay.of(layout, survey.open, advice.plan.bridges)))
  }

  if options.svg is some(file) {
    io.save(file.path(), picture.draw(layout, survey.open, advice)) catch e { fail unsaved(e) }
  }

  if survey.open.is_empty() { :closed } else { :open }
}

fn main() -> u8 {
  options = cli.read<Options>("toytrack") catch e { return cli.report(e) }
  outcome = run(options) catch failure {
    return io.report(failure.outcome.exit_code, "toytrack: {system.unquoted_line(failure.message)}")
  }

  outcome.exit_code
}
