// The command: it reads a layout, prints what it finds, and may save a picture and a new layout.
import cli
import file_details
import io
import system
import ./advice { Advice }
import ./floor { Floor }
import ./input { Input }
import ./outcome { Failure, Outcome, bad_input, lost_output }
import ./picture
import ./report
import ./saving
import ./scene { Overlay, laid_track }
import ./sketch
import ./survey { Survey }

// Checks whether a layout of toy track closes exactly, and bridges its gaps with spare pieces.
data Options {
  file: cli.File?,        // the layout, or else it's read from standard input
  max_pieces: Count = 8,  // the most pieces in one bridge
  ways: Count = 3,        // how many bridges to show for each pair of ends
  lift: Count?,           // the most pieces that the suggestion may lift first
  svg: cli.File?,         // save a picture of the layout and of each bridge
  save: cli.File?,        // save the layout with the suggestion taken
  no_sketch: Bool,        // don't draw in the terminal
}

type Count = Int where it >= 1

Options is cli.Cli {
  file as "FILE",
  max_pieces as "-n --max-pieces N",
  ways as "-w --ways N",
  lift as "--lift N",
  svg as "--svg FILE",
  save as "--save FILE"
}

table Output | option: Str | noun: Str {
  picture    | "--svg"     | "picture"
  new_layout | "--save"    | "layout"
}

// No file is saved until it's known not to be the layout.
claim before io.save(path, _) { last holds_layout(path, _) returned false }

fn print(text: Str) {
  io.with_stdout(add => add(text)) catch e { fail lost_output("the report is incomplete: {e}") }
}

// Piped text may have come from any files, so this goes by the contents too.
fn holds_layout(path: Path, input: Input) -> Bool {
  if input.file is some(file) and io.is_same_file(file.path(), path) { return true }
  stat = io.stat(path) else return false
  least_size = if input.is_piped { 1 } else { input.text.size }
  if stat.kind is not :file or not (least_size <= stat.size <= input.text.size) { return false }
  input.text.bytes.contains(io.read(path))
}

fn refuse_to_overwrite(output: Output, path: Path, input: Input) {
  is_layout = holds_layout(path, input) catch e { fail unsaved(output, e) }
  if is_layout { fail bad_input("{output.option} would overwrite the layout") }
}

// The file needn't exist yet, and a save would follow a link to it even then.
fn name_one_file(first: Path, second: Path) -> Bool {
  one = file_details.resolve_link(first)
  other = file_details.resolve_link(second)
  io.is_same_file(one, other) or (io.is_within(one, other) and io.is_within(other, one))
}

fn unsaved(output: Output, reason: io.Error) -> Failure {
  lost_output("the {output.noun} wasn't saved: {reason}")
}

fn run(options: Options) -> Outcome {
  input = Input.read(options.file)
  layout = input.layout()

  picture_path = options.svg?.path()
  layout_path = options.save?.path()
  if picture_path is some(path) { refuse_to_overwrite(:picture, path, input) }
  if layout_path is some(path) { refuse_to_overwrite(:new_layout, path, input) }
  if picture_path is some(first) and layout_path is some(second) {
    is_shared = name_one_file(first, second) catch e { fail unsaved(:new_layout, e) }
    if is_shared { fail bad_input("--svg and --save name the same file") }
  }

  survey = Survey.of(layout.ends())
  floor = Floor.of(layout)
  print(report.findings(layout, survey) + report.overlaps(floor.overlaps(layout, survey.open)))

  var advice = Advice.of(layout, floor, survey.open, options.max_pieces, options.ways)
  if options.lift is some(count) { advice = advice.with_lifting(layout, survey, count) }
  if not survey.open.is_empty() { print(report.suggestions(layout, advice)) }
  if not options.no_sketch {
    print(sketch.draw(laid_track(layout), Overlay.of_plan(layout, survey.open, advice.plan)))
  }

  if picture_path is some(path) {
    io.save(path, picture.draw(layout, survey.open, advice)) catch e { fail unsaved(:picture, e) }
  }

  if layout_path is some(path) {
    if advice.plan.is_empty() {
      io.print_error("toytrack: there's no suggestion, so nothing was saved for --save")
    } else {
      text = saving.layout_file(input.text, layout, advice.plan)
      io.save(path, text) catch e { fail unsaved(:new_layout, e) }
    }
  }

  if survey.open.is_empty() { :closed } else { :open }
}

fn main() -> u8 {
  options = cli.read<Options>("toytrack") catch e { return cli.report(e) }
  outcome = run(options) catch failure {
    return io.report(failure.outcome.exit_code, "toytrack: {system.unquoted_line(failure.message)}")
  }

  outcome.exit_code
}
