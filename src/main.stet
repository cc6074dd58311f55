// The command: it reads a layout, prints what it finds, and may save a picture and a new layout.
import cli
import io
import system
import ./advice { Advice }
import ./floor { Floor }
import ./input { Input }
import ./layout { Layout }
import ./outcome { Outcome, lost_output }
import ./outputs { Output, Outputs }
import ./picture
import ./plan { Plan }
import ./report
import ./saving
import ./scene { Overlay, laid_track }
import ./sketch
import ./survey { Survey }

// Checks whether a layout of toy track closes exactly, and bridges its gaps with spare pieces.
data Options {
  file: cli.File?,        // the layout, or else it's read from standard input
  max_pieces: Count = 8,  // the most pieces in one bridge
  ways: Count = 3,        // how many bridges to show for each pair of ends
  lift: Count?,           // the most pieces that the suggestion may lift first
  svg: cli.File?,         // save a picture of the layout and of each bridge
  save: cli.File?,        // save the layout with the suggestion taken
  no_sketch: Bool,        // don't draw in the terminal
}

type Count = Int where it >= 1

Options is cli.Cli {
  file as "FILE",
  max_pieces as "-n --max-pieces N",
  ways as "-w --ways N",
  lift as "--lift N",
  svg as "--svg FILE",
  save as "--save FILE"
}

// No file is saved until it's known not to be the layout.
claim before io.save(path, _) { last outputs.holds_layout(path, _) returned false }

fn main() -> u8 {
  options = cli.read<Options>("toytrack") catch e { return cli.report(e) }
  outcome = run(options) catch failure {
    return io.report(failure.outcome.exit_code, "toytrack: {system.unquoted_line(failure.message)}")
  }

  outcome.exit_code
}

fn run(options: Options) -> Outcome {
  input = Input.read(options.file)
  layout = input.layout()
  files = Outputs { picture: options.svg?.path(), new_layout: options.save?.path() }
  files.refuse_overwrites(input)

  survey = Survey.of(layout.ends())
  advice = print_report(layout, survey, options)
  if files.picture is some(path) {
    Output.picture.save(path, picture.draw(layout, survey.open, advice))
  }

  if files.new_layout is some(path) { save_suggestion(path, input.text, layout, advice.plan) }
  if survey.open.is_empty() { :closed } else { :open }
}

// The findings are printed before the search, which may take seconds. Returns what it advised.
fn print_report(layout: Layout, survey: Survey, options: Options) -> Advice {
  floor = Floor.of(layout)
  print(report.findings(layout, survey) + report.overlaps(floor.overlaps(layout, survey.open)))

  var advice = Advice.of(layout, floor, survey.open, options.max_pieces, options.ways)
  if options.lift is some(count) { advice = advice.with_lifting(layout, survey, count) }
  if not survey.open.is_empty() { print(report.suggestions(layout, advice)) }
  if not options.no_sketch {
    print(sketch.draw(laid_track(layout), Overlay.of_plan(layout, survey.open, advice.plan)))
  }

  advice
}

fn print(text: Str) {
  io.with_stdout(add => add(text)) catch e { fail lost_output("the report is incomplete: {e}") }
}

fn save_suggestion(path: Path, source: Str, layout: Layout, plan: Plan) {
  if plan.is_empty() {
    io.print_error("toytrack: there's no suggestion, so nothing was saved for --save")
  } else {
    Output.new_layout.save(path, saving.layout_file(source, layout, plan))
  }
}
