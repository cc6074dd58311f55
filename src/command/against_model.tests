// Helpers that check what the command prints against the plain model of a train set.
import server/scenarios { CommandResult, read_file, run_command, write_file }
import ../model { Model, number_in, room_for }
import ../reader
import ./harness { section_of }

const directions: List<Text> = [
  "east", "northeast", "north", "northwest", "west", "southwest", "south", "southeast",
]

// Expects the report to list the model's joints and open ends, with each where the model has it.
pub fn expect_survey(result: CommandResult, model: Model) {
  (joints, open) = model.survey()
  expect result.exit_code == if open.is_empty() { 0 } else { 1 }
  expect section_of(result.stdout, "Ends that meet")
      .join(" ")
      .words()
      .map(word => copy word)
      .sorted()
    == joints.sorted()

  lines = section_of(result.stdout, "Open ends")
  expect lines.size == open.size
  for index, end in open {
    place = end.tip.place
    (x, y) = lines[index].cut('(').1?.cut(')').0.cut(',') else panic("an open end has a place")
    expect lines[index].starts_with("{end.name}: {end.tip.fitting.name} of ")
    expect x.to_float() is some(mm) and (mm - place.x).abs() < 0.0051
    expect y?.trim().to_float() is some(mm) and (mm - place.y).abs() < 0.0051
    expect lines[index].ends_with("facing {directions[place.eighths]}")
  }
}

// Follows a line such as "from 1a lay 2*A  # joins 3b" in the model, as the owner would on the
// floor. Returns how many ends it joins.
pub fn expect_to_lay(edit model: Model, line: Str) -> Int {
  ["from", start, "lay", ..] = line.words().list() else panic("not a bridge: {line}")
  (pieces, some(joined)) = line.trim_prefix("from {start} lay").cut_text("# joins ")
    else panic("a suggested bridge names its finish")

  first = model.laid.size
  model.go_to(start)
  for word in pieces.words() { expect model.lay_spares(word) }

  names = joined.replace(" and ", " ").words().map(name => copy name)
  expect model.survey().1.filter(end => end.name == start or names.has(end.name)) == []
  tips = names.map(name => model.end_called(name))
  expect model.tip.meets(tips[0])
  for tip in tips[1..] {
    expect model.laid[first..].any(piece => piece.branch_meets(tip))
  }

  1 + tips.size
}

// Takes the report's suggestion in the model, and expects it to have room and to leave the spares
// that it says. Returns how many ends its bridges join.
pub fn expect_to_take_suggestion(edit model: Model, report: Str) -> Int {
  suggestion = section_of(report, "Suggestion")
  if suggestion[0].strip_prefix("lift ") is some(line) {
    for word in line.cut('#').0.words() { model.lift(word.to_int() else panic("not a number")) }
  }

  staying = model.on_the_floor()
  first_added = model.laid.size
  var joined = 0
  for line in suggestion.filter(line => line.starts_with("from ")) {
    joined += expect_to_lay(edit model, line)
  }

  expect room_for(model.laid[first_added..], staying) is not :blocked
  expect suggestion.last() == "Still spare after that: {model.spares_text()}"
  joined
}

// `read_back` is a run on a file that has taken the report's suggestion, as the model has.
pub fn expect_as_promised(read_back: CommandResult, report: Str, model: Model) {
  expect_survey(read_back, model)
  expect section_of(read_back.stdout, "Open ends") == section_of(report, "Ends still open")
  expect section_of(read_back.stdout, "Gaps") == section_of(report, "Gaps that remain")
}

// Saves the suggestion for the file "track" in its place, and takes it in the model too. Returns
// how many pieces it lifts, or none if there's no suggestion.
pub fn expect_to_lift_and_save(edit model: Model) -> Int? {
  before = copy model
  report = run_command("track --no-sketch -n 3 --lift 2 --save saved").stdout
  if section_of(report, "Suggestion").is_empty() { return none }

  _ = expect_to_take_suggestion(edit model, report)
  was_open = before.survey().1
  for end in model.survey().1 {
    expect was_open.has(end) or number_in(end.name) > before.laid.size
  }

  expect_as_promised(run_command("saved --no-sketch -n 1"), report, model)
  saved = read_file("saved") else panic("there was a suggestion")
  expect reader.parse(saved).kinds.map(kind => Int(kind.spare)) == model.spares
  expect read_file("track") is some(track) and stock_in(saved) == stock_in(track)
  write_file("track", saved)
  write_file("saved", "")
  model.lifted.size - before.lifted.size
}

// How many pieces of each kind a file has, on the floor and spare.
fn stock_in(file: Str) -> List<Int> {
  layout = reader.parse(file)
  var stock = layout.kinds.map(kind => Int(kind.spare))
  for piece in layout.pieces {
    if not piece.is_lifted { stock[piece.kind] += 1 }
  }

  stock
}
