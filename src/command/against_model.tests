// Helpers that check what the command prints against the plain model of a train set.
import server/scenarios { CommandResult }
import ../model { Model }
import ./harness { section_of }

const directions: List<Text> = [
  "east", "northeast", "north", "northwest", "west", "southwest", "south", "southeast",
]

// Expects the report to list the model's joints and open ends, with each where the model has it.
pub fn expect_survey(result: CommandResult, model: Model) {
  (joints, open) = model.survey()
  expect result.exit_code == if open.is_empty() { 0 } else { 1 }
  expect section_of(result.stdout, "Ends that meet")
      .join(" ")
      .words()
      .map(word => copy word)
      .sorted()
    == joints.sorted()

  lines = section_of(result.stdout, "Open ends")
  expect lines.size == open.size
  for index, end in open {
    place = end.tip.place
    (x, y) = lines[index].cut('(').1?.cut(')').0.cut(',') else panic("an open end has a place")
    expect lines[index].starts_with("{end.name}: {end.tip.fitting.name} of ")
    expect x.to_float() is some(mm) and (mm - place.x).abs() < 0.0051
    expect y?.trim().to_float() is some(mm) and (mm - place.y).abs() < 0.0051
    expect lines[index].ends_with("facing {directions[place.eighths]}")
  }
}

// Follows a line such as "from 1a lay 2*A  # joins 3b" in the model, as the owner would on the
// floor. Returns how many ends it joins.
pub fn expect_to_lay(edit model: Model, line: Str) -> Int {
  ["from", start, "lay", ..] = line.words().list() else panic("not a bridge: {line}")
  (pieces, some(joined)) = line.trim_prefix("from {start} lay").cut_text("# joins ")
    else panic("a suggested bridge names its finish")

  first = model.laid.size
  model.go_to(start)
  for word in pieces.words() { expect model.lay_spares(word) }

  names = joined.replace(" and ", " ").words().map(name => copy name)
  expect model.survey().1.filter(end => end.name == start or names.has(end.name)) == []
  tips = names.map(name => model.end_called(name))
  expect model.tip.meets(tips[0])
  for tip in tips[1..] {
    expect model.laid[first..].any(piece => piece.branch_meets(tip))
  }

  1 + tips.size
}
