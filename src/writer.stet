// Writes the lines and words of a layout file, as the report, the picture and --save all show them.
import ./bridge { Bridge }
import ./layout { Layout, PieceEnd }
import ./plan { Plan }
import ./reader { max_repeats }

// The lines of a layout file that carry out the plan.
pub fn plan_lines(layout: Layout, plan: Plan) -> List<Text> {
  lines = plan.bridges.map(
    bridge => "{bridge_line(layout, bridge)}  # joins {end_names(bridge.ends()[1..])}"
  )
  if plan.lifted.is_empty() { lines } else { [lift_line(layout, plan.lifted)] + lines }
}

fn lift_line(layout: Layout, lifted: [Size]) -> Text {
  var counts = List.filled(layout.kinds.size, Size(0))
  for position in lifted { counts[layout.pieces[position].kind] += 1 }
  numbers = lifted.map(position => "{position + 1}")
  "lift {numbers.join(" ")}  # {handful_text(layout, counts)}"
}

// The line of a layout file that builds the bridge.
pub fn bridge_line(layout: Layout, bridge: Bridge) -> Text {
  words = bridge.ways.map(way => layout.kinds[way.kind].word_for(way))
  var line = "from {bridge.start.name()} lay"
  for same in words.chunks_by(word => word[..]) {
    for run in same.chunks(max_repeats) { line += " {counted(run.size, run[0])}" }
  }

  line
}

pub fn end_names(ends: [PieceEnd]) -> Text { ends.map(end => end.name()).join(" and ") }

// A handful of pieces as words such as "2*A", given a count for each kind. A count that's over the
// limit is split among several words, and the usual limit is the most that the reader accepts.
pub fn handful_words(
  layout: Layout,
  counts: [Size],
  max_per_word: Size = max_repeats,
) -> List<Text> {
  var words = List<Text>()
  for index, count in counts {
    for written in 0..count by max_per_word {
      words.push(counted(min(count - written, max_per_word), layout.kinds[index].name))
    }
  }

  words
}

// The same for a person to read, so no count is split.
pub fn handful_text(layout: Layout, counts: [Size]) -> Text {
  total = counts.sum()
  if total == 0 { "nothing" } else { handful_words(layout, counts, max_per_word: total).join(" ") }
}

fn counted(count: Int, word: Str) -> Text {
  if count == 1 { word } else { "{count}*{word}" }
}
