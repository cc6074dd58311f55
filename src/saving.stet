// Writes a layout file in which the suggestion has been taken.
import ./layout { Layout }
import ./owning { entries_to_save }
import ./plan { Plan }
import ./reader { is_spare_line, max_repeats }
import ./report { counted, plan_lines }

// `source` is the text that the layout was read from.
pub fn layout_file(source: Str, layout: Layout, plan: Plan) -> Text {
  newline = if source.cut('\n').0.ends_with("\r") { "\r\n" } else { "\n" }
  var text = source.split_inclusive('\n').filter(line => not is_spare_line(line)).join("")
  if not text.ends_with("\n") { text += newline }
  for line in plan_lines(layout, plan) { text += "{line}{newline}" }

  entries = entries_to_save(plan.applied_to(layout))
  borrowed = words_for(layout, entries.map(entry => entry.borrowed_laid))
  spares = words_for(layout, entries.map(entry => entry.spare))
  if not borrowed.is_empty() {
    text += "own {borrowed.join(" ")}  # borrowed, and now laid{newline}"
  }

  if not spares.is_empty() { text += "spare {spares.join(" ")}{newline}" }
  text
}

// There's a count for each kind of piece. One that's too large for a word is split among several.
fn words_for(layout: Layout, counts: [Size]) -> List<Text> {
  var words = List<Text>()
  for index, count in counts {
    for written in 0..count by max_repeats {
      words.push(counted(min(count - written, max_repeats), layout.kinds[index].name))
    }
  }

  words
}
