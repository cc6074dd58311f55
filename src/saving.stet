// Writes a layout file in which the suggestion has been taken.
import ./layout { Layout }
import ./plan { Plan }
import ./reader { is_spare_line, max_repeats }
import ./report { counted, plan_lines }

// `source` is the text that the layout was read from.
pub fn layout_file(source: Str, layout: Layout, plan: Plan) -> Text {
  newline = if source.cut('\n').0.ends_with("\r") { "\r\n" } else { "\n" }
  var text = source.split_inclusive('\n').filter(line => not is_spare_line(line)).join("")
  if not text.ends_with("\n") { text += newline }
  for line in plan_lines(layout, plan) { text += "{line}{newline}" }

  spares = spare_words(plan.applied_to(layout))
  if not spares.is_empty() { text += "spare {spares.join(" ")}{newline}" }
  text
}

// A count that's too large for one word is split among several.
fn spare_words(layout: Layout) -> List<Text> {
  var words = List<Text>()
  for kind in layout.kinds {
    for written in 0..kind.spare by max_repeats {
      words.push(counted(min(kind.spare - written, max_repeats), kind.name))
    }
  }

  words
}
