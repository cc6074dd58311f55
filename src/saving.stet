// Writes a layout file in which the suggestion has been taken.
import ./layout { Layout }
import ./owning { entries_to_save }
import ./plan { Plan }
import ./reader { is_spare_line }
import ./writer { handful_words, plan_lines }

// `source` is the text that the layout was read from.
pub fn layout_file(source: Str, layout: Layout, plan: Plan) -> Text {
  newline = if source.cut('\n').0.ends_with("\r") { "\r\n" } else { "\n" }
  var text = source.split_inclusive('\n').filter(line => not is_spare_line(line)).join("")
  if not text.ends_with("\n") { text += newline }
  for line in plan_lines(layout, plan) { text += "{line}{newline}" }

  entries = entries_to_save(plan.applied_to(layout))
  borrowed = handful_words(layout, entries.map(entry => entry.borrowed_laid))
  spares = handful_words(layout, entries.map(entry => entry.spare))
  if not borrowed.is_empty() {
    text += "own {borrowed.join(" ")}  # borrowed, and now laid{newline}"
  }

  if not spares.is_empty() { text += "spare {spares.join(" ")}{newline}" }
  text
}
