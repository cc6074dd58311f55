import ./advice { advice_for }
import ./samples { wooden_layout }
import ./scene { laid_track }
import ./survey { open_ends_of }
import ./geometry

fn sketch_of(lines: Str) -> Text {
  layout = wooden_layout(lines)
  plan = advice_for(layout, 4, 1).plan
  draw(laid_track(layout), Overlay.of_plan(layout, open_ends_of(layout), plan))
}

test "laid track is dotted, suggested track is marked, and ends are labeled" {
  expect sketch_of("lay A; skip D; lay A; spare D") == """

         1a                1b                         2a                2b
          ⠉⠉⠉⠉⠉⠉⠉⠉⠉⠉⠉⠉⠉⠉⠉⠉⠉⠉############################⠉⠉⠉⠉⠉⠉⠉⠉⠉⠉⠉⠉⠉⠉⠉⠉⠉⠉

    The suggested pieces are drawn as #.

    """
}

test "a lifted piece isn't drawn" {
  expect sketch_of("lay A 2*E:left; lift 2 3") == sketch_of("lay A")
}

test "north is up" {
  rows = sketch_of("lay A 2*E:left").trim().lines()
  expect rows[0].contains("3b") and rows[rows.size - 2].contains("1a")
}

test "any track fits in 80 columns" (length: geometry.Length, turns: List<Bool>) {
  mm = "{length / 1000}.{(length % 1000).zero_pad(3)}"
  words = turns.map(is_left => if is_left { "C:left" } else { "C:right" }).join(" ")
  lines = sketch_of("piece S straight {mm}; piece C curve {mm} left flips; lay S {words}").lines()
  expect lines.size <= 23 and lines.all(line => line.char_count() < 80)
}
