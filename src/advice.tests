// A helper for the other modules' tests.
import ./survey { open_ends_of }

// The advice that the command gives without --lift.
pub fn advice_for(layout: Layout, max_pieces: Int = 8, max_ways: Int = 2) -> Advice {
  Advice.of(layout, Floor.of(layout), open_ends_of(layout), max_pieces, max_ways)
}
