// Works out the spares from what the owner owns.
import ./layout { Layout }

// More of a kind are on the floor than the owner has.
pub data Shortage { name: Text, laid: Int, owned: Size }

// Adds to the spares each owned piece that isn't on the floor. Do it once, when all are laid.
pub fn with_unlaid_as_spares(take layout: Layout) -> Layout {
  for index, laid in layout.laid_counts() {
    edit kind = layout.kinds[index]
    owned = kind.owned else continue
    if laid > owned { fail Shortage { name: kind.name, laid, owned } }
    kind.spare += owned - laid
  }

  layout
}
