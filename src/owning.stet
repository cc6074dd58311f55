// Works out the spares from what the owner owns, and what to save so that they come out the same.
import ./layout { Layout }
import ./pieces { Kind }

// More of a kind are on the floor than the owner has.
pub data Shortage { name: Text, laid: Int, owned: Size }

// Adds to the spares each owned piece that isn't on the floor. Do it once, when all are laid.
pub fn with_unlaid_as_spares(take layout: Layout) -> Layout {
  for index, laid in layout.laid_counts() {
    edit kind = layout.kinds[index]
    owned = kind.owned else continue
    if laid > owned { fail Shortage { name: kind.name, laid, owned } }
    kind.spare += owned - laid
  }

  layout
}

// What a saved file has to add for one kind, given that it keeps its `own` lines.
pub data Entry {
  borrowed_laid: Size = 0,  // these need an `own` line too, or the file would be refused
  spare: Size,              // for the `spare` line, which leaves out what `own` lines give
}

// The layout's spares have to include each owned piece that isn't on the floor.
pub fn entries_to_save(layout: Layout) -> List<Entry> {
  counts = layout.laid_counts()
  List.filled_by(counts.size, index => entry_for(layout.kinds[index], counts[index]))
}

fn entry_for(kind: Kind, laid: Size) -> Entry {
  owned = kind.owned else return Entry { spare: kind.spare }
  if laid > owned {
    Entry { borrowed_laid: laid - owned, spare: kind.spare }
  } else {
    Entry { spare: kind.spare - (owned - laid) }
  }
}
