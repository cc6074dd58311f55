// Works out the spares from what the owner owns, and what to save so that they come out the same.
import ./layout { Layout }
import ./pieces { Kind }

// More of a kind are on the floor than the owner has.
pub data Shortage { name: Text, laid: Int, owned: Size }

spec fn is_short(layout: Layout, index: Int) -> Bool {
  layout.kinds.get(index)?.owned is some(owned) and layout.count_laid(index) > owned
}

// Adds to the spares each owned piece that isn't on the floor. Do it once, when all are laid.
pub fn with_unlaid_as_spares(take layout: Layout) -> Layout {
  claim fails == any index in 0..(old layout).kinds.size { is_short(old layout, index) }
  claim if succeeds {
    result.pieces == (old layout).pieces
      and result.width == (old layout).width
      and result.kinds.size == (old layout).kinds.size
      and every index, kind in (old layout).kinds {
        result.kinds[index] == Kind { ..kind, spare: result.kinds[index].spare }
      }
  }

  // On the floor and spare, there's just what's owned and what's borrowed, and nothing that's
  // borrowed is taken to be on the floor. Other kinds keep their spares.
  claim if succeeds {
    every index, kind in (old layout).kinds {
      spare = result.kinds[index].spare
      if kind.owned is some(owned) {
        result.count_laid(index) + spare == owned + kind.spare and spare >= kind.spare
      } else {
        spare == kind.spare
      }
    }
  }

  for index, laid in layout.laid_counts() {
    edit kind = layout.kinds[index]
    owned = kind.owned else continue
    if laid > owned { fail Shortage { name: kind.name, laid, owned } }
    kind.spare += owned - laid
  }

  layout
}

// What a saved file has to add for one kind, given that it keeps its `own` lines.
pub data Entry {
  borrowed_laid: Size = 0,  // these need an `own` line too, or the file would be refused
  spare: Size,              // for the `spare` line, which leaves out what `own` lines give
}

// The layout's spares have to include each owned piece that isn't on the floor.
pub fn entries_to_save(layout: Layout) -> List<Entry> {
  claim result.size == layout.kinds.size

  // A file with these entries isn't short of anything, and has the same spares. It only comes to
  // own more if every piece that it then owns is on the floor.
  claim every index, entry in result {
    kind = layout.kinds[index]
    if kind.owned is some(owned) {
      unlaid = owned + entry.borrowed_laid - layout.count_laid(index)
      unlaid >= 0
        and unlaid + entry.spare == kind.spare
        and (entry.borrowed_laid == 0 or unlaid == 0)
    } else {
      entry.borrowed_laid == 0 and entry.spare == kind.spare
    }
  }

  counts = layout.laid_counts()
  List.filled_by(counts.size, index => entry_for(layout.kinds[index], counts[index]))
}

fn entry_for(kind: Kind, laid: Size) -> Entry {
  owned = kind.owned else return Entry { spare: kind.spare }
  if laid > owned {
    Entry { borrowed_laid: laid - owned, spare: kind.spare }
  } else {
    Entry { spare: kind.spare - (owned - laid) }
  }
}
