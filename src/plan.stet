// What a suggestion builds: some pieces to lift, and then some bridges to lay.
import ./allotment { used }
import ./bridge { Bridge }
import ./layout { Layout, PieceEnd }
import ./survey { open_ends_of }

// By default, it builds nothing.
pub data Plan {
  lifted: List<Size> = [],  // the positions of the pieces to lift first, in rising order
  bridges: List<Bridge> = [],
}

pub fn Plan.is_empty(self) -> Bool { @lifted.is_empty() and @bridges.is_empty() }

// The bridges need no more of any piece than the spares and those that the plan lifts.
pub spec fn Plan.keeps_to_spares(self, layout: Layout) -> Bool {
  every index, kind in layout.kinds {
    used(@bridges, index) <= kind.spare + layout.count_among(@lifted, index)
  }
}

pub fn Plan.laid_count(self) -> Int { @bridges.sum(bridge => bridge.ways.size) }

// The layout once the lifted pieces are put with the spares, and the bridges are built from those.
pub fn Plan.applied_to(self, layout: Layout) -> Layout {
  claim result.kinds.size == layout.kinds.size
  claim every index, kind in layout.kinds {
    result.kinds[index].spare
      == kind.spare + layout.count_among(@lifted, index) - used(@bridges, index)
  }

  // No piece is gained or lost.
  claim every index, kind in layout.kinds {
    result.count_laid(index) + result.kinds[index].spare == layout.count_laid(index) + kind.spare
  }

  var built = layout.after_lifting(@lifted)
  for done, bridge in @bridges {
    built.pieces.append(bridge.pieces())
    for at, way in bridge.ways {
      invariant every index, kind in layout.kinds {
        built.kinds[index].spare + bridge.ways[..at].count(each => each.kind == index)
          == kind.spare + layout.count_among(@lifted, index) - used(@bridges[..done], index)
      }

      built.kinds[way.kind].spare -= 1
    }
  }

  built
}

pub fn Plan.open_ends(self, layout: Layout) -> List<PieceEnd> { open_ends_of(@applied_to(layout)) }
