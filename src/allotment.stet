// Shares out the spare pieces among bridges.
import ./bridge { Bridge }
import ./pieces { Kind }

// The lists of counts have an entry for each kind of piece.
pub type Allotment {
  pub readonly bridges: List<Bridge>,
  pub readonly spares: List<Size>,
  left: List<Int>,
}
  claim @left.size == @spares.size and every kind in 0..@spares.size {
    @left[kind] >= 0 and @left[kind] + used(@bridges, kind) == @spares[kind]
  }

pub spec fn used(bridges: [Bridge], kind: Int) -> Int {
  bridges.sum(bridge => bridge.ways.count(way => way.kind == kind))
}

pub fn Allotment.new(kinds: [Kind]) -> Allotment {
  Allotment {
    bridges: [],
    spares: kinds.map(kind => kind.spare),
    left: kinds.map(kind => Int(kind.spare)),
  }
}

// Adds the bridge, unless too few pieces are left for it.
pub fn Allotment.try_add(edit self, bridge: Bridge) -> Bool {
  claim result == every kind in 0..@spares.size {
    used(old @bridges, kind) + bridge.count_of(kind) <= @spares[kind]
  }

  claim @bridges == if result { old @bridges + [bridge] } else { old @bridges }

  for kind, left in @left {
    if bridge.count_of(kind) > left { return false }
  }

  for kind in 0..@left.size { @left[kind] -= bridge.count_of(kind) }
  @bridges.push(bridge)
  true
}

pub fn Allotment.remove_last(edit self) {
  bridge = @bridges.pop() else panic("there's no bridge to remove")
  for kind in 0..@left.size { @left[kind] += bridge.count_of(kind) }
}
