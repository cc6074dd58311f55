// The kinds of piece that the owner has, and the ways in which each can be laid.
import ./geometry { Pose, Shape }
import ./joints { Connector, End, joins }

// A stretch of track from a piece's end a to one of its other ends.
pub data Route { shape: Shape, far_connector: Connector }

// A switch has two routes, which lead to its ends b and c. Any other piece has one.
pub type Routes = List<Route> where 1 <= it.size <= 2

pub data Kind {
  name: Text,
  near_connector: Connector,  // at end a
  routes: Routes,
  can_flip: Bool = false,  // it has rails on both faces
  spare: Size = 0,         // how many the owner has, besides those in the layout
  owned: Size? = none,     // what the `own` lines add up to, if any of them names this kind
}

// 0 is end a, 1 is b and 2 is c.
pub type EndIndex = Int where 0 <= it <= 2

// One way to lay a piece: which end goes first, which end the track goes on from, and which face is
// up. The kind is an index into the layout's kinds.
pub data Way {
  kind: Size,
  entry: EndIndex,
  exit: EndIndex,
  is_flipped: Bool,
  shape: Shape,
  entry_connector: Connector,
  exit_connector: Connector,
}

// A piece that has been laid. Its origin is at end a, and points into the piece. Once it's lifted
// it's no part of the track, and is only kept so that later pieces keep their numbers.
pub data Piece { kind: Size, origin: Pose, is_flipped: Bool, is_lifted: Bool = false }

pub fn end_letter(index: EndIndex) -> Str { ["a", "b", "c"][index] }

pub fn Kind.is_switch(self) -> Bool { @routes.size > 1 }

fn Route.shape_when(self, is_flipped: Bool) -> Shape {
  if is_flipped { @shape.mirrored() } else { @shape }
}

// Whether a piece of this kind can be laid that way: along one of its routes in either direction,
// and face down only if it flips. A curve bends the other way if just one of those is reversed.
pub spec fn Kind.allows(self, way: Way) -> Bool {
  is_forward = way.entry == 0
  (near, far) = if is_forward { (way.entry, way.exit) } else { (way.exit, way.entry) }
  route = @routes.get(far - 1) else return false
  near == 0
    and (@can_flip or not way.is_flipped)
    and way.entry_connector == (if is_forward { @near_connector } else { route.far_connector })
    and way.exit_connector == (if is_forward { route.far_connector } else { @near_connector })
    and match (route.shape, way.shape) {
      (:curve(radius, turn), :curve(laid_radius, laid_turn)) => {
        laid_radius == radius
          and laid_turn == if is_forward == way.is_flipped { -turn } else { turn }
      }
      else => way.shape == route.shape
    }
}

// The way describes the kind of piece that it's counted against.
pub spec fn Way.is_real(self, kinds: [Kind]) -> Bool {
  kinds.get(@kind) is some(kind) and kind.allows(self)
}

// Lists the ways to lay this kind, whose index is given. Those that enter at end a come first.
pub fn Kind.ways(self, index: Size) -> List<Way> {
  claim every way in result { way.kind == index and @allows(way) }

  // A way is only left out if one that's listed would lay the same track.
  claim every way: Way {
    if way.kind == index and @allows(way) {
      result.has(way)
        or (@routes.size == 1 and any listed in result {
          listed.shape == way.shape
            and listed.entry_connector == way.entry_connector
            and listed.exit_connector == way.exit_connector
        })
    }
  }

  var forward = List<Way>()
  for is_flipped in [false, true] {
    if is_flipped and not @can_flip { continue }
    for route_index, route in @routes {
      forward.push(Way {
        kind: index,
        entry: 0,
        exit: route_index + 1,
        is_flipped,
        shape: route.shape_when(is_flipped),
        entry_connector: @near_connector,
        exit_connector: route.far_connector,
      })
    }
  }

  var ways = List<Way>()
  for way in forward + forward.map(way => way.reversed()) {
    // A switch's ways all differ, since each leaves its third end somewhere else.
    if @is_switch() or not ways.any(other => other.acts_like(way)) { ways.push(way) }
  }

  ways
}

fn Way.acts_like(self, other: Way) -> Bool {
  @shape == other.shape and @entry_connector == other.entry_connector
}

// How a layout file writes this way. Two ways share a word if only their connectors differ.
pub fn Kind.word_for(self, way: Way) -> Text {
  if @is_switch() {
    face = if way.is_flipped { ":flipped" } else { "" }
    return "{@name}:{end_letter(way.entry)}{end_letter(way.exit)}{face}"
  }

  match way.shape {
    :straight(_) => @name
    :curve(_, turn) => if turn > 0 { "{@name}:left" } else { "{@name}:right" }
  }
}

// The same piece in the same place, for a train that's going the other way.
pub fn Way.reversed(self) -> Way {
  Way {
    ..self,
    entry: @exit,
    exit: @entry,
    shape: @shape.mirrored(),
    entry_connector: @exit_connector,
    exit_connector: @entry_connector,
  }
}

pub fn Way.fits(self, tip: End) -> Bool { @entry_connector == tip.connector.mate }

// The end that the track goes on from, once the piece is laid at the tip.
pub fn Way.exit_from(self, tip: End) -> End {
  End { pose: tip.pose.after(@shape), connector: @exit_connector }
}

pub fn Way.piece_at(self, tip: End) -> Piece {
  origin = if @entry == 0 { tip.pose } else { @exit_from(tip).pose.reversed() }
  Piece { kind: @kind, origin, is_flipped: @is_flipped }
}

// A switch's third end, which the track neither enters nor leaves by.
pub fn Way.branch_at(self, tip: End, kinds: [Kind]) -> End? {
  if not kinds[@kind].is_switch() { return none }
  @piece_at(tip).ends(kinds)[if @entry == 1 or @exit == 1 { 2 } else { 1 }]
}

// The piece's center lines, which all start at its origin.
pub fn Piece.shapes(self, kinds: [Kind]) -> List<Shape> {
  kinds[@kind].routes.map(route => route.shape_when(@is_flipped))
}

// The piece's ends, starting with a.
pub fn Piece.ends(self, kinds: [Kind]) -> List<End> {
  kind = kinds[@kind]
  var ends: List<End> = [End { pose: @origin.reversed(), connector: kind.near_connector }]
  for route in kind.routes {
    pose = @origin.after(route.shape_when(@is_flipped))
    ends.push(End { pose, connector: route.far_connector })
  }

  ends
}

// The search follows ways, and the survey looks at pieces' ends. This says that the two agree.
pub proof fn a_way_lays_a_piece_that_joins(kinds: [Kind], way: Way, tip: End) {
  require way.is_real(kinds)
  claim if way.piece_at(tip) returns piece and piece.ends(kinds) returns ends {
    joins(tip, ends[way.entry]) == way.fits(tip) and ends[way.exit] == way.exit_from(tip)
  }
}
