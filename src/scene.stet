// What there is to draw, whether it's for a terminal or a picture file.
import ./bridge { Bridge }
import ./geometry { Shape }
import ./layout { Layout, PieceEnd }
import ./outline { Bounds, Spot, length_of, mm }
import ./pieces { Piece }
import ./plan { Plan }
import ./survey { Survey, open_ends_of }

// Spots along the middle of one route.
pub type CenterLine = List<Spot> where it.size >= 2

// `number` is the one that the report gives the piece.
pub data Stretch { number: Int, name: Text, lines: List<CenterLine> }

pub data Marker { label: Text, spot: Spot, is_open: Bool }

// Spare pieces to draw over the laid ones, with a marker on each end that is or was open.
pub data Overlay {
  added: List<Stretch>,
  markers: List<Marker>,
  lifted: List<Size> = [],  // the positions of the laid pieces that come up first
}

pub fn Overlay.lifts(self, laid: Stretch) -> Bool { @lifted.has(Size(laid.number - 1)) }

// A chord of this many radians is within a thousandth of the radius from its arc.
const chord_angle = 0.08

pub fn laid_track(layout: Layout) -> List<Stretch> {
  stretches(layout, layout.pieces, 1).filter(each => not layout.pieces[each.number - 1].is_lifted)
}

// `open` is what's open before the bridges are built.
fn Overlay.of_bridges(layout: Layout, open: [PieceEnd], bridges: [Bridge]) -> Overlay {
  pieces = bridges.flat_map(bridge => bridge.pieces())
  var ends = copy open
  for offset, piece in pieces {
    ends.append(layout.ends_of(piece, layout.pieces.size + offset))
  }

  var markers = Survey.of(ends).open.map(end => Marker.at(end, is_open: true))
  for end in bridges.flat_map(bridge => bridge.ends()) {
    markers.push(Marker.at(end, is_open: false))
  }

  Overlay { added: stretches(layout, pieces, layout.pieces.size + 1), markers }
}

// `open` is what's open before anything is lifted.
pub fn Overlay.of_plan(layout: Layout, open: [PieceEnd], plan: Plan) -> Overlay {
  if plan.lifted.is_empty() { return Overlay.of_bridges(layout, open, plan.bridges) }
  rest = layout.after_lifting(plan.lifted)
  overlay = Overlay.of_bridges(rest, open_ends_of(rest), plan.bridges)
  Overlay { ..overlay, lifted: plan.lifted }
}

fn Marker.at(end: PieceEnd, is_open: Bool) -> Marker {
  Marker { label: end.name(), spot: Spot.of(end.end.pose), is_open }
}

fn stretches(layout: Layout, pieces: [Piece], first_number: Int) -> List<Stretch> {
  List.filled_by(pieces.size, index => {
    piece = pieces[index]
    lines = piece.shapes(layout.kinds).map(shape => center_line(Spot.of(piece.origin), shape))
    Stretch { number: first_number + index, name: layout.kinds[piece.kind].name, lines }
  })
}

fn center_line(start: Spot, shape: Shape) -> CenterLine {
  spacing = if shape is :curve(radius, _) { mm(radius) * chord_angle } else { length_of(shape) }
  start.spread(shape, spacing)
}

// The rectangle that holds all of the track, with a margin around it.
pub fn bounds_of(laid: [Stretch], overlays: [Overlay], margin: F64) -> Bounds {
  var bounds = Bounds {}
  for stretch in laid + overlays.flat_map(overlay => overlay.added) {
    for line in stretch.lines {
      for spot in line { bounds.include(spot.x, spot.y, margin) }
    }
  }

  bounds
}
