// Draws track as an SVG file, with a panel for the layout and one for each suggestion. Inside a
// panel the unit is a millimeter, and y is negated because SVG's grows downward.
import markup
import ./advice { Advice }
import ./layout { Layout, PieceEnd }
import ./outline { Bounds, Spot, mm }
import ./plan { Plan }
import ./scene { Marker, Overlay, Stretch, bounds_of, laid_track }
import ./writer { bridge_line }

// These are in pixels.
const panel_width = 560.0
const max_panel_height = 480.0
const caption_height = 34.0
const gutter = 12.0

// Each panel repeats the layout and its open ends, so a panel for each of thousands of bridges
// would be more than any viewer could show.
const max_single_bridges = 40

data Panel { caption: Text, overlay: Overlay }

data Colors { bed: Text, groove: Text }

const laid_colors = Colors { bed: "#e6c592", groove: "#b48c52" }
const added_colors = Colors { bed: "#8fd3a3", groove: "#35915a" }
const lifted_opacity = "0.3"

pub fn draw(layout: Layout, open: [PieceEnd], advice: Advice) -> Text {
  proved require advice.keeps_to_spares(layout)

  laid = laid_track(layout)
  panels = panels_for(layout, open, advice)
  width = mm(layout.width)
  bounds = bounds_of(laid, panels.map(panel => panel.overlay), 2.5 * width)

  // Every panel shows the same part of the floor.
  aspect = (bounds.north - bounds.south) / (bounds.east - bounds.west)
  height = min(panel_width * aspect, max_panel_height)
  columns = min(panels.size, 2)
  column_step = panel_width + gutter
  row_step = caption_height + height + gutter
  drawn = List.filled_by(panels.size, index => {
    left = gutter + column_step * F64(index % columns)
    top = gutter + row_step * F64(index / columns)
    panel_markup(panels[index], laid, left, top, height, bounds, width)
  })

  page_width = number(gutter + column_step * F64(columns))
  page_height = number(gutter + row_step * F64(panels.size.ceil_div(columns)))
  page: Html = """
    <svg xmlns="http://www.w3.org/2000/svg" viewBox="0 0 {page_width} {page_height}" width="{page_width}" height="{page_height}" font-family="sans-serif">
    <rect width="100%" height="100%" fill="#e9e6e0"/>
    <defs><g id="laid">{track_markup(laid, laid_colors, width)}</g></defs>
    {drawn}</svg>

    """
  page.xml()
}

fn panels_for(layout: Layout, open: [PieceEnd], advice: Advice) -> List<Panel> {
  state = if open.is_empty() {
    "closes exactly"
  } else {
    open.size.with_noun("open end", "open ends")
  }

  var panels: List<Panel> = [
    Panel { caption: "As laid: {state}", overlay: Overlay.of_plan(layout, open, Plan {}) },
  ]
  plan = advice.plan
  if not plan.is_empty() { panels.push(panel_for("Suggestion", layout, open, plan)) }

  singles = advice.alternatives
    .flat_map(each => each.best)
    .filter(bridge => plan != Plan { bridges: [bridge] })
  for bridge in singles.first_items(max_single_bridges) {
    panels.push(panel_for("One bridge", layout, open, Plan { bridges: [bridge] }))
  }

  if singles.size > max_single_bridges {
    panels[0].caption += " ({max_single_bridges} of {singles.size} single bridges are drawn)"
  }

  panels
}

fn panel_for(title: Str, layout: Layout, open: [PieceEnd], plan: Plan) -> Panel {
  var steps = List<Text>()
  if not plan.lifted.is_empty() {
    steps.push("lift {plan.lifted.size.with_noun("piece", "pieces")}")
  }

  match plan.bridges {
    [] => {}
    [only] => steps.push(bridge_line(layout, only))
    else => steps.push("{plan.bridges.size} bridges")
  }

  Panel {
    caption: "{title}: {steps.join(", then ")}",
    overlay: Overlay.of_plan(layout, open, plan),
  }
}

fn panel_markup(
  panel: Panel,
  laid: [Stretch],
  left: F64,
  top: F64,
  height: F64,
  bounds: Bounds,
  width: F64,
) -> Html {
  size = "{number(bounds.east - bounds.west)} {number(bounds.north - bounds.south)}"
  view = "{number(bounds.west)} {number(-bounds.north)} {size}"
  markers = panel.overlay.markers.map(marker => marker_markup(marker, width))
  """
    <g transform="translate({number(left)} {number(top)})">
    <rect width="{number(panel_width)}" height="{number(caption_height + height)}" rx="8" fill="#fffdf8"/>
    <text x="14" y="24" font-size="15" fill="#333">{panel.caption}</text>
    <svg y="{number(caption_height)}" width="{number(panel_width)}" height="{number(height)}" viewBox="{view}">
    {laid_markup(laid, panel.overlay, width)}
    {track_markup(panel.overlay.added, added_colors, width)}{markers}</svg>
    </g>

    """
}

fn laid_markup(laid: [Stretch], overlay: Overlay, width: F64) -> Html {
  if overlay.lifted.is_empty() { return "<use href=\"#laid\"/>" }
  lifted = track_markup(laid.filter(stretch => overlay.lifts(stretch)), laid_colors, width)
  staying = track_markup(laid.filter(stretch => not overlay.lifts(stretch)), laid_colors, width)
  "<g opacity=\"{lifted_opacity}\">{lifted}</g>{staying}"
}

// Each layer is drawn for all of the pieces before the next, so that no bed hides a groove.
fn track_markup(stretches: [Stretch], colors: Colors, width: F64) -> Html {
  lines = stretches.flat_map(stretch => stretch.lines)
  beds = lines.map(line => path_through(line)).join("")
  grooves = [-0.3, 0.3].flat_map(side => {
    lines.map(line => path_through(line.map(spot => spot.shifted(0.0, side * width))))
  })

  seams = lines.flat_map(line => [line[0], line[line.size - 1]]).map(spot => {
    path_through([spot.shifted(0.0, width / 2.0), spot.shifted(0.0, -width / 2.0)])
  })

  labels = stretches.map(stretch => {
    label_markup(
      "{stretch.number} {stretch.name}",
      middle_of(stretch.lines[0]),
      0.4 * width,
      "#3a2f20",
    )
  })

  """
    <path d="{beds}" fill="none" stroke="{colors.bed}" stroke-width="{number(width)}"/>
    <path d="{grooves.join("")}" fill="none" stroke="{colors.groove}" stroke-width="{number(0.1 * width)}"/>
    <path d="{seams.join("")}" fill="none" stroke="#5c4a2e" stroke-width="{number(0.04 * width)}"/>
    {labels}
    """
}

fn middle_of(line: [Spot]) -> Spot {
  before = line[(line.size - 1) / 2]
  after = line[line.size / 2]
  Spot { x: (before.x + after.x) / 2.0, y: (before.y + after.y) / 2.0, angle: before.angle }
}

// An open end has a ring, which shows a gap that's too small to see. Its label is on its left, so
// that those of two ends that face each other are on opposite sides of the track.
fn marker_markup(marker: Marker, width: F64) -> Html {
  color = if marker.is_open { "#d1242f" } else { "#1f7a43" }
  label = label_markup(marker.label, marker.spot.shifted(0.0, 1.4 * width), 0.6 * width, color)
  if not marker.is_open { return label }
  """
    <circle cx="{number(marker.spot.x)}" cy="{number(-marker.spot.y)}" r="{number(0.7 * width)}" fill="none" stroke="{color}" stroke-width="{number(0.1 * width)}"/>
    {label}
    """
}

fn label_markup(text: Str, center: Spot, size: F64, color: Str) -> Html {
  baseline = -center.y + 0.35 * size
  """
    <text x="{number(center.x)}" y="{number(baseline)}" font-size="{number(size)}" text-anchor="middle" fill="{color}">{text}</text>

    """
}

fn path_through(spots: [Spot]) -> Text {
  "M" + spots.map(spot => "{number(spot.x)} {number(-spot.y)}").join("L")
}

fn number(value: F64) -> Text { value.to_fixed(2) }
