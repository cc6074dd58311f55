// The text that the command prints. Each section after the first begins with a blank line.
import ./geometry { turned }
import ./layout { Layout, PieceEnd }
import ./survey { Pair, Survey }
import ./wording { compass, exact, millimeters }

const joints_per_line = 8

// Says whether the layout closes, which ends meet and which don't.
pub fn findings(layout: Layout, survey: Survey) -> Text {
  verdict = if survey.open.is_empty() {
    "The layout closes exactly"
  } else {
    "The layout doesn't close"
  }

  pieces = layout.pieces.size.with_noun("piece", "pieces")
  joints = survey.joints.size.with_noun("joint", "joints")
  open = survey.open.size.with_noun("open end", "open ends")

  "{verdict}: {pieces}, {joints}, {open}.\n"
    + section("Ends that meet", joint_lines(survey.joints))
    + section("Open ends", survey.open.map(end => open_end_line(layout, end)))
    + section("Gaps", survey.gaps().flat_map(gap => gap_lines(gap)))
}

// Overlaps don't stop a layout from closing, since it may have an overpass.
pub fn overlaps(pairs: [(Size, Size)]) -> Text {
  lines = pairs.map(((upper, lower)) => "piece {upper + 1} lies across piece {lower + 1}")
  section("Overlaps", lines)
}

// A section with no lines is left out.
fn section(title: Str, lines: [Text]) -> Text {
  if lines.is_empty() { return "" }
  "\n{title}:\n" + lines.map(line => "  {line}\n").join("")
}

fn joint_lines(joints: [Pair]) -> List<Text> {
  names = joints.map(joint => "{joint.first.name()}={joint.second.name()}")
  names.chunks(joints_per_line).map(chunk => chunk.join("  "))
}

fn open_end_line(layout: Layout, open: PieceEnd) -> Text {
  kind = layout.kinds[layout.pieces[open.piece].kind]
  pose = open.end.pose
  place = "({millimeters(pose.at.x.mm())}, {millimeters(pose.at.y.mm())})"
  "{open.name()}: {open.end.connector.name} of {kind.name} at {place}, facing {compass(pose.heading)}"
}

// Gives every reason why the two ends don't join.
fn gap_lines(gap: Pair) -> List<Text> {
  first = gap.first.end
  second = gap.second.end
  is_apart = first.pose.at != second.pose.at

  distance = millimeters(first.pose.at.mm_to(second.pose.at))
  var reasons: List<Text> = [if is_apart { "{distance} mm apart" } else { "in the same place" }]
  twist = turned(second.pose.heading, 4 - first.pose.heading)
  if twist != 0 { reasons.push("{min(twist, 8 - twist) * 45}° out of line") }
  if first.connector.mate != second.connector {
    reasons.push("a {first.connector.name} doesn't fit a {second.connector.name}")
  }

  var lines: List<Text> = ["{gap.first.name()} to {gap.second.name()}: {reasons.join(", ")}"]
  if is_apart {
    offset = second.pose.at.minus(first.pose.at)
    lines.push("  exactly {exact(offset.x)} mm east and {exact(offset.y)} mm north")
  }

  lines
}
