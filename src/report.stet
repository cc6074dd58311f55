// The text that the command prints. Each section after the first begins with a blank line.
import ./advice { Advice, Alternatives, LiftProgress }
import ./gaps { find_gaps }
import ./geometry { turned }
import ./layout { Layout, PieceEnd }
import ./plan { Plan }
import ./survey { Pair, Survey }
import ./wording { compass, exact, millimeters }
import ./writer { bridge_line, end_names, handful_text, plan_lines }

const joints_per_line = 8

// Says whether the layout closes, which ends meet and which don't.
pub fn findings(layout: Layout, survey: Survey) -> Text {
  verdict = if survey.open.is_empty() {
    "The layout closes exactly"
  } else {
    "The layout doesn't close"
  }

  pieces = piece_count(layout.laid_count())
  joints = survey.joints.size.with_noun("joint", "joints")
  open = survey.open.size.with_noun("open end", "open ends")

  "{verdict}: {pieces}, {joints}, {open}.\n"
    + section("Ends that meet", joint_lines(survey.joints))
    + section("Open ends", survey.open.map(end => open_end_line(layout, end)))
    + section("Gaps", find_gaps(survey.open).flat_map(gap => gap_lines(gap)))
}

// Overlaps don't stop a layout from closing, since it may have an overpass.
pub fn overlaps(pairs: [(Size, Size)]) -> Text {
  lines = pairs.map(((upper, lower)) => "piece {upper + 1} lies across piece {lower + 1}")
  section("Overlaps", lines)
}

pub fn suggestions(layout: Layout, advice: Advice) -> Text {
  proved require advice.keeps_to_spares(layout)

  var text = ""
  if advice.complete_up_to < advice.max_pieces {
    text += "\nThere were too many ways to try, so the search stopped at bridges of "
      + "{piece_count(advice.complete_up_to)}.\n"
  }

  if advice.complete_up_to > 0 and advice.alternatives.is_empty() {
    text += "\nThe spares make no bridge of up to {piece_count(advice.complete_up_to)}.\n"
  }

  lines = advice.alternatives.flat_map(each => alternative_lines(layout, each))
  text += section("Bridges, if you build just one", lines)
  if not advice.plan.is_empty() { text += plan_text(layout, advice.plan, advice.is_plan_best) }
  if advice.lifting is some(lifting) { text += lifting_text(layout, advice.plan, lifting) }
  text
}

fn lifting_text(layout: Layout, plan: Plan, lifting: LiftProgress) -> Text {
  tried = piece_count(lifting.complete_up_to)
  var text = ""
  if lifting.complete_up_to < lifting.max_lifted {
    text += "\nThere were too many ways to try, so the search stopped at lifting {tried}.\n"
  }

  if lifting.complete_up_to > 0
      and plan.lifted.is_empty()
      and not plan.open_ends(layout).is_empty() {
    text += "\nLifting up to {tried} doesn't help.\n"
  }

  text
}

fn alternative_lines(layout: Layout, alternatives: Alternatives) -> List<Text> {
  first = alternatives.best[0]
  count = alternatives.count.with_noun("way", "ways")
  shown = if alternatives.best.size < alternatives.count {
    ", {alternatives.best.size} shown"
  } else {
    ""
  }

  var lines: List<Text> = ["{first.start.name()} to {first.finish.name()} ({count}{shown})"]
  for bridge in alternatives.best {
    switches = bridge.switch_count(layout.kinds)
    var line = "  {bridge_line(layout, bridge)}"
    if switches > 0 {
      line += "  # adds {switches.with_noun("switch", "switches")}"
    }

    if not bridge.also_joins.is_empty() {
      line += ", and also joins {end_names(bridge.also_joins)}"
    }

    lines.push(line)
  }

  lines
}

// What's left open is found by surveying the layout afresh, with the plan's pieces in it.
fn plan_text(layout: Layout, plan: Plan, is_best: Bool) -> Text {
  title = if is_best {
    "Suggestion"
  } else {
    "Suggestion (the best of those there was time to try)"
  }

  built = plan.applied_to(layout)
  survey = Survey.of(built.ends())
  outcome = if survey.open.is_empty() {
    "closes the layout exactly"
  } else {
    "leaves {survey.open.size.with_noun("open end", "open ends")}"
  }

  laid = piece_count(plan.laid_count())
  work = if plan.lifted.is_empty() {
    "takes {laid}"
  } else {
    "lifts {piece_count(plan.lifted.size)}, lays {laid}"
  }

  section(title, plan_lines(layout, plan))
    + "  That {work}, and {outcome}.\n"
    + "  Still spare after that: {handful_text(built, built.kinds.map(kind => kind.spare))}\n"
    + section("Ends still open", survey.open.map(end => open_end_line(built, end)))
    + section("Gaps that remain", find_gaps(survey.open).flat_map(gap => gap_lines(gap)))
}

fn piece_count(count: Int) -> Text { count.with_noun("piece", "pieces") }

// A section with no lines is left out.
fn section(title: Str, lines: [Text]) -> Text {
  if lines.is_empty() { return "" }
  "\n{title}:\n" + lines.map(line => "  {line}\n").join("")
}

fn joint_lines(joints: [Pair]) -> List<Text> {
  pairs = joints.map(joint => "{joint.first.name()}={joint.second.name()}")
  pairs.chunks(joints_per_line).map(chunk => chunk.join("  "))
}

fn open_end_line(layout: Layout, open: PieceEnd) -> Text {
  kind = layout.kinds[layout.pieces[open.piece].kind]
  pose = open.end.pose
  place = "({millimeters(pose.at.x.mm())}, {millimeters(pose.at.y.mm())})"
  "{open.name()}: {open.end.connector.name} of {kind.name} at {place}, facing {compass(pose.heading)}"
}

// Gives every reason why the two ends don't join.
fn gap_lines(gap: Pair) -> List<Text> {
  first = gap.first.end
  second = gap.second.end
  is_apart = first.pose.at != second.pose.at

  distance = millimeters(first.pose.at.mm_to(second.pose.at))
  var reasons: List<Text> = [if is_apart { "{distance} mm apart" } else { "in the same place" }]
  twist = turned(second.pose.heading, 4 - first.pose.heading)
  if twist != 0 { reasons.push("{min(twist, 8 - twist) * 45}° out of line") }
  if first.connector.mate != second.connector {
    reasons.push("a {first.connector.name} doesn't fit a {second.connector.name}")
  }

  var lines: List<Text> = ["{gap.first.name()} to {gap.second.name()}: {reasons.join(", ")}"]
  if is_apart {
    offset = second.pose.at.minus(first.pose.at)
    lines.push("  exactly {exact(offset.x)} mm east and {exact(offset.y)} mm north")
  }

  lines
}
