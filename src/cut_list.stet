// The list of bars: how to cut each one and where it goes, in the order of assembly.
import unicode
import ./geometry { Point }
import ./housing
import ./lattice { Lattice }
import ./pane { Bar, End, Face, Member, Span }

fn key(is_housed: Bool) -> Text {
  added = if is_housed { "both housed ends" } else { "nothing added for tenons" }
  origin = if is_housed { "where it first shows" } else { "that face's start" }
  """
    Fit the bars in this order. Lengths are in mm, and angles in degrees.
    F1, F2 and so on are the frame's sides. In the drawing, a dot marks the start of each
    side and each bar. Left and right are as you look from a bar's start to its end.
    Length  from tip to tip, with {added}
    At      along the face that the bar meets, from {origin} to the joint's middle
    Angle   between the bar and that face, so 90 is a square cut
    Tip     the edge of the bar that's longer at this end
    """
}

// The drawing labels its pieces with these names too.
pub fn name(member: Member) -> Text {
  match member {
    :frame(i) => "F{i + 1}"
    :bar(i) => "{i + 1}"
  }
}

pub fn write(work: Lattice) -> Text {
  var rows: List<List<Text>> = [
    ["Bar", "Length", "Starts on", "At", "Angle", "Tip", "Ends on", "At", "Angle", "Tip"],
  ]
  for i, bar in work.bars {
    forward = geometry.direction(bar.heading)
    var row: List<Text> = [name(:bar(i)), length(work, bar).to_fixed(1)]
    row.append(end_cells(work, bar, bar.start, -forward))
    row.append(end_cells(work, bar, bar.end, forward))
    rows.push(row)
  }

  columns = unicode.format_table(rows, [
    :right,
    :right,
    :left,
    :right,
    :right,
    :left,
    :left,
    :right,
    :right,
    :left,
  ])
  "{summary(work)}\n\n{columns}\n{key(work.joinery.housing is not none)}\n"
}

fn summary(work: Lattice) -> Text {
  total = work.bars.sum(bar => length(work, bar))
  counts =
    "{work.bars.size.with_noun("bar", "bars")} and {work.panes.size.with_noun("pane", "panes")}"
  "{counts}, from {total.to_fixed(1)} mm of wood {work.joinery.bar_width} mm wide"
}

fn length(work: Lattice, bar: Bar) -> F64 {
  span = tip_to_tip(work, bar)
  span.high - span.low
}

fn tip_to_tip(work: Lattice, bar: Bar) -> Span {
  forward = geometry.direction(bar.heading)
  corners = housing.corners_as_cut(bar, work.joinery.housing)
  Span {
    low: min(corners[0].dot(forward), corners[1].dot(forward)),
    high: max(corners[2].dot(forward), corners[3].dot(forward)),
  }
}

// `outward` points along the bar and out through this end.
fn end_cells(work: Lattice, bar: Bar, end: End, outward: Point) -> List<Text> {
  support = name(end.on.member)
  on: Text = if end.on.member is :frame(_) { support } else { "{support} {end.on.hand.name}" }
  at = (end.middle() - face_start(work, end.on)).length()
  angle = bar.joint_angle(end)
  tip = if angle == 90 {
    "-"
  } else if (end.left - end.right).dot(outward) > 0.0 {
    "left"
  } else {
    "right"
  }

  [on, at.to_fixed(1), angle.text().without_trailing_zeros(), tip]
}

fn face_start(work: Lattice, face: Face) -> Point {
  match face.member {
    :frame(i) => work.window.corners[i]
    :bar(i) => if face.hand == :left { work.bars[i].start.left } else { work.bars[i].start.right }
  }
}
