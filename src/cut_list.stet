// The list of bars: how to cut each one and where it goes, in the order of assembly. If they're
// housed, the list of housings follows it.
import unicode
import ./housing_list
import ./lattice { Lattice }
import ./measuring { written }
import ./numbering { Numbering }
import ./pane { Bar, Way }

pub fn write(work: Lattice, numbers: Numbering) -> Text {
  var text = "{summary(work)}\n{write_late_long_bars(numbers)}"
  text.add("\n{write_table(work, numbers)}\n{column_key(work.joinery.housing is not none)}\n")
  if work.joinery.housing is some(depth) {
    text.add("\n{housing_list.write(work, numbers, depth)}")
  }

  text
}

fn summary(work: Lattice) -> Text {
  total = work.bars.sum(bar => measuring.bar_length(work, bar))
  counts =
    "{work.bars.size.with_noun("bar", "bars")} and {work.panes.size.with_noun("pane", "panes")}"
  "{counts}, from {written(total)} mm of wood {work.joinery.bar_width} mm wide"
}

// A bar that waits for a support may come far down the list, and stock has to be kept for it.
fn write_late_long_bars(numbers: Numbering) -> Text {
  names = numbers.late_long_bars.map(i => numbers.name(:bar(i)))
  if names.is_empty() { "" } else { "Longer than an earlier bar: {names.join(", ")}\n" }
}

fn write_table(work: Lattice, numbers: Numbering) -> Text {
  var rows: List<List<Text>> = [
    ["Bar", "Length", "Starts on", "At", "Angle", "Tip", "Ends on", "At", "Angle", "Tip"],
  ]
  for i in numbers.order {
    bar = work.bars[i]
    var row: List<Text> = [numbers.name(:bar(i)), written(measuring.bar_length(work, bar))]
    row.append(end_cells(work, numbers, bar, :start))
    row.append(end_cells(work, numbers, bar, :end))
    rows.push(row)
  }

  unicode.format_table(rows, [
    :right,
    :right,
    :left,
    :right,
    :right,
    :left,
    :left,
    :right,
    :right,
    :left,
  ])
}

fn end_cells(work: Lattice, numbers: Numbering, bar: Bar, way: Way) -> List<Text> {
  end = bar.end_at(way)
  at = measuring.place_on_face(work, end)
  angle = bar.joint_angle(end)
  tip = if angle == 90 {
    "-"
  } else if (end.left - end.right).dot(bar.outward(way)) > 0.0 {
    "left"
  } else {
    "right"
  }

  [numbers.face_name(end.on), written(at), angle.text().without_trailing_zeros(), tip]
}

fn column_key(is_housed: Bool) -> Text {
  added = if is_housed { "both housed ends" } else { "nothing added for tenons" }
  origin = if is_housed { "where it first shows" } else { "that face's start" }
  """
    Fit the bars in this order. Lengths are in mm, and angles in degrees.
    F1, F2 and so on are the frame's sides. In the drawing, a dot marks the start of each
    side and each bar. Left and right are as you look from a bar's start to its end.
    Length  from tip to tip, with {added}
    At      along the face that the bar meets, from {origin} to the joint's middle
    Angle   between the bar and that face, so 90 is a square cut
    Tip     the edge of the bar that's longer at this end
    """
}
