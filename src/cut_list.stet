// The list of bars: how to cut each one and where it goes, in the order of assembly. If they're
// housed, a second list says how to mark out each piece.
import unicode
import ./geometry { Length, Point }
import ./lattice { Lattice }
import ./measuring { written }
import ./numbering { Numbering }
import ./pane { Bar, End, Span, Way }

fn key(is_housed: Bool) -> Text {
  added = if is_housed { "both housed ends" } else { "nothing added for tenons" }
  origin = if is_housed { "where it first shows" } else { "that face's start" }
  """
    Fit the bars in this order. Lengths are in mm, and angles in degrees.
    F1, F2 and so on are the frame's sides. In the drawing, a dot marks the start of each
    side and each bar. Left and right are as you look from a bar's start to its end.
    Length  from tip to tip, with {added}
    At      along the face that the bar meets, from {origin} to the joint's middle
    Angle   between the bar and that face, so 90 is a square cut
    Tip     the edge of the bar that's longer at this end
    """
}

const housing_key = """
  Cut the housings before you fit any bar.
  From, To  where the walls meet the face, along the piece from its start, which is
            a side's corner, or the very tip of a bar as it's cut
  Leans     the end of the piece that the walls slope toward as they go in
  """

pub fn write(work: Lattice, numbers: Numbering) -> Text {
  var rows: List<List<Text>> = [
    ["Bar", "Length", "Starts on", "At", "Angle", "Tip", "Ends on", "At", "Angle", "Tip"],
  ]
  for i in numbers.order {
    bar = work.bars[i]
    forward = geometry.direction(bar.heading)
    var row: List<Text> = [numbers.name(:bar(i)), written(measuring.bar_length(work, bar))]
    row.append(end_cells(work, numbers, bar, bar.start, -forward))
    row.append(end_cells(work, numbers, bar, bar.end, forward))
    rows.push(row)
  }

  columns = unicode.format_table(rows, [
    :right,
    :right,
    :left,
    :right,
    :right,
    :left,
    :left,
    :right,
    :right,
    :left,
  ])
  var text = "{summary(work)}\n{write_late_long_bars(numbers)}"
  text.add("\n{columns}\n{key(work.joinery.housing is not none)}\n")
  if work.joinery.housing is some(depth) { text.add("\n{write_housings(work, numbers, depth)}") }
  text
}

fn summary(work: Lattice) -> Text {
  total = work.bars.sum(bar => measuring.bar_length(work, bar))
  counts =
    "{work.bars.size.with_noun("bar", "bars")} and {work.panes.size.with_noun("pane", "panes")}"
  "{counts}, from {written(total)} mm of wood {work.joinery.bar_width} mm wide"
}

// A bar that waits for a support may come far down the list, and stock has to be kept for it.
fn write_late_long_bars(numbers: Numbering) -> Text {
  names = numbers.late_long_bars.map(i => numbers.name(:bar(i)))
  if names.is_empty() { "" } else { "Longer than an earlier bar: {names.join(", ")}\n" }
}

// `outward` points along the bar and out through this end.
fn end_cells(work: Lattice, numbers: Numbering, bar: Bar, end: End, outward: Point) -> List<Text> {
  at = measuring.place_on_face(work, end)
  angle = bar.joint_angle(end)
  tip = if angle == 90 {
    "-"
  } else if (end.left - end.right).dot(outward) > 0.0 {
    "left"
  } else {
    "right"
  }

  [numbers.face_name(end.on), written(at), angle.text().without_trailing_zeros(), tip]
}

// Where the housing for one end of a bar meets its face, measured from the start of that piece.
data Marking { bar: Size, way: Way, mouth: Span }

fn write_housings(work: Lattice, numbers: Numbering, depth: Length) -> Text {
  var rows: List<List<Text>> = [["Cut in", "From", "To", "Angle", "Leans", "Bar"]]
  for marking in markings(work, numbers) { rows.push(housing_cells(work, numbers, marking)) }

  columns = unicode.format_table(rows, [:left, :right, :right, :right, :left, :right])
  count = (rows.size - 1).with_noun("housing", "housings")
  "{count}, {depth} mm deep\n\n{columns}\n{housing_key}\n"
}

// These go by piece, with the frame's sides first, and then along each piece.
fn markings(work: Lattice, numbers: Numbering) -> List<Marking> {
  // Each end of each bar has exactly one housing, and there are no others.
  claim result.size == 2 * work.bars.size
  claim every i in 0..work.bars.size {
    times_marked(result, i, :start) == 1 and times_marked(result, i, :end) == 1
  }

  var found = List<Marking>()
  for i, bar in work.bars {
    invariant every marking in found { marking.bar < i }
    invariant every done in 0..i {
      times_marked(found, done, :start) == 1 and times_marked(found, done, :end) == 1
    }

    found.push(Marking { bar: i, way: :start, mouth: measuring.housing_mouth(work, bar.start) })
    found.push(Marking { bar: i, way: :end, mouth: measuring.housing_mouth(work, bar.end) })
  }

  found.sort_by(marking => match work.bars[marking.bar].end_at(marking.way).on.member {
    :frame(i) => (0, i, marking.mouth.low)
    :bar(i) => (1, numbers.places[i], marking.mouth.low)
  })

  found
}

spec fn times_marked(found: [Marking], bar: Int, way: Way) -> Int {
  found.count(marking => marking.bar == bar and marking.way == way)
}

fn housing_cells(work: Lattice, numbers: Numbering, marking: Marking) -> List<Text> {
  bar = work.bars[marking.bar]
  end = bar.end_at(marking.way)
  angle = bar.joint_angle(end)
  leans = if angle == 90 {
    "-"
  } else if bar.outward(marking.way).dot(end.on.forward(work.window)) > 0.0 {
    "end"
  } else {
    "start"
  }

  [
    numbers.face_name(end.on),
    written(marking.mouth.low),
    written(marking.mouth.high),
    angle.text().without_trailing_zeros(),
    leans,
    numbers.name(:bar(marking.bar)),
  ]
}
