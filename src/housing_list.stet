// The list of housings, which says how to mark out each piece for the bars that end in it.
import unicode
import ./geometry { Length }
import ./lattice { Lattice }
import ./measuring { written }
import ./numbering { Numbering }
import ./pane { Span, Way }

const column_key = """
  Cut the housings before you fit any bar.
  From, To  where the walls meet the face, along the piece from its start, which is
            a side's corner, or the very tip of a bar as it's cut
  Leans     the end of the piece that the walls slope toward as they go in
  """

// Where the housing for one end of a bar meets its face, measured from the start of that piece.
data Marking { bar: Size, way: Way, mouth: Span }

pub fn write(work: Lattice, numbers: Numbering, depth: Length) -> Text {
  var rows: List<List<Text>> = [["Cut in", "From", "To", "Angle", "Leans", "Bar"]]
  for marking in markings(work, numbers) { rows.push(housing_cells(work, numbers, marking)) }

  columns = unicode.format_table(rows, [:left, :right, :right, :right, :left, :right])
  count = (rows.size - 1).with_noun("housing", "housings")
  "{count}, {depth} mm deep\n\n{columns}\n{column_key}\n"
}

// These go by piece, with the frame's sides first, and then along each piece.
fn markings(work: Lattice, numbers: Numbering) -> List<Marking> {
  // Each end of each bar has exactly one housing, and there are no others.
  claim result.size == 2 * work.bars.size
  claim every i in 0..work.bars.size {
    times_marked(result, i, :start) == 1 and times_marked(result, i, :end) == 1
  }

  var found = List<Marking>()
  for i, bar in work.bars {
    invariant every marking in found { marking.bar < i }
    invariant every done in 0..i {
      times_marked(found, done, :start) == 1 and times_marked(found, done, :end) == 1
    }

    found.push(Marking { bar: i, way: :start, mouth: measuring.housing_mouth(work, bar.start) })
    found.push(Marking { bar: i, way: :end, mouth: measuring.housing_mouth(work, bar.end) })
  }

  found.sort_by(marking => match work.bars[marking.bar].end_at(marking.way).on.member {
    :frame(i) => (0, i, marking.mouth.low)
    :bar(i) => (1, numbers.places[i], marking.mouth.low)
  })

  found
}

spec fn times_marked(found: [Marking], bar: Int, way: Way) -> Int {
  found.count(marking => marking.bar == bar and marking.way == way)
}

fn housing_cells(work: Lattice, numbers: Numbering, marking: Marking) -> List<Text> {
  bar = work.bars[marking.bar]
  end = bar.end_at(marking.way)
  angle = bar.joint_angle(end)
  leans = if angle == 90 {
    "-"
  } else if bar.outward(marking.way).dot(end.on.forward(work.window)) > 0.0 {
    "end"
  } else {
    "start"
  }

  [
    numbers.face_name(end.on),
    written(marking.mouth.low),
    written(marking.mouth.high),
    angle.text().without_trailing_zeros(),
    leans,
    numbers.name(:bar(marking.bar)),
  ]
}
