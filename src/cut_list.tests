import ./cracking
import ./frame
import ./geometry { Degrees, Point, point }
import ./housing
import ./lattice { Joinery }
import ./list_reader {
  BarRow, HousingRow, ListedEnd, Part, Support, number, position, read_bars, read_housings,
  read_part,
}
import ./pane { Cut }

const joinery = Joinery { bar_width: 10.0, sharpest: 30, gap: 20.0 }

fn write_as_laid(work: Lattice) -> Text { write(work, Numbering.as_laid(work)) }

test "a list that was worked out by hand" {
  var work = Lattice(frame.parse("400x300"), joinery)
  work.add_bar(0, Cut { through: point(150, 0), heading: 90 })
  work.add_bar(1, Cut { through: point(155, 100), heading: 45 })

  // The second bar's centre line is 200 * sqrt(2) long, and each tip adds 5.
  expect write_as_laid(work).lines()[..6].join("\n") == """
    2 bars and 3 panes, from 592.8 mm of wood 10 mm wide

    Bar  Length  Starts on     At  Angle  Tip    Ends on     At  Angle  Tip
      1   300.0  F1         150.0     90  -      F3       250.0     90  -
      2   292.8  1 right    100.0     45  right  F3        45.0     45  right

    """
}

// The same two bars, let in 3 mm.
fn housed_by_hand() -> Lattice {
  var work = Lattice(frame.parse("400x300"), Joinery { ..joinery, housing: 3.0 })
  work.add_bar(0, Cut { through: point(150, 0), heading: 90 })
  work.add_bar(1, Cut { through: point(155, 100), heading: 45 })
  work
}

test "housings lengthen the bars, and leave their places, angles and tips alone" {
  // Each square end adds 3, and each end of 45 degrees adds 3 * sqrt(2).
  expect write_as_laid(housed_by_hand()).lines()[..6].join("\n") == """
    2 bars and 3 panes, from 607.3 mm of wood 10 mm wide

    Bar  Length  Starts on     At  Angle  Tip    Ends on     At  Angle  Tip
      1   306.0  F1         150.0     90  -      F3       250.0     90  -
      2   301.3  1 right    100.0     45  right  F3        45.0     45  right

    """
}

test "a list of housings that was worked out by hand" {
  // The second bar's mouths are 10 * sqrt(2) long, and the first bar's tip is 3 mm into the frame.
  expect write_as_laid(housed_by_hand()).contains("""

    4 housings, 3 mm deep

    Cut in    From     To  Angle  Leans  Bar
    F1       145.0  155.0     90  -        1
    F3        37.9   52.1     45  start    2
    F3       245.0  255.0     90  -        1
    1 right   95.9  110.1     45  start    2

    """)
}

test "an end that's only just off square still has its tip named" {
  (heading, tips) = each((Degrees(89.99), ["left", "right"]), (Degrees(90.01), ["right", "left"]))
  var work = Lattice(frame.parse("400x300"), joinery)
  work.add_bar(0, Cut { through: point(150, 0), heading })
  BarRow { start, end, .. } = read_bars(write_as_laid(work))[0]
  expect [start.angle, end.angle] == ["89.99", "89.99"]
  expect [start.tip, end.tip] == tips
}

type Height = Int where 500 <= it <= 1_000_000

fn expect_whole_degrees(shape: Str, pane_size: F64, seed: u64) {
  work = cracking.design(frame.parse(shape), joinery, pane_size, seed)
  expect work.bars.size > 0
  for line in write_as_laid(work).lines()[3..3 + work.bars.size] {
    // The only fractions in a row are the length and the two places.
    expect line.count(".") == 3
  }
}

test "a rectangle or a regular frame of any size is listed in whole degrees" (
  height: Height,
  seed: u64,
) {
  for start in ["{height}x", "triangle:", "square:", "pentagon:", "hexagon:", "octagon:"] {
    expect_whole_degrees("{start}{F64(height) * 0.8}", F64(height) / 4.0, seed)
  }
}

test "a tilted rectangle is listed in whole degrees" (seed: u64) {
  expect_whole_degrees("0,0 400,300 -20,860 -420,560", 130.0, seed)
}

// Returns how far the bar's left edge reaches past its centre line at this end.
fn lead(end: ListedEnd) -> F64 {
  reach = joinery.bar_width / 2.0 / number(end.angle).to_radians().tan()
  if end.tip == "left" { reach } else { -reach }
}

// A loose bar that lies along the x axis, with the middle of its start at the origin. Its corners
// are in the order of `Bar.corners`.
data Piece { corners: List<Point>, end_middle: Point }

fn cut_as_listed(row: BarRow) -> Piece {
  (start, end, half) = (lead(row.start), lead(row.end), joinery.bar_width / 2.0)
  middle = number(row.length) - start.abs() - end.abs()
  Piece {
    corners: [
      point(-start, half),
      point(start, -half),
      point(middle - end, -half),
      point(middle + end, half),
    ],
    end_middle: point(middle, 0),
  }
}

// Where the list puts one end of a bar. The bar is on the left of `along`, which runs along the
// face that it meets.
data Joint { mark: Point, along: Point }

// Only the first `laid` bars are there to be marked.
fn mark_joint(end: ListedEnd, work: Lattice, laid: Size) -> Joint {
  (corners, i) = (work.window.corners, position(end.on.piece))
  (from, to, sense) = if end.on.is_frame() {
    (corners[i], corners[(i + 1) % corners.size], 1.0)
  } else {
    bar = work.bars[..laid][i]
    if end.on.hand == "left" {
      (bar.start.left, bar.end.left, 1.0)
    } else {
      (bar.start.right, bar.end.right, -1.0)
    }
  }

  forward = (to - from).normalize_or_zero()
  Joint { mark: from + forward * number(end.at), along: forward * sense }
}

test "a bar that's cut and placed as the list says lies where the design has it" (seed: u64) {
  shape = each("600x900", "hexagon:700", "-40,13 55,700 333,801.5 610,640 500,-31")
  work = cracking.design(frame.parse(shape), joinery, 150.0, seed)
  rows = read_bars(write_as_laid(work))
  expect rows.size == work.bars.size
  for i, row in rows {
    expect row.bar == "{i + 1}"
    (start, end) = (mark_joint(row.start, work, i), mark_joint(row.end, work, i))

    // Turn the piece until its start is flush.
    piece = cut_as_listed(row)
    cut_face = (piece.corners[1] - piece.corners[0]).normalize_or_zero()
    turn = point(cut_face.dot(start.along), cut_face.cross(start.along))

    // The list rounds each length by up to 0.05 mm, and each angle by up to 0.005 degrees.
    for corner, expected in work.bars[i].corners() {
      expect (start.mark + piece.corners[corner].rotate(turn) - expected).length() < 0.2
    }

    expect (start.mark + piece.end_middle.rotate(turn) - end.mark).length() < 0.25
  }
}

// A housing, as it's marked out on its piece. `inward` runs down its walls.
data Slot { floor: List<Point>, inward: Point }

fn mark_slot(row: HousingRow, work: Lattice, depth: F64) -> Slot {
  (corners, i) = (work.window.corners, position(row.cut_in.piece))
  var origin = point(0, 0), forward = point(0, 0), into = point(0, 0)
  if row.cut_in.is_frame() {
    origin = corners[i]
    forward = (corners[(i + 1) % corners.size] - origin).normalize_or_zero()
    into = -forward.perpendicular()
  } else {
    is_left = row.cut_in.hand == "left"
    wood = housing.outline_as_cut(work.bars[i], depth)
    forward = (wood.end_left - wood.start_left).normalize_or_zero()
    corner = if is_left { wood.start_left } else { wood.start_right }
    to_tip = min((wood.start_left - corner).dot(forward), (wood.start_right - corner).dot(forward))
    origin = corner + forward * to_tip
    into = forward.perpendicular() * (if is_left { -1.0 } else { 1.0 })
  }

  radians = number(row.angle).to_radians()
  inward =
    into * radians.sin() + forward * radians.cos() * (if row.leans == "end" { 1.0 } else { -1.0 })
  floor = [number(row.from), number(row.to)].map(mark => {
    origin + forward * mark + inward * (depth / radians.sin())
  })

  Slot { floor, inward }
}

fn only_housing(housings: [HousingRow], bar: Str, end: ListedEnd) -> HousingRow {
  found = housings.filter(row => row.bar == bar and row.cut_in == end.on)
  expect found.size == 1
  found[0]
}

// The frame's sides come before the bars, and each go by number.
fn piece_order(row: HousingRow) -> (Bool, Int) {
  (not row.cut_in.is_frame(), position(row.cut_in.piece))
}

type DepthInTenths = Int where 1 <= it <= 50

test "a bar that's cut as one list says fills the two housings that the other marks for it" (
  tenths: DepthInTenths,
  seed: u64,
) {
  shape = each("600x900", "hexagon:700", "-40,13 55,700 333,801.5 610,640 500,-31")
  depth = F64(tenths) / 10.0
  work = cracking.design(frame.parse(shape), Joinery { ..joinery, housing: depth }, 150.0, seed)
  output = write_as_laid(work)
  (rows, housings) = (read_bars(output), read_housings(output))
  expect (rows.size, housings.size) == (work.bars.size, 2 * work.bars.size)
  expect housings.all(row => (row.leans == "-") == (row.angle == "90"))

  order = housings.map(row => (piece_order(row), number(row.from)))
  expect every i in 1..order.size { order[i - 1] < order[i] }
  for i, row in rows {
    expect row.bar == "{i + 1}"
    start = mark_slot(only_housing(housings, row.bar, row.start), work, depth)
    end = mark_slot(only_housing(housings, row.bar, row.end), work, depth)

    // Lay the piece along the walls of its first housing.
    origin = start.floor[0].mix(start.floor[1], 0.5)
    laid = cut_as_listed(row).corners.map(corner => origin + corner.rotate(-start.inward))

    // The lists round each length by up to 0.05 mm, and each angle by up to 0.005 degrees.
    for corner, expected in housing.outline_as_cut(work.bars[i], depth).corners() {
      expect (laid[corner] - expected).length() < 0.2
    }

    expect (start.inward + end.inward).length() < 0.001
    expect start.floor.all(p => laid[..2].any(corner => (corner - p).length() < 0.25))
    expect end.floor.all(p => laid[2..].any(corner => (corner - p).length() < 0.25))
  }
}

// Gives a bar its new number, and leaves a side of the frame as it is.
fn renumber(edit name: Text, numbers: Numbering) {
  if not name.starts_with("F") { name = "{numbers.places[position(name)] + 1}" }
}

test "new numbers change nothing in either list but the numbers and the order of the rows" (
  seed: u64,
) {
  shape = each("600x900", "hexagon:700")
  work = cracking.design(frame.parse(shape), Joinery { ..joinery, housing: 3.0 }, 130.0, seed)
  numbers = Numbering.longest_first(work, measuring.listed_lengths(work))
  (before, after) = (write_as_laid(work), write(work, numbers))
  expect list_reader.parts(after).size == list_reader.parts(before).size
  for same in [Part.bar_key, :housing_summary, :housing_key] {
    expect read_part(after, same) == read_part(before, same)
  }

  expect read_part(after, :summary).cut_text("\nLonger than an earlier bar: ").0
    == read_part(before, :summary)

  var bars = read_bars(before), housings = read_housings(before)
  for edit row in bars {
    renumber(edit row.bar, numbers)
    renumber(edit row.start.on.piece, numbers)
    renumber(edit row.end.on.piece, numbers)
  }

  for edit row in housings {
    renumber(edit row.bar, numbers)
    renumber(edit row.cut_in.piece, numbers)
  }

  // The sort is stable, so each piece's housings stay in order.
  expect read_bars(after) == bars.sorted_by(row => position(row.bar))
  expect read_housings(after) == housings.sorted_by(row => piece_order(row))
}

test "a length is rounded for ordering as it is in the list" {
  var work = Lattice(frame.parse("400x{each(300.05, 300.15, 300.25, 300.35, 300.96)}"), joinery)
  work.add_bar(0, Cut { through: point(150, 0), heading: 90 })
  expect measuring.listed_lengths(work)[0].text() == read_bars(write_as_laid(work))[0].length
}
