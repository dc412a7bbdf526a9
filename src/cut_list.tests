import ./cracking
import ./frame
import ./geometry { Degrees, point }
import ./housing
import ./lattice { Joinery }
import ./pane { Cut }

const joinery = Joinery { bar_width: 10.0, sharpest: 30, gap: 20.0 }

fn write_as_laid(work: Lattice) -> Text { write(work, Numbering.as_laid(work)) }

test "a list that was worked out by hand" {
  var work = Lattice(frame.parse("400x300"), joinery)
  work.add_bar(0, Cut { through: point(150, 0), heading: 90 })
  work.add_bar(1, Cut { through: point(155, 100), heading: 45 })

  // The second bar's centre line is 200 * sqrt(2) long, and each tip adds 5.
  expect write_as_laid(work).lines()[..6].join("\n") == """
    2 bars and 3 panes, from 592.8 mm of wood 10 mm wide

    Bar  Length  Starts on     At  Angle  Tip    Ends on     At  Angle  Tip
      1   300.0  F1         150.0     90  -      F3       250.0     90  -
      2   292.8  1 right    100.0     45  right  F3        45.0     45  right

    """
}

// The same two bars, let in 3 mm.
fn housed_by_hand() -> Lattice {
  var work = Lattice(frame.parse("400x300"), Joinery { ..joinery, housing: 3.0 })
  work.add_bar(0, Cut { through: point(150, 0), heading: 90 })
  work.add_bar(1, Cut { through: point(155, 100), heading: 45 })
  work
}

test "housings lengthen the bars, and leave their places, angles and tips alone" {
  // Each square end adds 3, and each end of 45 degrees adds 3 * sqrt(2).
  expect write_as_laid(housed_by_hand()).lines()[..6].join("\n") == """
    2 bars and 3 panes, from 607.3 mm of wood 10 mm wide

    Bar  Length  Starts on     At  Angle  Tip    Ends on     At  Angle  Tip
      1   306.0  F1         150.0     90  -      F3       250.0     90  -
      2   301.3  1 right    100.0     45  right  F3        45.0     45  right

    """
}

test "a list of housings that was worked out by hand" {
  // The second bar's mouths are 10 * sqrt(2) long, and the first bar's tip is 3 mm into the frame.
  expect write_as_laid(housed_by_hand()).contains("""

    4 housings, 3 mm deep

    Cut in    From     To  Angle  Leans  Bar
    F1       145.0  155.0     90  -        1
    F3        37.9   52.1     45  start    2
    F3       245.0  255.0     90  -        1
    1 right   95.9  110.1     45  start    2

    """)
}

test "an end that's only just off square still has its tip named" {
  (heading, tips) = each((Degrees(89.99), ["left", "right"]), (Degrees(90.01), ["right", "left"]))
  var work = Lattice(frame.parse("400x300"), joinery)
  work.add_bar(0, Cut { through: point(150, 0), heading })
  words = write_as_laid(work).lines()[3].words().list()
  expect [words[4], words[8]] == ["89.99", "89.99"]
  expect [words[5], words[9]] == tips
}

type Height = Int where 500 <= it <= 1_000_000

fn expect_whole_degrees(shape: Str, pane_size: F64, seed: u64) {
  work = cracking.design(frame.parse(shape), joinery, pane_size, seed)
  expect work.bars.size > 0
  for line in write_as_laid(work).lines()[3..3 + work.bars.size] {
    // The only fractions in a row are the length and the two places.
    expect line.count(".") == 3
  }
}

test "a rectangle or a regular frame of any size is listed in whole degrees" (
  height: Height,
  seed: u64,
) {
  for start in ["{height}x", "triangle:", "square:", "pentagon:", "hexagon:", "octagon:"] {
    expect_whole_degrees("{start}{F64(height) * 0.8}", F64(height) / 4.0, seed)
  }
}

test "so is a rectangle that's tilted" (seed: u64) {
  expect_whole_degrees("0,0 400,300 -20,860 -420,560", 130.0, seed)
}

// One end of a bar, as read from the list. The bar is on the left of `along`, which runs along the
// face that it meets. `lead` is how far the bar's left edge reaches past its centre line.
data Joint { mark: Point, along: Point, lead: F64 }

fn number(word: Text?) -> F64 { word?.to_float() else panic("a number was expected") }

fn read_joint(edit words: Deque<Text>, work: Lattice, laid: Size) -> Joint {
  support = words.pop_front() else panic("a support was expected")
  var from = point(0, 0), to = point(0, 0), sense = 1.0
  if support.strip_prefix("F")?.to_int() is some(side) {
    from = work.window.corners[side - 1]
    to = work.window.corners[side % work.window.corners.size]
  } else {
    bar = work.bars[..laid][(support.to_int() else panic("a bar was expected")) - 1]
    is_left = words.pop_front() == "left"
    from = if is_left { bar.start.left } else { bar.start.right }
    to = if is_left { bar.end.left } else { bar.end.right }
    sense = if is_left { 1.0 } else { -1.0 }
  }

  forward = (to - from).normalize_or_zero()
  mark = from + forward * number(words.pop_front())
  reach = joinery.bar_width / 2.0 / number(words.pop_front()).to_radians().tan()
  Joint {
    mark,
    along: forward * sense,
    lead: if words.pop_front() == "left" { reach } else { -reach },
  }
}

test "a bar that's cut and placed as the list says lies where the design has it" (seed: u64) {
  shape = each("600x900", "hexagon:700", "-40,13 55,700 333,801.5 610,640 500,-31")
  work = cracking.design(frame.parse(shape), joinery, 150.0, seed)
  lines = write_as_laid(work).lines()
  expect lines[3 + work.bars.size] == ""
  for i, bar in work.bars {
    var words = Deque<Text>()
    for word in lines[3 + i].words() { words.push_back(word) }
    expect words.pop_front() == "{i + 1}"
    overall = number(words.pop_front())
    start = read_joint(edit words, work, i)
    end = read_joint(edit words, work, i)

    // Cut the piece lying along the x axis, and then turn it until its start is flush.
    half = joinery.bar_width / 2.0
    middle = overall - start.lead.abs() - end.lead.abs()
    piece = [
      point(-start.lead, half),
      point(start.lead, -half),
      point(middle - end.lead, -half),
      point(middle + end.lead, half),
    ]
    cut_face = (piece[1] - piece[0]).normalize_or_zero()
    turn = point(cut_face.dot(start.along), cut_face.cross(start.along))

    // The list rounds each length by up to 0.05 mm, and each angle by up to 0.005 degrees.
    for corner, expected in bar.corners() {
      expect (start.mark + piece[corner].rotate(turn) - expected).length() < 0.2
    }

    expect (start.mark + point(middle, 0).rotate(turn) - end.mark).length() < 0.25
  }
}

// A row of the second list, as it's marked on its piece. `inward` runs down its walls.
data Slot { bar: Int, face: Text, order: (Int, Int, F64), floor: List<Point>, inward: Point }

fn read_slot(row: Str, work: Lattice, depth: F64) -> Slot {
  [.., from, to, angle, leans, bar] = row.words().list() else panic("a row was expected")
  (piece, hand) = (row.words().list()[0], row.words().list()[1])
  var origin = point(0, 0), forward = point(0, 0), into = point(0, 0)
  var face: Text = piece, order = (0, 0, number(from))
  if piece.strip_prefix("F")?.to_int() is some(side) {
    origin = work.window.corners[side - 1]
    forward = (work.window.corners[side % work.window.corners.size] - origin).normalize_or_zero()
    into = -forward.perpendicular()
    order.1 = side
  } else {
    index = piece.to_int() else panic("a bar was expected")
    wood = housing.outline_as_cut(work.bars[index - 1], depth).corners()
    forward = (wood[3] - wood[0]).normalize_or_zero()
    corner = if hand == "left" { wood[0] } else { wood[1] }
    origin =
      corner + forward * min((wood[0] - corner).dot(forward), (wood[1] - corner).dot(forward))
    into = forward.perpendicular() * (if hand == "left" { -1.0 } else { 1.0 })
    face = "{piece} {hand}"
    order = (1, index, number(from))
  }

  expect (leans == "-") == (angle == "90")
  radians = number(angle).to_radians()
  inward =
    into * radians.sin() + forward * radians.cos() * (if leans == "end" { 1.0 } else { -1.0 })
  floor = [number(from), number(to)].map(mark => {
    origin + forward * mark + inward * (depth / radians.sin())
  })

  Slot { bar: bar.to_int() else panic("a bar was expected"), face, order, floor, inward }
}

// Reads one end from the first list, and returns the one housing for it and the end's `lead`.
fn find_slot(edit words: Deque<Text>, bar: Int, slots: [Slot]) -> (Slot, F64) {
  var face = words.pop_front() else panic("a support was expected")
  if not face.starts_with("F") {
    face.add(" {words.pop_front() else panic("a hand was expected")}")
  }

  _ = words.pop_front()
  reach = joinery.bar_width / 2.0 / number(words.pop_front()).to_radians().tan()
  found = slots.filter(slot => slot.bar == bar and slot.face == face)
  expect found.size == 1
  (found[0], if words.pop_front() == "left" { reach } else { -reach })
}

type Tenths = Int where 1 <= it <= 50

test "a bar that's cut as one list says fills the two housings that the other marks for it" (
  tenths: Tenths,
  seed: u64,
) {
  shape = each("600x900", "hexagon:700", "-40,13 55,700 333,801.5 610,640 500,-31")
  depth = F64(tenths) / 10.0
  work = cracking.design(frame.parse(shape), Joinery { ..joinery, housing: depth }, 150.0, seed)
  tables = write_as_laid(work).split_text("\n\n").map(part => part.lines())
  slots = tables[4][1..].map(row => read_slot(row, work, depth))
  expect slots.size == 2 * work.bars.size
  expect every i in 1..slots.size { slots[i - 1].order < slots[i].order }
  for i, bar in work.bars {
    var words = Deque<Text>()
    for word in tables[1][i + 1].words() { words.push_back(word) }
    expect words.pop_front() == "{i + 1}"
    overall = number(words.pop_front())
    (start, start_lead) = find_slot(edit words, i + 1, slots)
    (end, end_lead) = find_slot(edit words, i + 1, slots)

    // Cut the piece lying along the x axis, and then lay it along the walls of its first housing.
    half = joinery.bar_width / 2.0
    middle = overall - start_lead.abs() - end_lead.abs()
    piece = [
      point(-start_lead, half),
      point(start_lead, -half),
      point(middle - end_lead, -half),
      point(middle + end_lead, half),
    ].map(corner => start.floor[0].mix(start.floor[1], 0.5) + corner.rotate(-start.inward))

    // The lists round each length by up to 0.05 mm, and each angle by up to 0.005 degrees.
    for corner, expected in housing.outline_as_cut(bar, depth).corners() {
      expect (piece[corner] - expected).length() < 0.2
    }

    expect (start.inward + end.inward).length() < 0.001
    expect start.floor.all(p => piece[..2].any(corner => (corner - p).length() < 0.25))
    expect end.floor.all(p => piece[2..].any(corner => (corner - p).length() < 0.25))
  }
}

// Returns a table's rows without its headings, each with single spaces between its words.
fn rows_of(table_text: Str) -> List<Text> {
  table_text.lines()[1..].map(row => row.words().list().join(" "))
}

// Replaces each bar's number in a row of either list. A support's is the word before its hand.
fn renumber(row: Str, numbers: Numbering, has_bar_first: Bool) -> Text {
  words = row.words().list()
  var renumbered = List<Text>(), next_support = if has_bar_first { 2 } else { 0 }
  own = if has_bar_first { 0 } else { words.size - 1 }
  for at, word in words {
    is_bar = at == own or (at == next_support and not word.starts_with("F"))
    if at == next_support and has_bar_first {
      next_support += if is_bar { 5 } else { 4 }
    }

    if is_bar {
      laid = word.to_int() else panic("a bar was expected")
      renumbered.push("{numbers.places[laid - 1] + 1}")
    } else {
      renumbered.push(word)
    }
  }

  renumbered.join(" ")
}

test "new numbers change nothing in either list but the numbers and the order of the rows" (
  seed: u64,
) {
  shape = each("600x900", "hexagon:700")
  work = cracking.design(frame.parse(shape), Joinery { ..joinery, housing: 3.0 }, 130.0, seed)
  numbers = Numbering.longest_first(work, measuring.listed_lengths(work))
  before = write_as_laid(work).split_text("\n\n").list()
  after = write(work, numbers).split_text("\n\n").list()
  expect after.size == before.size
  expect [2, 3, 5].all(part => after[part] == before[part])
  expect after[0].cut_text("\nLonger than an earlier bar: ").0 == before[0]

  bars = rows_of(before[1]).map(row => renumber(row, numbers, has_bar_first: true))
  expect rows_of(after[1]) == bars.sorted_by(row => number(row.cut(' ').0))

  // The sort is stable, so the frame's rows stay first, and each piece's stay in order.
  housings = rows_of(before[4]).map(row => renumber(row, numbers, has_bar_first: false))
  expect rows_of(after[4]) == housings.sorted_by(row => row.cut(' ').0.to_int() else 0)
}

test "a length is rounded for ordering as it is in the list" {
  var work = Lattice(frame.parse("400x{each(300.05, 300.15, 300.25, 300.35, 300.96)}"), joinery)
  work.add_bar(0, Cut { through: point(150, 0), heading: 90 })
  expect measuring.listed_lengths(work)[0].text()
    == write_as_laid(work).lines()[3].words().list()[1]
}
