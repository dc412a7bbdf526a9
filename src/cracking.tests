// These tests measure finished lattices from their coordinates alone. They use none of the
// headings, spans or lists of joints that the rules are proved about.
import ./geometry { Point }
import ./lattice { JointAngle }
import ./pane { End, Member }

const tolerance = 1e-6

table Shape | text: Str {
  rectangle | "600x900"
  strip     | "2000x120"
  triangle  | "triangle:800"
  pentagon  | "pentagon:700"
  hexagon   | "hexagon:800"
  octagon   | "octagon:800"
  crooked   | "-40,13 55,700 333,801.5 610,640 650,200 500,-31 200,-70"
  distant   | "999000,-999000 999700,-999100 999650,-998400 999050,-998500"
}

type BarWidth = Int where 1 <= it <= 30
type Gap = Int where 1 <= it <= 60
type PaneSize = Int where 70 <= it <= 1000

const usual = Joinery { bar_width: 10.0, sharpest: 35, gap: 20.0 }

fn cracked(shape: Str, joinery: Joinery, pane_size: Length, seed: u64) -> Lattice {
  var rng = random.new(seed)
  crack(frame.parse(shape), joinery, pane_size, edit rng)
}

data Edge { from: Point, to: Point }

fn Edge.length(self) -> F64 { (@to - @from).length() }
fn Edge.along(self, p: Point) -> F64 { (p - @from).dot(@to - @from) / @length() }
fn Edge.leftward(self, p: Point) -> F64 { (@to - @from).cross(p - @from) / @length() }

fn edges(corners: [Point]) -> List<Edge> {
  List.filled_by(corners.size, i => Edge { from: corners[i], to: corners[(i + 1) % corners.size] })
}

fn is_within(inner: [Point], outer: [Point]) -> Bool {
  edges(outer).all(edge => inner.all(p => edge.leftward(p) > -tolerance))
}

fn has_dividing_edge(a: [Point], b: [Point]) -> Bool {
  edges(a).any(edge => b.all(p => edge.leftward(p) < tolerance))
}

fn expect_pieces_fill_the_frame(work: Lattice) {
  pieces = work.panes.map(opening => opening.corners()) + work.bars.map(bar => bar.corners())
  for i, piece in pieces {
    expect is_within(piece, piece) and is_within(piece, work.window.corners)
    expect pieces[..i].all(
      other => has_dividing_edge(piece, other) or has_dividing_edge(other, piece)
    )
  }

  covered = pieces.sum(piece => geometry.signed_area(piece))
  expect covered.is_near(geometry.signed_area(work.window.corners), 0.001)
}

// Returns the member's long edges.
fn faces(work: Lattice, member: Member) -> List<Edge> {
  match member {
    :frame(i) => [edges(work.window.corners)[i]]
    :bar(i) => {
      outline = edges(work.bars[i].corners())
      [outline[1], outline[3]]
    }
  }
}

fn expect_sound_joint(work: Lattice, index: Size, end: End) {
  gap = work.joinery.gap - tolerance
  if end.on.member is :bar(support) { expect support < index }
  face = faces(work, end.on.member).first_where(edge => {
    edge.leftward(end.left).abs() < tolerance and edge.leftward(end.right).abs() < tolerance
  }) else panic("the end isn't flush with its support")

  // A heading is within half a hundredth of a degree of its frame side.
  edge = faces(work, :bar(index))[0]
  sine = (face.leftward(edge.to) - face.leftward(edge.from)).abs() / edge.length()
  expect sine >= (F64(work.joinery.sharpest) - 0.005).to_radians().sin() - 1e-9

  marks = [face.along(end.left), face.along(end.right)]
  expect marks.all(mark => gap <= mark <= face.length() - gap)
  for earlier in work.bars[..index] {
    for other in [earlier.start, earlier.end] {
      if other.on.member != end.on.member { continue }
      (a, b) = (face.along(other.left), face.along(other.right))
      expect marks.all(mark => mark <= min(a, b) - gap)
        or marks.all(mark => mark >= max(a, b) + gap)
    }
  }
}

// Walks along a bar past every joint that it's part of: its own two, and those on either face.
fn expect_clear_wood_between_joints(work: Lattice, index: Size) {
  var joints: List<End> = [work.bars[index].start, work.bars[index].end]
  for other in work.bars {
    joints.append([other.start, other.end].filter(end => end.on.member == :bar(index)))
  }

  edge = faces(work, :bar(index))[0]
  stretches = joints
    .map(joint => {
      (a, b) = (edge.along(joint.left), edge.along(joint.right))
      (min(a, b), max(a, b))
    })
    .sorted_by(stretch => stretch.0)
  for i in 1..stretches.size {
    expect stretches[i].0 - stretches[i - 1].1 >= work.joinery.gap - tolerance
  }
}

fn expect_buildable(work: Lattice) {
  expect_pieces_fill_the_frame(work)
  for index, bar in work.bars {
    expect_sound_joint(work, index, bar.start)
    expect_sound_joint(work, index, bar.end)
    expect_clear_wood_between_joints(work, index)
    sides = faces(work, :bar(index))
    expect sides[0].leftward(sides[1].from).is_near(work.joinery.bar_width, tolerance)
    expect sides.all(side => side.length() >= work.joinery.gap - tolerance)

    // It starts at its lower end, or at its left end if it's level.
    run = sides[0].to - sides[0].from
    expect if run.y.abs() < tolerance { run.x > 0.0 } else { run.y > 0.0 }
  }
}

// Returns the part of a convex outline that's on the right of the edge's line.
fn right_of(edge: Edge, outline: [Point]) -> List<Point> {
  var kept = List<Point>()
  for side in edges(outline) {
    (from, to) = (edge.leftward(side.from), edge.leftward(side.to))
    if from < 0.0 { kept.push(side.from) }
    if (from < 0.0) != (to < 0.0) { kept.push(side.from.mix(side.to, from / (from - to))) }
  }

  kept
}

// The opening that a bar was laid in, and the areas that it left on its two hands.
data Split { whole: List<Point>, smaller: F64, larger: F64 }

// Lays the bars again in an empty frame, by plain clipping, and expects to get the same panes.
fn replay(work: Lattice) -> List<Split> {
  var openings: List<List<Point>> = [work.window.corners], splits = List<Split>()
  for index, bar in work.bars {
    at = openings.find_where(opening => is_within(bar.corners(), opening))
      else panic("the bar isn't in one opening")
    whole = openings.swap_remove(at)
    parts = faces(work, :bar(index)).map(face => right_of(face, whole))
    areas = parts.map(part => geometry.signed_area(part)).sorted_by(area => area)
    splits.push(Split { whole, smaller: areas[0], larger: areas[1] })
    openings.append(parts)
  }

  expect openings.size == work.panes.size
  for opening in openings {
    expect work.panes.any(other => {
      corners = other.corners()
      corners.size == opening.size
        and opening.all(p => corners.any(corner => (corner - p).length() < 0.001))
    })
  }

  splits
}

fn expect_fair_cuts(work: Lattice, pane_size: F64) {
  for split in replay(work) {
    if split.whole.size > 5 { continue }
    expect split.larger <= 3.0 * split.smaller + 0.001
    expect geometry.signed_area(split.whole) > pane_size * pane_size - 0.001
  }
}

test "any lattice can be built, and its cuts are balanced and needed" (
  shape: Shape,
  bar_width: BarWidth,
  sharpest: JointAngle,
  gap: Gap,
  pane_size: PaneSize,
  seed: u64,
) {
  set_time_limit(120s)
  joinery = Joinery { bar_width: F64(bar_width), sharpest, gap: F64(gap) }
  work = cracked(shape.text, joinery, F64(pane_size), seed)
  expect_buildable(work)
  expect_fair_cuts(work, F64(pane_size))
}

// Returns the four corners of a housing, by following the bar's two edges down below the face.
fn housing_corners(work: Lattice, index: Size, end: End, depth: F64) -> List<Point> {
  edge = faces(work, :bar(index))[0]
  face = faces(work, end.on.member)[0]
  middle = edge.from.mix(edge.to, 0.5)
  run = (edge.to - edge.from) * (depth / (face.leftward(edge.to) - face.leftward(edge.from)).abs())
  wall = if edge.along(end.right) > edge.along(middle) { run } else { -run }
  [end.left, end.right, end.left + wall, end.right + wall]
}

// Returns the least wood beside any housing, if the lattice had them this deep. It walks along each
// piece from one end, past every housing on either face, to the other end.
fn least_sound_wood(work: Lattice, depth: F64) -> F64 {
  var slots = Map<Member, List<List<Point>>>(), least = F64.infinity()
  for index, bar in work.bars {
    for end in [bar.start, bar.end] {
      slots.get_or_insert(end.on.member, []).push(housing_corners(work, index, end, depth))
    }
  }

  for member, housings in slots {
    edge = faces(work, member)[0]
    ends: List<List<Point>> = match member {
      :frame(_) => [[edge.from], [edge.to]]
      :bar(i) => [work.bars[i].start, work.bars[i].end].map(end => [end.left, end.right])
    }

    marks = (ends[..1] + housings.sorted_by(corners => edge.along(corners[0])) + ends[1..]).map(
      corners => corners.map(p => edge.along(p)).sorted_by(mark => mark)
    )
    for i in 1..marks.size {
      least = min(least, marks[i][0] - marks[i - 1][marks[i - 1].size - 1])
    }
  }

  least
}

type Percent = Int where 0 <= it <= 100

// Housings only run short of room where the gap is small or the joints are sharp.
type SmallGap = Int where 1 <= it <= 12

fn depth_up_to(deepest: F64, percent: Percent) -> Length {
  max(deepest * F64(percent) / 100.0, geometry.shortest_length)
}

test "any housed lattice can be built, with half the gap of sound wood beside each housing" (
  shape: Shape,
  bar_width: BarWidth,
  sharpest: JointAngle,
  gap: Gap,
  percent: Percent,
  pane_size: PaneSize,
  seed: u64,
) {
  set_time_limit(120s)
  depth = depth_up_to(F64(bar_width) / 2.0, percent)
  joinery = Joinery { bar_width: F64(bar_width), sharpest, gap: F64(gap), housing: depth }
  work = cracked(shape.text, joinery, F64(pane_size), seed)
  expect_buildable(work)
  expect least_sound_wood(work, depth) >= joinery.gap / 2.0 - tolerance
}

test "housings reject just the cuts that would leave too little wood" (
  shape: Shape,
  gap: SmallGap,
  seed: u64,
) {
  set_time_limit(120s)
  joinery = Joinery { bar_width: 20.0, sharpest: 10, gap: F64(gap) }
  var butted = Lattice(frame.parse(shape.text), joinery), rng = random.new(seed)
  var housed = Lattice(butted.window, Joinery { ..joinery, housing: 10.0 })
  for _ in 0..100 {
    at = rng.below(butted.panes.size)
    cut = propose(butted.panes[at], joinery.sharpest, 1.0, edit rng)
    var tried = copy butted
    tried.add_bar(at, cut) catch _ { continue }
    spare = least_sound_wood(tried, 10.0) - joinery.gap / 2.0
    housed.add_bar(at, cut) catch e {
      expect e == :no_room_for_housing and spare < tolerance
      continue
    }

    expect spare > -tolerance
    butted = tried
  }
}

test "a lattice that has no room for its housings gives way to another" {
  window = frame.parse("600x900")
  joinery = Joinery { bar_width: 10.0, sharpest: 25, gap: 5.0 }
  expect least_sound_wood(design(window, joinery, 130.0, 4), 5.0) < 2.5
  housed = design(window, Joinery { ..joinery, housing: 5.0 }, 130.0, 4)
  expect least_sound_wood(housed, 5.0) >= 2.5
  expect count_too_large(housed, 130.0) == 0
}

test "with the default gap and angle, housings of up to a third of the width change no cut" (
  shape: Shape,
  bar_width: BarWidth,
  percent: Percent,
  seed: u64,
) {
  set_time_limit(120s)
  width = F64(bar_width)
  joinery = Joinery { bar_width: width, sharpest: 35, gap: 2.0 * width }
  depth = depth_up_to(width / 3.0, each(percent, 100))
  expect cracked(shape.text, Joinery { ..joinery, housing: depth }, 130.0, seed).bars
    == cracked(shape.text, joinery, 130.0, seed).bars
}

test "where few cuts fit, a pane stays whole sooner than take a lopsided one" {
  joinery = Joinery { bar_width: 12.0, sharpest: each(35, 50), gap: 24.0 }
  work = cracked(each("600x900", "triangle:800"), joinery, 70.0, u64(each(1..4)))
  expect count_too_large(work, 70.0) > 0
  expect_fair_cuts(work, 70.0)
}

test "comparing candidates gives more even cuts than the limit asks for" {
  splits = replay(cracked("1200x1500", usual, 100.0, u64(each(1..4))))

  // The mean is about 1.1. It's 1.3 if the first cut that fits is taken.
  expect splits.sum(split => split.larger / split.smaller) / F64(splits.size) < 1.2
}

test "ordinary windows are divided all the way, into panes of like size" {
  work = cracked(each(Shape.all).text, usual, 130.0, u64(each(1..4)))
  expect_buildable(work)
  expect work.panes.all(opening => 3 <= opening.sides.size <= 5)
  expect work.panes.all(opening => 130.0 * 130.0 / 5.0 < opening.area() <= 130.0 * 130.0)
}

test "it looks like ice: there are triangles and pentagons, and few square joints" {
  work = cracked("600x900", usual, 100.0, u64(each(1..6)))
  sides = each(3, 4, 5)
  expect work.panes.count(opening => opening.sides.size == sides) >= 5
  expect work.bars.count(bar => bar.joint_angle(bar.start) > 85) < work.bars.size / 5
}

test "in a rectangle or a regular frame, the wood meets at whole degrees" {
  shape =
    each("600x900", "triangle:900", "square:700", "pentagon:700", "hexagon:800", "octagon:800")
  work = cracked(shape, Joinery { ..usual, sharpest: each(35, 37.25) }, 110.0, u64(each(1..3)))
  expect work.bars.size > 20
  for index, bar in work.bars {
    edge = faces(work, :bar(index))[0]
    for end in [bar.start, bar.end] {
      face = faces(work, end.on.member)[0]
      (a, b) = (edge.to - edge.from, face.to - face.from)
      degrees = a.cross(b).atan2(a.dot(b)).to_degrees()
      expect degrees.is_near(degrees.round(), tolerance)
    }
  }
}

test "a saw that only cuts square still divides a rectangle" {
  work = cracked("600x900", Joinery { ..usual, sharpest: 90 }, 150.0, 1)
  expect_buildable(work)
  expect not work.panes.any(opening => is_too_large(opening, 150.0))
}

test "a frame that's already small enough gets no bars" {
  expect cracked("100x100", usual, 100.0, 1).bars.is_empty()
}

// These lengths are in hundredths of a millimetre, which Ints hold exactly and floats don't.
fn millimetres(hundredths: Int) -> F64 { F64(hundredths) / 100.0 }

type Factor = Int where 1 <= it <= 30
type Scale = Int where 1 <= it <= 100
type Offset = Int where -95_000_000 <= it <= 95_000_000

fn outline_text(origin: (Int, Int), corners: [(Int, Int)]) -> Text {
  corners.map(((x, y)) => "{millimetres(origin.0 + x)},{millimetres(origin.1 + y)}").join(" ")
}

// Each of these frames has the area of this rectangle, whose sides are whole tenths.
fn frames_with_area(width: Int, height: Int, origin: (Int, Int)) -> List<Text> {
  along = (width * 4 / 5, width * 3 / 5)
  up = (-height * 3 / 5, height * 4 / 5)
  var frames: List<Text> = [
    "{millimetres(width)}x{millimetres(height)}",
    outline_text(origin, [(0, 0), (0, height), (width, height), (width, 0)]),
    outline_text(origin, [(0, 0), along, (along.0 + up.0, along.1 + up.1), up]),
    outline_text(origin, [(0, 0), (2 * width, 0), (0, height)]),
  ]
  if width == height { frames.push("square:{millimetres(width)}") }
  frames
}

test "a pane of exactly the area asked for isn't too large, however the frame is written" (
  a: Factor,
  b: Factor,
  scale: Scale,
  origin: (Offset, Offset),
) {
  unit = 10 * scale
  (width, height, pane_size) = (a * a * unit, b * b * unit, millimetres(a * b * unit))
  for text in frames_with_area(width, height, origin) {
    work = design(frame.parse(text), usual, pane_size, 1)
    expect (work.bars.size, count_too_large(work, pane_size)) == (0, 0)
  }

  for text in frames_with_area(width, height + 10, origin) {
    expect count_too_large(Lattice(frame.parse(text), usual), pane_size) == 1
  }
}

test "asking for just the size of its largest pane gives the same lattice" (seed: u64) {
  work = cracked("300x400", usual, 130.0, seed)
  if count_too_large(work, 130.0) > 0 { return }

  // That pane is now too large by a billionth, which is no reason to divide it or to start again.
  pane_size = (largest_pane(work) * (1.0 - 1e-9)).sqrt()
  expect design(work.window, usual, pane_size, seed).bars == work.bars
}

// Returns a frame that's close to a circle.
fn round_frame(sides: Size, radius: F64 = 450.0) -> Frame {
  Frame(List.filled_by(sides, i => {
    angle = 2.0 * pi * F64(i) / F64(sides)
    geometry.point(angle.cos(), angle.sin()) * radius
  }))
}

test "a frame with many sides ends with three to five in each pane, however large they may be" {
  work = design(round_frame(each(6, 7, 12, 24, 32)), usual, each(130.0, 5000.0), u64(each(1..4)))
  expect_buildable(work)
  expect work.panes.all(opening => 3 <= opening.sides.size <= 5)
}

test "a round window that has a design gets one from every seed" {
  window = round_frame(60, 600.0)
  for seed in 1..=30 {
    expect design(window, usual, 130.0, u64(seed)).bars.size >= 55
  }
}

type SideCount = Int where 6 <= it <= 300

// A square joint needs 50 mm of a side: the usual bar, and a gap on each hand. These have some to
// spare, since the search is random and may miss a design that only just fits.
type SideLength = Int where 60 <= it <= 120

test "any regular frame with room for a joint on each side gets a design" (
  sides: SideCount,
  length: SideLength,
  seed: u64,
) {
  set_time_limit(120s)
  radius = F64(length) / 2.0 / (pi / F64(sides)).sin()
  work = design(round_frame(sides, radius), usual, geometry.longest_length, seed)
  expect work.panes.all(opening => 3 <= opening.sides.size <= 5)
  expect_buildable(work)
}

test "a frame gets a design even if the most balanced cuts all lead to a stuck pane" {
  expect_buildable(design(round_frame(18, 180.0), usual, 130.0, u64(each(1..=5))))
}

test "a frame gets a design even if its first bar has to be almost parallel to a side" {
  expect_buildable(design(round_frame(179, 1710.0), usual, geometry.longest_length, 0))
}

test "a frame whose sides are too short to take a joint is refused" {
  expect design(round_frame(100), usual, 130.0, 1) fails TooManySides {}
}

test "starting again frees a pane that was stuck" {
  joinery = Joinery { ..usual, sharpest: 45 }
  seeds = List.filled_by(10, seed => u64(seed))
  expect seeds.any(seed => count_too_large(cracked("400x500", joinery, 85.0, seed), 85.0) > 0)
  for seed in seeds {
    expect count_too_large(design(frame.parse("400x500"), joinery, 85.0, seed), 85.0) == 0
  }
}

fn largest_pane(work: Lattice) -> F64 {
  work.panes.map(opening => opening.area()).sorted_by(area => -area)[0]
}

type SteepAngle = Int where 50 <= it <= 80

test "if every attempt leaves panes stuck, none has a smaller largest pane than the one kept" (
  sharpest: SteepAngle,
  seed: u64,
) {
  set_time_limit(120s)
  window = frame.parse(each("100x130", "0,0 110,0 110,90 55,130 0,90"))
  joinery = Joinery { ..usual, sharpest: Degrees(sharpest) }
  kept = design(window, joinery, 30.0, seed)
  var rng = random.new(seed)
  for _ in 0..max_attempts {
    attempt = crack(window, joinery, 30.0, edit rng)
    expect count_too_large(attempt, 30.0) > 0
    expect largest_pane(kept) <= largest_pane(attempt)
  }
}

test "one huge pane isn't preferred to a few that are a little too large" {
  gable = frame.parse("0,0 500,0 500,400 250,600 0,400")
  work = design(gable, Joinery { ..usual, sharpest: 76 }, 70.0, u64(each(1..=6)))
  expect work.panes.all(opening => opening.area() < 140.0 * 140.0)
}

test "a pane with no cut stays whole, and is counted" {
  // Any bar across a corner of 60 degrees has an end of 60 degrees or less.
  work = design(frame.parse("triangle:800"), Joinery { ..usual, sharpest: 61 }, 130.0, 1)
  expect (work.bars.size, count_too_large(work, 130.0)) == (0, 1)
}
