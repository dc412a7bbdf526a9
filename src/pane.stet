// One opening in the lattice, and what becomes of it when a bar is laid across it.
import ./frame { Frame }
import ./geometry { Degrees, Heading, Point }

// A piece of wood: a side of the frame or a bar, by its position.
pub type Member = frame(Size) | bar(Size)

// A hand of a member, looking from its start to its end.
pub type Hand = left | right

// One of a member's two ends, or the direction toward it.
pub type Way = start | end

// The face of a member that borders a pane.
pub data Face { member: Member, hand: Hand, heading: Heading }

// A side runs from its start to the start of the next one.
pub data Side { start: Point, face: Face }

// A convex opening between the faces of its members. Its sides run counterclockwise.
pub data Pane { sides: List<Side> }

// The centre line of a possible bar.
pub data Cut { through: Point, heading: Heading }

// A stretch of a member, measured along its length, so that joints on its two faces compare.
// Only compare spans that were measured in the same direction. `End.span` runs along the member's
// heading, and `Housing.span` along `Face.forward`. Those agree on a bar, but on a side of the
// frame they may be opposite.
pub data Span { low: F64, high: F64 }

// Where a bar meets a face. `left` and `right` are the ends of the bar's two edges, and `span` is
// the stretch between them, along the face's heading.
pub data End { on: Face, left: Point, right: Point, span: Span }

// A bar starts at its lower end, or at its left end if it's level.
pub data Bar { heading: Heading, start: End, end: End }

// A bar, and the panes on each hand of it. In each pane the last side is the bar's edge, so the
// sides before and after that are what's left of the two that the bar ends on.
pub data Division { bar: Bar, left: Pane, right: Pane }

// Returns the frame's whole opening, which is on the left hand of each of its sides.
pub fn Pane.inside(window: Frame) -> Pane {
  corners = window.corners
  Pane {
    sides: List.filled_by(corners.size, i => {
      heading = geometry.heading_between(corners[i], window.side_end(i))
      Side { start: corners[i], face: Face { member: :frame(i), hand: :left, heading } }
    }),
  }
}

pub fn Pane.corners(self) -> List<Point> { @sides.map(side => side.start) }

pub fn Pane.area(self) -> F64 { geometry.signed_area(@corners()) }

pub fn Pane.side_length(self, side: Size) -> F64 {
  (@sides[(side + 1) % @sides.size].start - @sides[side].start).length()
}

pub fn Pane.perimeter(self) -> F64 {
  var total = 0.0
  for side in 0..@sides.size { total += @side_length(side) }
  total
}

pub spec fn Pane.has_face(self, face: Face) -> Bool {
  any side in @sides { side.face == face }
}

// A part is a polygon that's bounded by this pane's faces and by one face of the new bar.
pub spec fn Pane.has_part(self, part: Pane, new_face: Face) -> Bool {
  part.sides.size >= 3
    and every side in part.sides { side.face == new_face or @has_face(side.face) }
}

pub spec fn Pane.end_of(self, side: Int) -> Point {
  require 0 <= side < @sides.size

  @sides[if side + 1 < @sides.size { side + 1 } else { 0 }].start
}

// The part's last side runs between these points, and all but the sides next to it are this pane's.
pub spec fn Pane.is_cut_off(self, part: Pane, from: Point, to: Point) -> Bool {
  last = part.sides.size - 1
  last >= 2
    and identical(part.sides[last].start, from)
    and identical(part.sides[0].start, to)
    and every i in 1..last - 1 { @has_side(part.sides[i], part.sides[i + 1].start) }
}

spec fn Pane.has_side(self, side: Side, end: Point) -> Bool {
  any i in 0..@sides.size { identical(@sides[i], side) and identical(@end_of(i), end) }
}

pub spec fn Bar.face(self, index: Size, hand: Hand) -> Face {
  Face { member: :bar(index), hand, heading: @heading }
}

pub spec fn Face.is_inside_of(self, window: Frame, side: Size) -> Bool {
  side < window.corners.size and @hand == :left and @heading == window.side_heading(side)
}

// These say how far along its support an end begins and finishes, from the end's own corners.
pub spec fn End.low_mark(self) -> F64 { min(@on.mark(@left), @on.mark(@right)) }
pub spec fn End.high_mark(self) -> F64 { max(@on.mark(@left), @on.mark(@right)) }

spec fn Face.mark(self, p: Point) -> F64 { p.dot(geometry.direction(@heading)) }

pub spec fn End.has_true_span(self) -> Bool {
  identical(@span.low, @low_mark()) and identical(@span.high, @high_mark())
}

// Lays bar number `index` along the cut. Returns none unless each of its ends lands wholly on one
// side, so also if the bar would miss the pane or cover one of its corners.
pub fn Pane.divide(self, cut: Cut, bar_width: F64, index: Size) -> Division? {
  claim if result is some(division) {
    @has_face(division.bar.start.on)
      and @has_face(division.bar.end.on)
      and @has_part(division.left, division.bar.face(index, :left))
      and @has_part(division.right, division.bar.face(index, :right))
  }

  claim if result is some(division) { division.bar.heading == cut.heading }
  claim if result is some(division) {
    division.bar.start.has_true_span() and division.bar.end.has_true_span()
  }

  claim if result is some(Division { bar, left, right }) {
    @is_cut_off(left, bar.start.left, bar.end.left)
      and @is_cut_off(right, bar.end.right, bar.start.right)
  }

  claim if result is some(division) {
    division.left.sides.size + division.right.sides.size == @sides.size + 4
  }

  count = @sides.size
  leftward = geometry.direction(cut.heading).perpendicular()
  offsets = @sides.map(side => (side.start - cut.through).dot(leftward))
  half_width = bar_width / 2.0
  if offsets.any(offset => offset.abs() <= half_width) { return none }

  // Going counterclockwise, the outline crosses the bar's start from left to right.
  var first: Size? = none, second: Size? = none
  for i, offset in offsets {
    next_offset = offsets[(i + 1) % count]
    if offset > 0.0 and next_offset < 0.0 { first = i }
    if offset < 0.0 and next_offset > 0.0 { second = i }
  }

  (start_side, end_side) = (try first, try second)
  start = @landing(start_side, offsets, half_width)
  end = @landing(end_side, offsets, half_width)
  left_face = Face { member: :bar(index), hand: :left, heading: cut.heading }
  right_face = Face { ..left_face, hand: :right }
  Division {
    bar: Bar { heading: cut.heading, start, end },
    left: @part(end_side, end.left, start_side, Side { start: start.left, face: left_face }),
    right: @part(start_side, start.right, end_side, Side { start: end.right, face: right_face }),
  }
}

// `offsets` has each corner's distance to the left of the bar's centre line.
fn Pane.landing(self, side: Size, offsets: [F64], half_width: F64) -> End {
  claim result.on == @sides[side].face
  claim result.has_true_span()

  next = (side + 1) % @sides.size
  (from, to) = (@sides[side].start, @sides[next].start)
  drop = offsets[side] - offsets[next]
  left = from.mix(to, (offsets[side] - half_width) / drop)
  right = from.mix(to, (offsets[side] + half_width) / drop)
  on = @sides[side].face
  along = geometry.direction(on.heading)
  (a, b) = (left.dot(along), right.dot(along))
  End { on, left, right, span: Span { low: min(a, b), high: max(a, b) } }
}

// Follows the outline from `start`, on side `first`, as far as side `last`, and closes it with the
// new bar's edge.
fn Pane.part(self, first: Size, start: Point, last: Size, edge: Side) -> Pane {
  require first != last, first < @sides.size, last < @sides.size

  claim result.sides.size == last - first + 2 + (if first < last { 0 } else { @sides.size })
  claim every side in result.sides { side.face == edge.face or @has_face(side.face) }
  claim @is_cut_off(result, edge.start, start)

  var sides: List<Side> = [Side { start, face: @sides[first].face }]
  if first < last {
    sides.extend(@sides[first + 1..last + 1])
  } else {
    sides.extend(@sides[first + 1..])
    sides.extend(@sides[..last + 1])
  }

  sides.push(edge)
  Pane { sides }
}

// Returns the unit vector from the member's start toward its end. A frame side's heading is
// rounded, and may point either way, so this goes by its corners.
pub fn Face.forward(self, window: Frame) -> Point {
  :frame(i) = @member else return geometry.direction(@heading)
  (window.side_end(i) - window.corners[i]).normalize_or_zero()
}

pub fn Span.is_clear_of(self, other: Span, clearance: F64) -> Bool {
  other.high + clearance <= @low or @high + clearance <= other.low
}

pub fn Span.is_within(self, outer: Span, clearance: F64) -> Bool {
  outer.low + clearance <= @low and @high + clearance <= outer.high
}

pub fn End.middle(self) -> Point { @left.mix(@right, 0.5) }

pub fn Bar.end_at(self, way: Way) -> End {
  if way == :start { @start } else { @end }
}

// Returns the unit vector that points along the bar and out through this end.
pub fn Bar.outward(self, way: Way) -> Point {
  forward = geometry.direction(@heading)
  if way == :start { -forward } else { forward }
}

// Returns the corners counterclockwise.
pub fn Bar.corners(self) -> List<Point> { [@start.left, @start.right, @end.right, @end.left] }

// Returns the stretch between the cuts at the bar's two ends, where it has its full width.
pub fn Bar.body(self) -> Span {
  along = geometry.direction(@heading)
  Span {
    low: max(@start.left.dot(along), @start.right.dot(along)),
    high: min(@end.left.dot(along), @end.right.dot(along)),
  }
}

// Returns the sharper of the two angles between the bar and the face that this end meets.
pub fn Bar.joint_angle(self, end: End) -> Degrees {
  geometry.angle_between(@heading, end.on.heading)
}
