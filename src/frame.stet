// The opening of a window frame, and the ways that a user can describe one.
import math { pi }
import ./geometry { Heading, Length, Point, corner_after, point }

// A float holds a coordinate such as 100.2 only nearly. Within reach of the origin, it's off by far
// less than this nanometre.
const rounding = 1e-6

// A convex polygon, whose corners run counterclockwise.
pub type Frame { pub readonly corners: List<Point> }
  claim @corners.size >= 3

pub table FrameError | message: Str {
  unreadable         | "write the frame as 600x900, as hexagon:800, or as corners such as \"0,0 600,0 300,500\""
  bad_size           | "the frame's sides have to be from 0.1 to 1000000 mm"
  far_corner         | "the frame's coordinates have to be from -1000000 to 1000000 mm"
  too_few_corners    | "the frame needs at least three corners"
  repeated_corner    | "a corner of the frame is repeated: two neighboring corners are the same point"
  not_convex         | "the frame has to be convex, with its corners in order and no three in a line"
}

table Regular | sides: Int {
  triangle    | 3
  square      | 4
  pentagon    | 5
  hexagon     | 6
  octagon     | 8
}

// The corners may run either way around. The first one stays first.
pub fn Frame.new(take corners: List<Point>) -> Frame {
  if has_repeated_corner(corners) { fail FrameError.repeated_corner }
  if corners.size < 3 { fail FrameError.too_few_corners }
  if not corners.all(corner => is_in_reach(corner.x) and is_in_reach(corner.y)) {
    fail FrameError.far_corner
  }

  for i, corner in corners {
    if not is_fit_side(corner, corner_after(corners, i)) { fail FrameError.bad_size }
  }

  if geometry.signed_area(corners) < 0.0 { corners[1..].reverse() }
  if not is_convex(corners) { fail FrameError.not_convex }
  Frame { corners }
}

// Side i runs from corner i to this one.
pub fn Frame.side_end(self, side: Size) -> Point { corner_after(@corners, side) }

// This is the claims' own `side_end`, so that a slip in the code can't change them too.
pub spec fn Frame.far_corner(self, side: Int) -> Point {
  require 0 <= side < @corners.size

  @corners[(side + 1) % @corners.size]
}

pub spec fn Frame.side_heading(self, side: Int) -> Heading {
  require 0 <= side < @corners.size

  geometry.heading_between(@corners[side], @far_corner(side))
}

// The last corner is a neighbor of the first, unless it's the only one.
fn has_repeated_corner(corners: [Point]) -> Bool {
  corners.size > 1 and any i, corner in corners { corner == corner_after(corners, i) }
}

fn is_in_reach(coordinate: F64) -> Bool { coordinate.abs() <= geometry.longest_length }

fn is_fit_side(from: Point, to: Point) -> Bool {
  geometry.shortest_length - rounding <= (to - from).length() <= geometry.longest_length + rounding
}

// The corner stands out from the line between its neighbors, and not just by rounding.
fn turns_left(previous: Point, corner: Point, next: Point) -> Bool {
  (corner - previous).cross(next - corner) > rounding * (next - previous).length()
}

// Tests every corner against every side, so as to refuse a star that winds around twice.
fn is_convex(corners: [Point]) -> Bool {
  for i, from in corners {
    next = (i + 1) % corners.size
    if not turns_left(from, corners[next], corner_after(corners, next)) { return false }

    side = corners[next] - from
    for j, other in corners {
      if j != i and j != next and side.cross(other - from) <= 0.0 { return false }
    }
  }

  true
}

// Reads WIDTHxHEIGHT, SHAPE:HEIGHT or a list of corners, each written X,Y.
pub fn parse(text: Str) -> Frame {
  if text.has(',') { return Frame(parse_outline(text)) }

  if text.cut(':') is (name, some(height)) {
    shape = Regular.from_name(name) else fail FrameError.unreadable
    return Frame(regular_corners(shape, parse_length(height)))
  }

  (width, some(height)) = text.cut('x') else fail FrameError.unreadable
  (right, top) = (parse_length(width), parse_length(height))
  Frame([point(0, 0), point(right, 0), point(right, top), point(0, top)])
}

fn parse_number(text: Str) -> F64 { text.to_float() else fail FrameError.unreadable }

fn parse_length(text: Str) -> Length { Length.of(parse_number(text)) else fail FrameError.bad_size }

// An outline may be closed, by giving its first corner again at the end.
fn parse_outline(text: Str) -> List<Point> {
  var corners = text.words().map(word => parse_corner(word))
  if corners.last() == corners.first() { _ = corners.pop() }
  corners
}

fn parse_corner(text: Str) -> Point {
  (x, some(y)) = text.cut(',') else fail FrameError.unreadable
  point(parse_number(x), parse_number(y))
}

// Stands the shape on its first side.
fn regular_corners(shape: Regular, height: Length) -> List<Point> {
  half_step = pi / F64(shape.sides)
  height_in_radii = half_step.cos() + (if shape.sides % 2 == 0 { half_step.cos() } else { 1.0 })
  radius = height / height_in_radii
  List.filled_by(shape.sides, i => {
    angle = F64(2 * i - 1) * half_step
    point(angle.sin(), -angle.cos()) * radius
  })
}
