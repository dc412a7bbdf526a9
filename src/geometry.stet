// Points, angles and polygons. Lengths are in millimetres, x runs right and y runs up.
import vectors { Vec2 }

pub type Point = Vec2<F64>
pub type Degrees = Decimal(2)

// The direction of a line, counterclockwise from level. Joint angles are differences between
// headings, so they're exact.
pub type Heading = Degrees where 0 <= it < 180

// The list is written to a tenth of a millimetre, and within a kilometre of the origin a float's
// rounding stays far below that.
pub const shortest_length = 0.1
pub const longest_length = 1_000_000.0

pub type Length = F64
  where shortest_length <= it <= longest_length, "has to be from 0.1 to 1000000 mm"

pub fn point(x: F64, y: F64) -> Point { vectors.vec2(x, y) }

// Returns the heading of a line that's turned this far from level, in either direction.
pub fn heading(angle: Degrees) -> Heading { Degrees.units(angle.units.floor_mod(18_000)) }

pub fn heading_between(from: Point, to: Point) -> Heading {
  angle = (to.y - from.y).atan2(to.x - from.x).to_degrees()
  heading(Degrees.from_float(angle, :half_even) else panic("points are finite"))
}

// Returns the unit vector along a heading. It points up, or to the right if it's level.
pub fn direction(along: Heading) -> Point {
  radians = F64(along).to_radians()
  point(radians.cos(), radians.sin())
}

// Returns a polygon's next corner, which after the last is the first.
pub fn corner_after(corners: [Point], corner: Size) -> Point {
  corners[(corner + 1) % corners.size]
}

// Returns the area of a polygon, which is negative if its corners run clockwise.
pub fn signed_area(corners: [Point]) -> F64 {
  var doubled = 0.0
  for i in 2..corners.size {
    doubled += (corners[i - 1] - corners[0]).cross(corners[i] - corners[0])
  }

  doubled / 2.0
}

// Returns the centre of gravity of a polygon that has some area.
pub fn centroid(corners: [Point]) -> Point {
  var moment = point(0, 0), weight = 0.0
  for i in 2..corners.size {
    (a, b) = (corners[i - 1] - corners[0], corners[i] - corners[0])
    moment += (a + b) * a.cross(b)
    weight += a.cross(b)
  }

  corners[0] + moment / (3.0 * weight)
}

// Returns the sharper of the two angles between two lines.
pub fn angle_between(a: Heading, b: Heading) -> Degrees {
  apart = (Degrees(a) - b).abs()
  min(apart, 180 - apart)
}

test "a line has one heading, whichever way it's drawn" {
  expect heading_between(point(0, 0), point(5, 5)) == 45
  expect heading_between(point(5, 5), point(0, 0)) == 45
  expect heading_between(point(5, 0), point(0, 0)) == 0
  expect heading(-30) == 150
}

expect signed_area([point(0, 0), point(4, 0), point(0, 3)]) == 6.0
expect signed_area([point(0, 0), point(0, 3), point(4, 0)]) == -6.0
expect centroid([point(1, 1), point(7, 1), point(7, 3), point(1, 3)]) == point(4, 2)
