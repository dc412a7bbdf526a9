import random

test "a rectangle starts at its lower left corner" {
  expect parse("600x900.5").corners
    == [point(0, 0), point(600, 0), point(600, 900.5), point(0, 900.5)]
}

test "clockwise corners are turned around" {
  expect parse("0,0 -3,5 6,0").corners == [point(0, 0), point(6, 0), point(-3, 5)]
}

test "a regular frame stands on a side, and is as high as asked" {
  shape = each(Regular.all)
  corners = parse("{shape.name}:800").corners
  heights = corners.map(corner => corner.y - corners[0].y)
  expect corners.size == shape.sides
  expect heights[1].is_near(0.0, 1e-9)
  expect heights.all(height => -1e-9 < height < 800.001) and heights.any(height => height > 799.999)
}

test "a frame that isn't convex is refused" {
  dented = "0,0 10,0 5,2 5,10"
  crossed = "0,0 10,10 10,0 0,10"
  star = "0,10 -6,-8 10,3 -10,3 6,-8"
  flat = "0,0 5,0 10,0"
  expect parse(each(dented, crossed, star, flat, "0,0 5,0 10,0 5,5")) fails :not_convex
}

test "a frame that makes no sense is refused" {
  expect parse(each("", "600", "600x", "ax3", "blob:5", "0,0 1 2,2")) fails :unreadable
  expect parse(each("0x5", "-5x5", "1e7x5", "hexagon:0", "0,0 9,0 9,0.01 0,9")) fails :bad_size
  expect parse("0,0 9,0 9,0 0,9") fails :repeated_corner
  expect parse("0,0 1e300,0 0,5") fails :far_corner
  expect parse(each("0,0 5,5", "0,0 5,5 0,0", "0,0")) fails :too_few_corners
}

test "three corners in a line are refused, though floats put one a hair outside it" {
  expect parse("0.1,0.2 100.2,100.5 200.3,200.8 0,500") fails :not_convex
}

test "a corner that's barely bent is still a corner" {
  expect parse("0,0 500000,-0.001 1000000,0 500000,500").corners.size == 4
}

test "a side may be exactly as short or as long as the limit" {
  _ = parse(each("square:0.1", "0.2,0 0.3,0 0.3,5", "0.1x1000000", "square:1000000"))
  expect parse(each("0,0 0.0999,0 0,5", "-0.001,0 1000000,0 500000,5")) fails :bad_size
}

test "either coordinate may be out of reach" {
  expect parse(
    each("-1000001,0 -999999,0 -999999,5", "0,999999 5,999999 0,1000001")
  ) fails :far_corner
}

// These are in tenths of a millimetre, which Ints hold exactly and floats don't.
type ExactPoint = (Int, Int)
type Origin = Int where -9_000_000 <= it <= 9_000_000
type Step = Int where 1 <= it <= 9_999

fn turn(a: ExactPoint, b: ExactPoint, c: ExactPoint) -> Int {
  ((b.0 - a.0) * (c.1 - a.1) - (b.1 - a.1) * (c.0 - a.0)).sign()
}

// Corners are in convex order if every three of them turn the same way.
fn turns(corners: [ExactPoint]) -> Set<Int> {
  var found = Set<Int>()
  for k, c in corners {
    for j, b in corners[..k] {
      for a in corners[..j] { found.add(turn(a, b, c)) }
    }
  }

  found
}

fn in_millimetres(corners: [ExactPoint]) -> List<Point> {
  corners.map(((x, y)) => point(F64(x) / 10.0, F64(y) / 10.0))
}

fn written(points: [Point]) -> Text { points.map(p => "{p.x},{p.y}").join(" ") }

fn without_closing_corner(corners: [ExactPoint]) -> List<ExactPoint> {
  last = corners.size - 1
  if corners[last] == corners[0] { corners[..last] } else { corners }
}

test "corners are accepted just when exact arithmetic finds them convex" (
  origin: (Origin, Origin),
  step: (Step, Step),
  seed: u64,
) {
  var rng = random.new(seed)
  for _ in 0..100 {
    // On a small grid, corners often repeat or fall in a line.
    corners: List<ExactPoint> = List.filled_by(rng.between(3, 6), _ => {
      (origin.0 + step.0 * rng.below(4), origin.1 + step.1 * rng.below(4))
    })

    text = written(in_millimetres(corners))
    kept = without_closing_corner(corners)
    points = in_millimetres(kept)
    match turns(kept).keys() {
      [1] => expect parse(text).corners == points
      [-1] => expect parse(text).corners == [points[0]] + points[1..].reversed()
      else => expect parse(text) fails _
    }
  }
}

// These give frames that are sound, dented, too long in a side or too far out.
type Spot = Int where 0 <= it <= 5
type Outline = List<Spot> where 1 <= it.size <= 7

const spots: List<ExactPoint> = [
  (0, 0),
  (6000, 0),
  (6000, 9000),
  (0, 9000),
  (-9_999_999, 1),
  (0, 10_000_001),
]

test "a refusal says that a corner is repeated just when one is, and is otherwise that of the rest" (
  outline: Outline,
) {
  corners = (outline + outline[..each(0, 1)]).map(spot => spots[spot])
  kept = without_closing_corner(corners)
  has_repeat = kept.size > 1 and any i in 0..kept.size { kept[i] == kept[(i + 1) % kept.size] }
  window = parse(written(in_millimetres(corners))) catch e {
    expect e.message.contains("repeated") == has_repeat
    if not has_repeat {
      expect Frame(in_millimetres(kept)) fails other and other == e
    }

    return
  }

  expect not has_repeat and window.corners == Frame(in_millimetres(kept)).corners
}
