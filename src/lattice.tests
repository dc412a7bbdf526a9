import ./geometry { Heading, point }

fn empty(shape: Str) -> Lattice {
  Lattice(frame.parse(shape), Joinery { bar_width: 10.0, sharpest: 40, gap: 20.0 })
}

fn cut(x: F64, y: F64, heading: Heading) -> Cut { Cut { through: point(x, y), heading } }

// Pane 0 is left of the bar, and pane 1 is right of it.
fn with_upright() -> Lattice {
  var lattice = empty("400x400")
  lattice.add_bar(0, cut(200, 0, 90))
  lattice
}

test "a later bar ends on an earlier one" {
  var lattice = with_upright()
  lattice.add_bar(1, cut(300, 200, 10))
  expect (lattice.bars.size, lattice.panes.size) == (2, 3)
  expect (lattice.bars[1].start.on.member, lattice.bars[1].start.on.hand) == (:bar(0), :right)
  expect lattice.bars[1].end.on.member == :frame(1)
}

test "a joint may be as sharp as the limit at either end, and no sharper" {
  lattice = empty("400x400")
  _ = lattice.consider(0, cut(100, 100, each(130, 140)))
  expect lattice.consider(0, cut(100, 100, each(129.99, 140.01))) fails :too_sharp
}

test "a joint keeps the gap from a corner" {
  lattice = empty("400x400")
  _ = lattice.consider(0, cut(each(25.1, 374.9), 0, 90))
  expect lattice.consider(0, cut(each(24.9, 375.1), 0, 90)) fails :crowded
  expect lattice.consider(0, cut(3, 0, 90)) fails :misses
}

test "a joint keeps the gap from one on the other face of the bar" {
  (first, second) = each((0, 1), (1, 0))
  var lattice = with_upright()
  lattice.add_bar(first, cut(0, 200, 0))
  _ = lattice.consider(second, cut(0, each(169.9, 230.1), 0))
  expect lattice.consider(second, cut(0, each(170.1, 200, 229.9), 0)) fails :crowded
}

test "a bar is long enough to keep its own two joints apart" {
  expect empty("400x19").consider(0, cut(200, 0, 90)) fails :crowded
}

test "a joint keeps the gap from all of the slanted cut that ends its bar" {
  // This bar's right face is its longer one, and reaches 10 mm past the left one at each end.
  var lattice = empty("400x400")
  lattice.add_bar(0, cut(100, 100, 135))

  // These meet that face squarely, 20.1, 19.9 and 11 mm from where the left face ends.
  (x, y) = each((1.0, 0.0), (0.0, 1.0))
  _ = lattice.consider(1, cut(157.4 * x, 157.4 * y, 45))
  near = each(157.7, 170.3)
  expect lattice.consider(1, cut(near * x, near * y, 45)) fails :crowded
}

test "a slanted bar has the gap between its two cuts, and not just along each edge" {
  _ = empty("400x21.3").consider(0, cut(200, 0, each(45, 135)))
  expect empty("400x21.1").consider(0, cut(200, 0, each(45, 135))) fails :crowded
}

test "cutting a corner off a pentagon would leave six sides" {
  lattice = empty("0,0 400,0 400,300 200,400 0,300")
  expect lattice.consider(0, cut(60, 60, 135)) fails :too_many_sides
}

test "an octagon is divided into panes with fewer sides" {
  var lattice = empty("octagon:800")
  expect lattice.consider(0, cut(0, 280, 0)) fails :too_many_sides
  lattice.add_bar(0, cut(0, 0, 0))
  expect lattice.panes.map(each_pane => each_pane.sides.size) == [6, 6]
}

// At 45 degrees, each of these housings leans 5 mm, and has to leave 2 mm of sound wood.
fn housed(shape: Str) -> Lattice {
  Lattice(frame.parse(shape), Joinery { bar_width: 10.0, sharpest: 40, gap: 4.0, housing: 5.0 })
}

test "a housing's floor keeps half the gap from a corner of the frame" {
  // The mouth reaches 7.07 mm from the bar's centre line, so the limit is 14.07.
  lattice = housed("400x100")
  (corner, inward, heading) = each(
    (point(0, 0), 1.0, Heading(45)),
    (point(400, 0), -1.0, Heading(135)),
    (point(0, 100), 1.0, Heading(135)),
    (point(400, 100), -1.0, Heading(45)),
  )
  _ = lattice.consider(0, cut(corner.x + 14.1 * inward, corner.y, heading))
  expect lattice.consider(
    0,
    cut(corner.x + 14.0 * inward, corner.y, heading),
  ) fails :no_room_for_housing
}

test "two housings that lean together keep half the gap between their floors" {
  var lattice = housed("400x100")
  lattice.add_bar(0, cut(200, 0, 135))
  _ = lattice.consider(1, cut(226.2, 0, 45))
  expect lattice.consider(1, cut(226.1, 0, 45)) fails :no_room_for_housing
}

test "a housing keeps half the gap from one in the other face, whichever is cut first" {
  // The first one leans up, and the second leans down.
  var lattice = housed("400x800")
  lattice.add_bar(0, cut(200, 0, 90))
  var other_order = copy lattice
  lattice.add_bar(0, cut(195, 400, 45))
  _ = lattice.consider(1, cut(205, 426.2, 45))
  expect lattice.consider(1, cut(205, 426.1, 45)) fails :no_room_for_housing

  other_order.add_bar(1, cut(205, 400, 45))
  _ = other_order.consider(0, cut(195, 373.8, 45))
  expect other_order.consider(0, cut(195, 373.9, 45)) fails :no_room_for_housing
}

test "a housing keeps half the gap from the line where its bar enters a support" {
  var lattice = housed("400x800")
  lattice.add_bar(0, cut(200, 0, 90))
  (edge, inward, heading) = each((0.0, 1.0, Heading(45)), (800.0, -1.0, Heading(135)))
  _ = lattice.consider(1, cut(205, edge + 14.1 * inward, heading))
  expect lattice.consider(1, cut(205, edge + 14.0 * inward, heading)) fails :no_room_for_housing
}
