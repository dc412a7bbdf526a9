test "a rectangle starts at its lower left corner" {
  expect parse("600x900.5").corners
    == [point(0, 0), point(600, 0), point(600, 900.5), point(0, 900.5)]
}

test "clockwise corners are turned around" {
  expect parse("0,0 -3,5 6,0").corners == [point(0, 0), point(6, 0), point(-3, 5)]
}

test "a regular frame stands on a side, and is as high as asked" {
  shape = each(Regular.all)
  corners = parse("{shape.name}:800").corners
  heights = corners.map(corner => corner.y - corners[0].y)
  expect corners.size == shape.sides
  expect heights[1].is_near(0.0, 1e-9)
  expect heights.all(height => -1e-9 < height < 800.001) and heights.any(height => height > 799.999)
}

test "a frame that isn't convex is refused" {
  dented = "0,0 10,0 5,2 5,10"
  crossed = "0,0 10,10 10,0 0,10"
  star = "0,10 -6,-8 10,3 -10,3 6,-8"
  flat = "0,0 5,0 10,0"
  expect parse(each(dented, crossed, star, flat, "0,0 5,0 10,0 5,5")) fails :not_convex
}

test "a frame that makes no sense is refused" {
  expect parse(each("", "600", "600x", "ax3", "blob:5", "0,0 1 2,2")) fails :unreadable
  expect parse(each("0x5", "-5x5", "1e7x5", "hexagon:0", "0,0 9,0 9,0 0,9")) fails :bad_size
  expect parse("0,0 1e300,0 0,5") fails :far_corner
  expect parse("0,0 5,5") fails :too_few_corners
}
