import ./geometry { point }

fn rounded(corners: [Point]) -> List<Point> { corners.map(corner => corner.map(F64.round)) }

fn members(pane: Pane) -> List<Member> { pane.sides.map(side => side.face.member) }

fn square() -> Pane { Pane.inside(frame.parse("100x100")) }

test "an upright bar takes its own width out of the pane" {
  division =
    square().divide(Cut { through: point(30, 50), heading: 90 }, 10.0, 7) else panic("the bar fits")
  expect rounded(division.bar.corners())
    == [point(25, 0), point(35, 0), point(35, 100), point(25, 100)]
  expect rounded(division.left.corners())
    == [point(25, 100), point(0, 100), point(0, 0), point(25, 0)]
  expect members(division.left) == [:frame(2), :frame(3), :frame(0), :bar(7)]
  expect members(division.right) == [:frame(0), :frame(1), :frame(2), :bar(7)]
  expect division.bar.joint_angle(division.bar.start) == 90
}

test "a bar across a corner leaves a triangle and a pentagon" {
  division =
    square().divide(Cut { through: point(20, 20), heading: 120 }, 4.0, 0) else panic("the bar fits")
  bar = division.bar
  expect (division.left.sides.size, division.right.sides.size) == (3, 5)
  expect (bar.start.on.member, bar.end.on.member) == (:frame(0), :frame(3))
  expect (bar.joint_angle(bar.start), bar.joint_angle(bar.end)) == (60, 30)
}

test "a bar can't miss the pane or cover a corner" {
  through = each(point(200, 0), point(0, 0), point(6, 0))
  expect square().divide(Cut { through, heading: 60 }, 12.0, 0) is none
}

test "the two panes and the bar fill the old pane" (x: u8, y: u8, degrees: u8) {
  whole = Pane.inside(frame.parse("0,0 250,20 280,200 120,290 -20,180"))
  cut = Cut { through: point(F64(x), F64(y)), heading: geometry.heading(Degrees(degrees)) }
  division = whole.divide(cut, 6.0, 0) else return
  areas = [
    division.left.area(),
    division.right.area(),
    geometry.signed_area(division.bar.corners()),
  ]
  expect areas.all(area => area > 0.0)
  expect areas.sum().is_near(whole.area(), 1e-9)
  expect division.left.sides.size + division.right.sides.size == 9
}
