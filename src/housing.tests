import ./frame
import ./geometry { Heading, point }
import ./pane { Cut, Pane }

fn bar_across(shape: Str, heading: Heading) -> Bar {
  cut = Cut { through: point(200, 50), heading }
  (Pane.inside(frame.parse(shape)).divide(cut, 10.0, 0) else panic("the bar fits")).bar
}

test "a square bar gains the depth at each end" {
  corners = outline_as_cut(bar_across("400x100", 90), 3.0).corners()
  expect corners.map(corner => corner.map(F64.round))
    == [point(195, -3), point(205, -3), point(205, 103), point(195, 103)]
}

test "a slanted bar runs on along its own line, at full width" {
  bar = bar_across("400x100", 30)
  moves = [point(3.0.sqrt(), 1) * -4.0, point(3.0.sqrt(), 1) * 4.0]
  for i, corner in outline_as_cut(bar, 4.0).corners() {
    expect (corner - bar.corners()[i] - moves[i / 2]).length() < 1e-9
  }
}

test "the depth is square to the face, even if that face's heading is rounded" {
  side = point(400, 7.03).normalize_or_zero()
  corners =
    outline_as_cut(bar_across("0,0 400,7.03 400,100 0,100", each(20, 91, 160)), 5.0).corners()
  expect corners[..2].all(corner => side.cross(corner).is_near(-5.0, 1e-9))
}

test "a housing's span takes in its floor, on the side that it leans to" {
  bar = bar_across("400x100", 45)
  half_mouth = 5.0 * 2.0.sqrt()

  // The top side runs leftward, so its marks are negative.
  (way, low, high) = each((Way.start, 147.0, 150.0), (Way.end, -253.0, -250.0))
  span = Housing(bar, way, 3.0).span(frame.parse("400x100"))
  expect span.low.is_near(low - half_mouth, 1e-9) and span.high.is_near(high + half_mouth, 1e-9)
}
