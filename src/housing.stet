// The slot across a support that one end of a bar is let into.
import ./frame { Frame }
import ./geometry { Length, Point }
import ./pane { Bar, End, Span, Way }

// The mouth is where the bar meets the face. `wall` leads from a corner of it to the floor.
pub data Housing { mouth: End, wall: Point }

// The walls follow the bar's own line until they're `depth` below the face.
pub fn Housing.new(bar: Bar, way: Way, depth: Length) -> Housing {
  mouth = bar.end_at(way)
  outward = bar.outward(way)

  // This takes the face from the mouth's corners, since a frame side's heading is rounded.
  sine = (mouth.left - mouth.right).normalize_or_zero().cross(outward).abs()
  Housing { mouth, wall: outward * (depth / sine) }
}

// Returns the stretch of its piece that the whole housing takes up, from mouth to floor.
pub fn Housing.span(self, window: Frame) -> Span {
  // Both corners of the mouth and both of the floor are within it, unless it isn't a number.
  claim if result.low <= result.high {
    @has_wall_within(@mouth.left, result, window) and @has_wall_within(@mouth.right, result, window)
  }

  along = @mouth.on.forward(window)
  (left, right, lean) = (@mouth.left.dot(along), @mouth.right.dot(along), @wall.dot(along))
  Span {
    low: min(min(left, right), min(left + lean, right + lean)),
    high: max(max(left, right), max(left + lean, right + lean)),
  }
}

spec fn Housing.has_wall_within(self, corner: Point, span: Span, window: Frame) -> Bool {
  along = @mouth.on.forward(window)
  span.low <= corner.dot(along) <= span.high
    and span.low <= corner.dot(along) + @wall.dot(along) <= span.high
}

// Returns a bar's corners as it's cut, in the order of `Bar.corners`. With no depth, it's butted.
pub fn corners_as_cut(bar: Bar, depth: Length?) -> List<Point> {
  sunk = depth else return bar.corners()
  (back, on) = (Housing(bar, :start, sunk).wall, Housing(bar, :end, sunk).wall)
  [bar.start.left + back, bar.start.right + back, bar.end.right + on, bar.end.left + on]
}
