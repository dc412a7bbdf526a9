// The slot across a support that one end of a bar is let into.
import ./frame { Frame }
import ./geometry { Length, Point }
import ./pane { Bar, End, Span, Way }

// The mouth is where the bar meets the face. `wall` leads from a corner of it to the floor.
pub data Housing { mouth: End, wall: Point }

// The walls follow the bar's own line until they're `depth` below the face.
pub fn Housing.new(bar: Bar, way: Way, depth: Length) -> Housing {
  mouth = bar.end_at(way)
  outward = bar.outward(way)

  // This takes the face from the mouth's corners, since a frame side's heading is rounded.
  sine = (mouth.left - mouth.right).normalize_or_zero().cross(outward).abs()
  Housing { mouth, wall: outward * (depth / sine) }
}

// Returns the stretch of its piece that the whole housing takes up, from mouth to floor. It's
// measured along `Face.forward`, unlike the mouth's own span.
pub fn Housing.span(self, window: Frame) -> Span {
  // Both corners of the mouth and both of the floor are within it, unless it isn't a number.
  claim if result.low <= result.high {
    @has_wall_within(@mouth.left, result, window) and @has_wall_within(@mouth.right, result, window)
  }

  along = @mouth.on.forward(window)
  (left, right, lean) = (@mouth.left.dot(along), @mouth.right.dot(along), @wall.dot(along))
  Span {
    low: min(min(left, right), min(left + lean, right + lean)),
    high: max(max(left, right), max(left + lean, right + lean)),
  }
}

spec fn Housing.has_wall_within(self, corner: Point, span: Span, window: Frame) -> Bool {
  along = @mouth.on.forward(window)
  span.low <= corner.dot(along) <= span.high
    and span.low <= corner.dot(along) + @wall.dot(along) <= span.high
}

// A bar's corners as it's cut, so with its housed ends if it has them.
pub data Outline { start_left: Point, start_right: Point, end_right: Point, end_left: Point }

// With no depth, the bar is butted.
pub fn outline_as_cut(bar: Bar, depth: Length?) -> Outline {
  var outline = Outline {
    start_left: bar.start.left,
    start_right: bar.start.right,
    end_right: bar.end.right,
    end_left: bar.end.left,
  }

  if depth is some(sunk) {
    (back, on) = (Housing(bar, :start, sunk).wall, Housing(bar, :end, sunk).wall)
    outline.start_left += back
    outline.start_right += back
    outline.end_right += on
    outline.end_left += on
  }

  outline
}

// These are in the order of `Bar.corners`.
pub fn Outline.corners(self) -> List<Point> { [@start_left, @start_right, @end_right, @end_left] }
