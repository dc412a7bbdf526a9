// Reads a saved drawing back, from its text alone. Points are the picture's own, so y runs down.
import ./geometry { Point, point }

pub fn between(text: Str, opening: Str, closing: Str) -> Text {
  rest = text.cut_text(opening).1 else panic("the drawing lacks a part")
  rest.cut_text(closing).0
}

fn read_point(word: Str) -> Point {
  numbers = word.split(',').filter_map(part => part.to_float())
  point(numbers[0], numbers[1])
}

pub fn polygons(svg: Str, group: Str) -> List<List<Point>> {
  between(svg, "<g id=\"{group}\"", "</g>").lines()[1..].map(line => {
    between(line.replace("\"", "'"), "points='", "'").words().map(word => read_point(word))
  })
}

// A piece's marks, as they're read from the drawing. `underline` has that line's corners, if any.
pub data Label {
  dot: Point,
  radius: F64,
  name: Text,
  middle: Point,
  turn: Point,
  size: F64,
  baseline: F64,
  underline: List<Point>,
}

fn attribute(element: Str, name: Str) -> F64 {
  between(element, " {name}=\"", "\"").to_float() else panic("a number was expected")
}

fn read_origin(element: Str) -> Point { read_point(between(element, "translate(", ")")) }

// Returns the unit vector along the element's own x axis.
fn read_turn(element: Str) -> Point {
  degrees = between(element, "rotate(", ")").to_float() else panic("an angle was expected")
  point(degrees.to_radians().cos(), degrees.to_radians().sin())
}

fn line_corners(line: Str) -> List<Point> {
  half = point(0, attribute(line, "stroke-width") / 2.0)
  from = point(attribute(line, "x1"), attribute(line, "y1"))
  to = point(attribute(line, "x2"), attribute(line, "y2"))
  [from - half, to - half, to + half, from + half].map(
    corner => read_origin(line) + corner.rotate(read_turn(line))
  )
}

pub fn read_labels(svg: Str) -> List<Label> {
  // Each label begins with its dot, and only the group's own tag comes before the first.
  parts = between(svg, "<g id=\"labels\"", "</g>").split_text("<circle").list()
  expect parts[0].lines().size == 1
  parts[1..].map(marks => {
    elements = marks.lines()
    text = elements[1]
    Label {
      dot: read_origin(elements[0]),
      radius: attribute(elements[0], "r"),
      name: between(text, ">", "<"),
      middle: read_origin(text),
      turn: read_turn(text),
      size: attribute(text, "font-size"),
      baseline: attribute(text, "y"),
      underline: elements[2..].flat_map(line => line_corners(line)),
    }
  })
}

// The line that a piece's marks lie along, in the drawing, and their size if there's room.
pub data Track { from: Point, to: Point, full_size: F64 }

pub fn tracks(svg: Str, bar_width: F64) -> List<Track> {
  outline = polygons(svg, "frame")[0]
  sides = List.filled_by(outline.size, i => {
    (from, to) = (outline[i], outline[(i + 1) % outline.size])
    Track { from, to, full_size: 1.5 * bar_width }
  })

  sides + polygons(svg, "bars").map(bar => {
    Track {
      from: bar[0].mix(bar[1], 0.5),
      to: bar[2].mix(bar[3], 0.5),
      full_size: 0.95 * bar_width,
    }
  })
}
