// The marks on each piece in the drawing: its name, a dot near its start, and any underline.
import markup
import ./geometry { Degrees, Point, point }
import ./lattice { Lattice }
import ./layout { Sheet, frame_width, number }
import ./numbering { Numbering }
import ./pane { Bar }

const label_ink = "#ffedc9"

// These are in font sizes. The viewer chooses the font, so a character is as wide as in a wide one.
const character_width = 0.64
const baseline = 0.36
const underline_depth = 0.445  // This is from the name's middle to the line's, like `baseline`.
const underline_thickness = 0.06
const dot_radius = 0.2
const dot_clearance = 0.05

// A dot is one font size from its piece's start, or this fraction of the piece if that's less.
const dot_fraction = 0.2

// Numbers are written to 0.001 mm, which can bring two marks up to this much closer.
const rounding = 0.004

pub fn draw(work: Lattice, numbers: Numbering, sheet: Sheet) -> Html {
  var labels = List<Html>()
  for i, from in work.window.corners {
    to = work.window.side_end(i)
    outward =
      -(to - from).normalize_or_zero().perpendicular() * (frame_width / 2.0 * sheet.bar_width)
    name = numbers.name(:frame(i))
    labels.push(label(sheet, name, from + outward, to + outward, 1.5 * sheet.bar_width))
  }

  for i, bar in work.bars {
    name = numbers.name(:bar(i))
    max_size = min(0.95 * sheet.bar_width, room_for_underline(name, bar))
    labels.push(label(sheet, name, bar.start.middle(), bar.end.middle(), max_size))
  }

  """
    <g id="labels" fill="{label_ink}" font-family="sans-serif" text-anchor="middle">
    {labels}</g>

    """
}

// Writes a member's name halfway along its centre line, and puts a dot near its start. Both are
// smaller than `max_size` if they'd touch.
fn label(sheet: Sheet, name: Str, from: Point, to: Point, max_size: F64) -> Html {
  length = (to - from).length()
  size = min(max_size, room_for_dot(half_width(name), length))
  dot = from.mix(to, min(size / length, dot_fraction))
  placing = "translate({sheet.place(from.mix(to, 0.5))}) rotate({upright_turn(from, to)})"
  line: Html = if is_underlined(name) { underline(name, placing, size) } else { "" }
  """
    <circle transform="translate({sheet.place(dot)})" r="{number(dot_radius * size)}"/>
    <text transform="{placing}" y="{number(baseline * size)}" font-size="{number(size)}">{name}</text>
    {line}
    """
}

// Returns the largest font size at which a piece's dot is clear of its name.
fn room_for_dot(half_name: F64, length: F64) -> F64 {
  claim if 0.3 <= half_name <= 10.0 and 0.09 <= length <= 3e6 {
    result > 0.0 and every size: F64 {
      if 0.0 <= size <= result {
        min(size, dot_fraction * length) + (dot_radius + half_name) * size < length / 2.0
      }
    }
  }

  room = length / 2.0 - rounding
  reach = dot_radius + dot_clearance + half_name

  // The dot takes the nearer of its two places to the start, so it's enough that either is clear.
  max(room / (1.0 + reach), (room - dot_fraction * length) / reach)
}

// Returns how far a name is turned clockwise, so as to run along its piece and not be upside down.
fn upright_turn(from: Point, to: Point) -> Degrees {
  heading = geometry.heading_between(from, to)
  if heading > 90 { 180 - heading } else { -heading }
}

// This is in font sizes.
fn half_width(name: Str) -> F64 { F64(name.size) * character_width / 2.0 }

// These are the digits that still read as digits when they're upside down.
fn is_underlined(name: Str) -> Bool {
  name.bytes.all(digit => digit is '0' | '1' | '6' | '8' | '9')
}

// A font's own underline may be too low to stay on the bar, so this draws one.
fn underline(name: Str, placing: Str, size: F64) -> Html {
  (x, y) = (number(half_width(name) * size), number(underline_depth * size))
  """
    <line transform="{placing}" x1="-{x}" y1="{y}" x2="{x}" y2="{y}" stroke="{label_ink}" stroke-width="{number(underline_thickness * size)}"/>

    """
}

// Returns the largest font size at which the name's underline, if any, lies within the bar. On a
// short bar, a slanted end may cut across where it would go.
fn room_for_underline(name: Str, bar: Bar) -> F64 {
  var largest = F64.infinity()
  if not is_underlined(name) { return largest }

  (from, to) = (bar.start.middle(), bar.end.middle())
  radians = F64(upright_turn(from, to)).to_radians()
  along = point(radians.cos(), -radians.sin())
  down = -along.perpendicular()
  corners = bar.corners()
  for i, corner in corners {
    outward = -(geometry.corner_after(corners, i) - corner).normalize_or_zero().perpendicular()
    room = (corner - from.mix(to, 0.5)).dot(outward) - rounding
    reach = underline_depth * down.dot(outward)
      + underline_thickness / 2.0 * down.dot(outward).abs()
      + half_width(name) * along.dot(outward).abs()
    if reach > 0.0 { largest = min(largest, room / reach) }
  }

  largest
}
