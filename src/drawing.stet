// The design as an SVG picture at full size, so that a print of it can be built on.
import markup
import ./geometry { Degrees, Point, point }
import ./housing
import ./lattice { Lattice }
import ./numbering { Numbering }
import ./pane { Bar }

const paper = "#f7f2e7"
const frame_wood = "#4a2615"
const bar_wood = "#7d4526"
const seam = "#2a1309"
const label_ink = "#ffedc9"

const ice: List<Text> = [
  "#e9f4f6", "#d9ecf1", "#f4fafa", "#cde4ec", "#e0eff0", "#d3e6f1", "#eef5fa",
]

// These are in bar widths. The user only gives the frame's opening, so its width is for show.
const frame_width = 2.5
const margin = 6.0

// These are in font sizes. The viewer chooses the font, so a character is as wide as in a wide one.
const character_width = 0.64
const baseline = 0.36
const underline_depth = 0.445  // This is from the name's middle to the line's, like `baseline`.
const underline_thickness = 0.06
const dot_radius = 0.2
const dot_clearance = 0.05

// A dot is one font size from its piece's start, or this fraction of the piece if that's less.
const dot_fraction = 0.2

// Numbers are written to 0.001 mm, which can bring two marks up to this much closer.
const rounding = 0.004

// The picture's top left corner, in the frame's coordinates. In SVG, y runs down.
data Sheet { origin: Point, bar_width: F64 }

fn Sheet.place(self, p: Point) -> Text { "{number(p.x - @origin.x)},{number(@origin.y - p.y)}" }

fn Sheet.outline(self, corners: [Point]) -> Text { corners.map(p => @place(p)).join(" ") }

fn number(x: F64) -> Text { x.to_fixed(3).without_trailing_zeros() }

pub fn draw(work: Lattice, numbers: Numbering, has_labels: Bool) -> Html {
  unit = work.joinery.bar_width
  var low = work.window.corners[0], high = low
  for corner in work.window.corners {
    low = low.min(corner)
    high = high.max(corner)
  }

  border = margin * unit
  sheet = Sheet { origin: point(low.x - border, high.y + border), bar_width: unit }
  (width, height) = (number(high.x - low.x + 2.0 * border), number(high.y - low.y + 2.0 * border))

  var panes = List<Html>(), bars = List<Html>()
  for i, opening in work.panes {
    panes.push(
      "<polygon points='{sheet.outline(opening.corners())}' fill='{ice[i % ice.size]}'/>\n"
    )
  }

  // In the order that the bars were laid, a housed end is painted over the piece that it enters.
  for bar in work.bars {
    outline = sheet.outline(housing.outline_as_cut(bar, work.joinery.housing).corners())
    bars.push("<polygon points='{outline}'/>\n")
  }

  labels: Html = if has_labels { draw_labels(work, numbers, sheet) } else { "" }

  // The frame is a stroke around the opening, whose inner half the panes and bars cover.
  """
    <svg xmlns="http://www.w3.org/2000/svg" width="{width}mm" height="{height}mm" viewBox="0 0 {width} {height}">
    <title>Ice-ray lattice</title>
    <rect width="{width}" height="{height}" fill="{paper}"/>
    <g id="frame" fill="none" stroke="{frame_wood}" stroke-width="{number(2.0 * frame_width * unit)}" stroke-miterlimit="2.1">
    <polygon points="{sheet.outline(work.window.corners)}"/>
    </g>
    <g id="panes">
    {panes}</g>
    <g id="bars" fill="{bar_wood}" stroke="{seam}" stroke-width="{number(0.06 * unit)}" stroke-linejoin="round">
    {bars}</g>
    {labels}</svg>

    """
}

fn draw_labels(work: Lattice, numbers: Numbering, sheet: Sheet) -> Html {
  var labels = List<Html>()
  for i, from in work.window.corners {
    to = work.window.side_end(i)
    outward =
      -(to - from).normalize_or_zero().perpendicular() * (frame_width / 2.0 * sheet.bar_width)
    name = numbers.name(:frame(i))
    labels.push(label(sheet, name, from + outward, to + outward, 1.5 * sheet.bar_width))
  }

  for i, bar in work.bars {
    name = numbers.name(:bar(i))
    max_size = min(0.95 * sheet.bar_width, room_for_underline(name, bar))
    labels.push(label(sheet, name, bar.start.middle(), bar.end.middle(), max_size))
  }

  """
    <g id="labels" fill="{label_ink}" font-family="sans-serif" text-anchor="middle">
    {labels}</g>

    """
}

// Writes a member's name halfway along its centre line, and puts a dot near its start. Both are
// smaller than `max_size` if they'd touch.
fn label(sheet: Sheet, name: Str, from: Point, to: Point, max_size: F64) -> Html {
  length = (to - from).length()
  size = min(max_size, room_for_dot(half_width(name), length))
  dot = from.mix(to, min(size / length, dot_fraction))
  placing = "translate({sheet.place(from.mix(to, 0.5))}) rotate({upright_turn(from, to)})"
  line: Html = if is_underlined(name) { underline(name, placing, size) } else { "" }
  """
    <circle transform="translate({sheet.place(dot)})" r="{number(dot_radius * size)}"/>
    <text transform="{placing}" y="{number(baseline * size)}" font-size="{number(size)}">{name}</text>
    {line}
    """
}

// Returns the largest font size at which a piece's dot is clear of its name.
fn room_for_dot(half_name: F64, length: F64) -> F64 {
  claim if 0.3 <= half_name <= 10.0 and 0.09 <= length <= 3e6 {
    result > 0.0 and every size: F64 {
      if 0.0 <= size <= result {
        min(size, dot_fraction * length) + (dot_radius + half_name) * size < length / 2.0
      }
    }
  }

  room = length / 2.0 - rounding
  reach = dot_radius + dot_clearance + half_name

  // The dot takes the nearer of its two places to the start, so it's enough that either is clear.
  max(room / (1.0 + reach), (room - dot_fraction * length) / reach)
}

// Returns how far a name is turned clockwise, so as to run along its piece and not be upside down.
fn upright_turn(from: Point, to: Point) -> Degrees {
  heading = geometry.heading_between(from, to)
  if heading > 90 { 180 - heading } else { -heading }
}

// This is in font sizes.
fn half_width(name: Str) -> F64 { F64(name.size) * character_width / 2.0 }

// These are the digits that still read as digits when they're upside down.
fn is_underlined(name: Str) -> Bool {
  name.bytes.all(digit => digit is '0' | '1' | '6' | '8' | '9')
}

// A font's own underline may be too low to stay on the bar, so this draws one.
fn underline(name: Str, placing: Str, size: F64) -> Html {
  (x, y) = (number(half_width(name) * size), number(underline_depth * size))
  """
    <line transform="{placing}" x1="-{x}" y1="{y}" x2="{x}" y2="{y}" stroke="{label_ink}" stroke-width="{number(underline_thickness * size)}"/>

    """
}

// Returns the largest font size at which the name's underline, if any, lies within the bar. On a
// short bar, a slanted end may cut across where it would go.
fn room_for_underline(name: Str, bar: Bar) -> F64 {
  var largest = F64.infinity()
  if not is_underlined(name) { return largest }

  (from, to) = (bar.start.middle(), bar.end.middle())
  radians = F64(upright_turn(from, to)).to_radians()
  along = point(radians.cos(), -radians.sin())
  down = -along.perpendicular()
  corners = bar.corners()
  for i, corner in corners {
    outward = -(geometry.corner_after(corners, i) - corner).normalize_or_zero().perpendicular()
    room = (corner - from.mix(to, 0.5)).dot(outward) - rounding
    reach = underline_depth * down.dot(outward)
      + underline_thickness / 2.0 * down.dot(outward).abs()
      + half_width(name) * along.dot(outward).abs()
    if reach > 0.0 { largest = min(largest, room / reach) }
  }

  largest
}
