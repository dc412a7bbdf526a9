// The marks on each piece in the drawing: its name, a dot near its start, and any underline.
import markup
import ./geometry { Degrees, Point, point }
import ./lattice { Lattice }
import ./layout { Sheet, frame_width, number }
import ./numbering { Numbering }
import ./pane { Bar, Member }

const label_ink = "#ffedc9"

// These are in bar widths, and are the font sizes of labels that have room.
const side_font_size = 1.5
const bar_font_size = 0.95

// These are in font sizes. The viewer chooses the font, so a character is as wide as in a wide one.
const character_width = 0.64
const baseline = 0.36
const underline_depth = 0.445  // This is from the name's middle to the line's, like `baseline`.
const underline_thickness = 0.06
const dot_radius = 0.2
const dot_clearance = 0.05

// A dot is one font size from its piece's start, or this fraction of the piece if that's less.
const dot_fraction = 0.2

// Numbers are written to 0.001 mm, which can bring two marks up to this much closer.
const rounding = 0.004

pub fn draw(work: Lattice, numbers: Numbering, sheet: Sheet) -> Html {
  var labels = List<Html>()
  for i in 0..work.window.corners.size { labels.push(label(work, numbers, sheet, :frame(i))) }
  for i in 0..work.bars.size { labels.push(label(work, numbers, sheet, :bar(i))) }

  """
    <g id="labels" fill="{label_ink}" font-family="sans-serif" text-anchor="middle">
    {labels}</g>

    """
}

// Writes a member's name halfway along its centre line, and puts a dot near its start.
fn label(work: Lattice, numbers: Numbering, sheet: Sheet, member: Member) -> Html {
  name = numbers.name(member)
  (from, to) = centre_line(work, member)
  length = (to - from).length()
  size = font_size(work, member, name, length)
  dot = from.mix(to, min(size / length, dot_fraction))
  placing = "translate({sheet.place(from.mix(to, 0.5))}) rotate({upright_turn(from, to)})"
  line: Html = if is_underlined(name) { underline(name, placing, size) } else { "" }
  """
    <circle transform="translate({sheet.place(dot)})" r="{number(dot_radius * size)}"/>
    <text transform="{placing}" y="{number(baseline * size)}" font-size="{number(size)}">{name}</text>
    {line}
    """
}

// Returns the middles of a member's start and of its end. A side's wood lies outside the opening.
fn centre_line(work: Lattice, member: Member) -> (Point, Point) {
  match member {
    :frame(i) => {
      (from, to) = (work.window.corners[i], work.window.side_end(i))
      half_frame = frame_width / 2.0 * work.joinery.bar_width
      outward = -(to - from).normalize_or_zero().perpendicular() * half_frame
      (from + outward, to + outward)
    }
    :bar(i) => (work.bars[i].start.middle(), work.bars[i].end.middle())
  }
}

// A label has its full size, unless its underline would leave the bar or its dot touch its name.
fn font_size(work: Lattice, member: Member, name: Str, length: F64) -> F64 {
  bar_width = work.joinery.bar_width
  size = match member {
    :frame(_) => side_font_size * bar_width
    :bar(i) => min(bar_font_size * bar_width, max_size_for_underline(name, work.bars[i]))
  }

  min(size, max_size_for_dot(half_width(name), length))
}

// A float's rounding grows with its size, so the claim below needs limits. These take in every
// label. Half a name is 0.32 font sizes for one digit, and 6.08 for the 19 that an Int can have.
const least_half_name = 0.3
const greatest_half_name = 10.0

// A piece is at least 0.1 mm long, give or take rounding. A frame's coordinates are within 1 km of
// zero, so no piece is longer than the diagonal of a 2 km square, which is 2.83 km.
const shortest_piece = 0.09
const longest_piece = 3e6

// Returns the largest font size at which a piece's dot is clear of its name.
fn max_size_for_dot(half_name: F64, length: F64) -> F64 {
  claim if least_half_name <= half_name <= greatest_half_name
      and shortest_piece <= length <= longest_piece {
    result > 0.0 and every size: F64 {
      if 0.0 <= size <= result {
        min(size, dot_fraction * length) + (dot_radius + half_name) * size < length / 2.0
      }
    }
  }

  // `room` is in millimetres, and `reach` is in font sizes.
  room = length / 2.0 - rounding
  reach = dot_radius + dot_clearance + half_name

  // The dot takes the nearer of its two places to the start, so it's enough that either is clear.
  max(room / (1.0 + reach), (room - dot_fraction * length) / reach)
}

// Returns the largest font size at which the name's underline, if any, lies within the bar. On a
// short bar, a slanted end may cut across where it would go.
fn max_size_for_underline(name: Str, bar: Bar) -> F64 {
  var largest = F64.infinity()
  if not is_underlined(name) { return largest }

  (from, to) = (bar.start.middle(), bar.end.middle())
  radians = F64(upright_turn(from, to)).to_radians()
  along = point(radians.cos(), -radians.sin())
  down = -along.perpendicular()
  corners = bar.corners()
  for i, corner in corners {
    outward = -(geometry.corner_after(corners, i) - corner).normalize_or_zero().perpendicular()
    room = (corner - from.mix(to, 0.5)).dot(outward) - rounding
    reach = underline_depth * down.dot(outward)
      + underline_thickness / 2.0 * down.dot(outward).abs()
      + half_width(name) * along.dot(outward).abs()
    if reach > 0.0 { largest = min(largest, room / reach) }
  }

  largest
}

// Returns how far a name is turned clockwise, so as to run along its piece and not be upside down.
fn upright_turn(from: Point, to: Point) -> Degrees {
  heading = geometry.heading_between(from, to)
  if heading > 90 { 180 - heading } else { -heading }
}

// This is in font sizes.
fn half_width(name: Str) -> F64 { F64(name.size) * character_width / 2.0 }

// These are the digits that still read as digits when they're upside down.
fn is_underlined(name: Str) -> Bool {
  name.bytes.all(digit => digit is '0' | '1' | '6' | '8' | '9')
}

// A font's own underline may be too low to stay on the bar, so this draws one.
fn underline(name: Str, placing: Str, size: F64) -> Html {
  (x, y) = (number(half_width(name) * size), number(underline_depth * size))
  """
    <line transform="{placing}" x1="-{x}" y1="{y}" x2="{x}" y2="{y}" stroke="{label_ink}" stroke-width="{number(underline_thickness * size)}"/>

    """
}
