import random
import ./cracking
import ./drawing
import ./drawing_reader { Label, Track, polygons, read_labels, tracks }
import ./drawing_samples { draw_as_laid, sharp, usual }
import ./frame
import ./lattice { Joinery }
import ./measuring
import ./pane { Cut }

test "each piece has its name in its middle, and a dot at its start" {
  var work = Lattice(frame.parse("400x300"), usual)
  work.add_bar(0, Cut { through: point(150, 0), heading: 90 })
  svg = draw_as_laid(work, has_labels: true).text()
  expect svg.count("<text") == 5
  expect svg.contains("""
    <circle transform="translate(75,372.5)" r="3"/>
    <text transform="translate(260,372.5) rotate(0.00)" y="5.4" font-size="15">F1</text>
    """)
  expect svg.contains("""
    <circle transform="translate(210,350.5)" r="1.9"/>
    <text transform="translate(210,210) rotate(-90.00)" y="3.42" font-size="9.5">1</text>
    """)

  plain = draw_as_laid(work, has_labels: false).text()
  expect not plain.contains("<text") and not plain.contains("<circle")
}

test "every name in the list is on its own piece, with the dot toward its start" (seed: u64) {
  work = cracking.design(frame.parse("-100,50 500,50 400,450 0,350"), sharp, 130.0, seed)
  svg = draw_as_laid(work, has_labels: true).text()
  (labels, pieces) = (read_labels(svg), tracks(svg, work.joinery.bar_width))
  sides = work.window.corners.size
  expect labels.size == pieces.size
  for i, found in labels {
    Track { from, to, .. } = pieces[i]
    expect found.name == if i < sides { "F{i + 1}" } else { "{i - sides + 1}" }
    expect (found.dot - from).length() < (found.dot - to).length()

    // A side's name is in the middle of the frame's wood, which is 25 mm wide.
    offset = if i < sides { 12.5 } else { 0.0 }
    expect (found.middle - from.mix(to, 0.5)).length().is_near(offset, 0.002)
  }
}

fn usual_design(shape: Str, seed: u64) -> Lattice {
  cracking.design(frame.parse(shape), usual, 130.0, seed)
}

test "6 and 9 are underlined, like each number that reads as a number upside down" {
  work = usual_design("600x900", 35)
  labels = read_labels(draw_as_laid(work, has_labels: true).text())
  expect labels.size > 4 + 26
  expect labels.filter(found => not found.underline.is_empty()).map(found => found.name)
    == ["1", "6", "8", "9", "10", "11", "16", "18", "19"]
  expect not draw_as_laid(work, has_labels: false).text().contains("<line")
}

// DejaVu Sans is among the widest of the usual sans-serif fonts. These are in font sizes.
const digit_width = 0.636
const digit_depth = 0.015

// Returns where a point lies from the name's middle, with x along the name and y down it.
fn Label.locate(self, p: Point) -> Point { point(@turn.dot(p - @middle), @turn.cross(p - @middle)) }

fn Label.half_width(self) -> F64 { F64(@name.size) * digit_width * @size / 2.0 }

type LengthInTenths = Int where 1 <= it <= 300
type Sharpest = Int where 1 <= it <= 90

// A frame with one corner cut off, and bars laid at random. The search would avoid the stubby and
// wedge-shaped bars that this gives, but may have to use them. Lengths are in tenths of a mm.
data Scatter {
  bar_width: LengthInTenths,
  gap: LengthInTenths,
  chamfer: LengthInTenths,
  sharpest: Sharpest,
  seed: u64,
}

fn Scatter.lay(self) -> Lattice {
  (bar_width, gap, chamfer) = (F64(@bar_width) / 10.0, F64(@gap) / 10.0, F64(@chamfer) / 10.0)
  side = 25.0 * (bar_width + gap) + chamfer
  window = frame.parse("0,0 {side},0 {side},{side} {chamfer},{side} 0,{side - chamfer}")
  var work = Lattice(window, Joinery { bar_width, sharpest: geometry.Degrees(@sharpest), gap })
  var rng = random.new(@seed)
  for _ in 0..3000 {
    at = rng.below(work.panes.size)
    corners = work.panes[at].corners()
    through = geometry.centroid(corners).mix(corners[rng.below(corners.size)], rng.float())
    work.add_bar(at, Cut { through, heading: geometry.Degrees(rng.below(180)) }) catch _ {
      continue
    }
  }

  work
}

// Returns what the name reads as when it's upside down, if that's a number.
fn upside_down(name: Str) -> Text? {
  var turned = ""
  for digit in name.char_list().reversed() {
    turned.push_char(match digit {
      '0' | '1' | '8' => digit
      '6' => '9'
      '9' => '6'
      else => return none
    })
  }

  turned
}

// In the drawing, y runs down, so a bar's corners run the other way around.
fn is_on_bar(p: Point, bar: [Point]) -> Bool {
  every i in 0..4 { (bar[(i + 1) % 4] - bar[i]).cross(p - bar[i]) < 0.0 }
}

fn in_either_order(work: Lattice) -> Numbering {
  if each(false, true) { return Numbering.as_laid(work) }
  Numbering.longest_first(work, measuring.listed_lengths(work))
}

fn expect_underlines(work: Lattice) {
  svg = drawing.draw(work, in_either_order(work), has_labels: true).text()
  (labels, bars, sides) = (read_labels(svg), polygons(svg, "bars"), work.window.corners.size)
  expect labels.size == sides + bars.size
  for i, found in labels {
    expect found.underline.is_empty() == (upside_down(found.name) is none)
    for corner in found.underline {
      expect is_on_bar(corner, bars[i - sides])

      // It's just below the digits, and about as long as they are. The drawing rounds to 0.001.
      at = found.locate(corner)
      expect digit_depth * found.size - 0.002 < at.y - found.baseline < 0.2 * found.size + 0.002
      expect at.x.abs().is_near(found.half_width(), 0.1 * found.size + 0.002)
    }

    if found.underline is [left, right, below, _] {
      expect found.locate(left).x < 0.0 < found.locate(right).x
      expect found.locate(below).y > found.locate(right).y
    }
  }
}

test "just the labels that read as a number upside down are underlined, each within its bar" (
  scatter: Scatter,
) {
  set_time_limit(120s)
  expect_underlines(scatter.lay())
}

test "an underline stays within a stubby bar whose end slants across its upper corner" {
  scatter = Scatter { bar_width: 32, gap: 6, chamfer: 1, sharpest: 52, seed: 0 }
  expect_underlines(scatter.lay())
}

// Returns the space between the dot and the name, which is negative if they overlap.
fn Label.clearance(self) -> F64 { @locate(@dot).x.abs() - @radius - @half_width() }

fn label_named(name: Str, work: Lattice) -> Label {
  labels = read_labels(draw_as_laid(work, has_labels: true).text())
  labels.first_where(found => found.name == name) else panic("the drawing lacks a name")
}

test "on a very short side of the frame, the dot is clear of the name" {
  work = usual_design("0,0 600,0 600,890 590,900 10,900 0,890", 1)
  expect label_named(each("F3", "F5"), work).clearance() > 0.0
  expect label_named(each("F1", "F2", "F4", "F6"), work).size == 15.0
}

test "on a short bar, the dot is clear of a long number" {
  crowded = Joinery { ..usual, gap: 3.0 }
  work = cracking.design(frame.parse("600x900"), crowded, 50.0, 1)
  expect label_named("158", work).clearance() > 0.0
}

// The bar has its full width for this far on each side of its middle.
fn is_full_width_within(reach: F64, bar: Bar) -> Bool {
  middle = bar.start.middle().mix(bar.end.middle(), 0.5).dot(geometry.direction(bar.heading))
  bar.body().low < middle - reach and middle + reach < bar.body().high
}

test "every dot is clear of its name and nearer the start, and only cramped labels are smaller" (
  scatter: Scatter,
) {
  set_time_limit(120s)
  work = scatter.lay()
  svg = drawing.draw(work, in_either_order(work), has_labels: true).text()
  (pieces, sides) = (tracks(svg, work.joinery.bar_width), work.window.corners.size)
  for i, found in read_labels(svg) {
    Track { from, to, full_size } = pieces[i]
    length = (to - from).length()
    ahead = (found.middle - found.dot).dot(to - from) / length
    expect found.clearance() > 0.0
    expect 0.0 < ahead < length / 2.0

    // The dot keeps in proportion to the name. The drawing rounds to 0.001.
    expect found.size < full_size + 0.001 and found.radius.is_near(0.2 * found.size, 0.001)
    expect ahead.is_near(length / 2.0 - min(found.size, 0.2 * length), 0.004)

    // A label is only smaller if its dot is still close, or a slanted end is near its underline.
    reach = (found.half_width() / found.size + 0.1) * full_size + 0.005
    expect found.size > full_size - 0.001
      or found.clearance() < 0.1 * found.size + 0.01
      or (not found.underline.is_empty() and not is_full_width_within(reach, work.bars[i - sides]))
  }
}
