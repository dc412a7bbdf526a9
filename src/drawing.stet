// The design as an SVG picture at full size, so that a print of it can be built on.
import markup
import ./geometry { point }
import ./housing
import ./labeling
import ./lattice { Lattice }
import ./layout { Sheet, frame_width, number }
import ./numbering { Numbering }

const paper = "#f7f2e7"
const frame_wood = "#4a2615"
const bar_wood = "#7d4526"
const seam = "#2a1309"

const ice: List<Text> = [
  "#e9f4f6", "#d9ecf1", "#f4fafa", "#cde4ec", "#e0eff0", "#d3e6f1", "#eef5fa",
]

// This is in bar widths.
const margin = 6.0

pub fn draw(work: Lattice, numbers: Numbering, has_labels: Bool) -> Html {
  unit = work.joinery.bar_width
  var low = work.window.corners[0], high = low
  for corner in work.window.corners {
    low = low.min(corner)
    high = high.max(corner)
  }

  border = margin * unit
  sheet = Sheet { origin: point(low.x - border, high.y + border) }
  (width, height) = (number(high.x - low.x + 2.0 * border), number(high.y - low.y + 2.0 * border))

  var panes = List<Html>(), bars = List<Html>()
  for i, opening in work.panes {
    panes.push(
      "<polygon points='{sheet.outline(opening.corners())}' fill='{ice[i % ice.size]}'/>\n"
    )
  }

  // In the order that the bars were laid, a housed end is painted over the piece that it enters.
  for bar in work.bars {
    outline = sheet.outline(housing.outline_as_cut(bar, work.joinery.housing).corners())
    bars.push("<polygon points='{outline}'/>\n")
  }

  labels: Html = if has_labels { labeling.draw(work, numbers, sheet) } else { "" }

  // The frame is a stroke around the opening, whose inner half the panes and bars cover.
  """
    <svg xmlns="http://www.w3.org/2000/svg" width="{width}mm" height="{height}mm" viewBox="0 0 {width} {height}">
    <title>Ice-ray lattice</title>
    <rect width="{width}" height="{height}" fill="{paper}"/>
    <g id="frame" fill="none" stroke="{frame_wood}" stroke-width="{number(2.0 * frame_width * unit)}" stroke-miterlimit="2.1">
    <polygon points="{sheet.outline(work.window.corners)}"/>
    </g>
    <g id="panes">
    {panes}</g>
    <g id="bars" fill="{bar_wood}" stroke="{seam}" stroke-width="{number(0.06 * unit)}" stroke-linejoin="round">
    {bars}</g>
    {labels}</svg>

    """
}
