import ./cracking
import ./drawing_reader { between, polygons }
import ./drawing_samples { draw_as_laid, sharp, usual }
import ./frame
import ./lattice { Joinery }
import ./measuring
import ./pane { Cut }

test "the drawing is the design at full size, the right way up" (seed: u64) {
  work = cracking.design(frame.parse("-100,50 500,50 400,450 0,350"), sharp, 130.0, seed)
  svg = draw_as_laid(work, has_labels: true).text()
  expect svg.contains(`width="720mm" height="520mm" viewBox="0 0 720 520"`)

  drawn = polygons(svg, "frame") + polygons(svg, "panes") + polygons(svg, "bars")
  designed = [work.window.corners]
    + work.panes.map(opening => opening.corners())
    + work.bars.map(bar => bar.corners())
  expect drawn.map(shape => shape.size) == designed.map(shape => shape.size)
  for i, shape in designed {
    for j, corner in shape {
      expect (drawn[i][j] - point(corner.x + 160.0, 510.0 - corner.y)).length() < 0.001
    }
  }
}

test "the frame shows two and a half bars wide" {
  svg = draw_as_laid(Lattice(frame.parse("400x300"), usual), has_labels: false).text()

  // The stroke straddles the opening's edge, and the panes are painted over its inner half.
  expect between(svg, "<g id=\"frame\"", ">").contains(`stroke-width="50"`)
  expect between(svg, "<g id=\"frame\"", "</svg>").contains(`<g id="panes">`)
}

test "a housed bar is drawn as it's cut, over the pieces that it enters and under the labels" {
  var work = Lattice(frame.parse("400x300"), Joinery { ..usual, housing: 3.0 })
  work.add_bar(0, Cut { through: point(150, 0), heading: 90 })
  work.add_bar(1, Cut { through: point(155, 100), heading: 0 })
  svg = draw_as_laid(work, has_labels: true).text()
  expect polygons(svg, "bars") == [
    [point(205, 363), point(215, 363), point(215, 57), point(205, 57)],
    [point(212, 255), point(212, 265), point(463, 265), point(463, 255)],
  ]
  expect svg.split_text("<g id=\"").map(group => group.cut('"').0)[1..]
    == ["frame", "panes", "bars", "labels"]
}

fn drawn_with(depth: F64?, seed: u64) -> Text {
  window = frame.parse("-100,50 500,50 400,450 0,350")
  work = cracking.design(window, Joinery { ..usual, housing: depth }, 130.0, seed)
  svg = draw_as_laid(work, has_labels: true)
  svg.text()
}

test "housings change nothing in the drawing but the bars" (seed: u64) {
  (butted, housed) = (drawn_with(none, seed), drawn_with(3.0, seed))
  expect housed != butted
  expect housed.replace(between(housed, "<g id=\"bars\"", "</g>"), "")
    == butted.replace(between(butted, "<g id=\"bars\"", "</g>"), "")
}

fn without_underlines(svg: Str) -> Text {
  svg.lines().filter(line => not line.starts_with("<line ")).join("\n")
}

test "new numbers change nothing in the drawing but the bars' labels" (seed: u64) {
  work = cracking.design(frame.parse("600x900"), Joinery { ..sharp, housing: 3.0 }, 130.0, seed)
  numbers = Numbering.longest_first(work, measuring.listed_lengths(work))
  var expected: Text = draw_as_laid(work, has_labels: true).text()

  // The # keeps a label from being replaced twice.
  for place, bar in numbers.order {
    expected = expected.replace(">{bar + 1}</text>", ">{place + 1}#</text>")
  }

  expect without_underlines(draw(work, numbers, has_labels: true).text())
    == without_underlines(expected.replace("#</text>", "</text>"))
  expect draw(work, numbers, has_labels: false).text() == draw_as_laid(work, false).text()
}
