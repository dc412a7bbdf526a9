// Where things lie in the drawing, and how their coordinates are written.
import ./geometry { Point }

// This is in bar widths. The user only gives the frame's opening, so its width is for show.
pub const frame_width = 2.5

// The picture's top left corner, in the frame's coordinates. In SVG, y runs down.
pub data Sheet { origin: Point }

pub fn Sheet.place(self, p: Point) -> Text { "{number(p.x - @origin.x)},{number(@origin.y - p.y)}" }

pub fn Sheet.outline(self, corners: [Point]) -> Text { corners.map(p => @place(p)).join(" ") }

pub fn number(x: F64) -> Text { x.to_fixed(3).without_trailing_zeros() }
