// What the tests of the drawing and of its labels both start from.
import markup
import ./drawing
import ./lattice { Joinery, Lattice }
import ./numbering { Numbering }

// This is what the command uses by default.
pub const usual = Joinery { bar_width: 10.0, sharpest: 35, gap: 20.0 }

// This gives bars with longer tips to draw.
pub const sharp = Joinery { ..usual, sharpest: 30 }

pub fn draw_as_laid(work: Lattice, has_labels: Bool) -> Html {
  drawing.draw(work, Numbering.as_laid(work), has_labels)
}
