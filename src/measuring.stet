// The lengths of the bars, and the places of the joints along their pieces, in millimetres.
import ./geometry { Point }
import ./housing
import ./lattice { Lattice }
import ./pane { Bar, End, Face, Span }

// A bar's length as the list gives it, to the tenth of a millimetre.
pub type ListedLength = Decimal(1)

// Writes a length or a place as the lists give it.
pub fn written(millimetres: F64) -> Text { millimetres.to_fixed(1) }

// These are read back from what the list prints, so that they're rounded in just the same way.
pub fn listed_lengths(work: Lattice) -> List<ListedLength> {
  work.bars.map(bar => {
    ListedLength.read(written(bar_length(work, bar))) else panic("lengths are finite")
  })
}

pub fn bar_length(work: Lattice, bar: Bar) -> F64 {
  span = tip_to_tip(work, bar)
  span.high - span.low
}

// Returns the stretch that the bar takes up along its heading, as it's cut.
fn tip_to_tip(work: Lattice, bar: Bar) -> Span {
  forward = geometry.direction(bar.heading)
  wood = housing.outline_as_cut(bar, work.joinery.housing)
  Span {
    low: min(wood.start_left.dot(forward), wood.start_right.dot(forward)),
    high: max(wood.end_right.dot(forward), wood.end_left.dot(forward)),
  }
}

// Returns how far the joint's middle is from where the face that it's on first shows.
pub fn place_on_face(work: Lattice, end: End) -> F64 {
  (end.middle() - face_start(work, end.on)).length()
}

fn face_start(work: Lattice, face: Face) -> Point {
  match face.member {
    :frame(i) => work.window.corners[i]
    :bar(i) => if face.hand == :left { work.bars[i].start.left } else { work.bars[i].start.right }
  }
}

// Returns where the walls of this end's housing meet the face, from the start of that piece. A bar
// is marked while it's loose, so both its faces are measured from its tip.
pub fn housing_mouth(work: Lattice, end: End) -> Span {
  forward = end.on.forward(work.window)
  origin = match end.on.member {
    :frame(i) => work.window.corners[i].dot(forward)
    :bar(i) => tip_to_tip(work, work.bars[i]).low
  }

  (left, right) = (end.left.dot(forward) - origin, end.right.dot(forward) - origin)
  Span { low: min(left, right), high: max(left, right) }
}
