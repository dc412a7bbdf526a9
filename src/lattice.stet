// A frame with some bars in it. Bars are only added here, so this is where the rules are kept.
import ./frame { Frame }
import ./geometry { Degrees, Length }
import ./pane { Bar, Cut, Division, End, Member, Pane }

pub const max_sides = 5

pub type JointAngle = Degrees where 0 < it <= 90, "has to be more than 0 and at most 90 degrees"

// What the woodworker can build. `gap` is the least clear wood between one joint and the next.
pub data Joinery { bar_width: Length, sharpest: JointAngle, gap: Length }

pub type Rejection = misses | too_many_sides | too_sharp | crowded

pub type Lattice {
  pub readonly window: Frame,
  pub readonly joinery: Joinery,
  pub readonly bars: List<Bar> = [],  // These are in the order of assembly.
  pub readonly panes: List<Pane>,
  bars_ending_on: Map<Member, List<Size>> = Map(),
}
  claim @panes.size == @bars.size + 1

pub fn Lattice.new(window: Frame, joinery: Joinery) -> Lattice {
  Lattice { window, joinery, panes: [Pane.inside(window)] }
}

// Returns what this cut would make of pane `at`, or fails with the rule that it breaks.
pub fn Lattice.consider(self, at: Size, cut: Cut) -> Division {
  whole = @panes[at]
  division = whole.divide(cut, @joinery.bar_width, @bars.size) else fail Rejection.misses
  Division { bar, left, right } = division
  if not (has_few_sides(left, whole) and has_few_sides(right, whole)) {
    fail Rejection.too_many_sides
  }

  if min(bar.joint_angle(bar.start), bar.joint_angle(bar.end)) < @joinery.sharpest {
    fail Rejection.too_sharp
  }

  if crowds_a_corner(left, @joinery.gap) or crowds_a_corner(right, @joinery.gap) {
    fail Rejection.crowded
  }

  if @crowds_a_joint(bar.start) or @crowds_a_joint(bar.end) { fail Rejection.crowded }
  division
}

// Lays a bar across pane `at`. Its left part stays at `at`, and its right part goes last.
pub fn Lattice.add_bar(edit self, at: Size, cut: Cut) {
  Division { bar, left, right } = @consider(at, cut)
  @bars_ending_on.get_or_insert(bar.start.on.member, []).push(@bars.size)
  @bars_ending_on.get_or_insert(bar.end.on.member, []).push(@bars.size)
  @bars.push(bar)
  @panes[at] = left
  @panes.push(right)
}

// A pane with seven sides or more can't be divided into two of five, so its parts only need fewer.
fn has_few_sides(part: Pane, whole: Pane) -> Bool {
  part.sides.size <= max_sides or part.sides.size < whole.sides.size
}

// Every corner of a pane is a joint, so none of the three sides that a cut makes may be short.
fn crowds_a_corner(part: Pane, gap: Length) -> Bool {
  last = part.sides.size - 1
  [last - 1, last, 0].any(side => part.side_length(side) < gap)
}

// This finds the joints on the member's other face, which aren't corners of the pane.
fn Lattice.crowds_a_joint(self, end: End) -> Bool {
  neighbors = @bars_ending_on.get(end.on.member) else return false
  neighbors.any(i => {
    not (are_clear(@bars[i].start, end, @joinery.gap)
      and are_clear(@bars[i].end, end, @joinery.gap))
  })
}

fn are_clear(a: End, b: End, gap: Length) -> Bool {
  a.on.member != b.on.member or a.span.high + gap <= b.span.low or b.span.high + gap <= a.span.low
}
