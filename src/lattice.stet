// A frame with some bars in it. Bars are only added here, so this is where the rules are kept.
import ./frame { Frame }
import ./geometry { Degrees, Length, Point }
import ./housing { Housing }
import ./occupancy { Occupancy }
import ./pane { Bar, Cut, Division, End, Face, Member, Pane, Side, Span, Way }

pub const max_sides = 5

pub type JointAngle = Degrees where 0 < it <= 90, "has to be more than 0 and at most 90 degrees"

// What the woodworker can build. `gap` is the least clear wood between one joint and the next.
// `housing` is how deep each end is let into its support, or none if the ends are butted.
pub data Joinery { bar_width: Length, sharpest: JointAngle, gap: F64, housing: Length? = none }

pub type Rejection = misses | too_many_sides | too_sharp | crowded | no_room_for_housing

pub type Lattice {
  pub readonly window: Frame,
  pub readonly joinery: Joinery,
  pub readonly bars: List<Bar> = [],  // These are in the order that they were laid.
  pub readonly panes: List<Pane>,
  joints: Occupancy = Occupancy(),    // each `End.span`
  housings: Occupancy = Occupancy(),  // each `Housing.span`
}
  claim @panes.size == @bars.size + 1
  claim every opening in @panes { opening.sides.size >= 3 }
  // Each bar ends on the frame or on earlier bars, since those are all that a pane is made of.
  claim every i, bar in @bars {
    is_in_place(bar.start.on, @window, @bars, i) and is_in_place(bar.end.on, @window, @bars, i)
  }
  claim every opening in @panes {
    every side in opening.sides { is_in_place(side.face, @window, @bars, @bars.size) }
  }
  claim every bar in @bars {
    can_be_cut(bar, bar.start, @joinery.sharpest) and can_be_cut(bar, bar.end, @joinery.sharpest)
  }
  // No two bars crowd each other where they end on one member, whichever faces they're on.
  claim every later in 0..@bars.size {
    every earlier in 0..later { keep_apart(@bars[earlier], @bars[later], @joinery.gap) }
  }
  // A bar's own ends are joints too, so they keep the gap from each other and from those between.
  claim every bar in @bars { clears_end_cuts(bar, @bars, @joinery.gap) }
  // Nor does a joint crowd a corner of a pane. Only a side that's the frame's, whole, may be short.
  claim every opening in @panes { has_roomy_sides(opening, @window, @joinery.gap) }
  claim every bar in @bars { has_long_edges(bar, @joinery.gap) }
  // The search for crowding relies on each end's span, and on `joints` having just those.
  claim every bar in @bars { bar.start.has_true_span() and bar.end.has_true_span() }
  claim every bar in @bars {
    has_joint(@joints, bar.start) and has_joint(@joints, bar.end)
  }
  claim has_only_joints_of(@joints, @bars)
  // Every housing has half the gap of sound wood on each side, up to the next or the piece's end.
  claim if @joinery.housing is some(depth) {
    every later in 0..@bars.size {
      every earlier in 0..later {
        keep_housings_apart(@bars[earlier], @bars[later], depth, @window, @joinery.gap)
      }
    }
  }
  claim if @joinery.housing is some(depth) {
    every bar in @bars {
      clears_piece_ends(Housing(bar, :start, depth), @window, @bars, @joinery.gap)
        and clears_piece_ends(Housing(bar, :end, depth), @window, @bars, @joinery.gap)
    }
  }
  // The search for sound wood relies on `housings` having them all.
  claim if @joinery.housing is some(depth) {
    every bar in @bars {
      has_housing(@housings, Housing(bar, :start, depth), @window)
        and has_housing(@housings, Housing(bar, :end, depth), @window)
    }
  }

// The face is the inside of one of the frame's sides, or belongs to one of the first `bars_laid`
// bars. It has that piece's own heading, which the rules on angles and gaps rely on.
spec fn is_in_place(face: Face, window: Frame, bars: [Bar], bars_laid: Int) -> Bool {
  match face.member {
    :frame(i) => face.is_inside_of(window, i)
    :bar(i) => i < bars_laid and i < bars.size and face.heading == bars[i].heading
  }
}

// The headings are at least `sharpest` from being parallel, in either direction.
spec fn can_be_cut(bar: Bar, end: End, sharpest: Degrees) -> Bool {
  turn = (bar.heading.units - end.on.heading.units).floor_mod(18_000)
  sharpest.units <= turn <= 18_000 - sharpest.units
}

spec fn keep_apart(a: Bar, b: Bar, gap: F64) -> Bool {
  leave_gap(a.start, b.start, gap)
    and leave_gap(a.start, b.end, gap)
    and leave_gap(a.end, b.start, gap)
    and leave_gap(a.end, b.end, gap)
}

spec fn leave_gap(a: End, b: End, gap: F64) -> Bool {
  if a.on.member == b.on.member {
    a.high_mark() + gap <= b.low_mark() or b.high_mark() + gap <= a.low_mark()
  } else {
    true
  }
}

spec fn clears_end_cuts(bar: Bar, bars: [Bar], gap: F64) -> Bool {
  bar.body().low + gap <= bar.body().high
    and is_well_within_body(bar.start, bars, gap)
    and is_well_within_body(bar.end, bars, gap)
}

spec fn is_well_within_body(end: End, bars: [Bar], gap: F64) -> Bool {
  match end.on.member {
    :frame(_) => true
    :bar(i) => i < bars.size
      and bars[i].body().low + gap <= end.low_mark()
      and end.high_mark() + gap <= bars[i].body().high
  }
}

spec fn has_roomy_sides(opening: Pane, window: Frame, gap: F64) -> Bool {
  every i, side in opening.sides {
    (opening.end_of(i) - side.start).length() >= gap
      or is_frame_side(side, opening.end_of(i), window)
  }
}

spec fn is_frame_side(side: Side, end: Point, window: Frame) -> Bool {
  corners = window.corners
  side.face.member is :frame(i)
    and i < corners.size
    and identical(side.start, corners[i])
    and identical(end, window.far_corner(i))
}

spec fn has_long_edges(bar: Bar, gap: F64) -> Bool {
  (bar.end.left - bar.start.left).length() >= gap
    and (bar.start.right - bar.end.right).length() >= gap
}

spec fn has_joint(joints: Occupancy, end: End) -> Bool { joints.has(end.on.member, end.span) }

spec fn has_only_joints_of(joints: Occupancy, bars: [Bar]) -> Bool {
  every member: Member {
    every span: Span {
      if joints.has(member, span) {
        any bar in bars {
          is_joint_at(bar.start, member, span) or is_joint_at(bar.end, member, span)
        }
      }
    }
  }
}

spec fn is_joint_at(end: End, member: Member, span: Span) -> Bool {
  end.on.member == member and identical(end.span, span)
}

spec fn keep_housings_apart(a: Bar, b: Bar, depth: Length, window: Frame, gap: F64) -> Bool {
  clears_housings_of(a, Housing(b, :start, depth), depth, window, gap)
    and clears_housings_of(a, Housing(b, :end, depth), depth, window, gap)
}

spec fn clears_housings_of(
  bar: Bar,
  slot: Housing,
  depth: Length,
  window: Frame,
  gap: F64,
) -> Bool {
  leave_sound_wood(Housing(bar, :start, depth), slot, window, gap)
    and leave_sound_wood(Housing(bar, :end, depth), slot, window, gap)
}

spec fn leave_sound_wood(a: Housing, b: Housing, window: Frame, gap: F64) -> Bool {
  if a.mouth.on.member == b.mouth.on.member {
    a.span(window).high + gap / 2.0 <= b.span(window).low
      or b.span(window).high + gap / 2.0 <= a.span(window).low
  } else {
    true
  }
}

spec fn clears_piece_ends(slot: Housing, window: Frame, bars: [Bar], gap: F64) -> Bool {
  (corners, along, span) = (window.corners, slot.mouth.on.forward(window), slot.span(window))
  match slot.mouth.on.member {
    :frame(i) => i < corners.size
      and corners[i].dot(along) + gap / 2.0 <= span.low
      and span.high + gap / 2.0 <= window.far_corner(i).dot(along)
    :bar(i) => i < bars.size
      and bars[i].body().low + gap / 2.0 <= span.low
      and span.high + gap / 2.0 <= bars[i].body().high
  }
}

spec fn has_housing(housings: Occupancy, slot: Housing, window: Frame) -> Bool {
  housings.has(slot.mouth.on.member, slot.span(window))
}

pub fn Lattice.new(window: Frame, joinery: Joinery) -> Lattice {
  Lattice { window, joinery, panes: [Pane.inside(window)] }
}

// Returns what this cut would make of pane `at`, or fails with the rule that it breaks.
pub fn Lattice.consider(self, at: Size, cut: Cut) -> Division {
  claim if succeeds {
    @panes[at].has_face(result.bar.start.on)
      and @panes[at].has_face(result.bar.end.on)
      and @panes[at].has_part(result.left, result.bar.face(@bars.size, :left))
      and @panes[at].has_part(result.right, result.bar.face(@bars.size, :right))
  }

  claim if succeeds and @panes[at].sides.size <= 6 {
    result.left.sides.size <= 5 and result.right.sides.size <= 5
  }

  claim if succeeds { result.bar.heading == cut.heading }
  claim if succeeds {
    can_be_cut(result.bar, result.bar.start, @joinery.sharpest)
      and can_be_cut(result.bar, result.bar.end, @joinery.sharpest)
  }

  claim if succeeds {
    result.bar.start.has_true_span() and result.bar.end.has_true_span()
  }

  claim if succeeds {
    every earlier in @bars { keep_apart(earlier, result.bar, @joinery.gap) }
  }

  claim if succeeds { clears_end_cuts(result.bar, @bars, @joinery.gap) }
  claim if succeeds {
    has_roomy_sides(result.left, @window, @joinery.gap)
      and has_roomy_sides(result.right, @window, @joinery.gap)
      and has_long_edges(result.bar, @joinery.gap)
  }

  claim if succeeds and @joinery.housing is some(depth) {
    clears_piece_ends(Housing(result.bar, :start, depth), @window, @bars, @joinery.gap)
      and clears_piece_ends(Housing(result.bar, :end, depth), @window, @bars, @joinery.gap)
      and every earlier in @bars {
        keep_housings_apart(earlier, result.bar, depth, @window, @joinery.gap)
      }
  }

  // Butted bars are never refused for want of room for a housing.
  claim if fails Rejection.no_room_for_housing { @joinery.housing is not none }

  whole = @panes[at]
  division = whole.divide(cut, @joinery.bar_width, @bars.size) else fail Rejection.misses
  Division { bar, left, right } = division
  if not (has_few_sides(left, whole) and has_few_sides(right, whole)) {
    fail Rejection.too_many_sides
  }

  if min(bar.joint_angle(bar.start), bar.joint_angle(bar.end)) < @joinery.sharpest {
    fail Rejection.too_sharp
  }

  gap = @joinery.gap
  if not (has_room_at_corners(left, gap)
      and has_room_at_corners(right, gap)
      and @has_room_for_joint(bar.start)
      and @has_room_for_joint(bar.end)
      and has_room_between_ends(bar, gap)) {
    fail Rejection.crowded
  }

  if @joinery.housing is some(depth)
      and not (@has_room_for_housing(Housing(bar, :start, depth))
        and @has_room_for_housing(Housing(bar, :end, depth))) {
    fail Rejection.no_room_for_housing
  }

  division
}

// Lays a bar across pane `at`. Its left part stays at `at`, and its right part goes last.
pub fn Lattice.add_bar(edit self, at: Size, cut: Cut) {
  // A bar that's been fitted is never moved or cut again, and a rejected cut leaves no trace.
  claim every i, fitted in old @bars { identical(@bars[i], fitted) }
  claim if fails { identical(self, old self) }

  // It lays just what `consider` foresaw, and leaves the other panes alone.
  claim if (old self).consider(at, cut) returns Division { bar, left, right } {
    succeeds
      and identical(@bars, old @bars + [bar])
      and identical(@panes[at], left)
      and identical(@panes[@panes.size - 1], right)
  }

  claim every i, other in old @panes { i == at or identical(@panes[i], other) }
  claim identical(@window, old @window) and identical(@joinery, old @joinery)
  claim if succeeds and (old @panes)[at].sides.size <= 6 {
    @panes[at].sides.size <= 5 and @panes[@panes.size - 1].sides.size <= 5
  }

  Division { bar, left, right } = @consider(at, cut)
  @joints.add(bar.start.on.member, bar.start.span)
  @joints.add(bar.end.on.member, bar.end.span)
  if @joinery.housing is some(depth) {
    (start, end) = (Housing(bar, :start, depth), Housing(bar, :end, depth))
    @housings.add(bar.start.on.member, start.span(@window))
    @housings.add(bar.end.on.member, end.span(@window))
    prove has_housing(@housings, start, @window) and has_housing(@housings, end, @window)
    prove every slot: Housing {
      if has_housing(old @housings, slot, @window) { has_housing(@housings, slot, @window) }
    }
  }

  @bars.push(bar)
  prove every slot: Housing {
    if clears_piece_ends(slot, @window, old @bars, @joinery.gap) {
      clears_piece_ends(slot, @window, @bars, @joinery.gap)
    }
  }

  @panes[at] = left
  @panes.push(right)
}

// A pane with seven sides or more can't be divided into two of five, so its parts only need fewer.
fn has_few_sides(part: Pane, whole: Pane) -> Bool {
  part.sides.size <= max_sides or part.sides.size < whole.sides.size
}

// Every corner of a pane is a joint, so none of the three sides that a cut makes may be short.
fn has_room_at_corners(part: Pane, gap: F64) -> Bool {
  last = part.sides.size - 1
  [last - 1, last, 0].all(side => part.side_length(side) >= gap)
}

fn has_room_between_ends(bar: Bar, gap: F64) -> Bool {
  body = bar.body()
  body.low + gap <= body.high
}

// A joint also keeps the gap from what isn't a corner of its pane: the joints on the member's other
// face, and the slanted cuts that end a bar, which reach further in than its longer face's corners.
fn Lattice.has_room_for_joint(self, end: End) -> Bool {
  proved require end.has_true_span()

  claim result
    == (is_well_within_body(end, @bars, @joinery.gap) and every bar in @bars {
      leave_gap(bar.start, end, @joinery.gap) and leave_gap(bar.end, end, @joinery.gap)
    })

  gap = @joinery.gap
  @joints.has_room(end.on.member, end.span, gap)
    and if end.on.member is :bar(i) { end.span.is_within(@bars[i].body(), gap) } else { true }
}

// Housings lean, so inside the wood they can come closer than their mouths do. Half the gap has to
// be left on each side of the whole housing.
fn Lattice.has_room_for_housing(self, slot: Housing) -> Bool {
  claim if result { clears_piece_ends(slot, @window, @bars, @joinery.gap) }
  claim if result and @joinery.housing is some(depth) {
    every earlier in @bars {
      clears_housings_of(earlier, slot, depth, @window, @joinery.gap)
    }
  }

  (on, span, sound) = (slot.mouth.on, slot.span(@window), @joinery.gap / 2.0)
  span.is_within(@stretch_for_housings(on), sound) and @housings.has_room(on.member, span, sound)
}

// Returns the stretch between a side's corners, or between where a bar enters its two supports.
// Like a housing's span, it runs along `Face.forward`.
fn Lattice.stretch_for_housings(self, face: Face) -> Span {
  along = face.forward(@window)
  match face.member {
    :frame(i) => Span { low: @window.corners[i].dot(along), high: @window.side_end(i).dot(along) }
    :bar(i) => @bars[i].body()
  }
}
