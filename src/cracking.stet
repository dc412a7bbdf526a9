// Chooses the cuts. This only decides which lattice is made, and `lattice` refuses any bad cut.
import math { pi }
import random { Rng }
import ./frame { Frame }
import ./geometry { Degrees, Heading, Length }
import ./lattice { Joinery, Lattice }
import ./pane { Cut, Division, Pane }

// Comparing more candidates gives a more even lattice, and a duller one.
const candidates_compared = 24
const proposals_per_pane = 2_000

// No cut may leave one part with more than three times the other's area, unless the pane has more
// than five sides. Such a pane can't be left whole, so it takes a lopsided cut if it has to.
const max_area_ratio = 3.0

// A bar that's within this many degrees of square to a side, or parallel to it, looks planned.
const regular_within = 20.0

// Rounding can make an area a hair too high, so an excess of up to this fraction counts as none.
const area_tolerance = 1e-6

const max_attempts = 40

// Within an attempt, these limit the tries to free a pane that's stuck with too many sides.
const max_setbacks = 20
const max_cuts_taken_back = 32

// A large lattice with a stuck pane would have others next time, so it isn't worth starting again.
const bars_worth_retrying = 2_000

// No attempt brought every pane down to five sides.
pub data TooManySides {}

// Early cuts can leave a pane with no cut at all, so this starts again if one is stuck. It returns
// the attempt whose largest pane is smallest. A count of stuck panes would favor one huge one.
pub fn design(window: Frame, joinery: Joinery, pane_size: Length, seed: u64) -> Lattice {
  claim if succeeds {
    every opening in result.panes { 3 <= opening.sides.size <= 5 }
  }

  claim if succeeds {
    identical(result.window, window) and identical(result.joinery, joinery)
  }

  claim if succeeds and has_whole_corners(window) { has_whole_joints(result) }

  claim before Lattice.add_bar(work, at, cut) {
    work.consider(at, cut) returns division and is_fair(work.panes[at], division)
  }

  // A pane of three to five sides is only divided if it's too large by more than rounding could be.
  claim before Lattice.add_bar(work, at, _) {
    work.panes[at].sides.size > 5 or is_larger_than_asked(work.panes[at], pane_size)
  }

  // A pane with too many sides may doom the attempt, so no work goes into others while one is left.
  claim before Lattice.add_bar(work, at, _) {
    work.panes[at].sides.size > 5 or every opening in work.panes { opening.sides.size <= 5 }
  }

  var rng = random.new(seed), best: Lattice? = none, least_area = F64.infinity(), bars_tried = 0
  for _ in 0..max_attempts {
    attempt = crack(window, joinery, pane_size, edit rng)
    if attempt.panes.any(opening => has_too_many_sides(opening)) { continue }

    bars_tried += attempt.bars.size
    area = largest_area(attempt)
    if area < least_area {
      best = attempt
      least_area = area
    }

    if least_area <= max_area(pane_size) or bars_tried > bars_worth_retrying { break }
  }

  best else fail TooManySides {}
}

pub fn count_too_large(work: Lattice, pane_size: Length) -> Int {
  claim result == work.panes.count(opening => is_larger_than_asked(opening, pane_size))

  work.panes.count(opening => is_too_large(opening, pane_size))
}

fn largest_area(work: Lattice) -> F64 {
  var largest = 0.0
  for opening in work.panes { largest = max(largest, opening.area()) }
  largest
}

fn max_area(pane_size: Length) -> F64 { pane_size * pane_size * (1.0 + area_tolerance) }

fn is_too_large(opening: Pane, pane_size: Length) -> Bool { opening.area() > max_area(pane_size) }

fn has_too_many_sides(opening: Pane) -> Bool { opening.sides.size > lattice.max_sides }

// Divides panes until each is small enough or has no cut left. It goes a generation at a time, so
// that the long bars come early in the list. It stops early if a pane is left with too many sides.
fn crack(window: Frame, joinery: Joinery, pane_size: Length, edit rng: Rng) -> Lattice {
  claim identical(result.window, window) and identical(result.joinery, joinery)
  claim if has_whole_corners(window) { has_whole_joints(result) }

  var work = cut_to_few_sides(window, joinery, edit rng)
  proof joints_are_whole(work)
  if work.panes.any(opening => has_too_many_sides(opening)) { return work }

  var waiting = Deque<Size>()
  for at in 0..work.panes.size { waiting.push_back(at) }
  while waiting.pop_front() is some(at) {
    invariant every opening in work.panes { opening.sides.size <= 5 }

    if is_too_large(work.panes[at], pane_size)
        and lay_best_cut(edit work, at, candidates_compared, edit rng) {
      waiting.push_back(at)
      waiting.push_back(work.panes.size - 1)
    }
  }

  work
}

// Divides only the panes that have too many sides, until none is left or it gives up. It finishes
// one part before the next, so the cuts to blame for a stuck pane tend to be the latest.
fn cut_to_few_sides(window: Frame, joinery: Joinery, edit rng: Rng) -> Lattice {
  claim is_made_for(result, window, joinery)

  var work = Lattice(window, joinery), history = List<Lattice>(), most_bars = 0, setbacks = 0
  while work.panes.find_last_where(opening => has_too_many_sides(opening)) is some(at) {
    invariant is_made_for(work, window, joinery)
    invariant every earlier in history { is_made_for(earlier, window, joinery) }

    // The best of many candidates is much the same each time, so a retry compares fewer.
    candidates = candidates_compared.ceil_div(setbacks + 1)
    previous = copy work
    if lay_best_cut(edit work, at, candidates, edit rng) {
      history.push(previous)
      if history.size > max_cuts_taken_back { _ = history.remove(0) }
      if work.bars.size > most_bars {
        most_bars = work.bars.size
        setbacks = 0
      }
    } else {
      setbacks += 1
      if history.is_empty() or setbacks > max_setbacks { break }

      // It goes further back each time that it's stuck without having got further on.
      back_to = history.size - 1 - rng.below(min(setbacks, history.size))
      work = history[back_to]
      history.truncate(back_to)
    }
  }

  work
}

// Returns false if no cut was found.
fn lay_best_cut(edit work: Lattice, at: Size, candidates: Int, edit rng: Rng) -> Bool {
  claim identical(work.window, old work.window) and identical(work.joinery, old work.joinery)
  claim if has_whole_corners(work.window) and has_whole_bars(old work) { has_whole_bars(work) }

  cut = best_cut(work, at, candidates, edit rng) else return false
  prove if has_whole_corners(work.window) and has_whole_bars(work) {
    is_whole(cut.heading, work.window)
  } by {
    faces_are_whole(work)
  }

  work.add_bar(at, cut) catch _ { panic("this cut was just accepted") }
  true
}

fn best_cut(work: Lattice, at: Size, candidates: Int, edit rng: Rng) -> Cut? {
  claim if result is some(cut) {
    work.consider(at, cut) returns division and is_fair(work.panes[at], division)
  }

  claim if result is some(cut) { is_whole_degrees_from_a_side(cut, work.panes[at]) }

  whole = work.panes[at]
  var best: Cut? = none, lowest_cost = F64.infinity(), compared = 0
  for tried in 0..proposals_per_pane {
    invariant if best is some(cut) {
      work.consider(at, cut) returns division and is_fair(whole, division)
    }

    // Proposals start near the pane's centre, where cuts balance, and stray as those are rejected.
    stray = 0.15 + 0.85 * F64(tried) / F64(proposals_per_pane)
    cut = propose(whole, work.joinery.sharpest, stray, edit rng)
    division = work.consider(at, cut) catch _ { continue }
    if not (is_balanced(division) or has_too_many_sides(whole)) { continue }

    price = cost(whole, division)
    if price < lowest_cost {
      best = cut
      lowest_cost = price
    }

    compared += 1
    if compared == candidates { break }
  }

  best
}

fn propose(whole: Pane, sharpest: Degrees, stray: F64, edit rng: Rng) -> Cut {
  // So if the frame's corners are whole degrees, all the joints are too.
  claim is_whole_degrees_from_a_side(result, whole)

  side = whole.sides[rng.below(whole.sides.size)]

  // Among many sides, the bar seldom ends on this one, and may have to run almost parallel to it.
  least = if has_too_many_sides(whole) { 0 } else { sharpest.to_int(:ceiling) }
  heading = geometry.heading(Degrees(rng.between(least, 180 - least)) + side.face.heading)
  toward = whole.sides[rng.below(whole.sides.size)].start
  Cut { through: geometry.centroid(whole.corners()).mix(toward, stray * rng.float()), heading }
}

// Balance is both equal areas and stout shapes, since two slivers may be equal too.
fn cost(whole: Pane, division: Division) -> F64 {
  imbalance(division)
    + 1.5 * max(thinness(division.left), thinness(division.right))
    + 0.25 * regularity(whole, division)
}

fn is_balanced(division: Division) -> Bool {
  (left, right) = (division.left.area(), division.right.area())
  left <= max_area_ratio * right and right <= max_area_ratio * left
}

// This is 0 for equal areas, and nears 1 as one part takes everything.
fn imbalance(division: Division) -> F64 {
  (left, right) = (division.left.area(), division.right.area())
  (left - right).abs() / (left + right)
}

// Compares a pane's perimeter with a regular polygon's of the same area and number of sides, where
// it gives 0. Comparing with a circle would drive out the triangles.
fn thinness(part: Pane) -> F64 {
  sides = F64(part.sides.size)
  part.perimeter() / (4.0 * sides * (pi / sides).tan() * part.area()).sqrt() - 1.0
}

// Stout shapes alone would settle into brickwork. This is 1 for a bar that's square or parallel to
// a side, and 0 for one that's well away from both.
fn regularity(whole: Pane, division: Division) -> F64 {
  var nearest = regular_within
  for side in whole.sides {
    angle = F64(geometry.angle_between(division.bar.heading, side.face.heading))
    nearest = min(nearest, min(angle, 90.0 - angle))
  }

  1.0 - nearest / regular_within
}

// This is what the claims mean by too large: over the area asked for by more than a millionth. It's
// kept apart from `max_area` and `area_tolerance`, so that a slip in those can't change the claims.
pub spec fn is_larger_than_asked(opening: Pane, pane_size: F64) -> Bool {
  opening.area() > pane_size * pane_size * 1.000001
}

// Neither part has over three times the other's area, unless the pane had too many sides to leave.
spec fn is_fair(whole: Pane, division: Division) -> Bool {
  (left, right) = (division.left.area(), division.right.area())
  whole.sides.size > 5 or (left <= 3.0 * right and right <= 3.0 * left)
}

spec fn are_whole_degrees_apart(a: Heading, b: Heading) -> Bool {
  a.units.floor_mod(100) == b.units.floor_mod(100)
}

spec fn is_whole_degrees_from_a_side(cut: Cut, whole: Pane) -> Bool {
  any side in whole.sides { are_whole_degrees_apart(cut.heading, side.face.heading) }
}

// Headings count from the frame's first side here, since a frame may be tilted.
spec fn is_whole(heading: Heading, window: Frame) -> Bool {
  are_whole_degrees_apart(heading, window.side_heading(0))
}

spec fn has_whole_corners(window: Frame) -> Bool {
  every i in 0..window.corners.size { is_whole(window.side_heading(i), window) }
}

spec fn has_whole_bars(work: Lattice) -> Bool {
  every bar in work.bars { is_whole(bar.heading, work.window) }
}

// The lattice has this frame and this joinery, and keeps to whole degrees if the frame does.
spec fn is_made_for(work: Lattice, window: Frame, joinery: Joinery) -> Bool {
  identical(work.window, window)
    and identical(work.joinery, joinery)
    and if has_whole_corners(window) { has_whole_bars(work) }
}

spec fn has_whole_joints(work: Lattice) -> Bool {
  every bar in work.bars {
    bar.joint_angle(bar.start).units % 100 == 0 and bar.joint_angle(bar.end).units % 100 == 0
  }
}

// Each face has the heading of a frame side or of a bar, so a cut that's measured from one is
// whole.
proof fn faces_are_whole(work: Lattice) {
  claim if has_whole_corners(work.window) and has_whole_bars(work) {
    every opening in work.panes {
      every side in opening.sides { is_whole(side.face.heading, work.window) }
    }
  }
}

proof fn joints_are_whole(work: Lattice) {
  claim if has_whole_corners(work.window) and has_whole_bars(work) { has_whole_joints(work) }
}
