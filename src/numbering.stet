// The order in which the bars are listed, which gives each one its number, and the names that
// pieces go by in the lists and the drawing.
import ./lattice { Lattice }
import ./measuring { ListedLength }
import ./pane { Bar, Face, Member }

// Bars are known by their positions in the lattice, and places in the list count from 0.
pub type Numbering {
  pub readonly order: List<Size>,   // the bar at each place
  pub readonly places: List<Size>,  // the place of each bar
  // In a longest-first order, these are the bars that come after a shorter one. Otherwise it's
  // empty, since no order of length is promised.
  pub readonly late_long_bars: List<Size> = [],
}
  // Each bar has a place of its own, and each place has a bar, so none is lost or repeated.
  claim @order.size == @places.size
  claim every bar, place in @places { place < @order.size and @order[place] == bar }
  claim every place, bar in @order { bar < @places.size and @places[bar] == place }

pub fn Numbering.name(self, member: Member) -> Text {
  match member {
    :frame(i) => "F{i + 1}"
    :bar(i) => "{@places[i] + 1}"
  }
}

// A frame side has only one face that a bar can meet, so its hand is left out.
pub fn Numbering.face_name(self, face: Face) -> Text {
  piece = @name(face.member)
  if face.member is :frame(_) { piece } else { "{piece} {face.hand.name}" }
}

// It has all of this lattice's bars, and each of them ends on the frame or on bars listed earlier.
pub spec fn Numbering.can_build(self, work: Lattice) -> Bool {
  @places.size == work.bars.size and every i, bar in work.bars { @can_fit_at(bar, @places[i]) }
}

spec fn Numbering.can_fit_at(self, bar: Bar, place: Int) -> Bool {
  is_before(bar.start.on.member, place, @places) and is_before(bar.end.on.member, place, @places)
}

spec fn is_before(support: Member, place: Int, places: [Size]) -> Bool {
  match support {
    :frame(_) => true
    :bar(i) => i < places.size and places[i] < place
  }
}

pub fn Numbering.as_laid(work: Lattice) -> Numbering {
  claim result.can_build(work)
  claim every place, bar in result.order { bar == place }
  claim result.late_long_bars.is_empty()

  in_turn: List<Size> = List.filled_by(work.bars.size, i => i)
  Numbering { order: in_turn, places: in_turn }
}

// The list is also the order of assembly, and a bar may be longer than one that it ends on. So each
// next bar is the longest of those whose supports are in place.
pub fn Numbering.longest_first(work: Lattice, lengths: [ListedLength]) -> Numbering {
  require lengths.size == work.bars.size

  claim result.can_build(work)
  claim result.holds_none_back(work, lengths)
  claim result.are_longer_than_earlier(result.late_long_bars, lengths)

  // So unless a bar is longer than a support, the whole list goes from longest to shortest.
  claim if has_long_supports(work, lengths) {
    every place, listed in result.order {
      every i in 0..work.bars.size { result.places[i] <= place or outranks(listed, i, lengths) }
    }
  }

  count = work.bars.size
  resting_on = bars_resting_on(work)
  var order = List<Size>(), places: List<Size> = List.filled(count, 0)
  var is_listed = List.filled(count, false), queue = Heap<Size>()
  enqueue(edit queue, List.filled_by(count, i => i), lengths)

  // A bar that comes up too soon is passed over. It's queued again as each support is listed.
  while take_longest(edit queue, lengths) is some(next) {
    invariant order.size == is_listed.count(is_done => is_done)
    invariant every place, i in order { i < count and is_listed[i] and places[i] == place }
    invariant every i in 0..count {
      if is_listed[i] { places[i] < order.size and order[places[i]] == i }
    }

    invariant every i, bar in work.bars {
      if is_listed[i] { was_ready(bar, places[i], places, is_listed) }
    }

    invariant every i, bar in work.bars {
      if not is_listed[i] and was_ready(bar, order.size, places, is_listed) { queue.items().has(i) }
    }

    invariant every place, listed in order {
      every i, bar in work.bars {
        if (not is_listed[i] or places[i] > place) and outranks(i, listed, lengths) {
          not was_ready(bar, place, places, is_listed)
        }
      }
    }

    if is_listed[next] or not can_fit(work.bars[next], is_listed) { continue }

    is_listed[next] = true
    places[next] = order.size
    order.push(next)
    enqueue(edit queue, resting_on[next], lengths)
  }

  proof none_is_left_waiting(work, is_listed, count)
  var numbers = Numbering { order, places }
  numbers.late_long_bars = numbers.longer_than_earlier(lengths)
  proof none_has_to_wait(numbers, work, lengths, count)
  numbers
}

// Returns, for each bar, the bars that end on it.
fn bars_resting_on(work: Lattice) -> List<List<Size>> {
  claim result.size == work.bars.size
  claim every i, bar in work.bars {
    (if bar.start.on.member is :bar(support) { result[support].has(i) })
      and (if bar.end.on.member is :bar(support) { result[support].has(i) })
  }

  var resting_on = List.filled(work.bars.size, List<Size>())
  for i, bar in work.bars {
    if bar.start.on.member is :bar(support) { resting_on[support].push(i) }
    if bar.end.on.member is :bar(support) { resting_on[support].push(i) }
  }

  resting_on
}

// Returns the bars that are longer than one that's listed before them.
fn Numbering.longer_than_earlier(self, lengths: [ListedLength]) -> List<Size> {
  require lengths.size == @order.size

  claim @are_longer_than_earlier(result, lengths)

  var longer = List<Size>(), shortest_at = 0
  for place, bar in @order {
    invariant shortest_at == 0 or shortest_at < place
    invariant every earlier in 0..place { lengths[@order[shortest_at]] <= lengths[@order[earlier]] }

    if lengths[bar] > lengths[@order[shortest_at]] { longer.push(bar) } else { shortest_at = place }
  }

  longer
}

// These are all such bars and no others. They're in the order of the list, so none comes twice.
pub spec fn Numbering.are_longer_than_earlier(self, bars: [Size], lengths: [ListedLength]) -> Bool {
  lengths.size == @order.size
    and (every bar in bars { bar < lengths.size })
    and (every place, bar in @order { bars.has(bar) == @has_shorter_before(place, lengths) })
    and (every i in 1..bars.size { @places[bars[i - 1]] < @places[bars[i]] })
}

spec fn Numbering.has_shorter_before(self, place: Int, lengths: [ListedLength]) -> Bool {
  any earlier in 0..place { lengths[@order[earlier]] < lengths[@order[place]] }
}

// A bar is only listed ahead of one that outranks it if that one can't be fitted yet.
spec fn Numbering.holds_none_back(self, work: Lattice, lengths: [ListedLength]) -> Bool {
  every place, listed in @order {
    every i, bar in work.bars {
      if @places[i] > place and outranks(i, listed, lengths) { not @can_fit_at(bar, place) }
    }
  }
}

spec fn has_long_supports(work: Lattice, lengths: [ListedLength]) -> Bool {
  every i, bar in work.bars {
    (if bar.start.on.member is :bar(j) { lengths[j] >= lengths[i] })
      and (if bar.end.on.member is :bar(j) { lengths[j] >= lengths[i] })
  }
}

// Longer bars rank higher, and of two with the same length, so does the one that was laid first.
spec fn outranks(a: Int, b: Int, lengths: [ListedLength]) -> Bool {
  if lengths[a] == lengths[b] { a < b } else { lengths[a] > lengths[b] }
}

// Both of the bar's supports are listed, and before this place.
spec fn was_ready(bar: Bar, place: Int, places: [Size], is_listed: [Bool]) -> Bool {
  (if bar.start.on.member is :bar(i) { i < is_listed.size and is_listed[i] })
    and (if bar.end.on.member is :bar(i) { i < is_listed.size and is_listed[i] })
    and is_before(bar.start.on.member, place, places)
    and is_before(bar.end.on.member, place, places)
}

// Of any bars that were left, the one laid first would have both its supports.
proof fn none_is_left_waiting(work: Lattice, is_listed: [Bool], count: Int) {
  require 0 <= count <= work.bars.size, is_listed.size == work.bars.size
  require every i, bar in work.bars {
    is_listed[i]
      or (bar.start.on.member is :bar(j) and not is_listed[j])
      or (bar.end.on.member is :bar(j) and not is_listed[j])
  }

  claim every i in 0..count { is_listed[i] }

  if count > 0 { none_is_left_waiting(work, is_listed, count - 1) }
}

// If a bar had to wait, a support that outranks it would have had to wait too.
proof fn none_has_to_wait(numbers: Numbering, work: Lattice, lengths: [ListedLength], count: Int) {
  require 0 <= count <= work.bars.size
  require lengths.size == work.bars.size, numbers.places.size == work.bars.size
  require numbers.holds_none_back(work, lengths)

  claim if has_long_supports(work, lengths) {
    every place, listed in numbers.order {
      every i in 0..count { numbers.places[i] <= place or outranks(listed, i, lengths) }
    }
  }

  if count > 0 { none_has_to_wait(numbers, work, lengths, count - 1) }
}

spec fn is_ranked(queue: Heap<Size>, lengths: [ListedLength]) -> Bool {
  (every i in queue.items() { i < lengths.size })
    and is_heap(queue.items(), (a, b) => goes_before(a, b, lengths))
}

fn enqueue(edit queue: Heap<Size>, bars: [Size], lengths: [ListedLength]) {
  require bars.all(i => i < lengths.size)
  proved require is_ranked(queue, lengths)

  claim is_ranked(queue, lengths)
  claim every i in (old queue).items() { queue.items().has(i) }
  claim every i in bars { queue.items().has(i) }

  for bar in bars { queue.push(bar, (a, b) => goes_before(a, b, lengths)) }
}

fn take_longest(edit queue: Heap<Size>, lengths: [ListedLength]) -> Size? {
  proved require is_ranked(queue, lengths)

  claim is_ranked(queue, lengths)
  claim every i in (old queue).items() {
    result is some(longest)
      and longest < lengths.size
      and not outranks(i, longest, lengths)
      and (i == longest or queue.items().has(i))
  }

  queue.pop((a, b) => goes_before(a, b, lengths))
}

fn goes_before(a: Size, b: Size, lengths: [ListedLength]) -> Bool {
  lengths[a] > lengths[b] or (lengths[a] == lengths[b] and a < b)
}

fn can_fit(bar: Bar, is_listed: [Bool]) -> Bool {
  is_there(bar.start.on.member, is_listed) and is_there(bar.end.on.member, is_listed)
}

fn is_there(support: Member, is_listed: [Bool]) -> Bool {
  :bar(i) = support else return true
  is_listed[i]
}
