// The order in which the bars are listed, which gives each one its number.
import ./lattice { Lattice }
import ./pane { Bar, Member }

// A bar's length as the list gives it, to the tenth of a millimetre.
pub type ListedLength = Decimal(1)

// Bars are known by their positions in the lattice, and places in the list count from 0.
pub type Numbering {
  pub readonly order: List<Size>,   // the bar at each place
  pub readonly places: List<Size>,  // the place of each bar
}

pub fn Numbering.as_laid(work: Lattice) -> Numbering {
  in_turn: List<Size> = List.filled_by(work.bars.size, i => i)
  Numbering { order: in_turn, places: in_turn }
}

// The list is also the order of assembly, and a bar may be longer than one that it ends on. So each
// next bar is the longest of those whose supports are in place.
pub fn Numbering.longest_first(work: Lattice, lengths: [ListedLength]) -> Numbering {
  require lengths.size == work.bars.size

  count = work.bars.size
  var order = List<Size>(), places: List<Size> = List.filled(count, 0)
  var is_listed = List.filled(count, false), queue = Heap<Size>()
  for i in 0..count { queue.push(i, (a, b) => goes_before(a, b, lengths)) }

  // A bar that comes up too soon is passed over. It's queued again as each support is listed.
  while queue.pop((a, b) => goes_before(a, b, lengths)) is some(next) {
    if is_listed[next] or not can_fit(work.bars[next], is_listed) { continue }

    is_listed[next] = true
    places[next] = order.size
    order.push(next)
    resting = work.bars_ending_on.get(:bar(next)) else continue
    for i in resting { queue.push(i, (a, b) => goes_before(a, b, lengths)) }
  }

  Numbering { order, places }
}

fn goes_before(a: Size, b: Size, lengths: [ListedLength]) -> Bool {
  lengths[a] > lengths[b] or (lengths[a] == lengths[b] and a < b)
}

fn can_fit(bar: Bar, is_listed: [Bool]) -> Bool {
  is_there(bar.start.on.member, is_listed) and is_there(bar.end.on.member, is_listed)
}

fn is_there(support: Member, is_listed: [Bool]) -> Bool {
  :bar(i) = support else return true
  is_listed[i]
}
