import random
import ./cracking
import ./frame
import ./geometry { point }
import ./lattice { Joinery }
import ./pane { Cut }

const joinery = Joinery { bar_width: 10.0, sharpest: 35, gap: 20.0 }

// Bars 0 and 1 are uprights. Bar 2 joins the frame to 0, bar 3 joins 0 to 1, and bar 4 stands on 3.
// Bar 5 joins 1 to the frame.
fn six_bars() -> Lattice {
  var work = Lattice(frame.parse("600x400"), joinery)
  work.add_bar(0, Cut { through: point(200, 0), heading: 90 })
  work.add_bar(1, Cut { through: point(400, 0), heading: 90 })
  work.add_bar(0, Cut { through: point(0, 300), heading: 0 })
  work.add_bar(1, Cut { through: point(0, 100), heading: 0 })
  work.add_bar(1, Cut { through: point(300, 0), heading: 90 })
  work.add_bar(2, Cut { through: point(0, 200), heading: 0 })
  work
}

fn order_for(lengths: List<ListedLength>) -> List<Size> {
  numbers = Numbering.longest_first(six_bars(), lengths)
  numbers.order
}

test "longer bars come first, and equal ones keep their order" {
  expect order_for([400, 400.1, 100, 300, 200, 250]) == [1, 0, 3, 5, 4, 2]
  expect order_for([400, 400, 200, 300, 200, 200]) == [0, 1, 3, 2, 4, 5]
  expect order_for([400, 400, 400, 400, 400, 400]) == [0, 1, 2, 3, 4, 5]
}

test "a bar that's longer than a support waits for it, and no longer" {
  expect order_for([400, 400, 100, 200, 500, 300]) == [0, 1, 5, 3, 4, 2]
  expect order_for([100, 200, 300, 400, 500, 600]) == [1, 5, 0, 3, 4, 2]
}

test "a bar that's waiting doesn't hold up another of its length" {
  expect order_for([100, 400, 300, 50, 50, 300]) == [1, 5, 0, 2, 3, 4]
}

test "a bar is longer than an earlier one if any above it is shorter, and not if it's equal" {
  numbers = Numbering.as_laid(six_bars())
  expect numbers.longer_than_earlier([400, 200, 300, 250, 200, 200.1]) == [2, 3, 5]
  expect numbers.longer_than_earlier([400, 400, 300, 300, 200, 100]) == []
}

// Hunts through all the bars for each next one, as the woodworker did.
fn order_by_hand(work: Lattice, lengths: [ListedLength]) -> List<Size> {
  var listed = List<Size>()
  for _ in work.bars {
    var longest: Size? = none
    for i, bar in work.bars {
      is_waiting = [bar.start, bar.end].any(end => end.on.member is :bar(j) and not listed.has(j))
      if listed.has(i) or is_waiting { continue }
      if longest is some(best) and lengths[best] >= lengths[i] { continue }
      longest = i
    }

    listed.push(longest else panic("some bar can always be fitted"))
  }

  listed
}

type Spread = Int where 1 <= it <= 100

test "any lengths, with few ties or many, give the order that's found by hand" (
  seed: u64,
  spread: Spread,
) {
  work = cracking.design(frame.parse(each("100x100", "600x900")), joinery, 130.0, seed)
  var rng = random.new(seed)
  lengths = work.bars.map(_ => ListedLength.units(rng.below(spread)))
  numbers = Numbering.longest_first(work, lengths)
  expect numbers.order == order_by_hand(work, lengths)
  expect every place, bar in numbers.order { numbers.places[bar] == place }
}
