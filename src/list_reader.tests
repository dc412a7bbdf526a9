// Reads the printed lists back, from their text alone, for any test that looks at a row. Cells are
// kept as they're printed.

// A face that a bar ends on, such as "F2" or "3 left". A side of the frame has no hand.
pub data Support { piece: Text, hand: Text? }

pub data ListedEnd { on: Support, at: Text, angle: Text, tip: Text }
pub data BarRow { bar: Text, length: Text, start: ListedEnd, end: ListedEnd }
pub data HousingRow { cut_in: Support, from: Text, to: Text, angle: Text, leans: Text, bar: Text }

pub fn number(cell: Str) -> F64 { cell.to_float() else panic("a number was expected") }

// Returns the position, from 0, that a name has among the frame's sides or in the list of bars.
pub fn position(name: Str) -> Int {
  (name.trim_prefix("F").to_int() else panic("a piece's name was expected")) - 1
}

pub fn Support.is_frame(self) -> Bool { @hand is none }

// Blank lines divide the output into these parts. The last three only come with housings.
pub type Part = summary | bars | bar_key | housing_summary | housings | housing_key

pub fn parts(output: Str) -> List<Text> { output.split_text("\n\n").map(text => copy text) }

pub fn read_part(output: Str, which: Part) -> Text { parts(output)[Int(which)] }

pub fn read_bars(output: Str) -> List<BarRow> {
  read_part(output, :bars).lines()[1..].map(line => {
    var cells = Cells(line)
    row = BarRow { bar: cells.next(), length: cells.next(), start: cells.end(), end: cells.end() }
    expect cells.unread.is_empty()
    row
  })
}

pub fn read_housings(output: Str) -> List<HousingRow> {
  read_part(output, :housings).lines()[1..].map(line => {
    var cells = Cells(line)
    row = HousingRow {
      cut_in: cells.support(),
      from: cells.next(),
      to: cells.next(),
      angle: cells.next(),
      leans: cells.next(),
      bar: cells.next(),
    }

    expect cells.unread.is_empty()
    row
  })
}

data Cells { unread: Deque<Text> }

fn Cells.new(line: Str) -> Cells {
  var unread = Deque<Text>()
  for word in line.words() { unread.push_back(word) }
  Cells { unread }
}

fn Cells.next(edit self) -> Text { @unread.pop_front() else panic("the row is too short") }

fn Cells.support(edit self) -> Support {
  piece = @next()
  hand: Text? = if piece.starts_with("F") { none } else { @next() }
  Support { piece, hand }
}

fn Cells.end(edit self) -> ListedEnd {
  ListedEnd { on: @support(), at: @next(), angle: @next(), tip: @next() }
}
