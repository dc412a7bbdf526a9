// What main.tests expects the command to print and save. In expected/, a .txt file has one run's
// output, less the key that follows each list, and an .svg file has a whole drawing.
const files: [(Str, Str)] = embed "expected/"

const butted_key = """
  Fit the bars in this order. Lengths are in mm, and angles in degrees.
  F1, F2 and so on are the frame's sides. In the drawing, a dot marks the start of each
  side and each bar. Left and right are as you look from a bar's start to its end.
  Length  from tip to tip, with nothing added for tenons
  At      along the face that the bar meets, from that face's start to the joint's middle
  Angle   between the bar and that face, so 90 is a square cut
  Tip     the edge of the bar that's longer at this end
  """

const housed_key = """
  Fit the bars in this order. Lengths are in mm, and angles in degrees.
  F1, F2 and so on are the frame's sides. In the drawing, a dot marks the start of each
  side and each bar. Left and right are as you look from a bar's start to its end.
  Length  from tip to tip, with both housed ends
  At      along the face that the bar meets, from where it first shows to the joint's middle
  Angle   between the bar and that face, so 90 is a square cut
  Tip     the edge of the bar that's longer at this end
  """

const housing_key = """
  Cut the housings before you fit any bar.
  From, To  where the walls meet the face, along the piece from its start, which is
            a side's corner, or the very tip of a bar as it's cut
  Leans     the end of the piece that the walls slope toward as they go in
  """

pub fn file(name: Str) -> Text {
  (files.first_where(entry => entry.0 == name) else panic("expected/ has no such file")).1
}

// Returns the whole output that this .txt file stands for.
pub fn with_keys(name: Str) -> Text {
  lists = file(name)
  match lists.split_text("\n\n").list() {
    [summary, bars] => "{summary}\n\n{bars}\n{butted_key}\n"
    [summary, bars, count, housings] =>
      "{summary}\n\n{bars}\n\n{housed_key}\n\n{count}\n\n{housings}\n{housing_key}\n"
    else => panic("one list or two were expected")
  }
}
