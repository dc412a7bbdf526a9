// These tests run the real main on a simulated machine.
import server/scenarios { CommandResult, read_file, run_command }
import ./drawing_reader
import ./expected_output
import ./list_reader { BarRow }

fn with_tool(scene: fn()) { scenarios.run(main, autostart: false, scene) }

// The command succeeds without a warning, and prints the lists that this file in expected/ has.
fn expect_lists(arguments: Str, file: Str) {
  with_tool(() => {
    expect run_command("{arguments} -o out.svg")
      == CommandResult { stdout: expected_output.with_keys(file) }
  })
}

// It prints NAME.txt and saves NAME.svg, which are in expected/.
fn expect_list_and_drawing(arguments: Str, name: Str, warning: Str = "") {
  with_tool(() => {
    expect run_command("{arguments} -o out.svg")
      == CommandResult { stdout: expected_output.with_keys("{name}.txt"), stderr: warning }
    expect read_file("out.svg") == expected_output.file("{name}.svg")
  })
}

// ---- Options ----

test "each option reaches the design" with scenarios {
  with_tool(() => {
    joinery = Joinery { bar_width: 6.0, sharpest: 52.5, gap: 25.0 }
    work = cracking.design(frame.parse("hexagon:500"), joinery, 110.0, 7)
    expect run_command("hexagon:500 -w 6 -a 52.5 --gap 25 -p 110 -s 7 -o a.svg")
      == CommandResult { stdout: cut_list.write(work, Numbering.as_laid(work)) }
    expect read_file("a.svg")
      == drawing.draw(work, Numbering.as_laid(work), has_labels: true).text()
    _ = run_command("hexagon:500 -w 6 -a 52.5 --gap 25 -p 110 -s 7 -o a.svg --no-labels")
    expect read_file("a.svg")
      == drawing.draw(work, Numbering.as_laid(work), has_labels: false).text()
  })
}

test "the defaults are those in README.md, and give the list that it shows" with scenarios {
  with_tool(() => {
    expect run_command("600x900 -o a.svg")
      == run_command("600x900 -w 10 -p 130 -a 35 -s 1 -o a.svg")
    expect run_command("300x400 -o a.svg").stdout.starts_with("""
      7 bars and 8 panes, from 1431.1 mm of wood 10 mm wide

      Bar  Length  Starts on     At  Angle  Tip    Ends on     At  Angle  Tip
        1   356.0  F4         300.4     59  right  F2       279.9     59  left
        2   287.0  1 left      70.9     37  left   F3       135.0     68  right
      """)
  })
}

test "the gap is two bar widths unless it's given, and the seed changes the design" with scenarios {
  with_tool(() => {
    first = run_command("600x900 -w 14 -o a.svg")
    expect first == run_command("600x900 -w 14 --gap 28 -o a.svg")
    expect first != run_command("600x900 -w 14 --gap 14 -o a.svg")
    expect first != run_command("600x900 -w 14 -s 2 -o a.svg")
  })
}

test "a number that's out of range is refused" with scenarios {
  (option, complaint) = each(
    ("-w 0", "--bar-width: has to be from 0.1 to 1000000 mm"),
    ("-w nan", "--bar-width has to be a number, such as 0.5 or 1e-8"),
    ("-p -5", "--pane-size: has to be from 0.1 to 1000000 mm"),
    ("-p inf", "--pane-size has to be a number, such as 0.5 or 1e-8"),
    ("--gap 0", "--gap: has to be from 0.1 to 1000000 mm"),
    ("-a 0", "--sharpest: has to be more than 0 and at most 90 degrees"),
    ("-a 90.01", "--sharpest: has to be more than 0 and at most 90 degrees"),
    ("-s -1", "--seed is out of range"),
  )
  with_tool(() => {
    expect run_command("600x900 {option} -o a.svg")
      == CommandResult { exit_code: 2, stderr: "ice-lattice: {complaint} (see --help)\n" }
  })
}

// ---- The frame ----

test "a bad frame is refused" with scenarios {
  with_tool(() => {
    expect run_command("0x5 -o a.svg") == CommandResult {
      exit_code: 2,
      stderr: "ice-lattice: the frame's sides have to be from 0.1 to 1000000 mm\n",
    }
  })
}

test "an outline that's dented, or has only two corners, is refused" with scenarios {
  (outline, complaint) = each(
    ("0,0 600,0 300,100 300,500", "has to be convex"),
    ("0,0 600,0 0,0", "at least three corners"),
  )
  with_tool(() => {
    run = run_command("'{outline}' -o a.svg")
    expect run.exit_code == 2 and run.stdout == "" and run.stderr.contains(complaint)
    expect read_file("a.svg") is none
  })
}

test "a closed outline gives the list and the drawing of its other corners" with scenarios {
  (closed, open) = each(
    ("'0,0 600,0 600,900 0,900 0,0'", "600x900"),
    ("'0,0 0,400 300,400 300,0 0.0,0'", "300x400"),
    ("'0,0 300,0 150,400 -0,0e0'", "'0,0 300,0 150,400'"),
  )
  with_tool(() => {
    run = run_command("{closed} -o closed.svg")
    expect run.exit_code == 0
    expect run == run_command("{open} -o open.svg")
    expect read_file("closed.svg") == read_file("open.svg")
  })
}

test "a corner that's the same as its neighbor, and doesn't just close the outline, is refused"
    with scenarios {
  outline = each("0,0 600,0 600,0 600,900 0,900", "0,0 600,0 600,900 0,900 0,0 0,0")
  with_tool(() => {
    run = run_command("'{outline}' -o a.svg")
    expect run.exit_code == 2 and run.stdout == "" and run.stderr.contains("repeated")
    expect read_file("a.svg") is none
  })
}

test "a frame that can't be divided gives no design" with scenarios {
  with_tool(() => {
    run = run_command("octagon:100 -o a.svg")
    expect run.exit_code == 1 and run.stdout == "" and run.stderr.contains("three to five sides")
    expect read_file("a.svg") is none
  })
}

// ---- Pane size, and the warning ----

test "a frame of exactly the pane size isn't divided" with scenarios {
  window = each("square:389 -p 389", "389x389 -p 389", "86.8x195.3 -p 130.2")
  expect_lists(window, "no_bars.txt")
}

test "a frame that's a tenth of a millimetre over the pane size is divided" with scenarios {
  expect_lists("389x389.1 -p 389", "one_bar.txt")
}

test "a square of exactly the pane size isn't warned of, even if no bar would fit" with scenarios {
  with_tool(() => {
    expect run_command("square:389 -p 389 -w 150 -o a.svg").stderr == ""
  })
}

test "where no bar fits, a pane of the size asked for passes, and one 0.01 mm taller is warned of"
    with scenarios {
  with_tool(() => {
    expect run_command("100x100 -w 60 -p 100 -o a.svg").stderr == ""
    expect run_command("100x100.01 -w 60 -p 100 -o a.svg").stderr.contains("1 pane is larger")
  })
}

test "an excess of over a millionth of the area is warned of" with scenarios {
  with_tool(() => {
    expect run_command("1000x1000.0009 -w 600 -p 1000 -o a.svg").stderr == ""
    expect run_command("1000x1000.0011 -w 600 -p 1000 -o a.svg").stderr.contains("1 pane is larger")
  })
}

test "the user is told of a pane that's too large" with scenarios {
  with_tool(() => {
    run = run_command("triangle:800 -a 61 -o a.svg")
    expect run.exit_code == 0 and run.stdout.starts_with("0 bars and 1 pane,")
    expect run.stderr.starts_with("ice-lattice: warning: 1 pane is larger than asked")
  })
}

test "the warning counts the panes that are over the size asked for" with scenarios {
  with_tool(() => {
    joinery = Joinery { bar_width: 12.0, sharpest: 50, gap: 24.0 }
    work = cracking.design(frame.parse("300x400"), joinery, 60.0, 1)
    count = work.panes.count(opening => opening.area() > 3600.0)
    expect 1 < count < work.panes.size
    run = run_command("300x400 -w 12 -a 50 -p 60 -o a.svg")
    expect run.exit_code == 0
    expect run.stderr.starts_with("ice-lattice: warning: {count} panes are larger than asked")
  })
}

test "a design that's warned of is still listed and drawn" with scenarios {
  warning = "ice-lattice: warning: 3 panes are larger than asked, since no cut was found to fit."
    + " Try narrower bars, a smaller --gap, a lower --sharpest or another --seed.\n"
  expect_list_and_drawing("200x250 -w 12 -a 50 -p 60", "stuck_panes", warning)
}

// ---- The list and the drawing ----

test "without housings there's one list, of butted bars" with scenarios {
  expect_lists("300x400", "small.txt")
}

test "a hexagon, with narrow bars and a wide gap" with scenarios {
  expect_list_and_drawing("hexagon:400 -w 6.35 -a 45 --gap 25 -s 7", "hexagon")
}

test "an octagon that's only divided for its many sides" with scenarios {
  expect_list_and_drawing("octagon:500 -p 1000", "octagon")
}

test "a triangle whose corners are given clockwise" with scenarios {
  expect_list_and_drawing("'300,0 0,0 100,350'", "clockwise_triangle")
}

test "no list is printed if the drawing can't be saved" with scenarios {
  window = each("300x400", "600x900")
  with_tool(() => {
    run = run_command("{window} -o missing/a.svg")
    expect run.exit_code == 3 and run.stdout == "" and run.stderr.contains("wasn't saved")
    expect read_file("missing/a.svg") is none
  })
}

// ---- --housing ----

test "a small window with housings" with scenarios {
  expect_lists("300x400 --housing 3", "small_housed.txt")
}

test "a larger window with housings" with scenarios {
  expect_lists("600x900 --housing 3", "large_housed.txt")
}

test "square housings of the greatest depth" with scenarios {
  expect_lists("300x400 -a 90 -p 150 --housing 5", "square_joints_housed.txt")
}

test "housings in a gable" with scenarios {
  expect_lists("'0,0 300,0 300,240 150,360 0,240' -w 8 --housing 2.5", "gable_housed.txt")
}

test "housings in a frame that needs no bars" with scenarios {
  expect_lists("100x100 --housing 3", "no_bars_housed.txt")
}

test "a housing may be at either limit, and its depth reaches the drawing" with scenarios {
  (bar_width, depth) = each((10.0, 0.1), (8.6, 4.3), (0.2, 0.1))
  with_tool(() => {
    joinery = Joinery { bar_width, sharpest: 35, gap: 2.0 * bar_width, housing: depth }
    work = cracking.design(frame.parse("300x400"), joinery, 130.0, 1)
    expect run_command("300x400 -w {bar_width} --housing {depth} -o a.svg")
      == CommandResult { stdout: cut_list.write(work, Numbering.as_laid(work)) }
    expect read_file("a.svg")
      == drawing.draw(work, Numbering.as_laid(work), has_labels: true).text()
  })
}

test "a housing that's too shallow or too deep is refused, and nothing is written" with scenarios {
  option = each(
    "-w 8 --housing 4.1",
    "--housing 0",
    "--housing 0.09",
    "--housing -3",
    "--housing 5.001",
    "--housing 2000000",
    "-w 0.19 --housing 0.1",
  )
  with_tool(() => {
    expect run_command("300x400 {option} -o out.svg") == CommandResult {
      exit_code: 2,
      stderr: "ice-lattice: --housing has to be from 0.1 mm to half the bar's width (see --help)\n",
    }

    expect read_file("out.svg") is none
  })
}

// ---- --longest-first ----

test "a small window, longest first" with scenarios {
  expect_lists("300x400 --longest-first", "small_longest.txt")
}

test "a larger window, longest first" with scenarios {
  expect_lists("600x900 --longest-first", "large_longest.txt")
}

test "housings in a gable, longest first" with scenarios {
  expect_lists(
    "'0,0 300,0 300,240 150,360 0,240' -w 8 --housing 2.5 --no-labels --longest-first",
    "gable_housed_longest.txt",
  )
}

test "a frame that needs no bars, longest first" with scenarios {
  expect_lists("100x100 --longest-first", "no_bars.txt")
}

test "bars with the same listed length keep their order" with scenarios {
  expect_lists("300x400 -s 143 --longest-first", "equal_lengths_longest.txt")
}

test "without housings, the order goes by the butted lengths" with scenarios {
  expect_lists("300x400 -s 25 --longest-first", "seed_25_longest.txt")
}

test "with housings, the order goes by the housed lengths, and both lists follow it"
    with scenarios {
  expect_lists("300x400 -s 25 --housing 3 --longest-first", "seed_25_housed_longest.txt")
}

test "a bar that's longer than one it ends on is still listed after it" with scenarios {
  with_tool(() => {
    expect run_command("600x900 -s 3 --longest-first -o a.svg").stdout.contains("""
      19   179.8  4 left     257.2     63  right  1 right   416.3     77  left
       20   204.5  19 right   131.2     59  left   F2        511.7     80  left
       21   178.9  9 left      27.7     49  left   4 right   134.2     76  left
      """)
  })
}

fn saved_labels() -> Text {
  svg = read_file("a.svg") else panic("a drawing was expected")
  drawing_reader.read_labels(svg).map(label => label.name).join(" ")
}

test "longest first, the drawing's labels have the list's numbers" with scenarios {
  with_tool(() => {
    _ = run_command("300x400 -o a.svg")
    expect saved_labels() == "F1 F2 F3 F4 1 2 3 4 5 6 7"
    _ = run_command("300x400 --longest-first -o a.svg")
    expect saved_labels() == "F1 F2 F3 F4 1 2 3 7 6 4 5"
  })
}

test "the warning and the exit code are the same, longest first" with scenarios {
  arguments = each("300x400 -w 12 -a 50 -p 60", "octagon:100", "0x5")
  with_tool(() => {
    plain = run_command("{arguments} -o a.svg")
    sorted = run_command("{arguments} --longest-first -o a.svg")
    expect plain.stderr != ""
    expect (sorted.exit_code, sorted.stderr) == (plain.exit_code, plain.stderr)
  })
}

// ---- The line that names longer bars ----

test "longest first, the bars that are longer than an earlier one are named" with scenarios {
  expect_lists("600x900 -s 36 --longest-first", "seed_36_longest.txt")
}

test "a bar is named as longer even if it's shorter than the one just above it" with scenarios {
  expect_lists("600x900 -s 50 --housing 3 --longest-first", "seed_50_housed_longest.txt")
}

test "without --longest-first, no bar is named as longer" with scenarios {
  expect_lists("600x900 -s 36", "seed_36.txt")
}

// Compares each row's Length with every one above it, as the woodworker would.
fn longer_bars_by_hand(rows: [BarRow]) -> List<Text> {
  lengths = rows.map(row => list_reader.number(row.length))
  var longer = List<Text>()
  for i, row in rows {
    if lengths[..i].any(above => lengths[i] > above) { longer.push(row.bar) }
  }

  longer
}

test "longest first, I'm told of every bar that's longer than an earlier one, and of no other" (
  seed: u64,
) with scenarios {
  set_time_limit(120s)

  // Square joints give many bars of equal length.
  window = each("300x400", "600x900", "600x900 --housing 3", "600x900 -a 90")
  with_tool(() => {
    run = run_command("{window} -s {seed} --longest-first -o a.svg")
    summary = list_reader.read_part(run.stdout, :summary)
    longer = longer_bars_by_hand(list_reader.read_bars(run.stdout))
    if longer.is_empty() {
      expect summary.lines().size == 1
    } else {
      expect summary.lines()[1..] == ["Longer than an earlier bar: {longer.join(", ")}"]
    }
  })
}
