// These tests run the real main on a simulated machine.
import server/scenarios { CommandResult, read_file, run_command }

fn with_tool(scene: fn()) { scenarios.run(main, autostart: false, scene) }

test "each option reaches the design" with scenarios {
  with_tool(() => {
    joinery = Joinery { bar_width: 6.0, sharpest: 52.5, gap: 25.0 }
    work = cracking.design(frame.parse("hexagon:500"), joinery, 110.0, 7)
    expect run_command("hexagon:500 -w 6 -a 52.5 --gap 25 -p 110 -s 7 -o a.svg")
      == CommandResult { stdout: cut_list.write(work) }
    expect read_file("a.svg") == drawing.draw(work, has_labels: true).text()
    _ = run_command("hexagon:500 -w 6 -a 52.5 --gap 25 -p 110 -s 7 -o a.svg --no-labels")
    expect read_file("a.svg") == drawing.draw(work, has_labels: false).text()
  })
}

test "the gap is two bar widths unless it's given, and the seed changes the design" with scenarios {
  with_tool(() => {
    first = run_command("600x900 -w 14 -o a.svg")
    expect first == run_command("600x900 -w 14 --gap 28 -o a.svg")
    expect first != run_command("600x900 -w 14 --gap 14 -o a.svg")
    expect first != run_command("600x900 -w 14 -s 2 -o a.svg")
  })
}

test "the user is told of a pane that's too large" with scenarios {
  with_tool(() => {
    run = run_command("triangle:800 -a 61 -o a.svg")
    expect run.exit_code == 0 and run.stdout.starts_with("0 bars and 1 pane,")
    expect run.stderr.starts_with("ice-lattice: warning: 1 pane is larger than asked")
  })
}

test "the warning counts the panes that are over the size asked for" with scenarios {
  with_tool(() => {
    joinery = Joinery { bar_width: 12.0, sharpest: 50, gap: 24.0 }
    work = cracking.design(frame.parse("300x400"), joinery, 60.0, 1)
    count = work.panes.count(opening => opening.area() > 3600.0)
    expect 1 < count < work.panes.size
    run = run_command("300x400 -w 12 -a 50 -p 60 -o a.svg")
    expect run.exit_code == 0
    expect run.stderr.starts_with("ice-lattice: warning: {count} panes are larger than asked")
  })
}

test "a pane may be just the size asked for, and no larger" with scenarios {
  with_tool(() => {
    expect run_command("100x100 -w 60 -p 100 -o a.svg").stderr == ""
    expect run_command("100x100.01 -w 60 -p 100 -o a.svg").stderr.contains("1 pane is larger")
  })
}

test "the defaults are those in README.md, and give the list that it shows" with scenarios {
  with_tool(() => {
    expect run_command("600x900 -o a.svg")
      == run_command("600x900 -w 10 -p 130 -a 35 -s 1 -o a.svg")
    expect run_command("300x400 -o a.svg").stdout.starts_with("""
      7 bars and 8 panes, from 1431.1 mm of wood 10 mm wide

      Bar  Length  Starts on     At  Angle  Tip    Ends on     At  Angle  Tip
        1   356.0  F4         300.4     59  right  F2       279.9     59  left
        2   287.0  1 left      70.9     37  left   F3       135.0     68  right
      """)
  })
}

test "a frame that can't be divided gives no design" with scenarios {
  with_tool(() => {
    run = run_command("octagon:100 -o a.svg")
    expect run.exit_code == 1 and run.stdout == "" and run.stderr.contains("three to five sides")
    expect read_file("a.svg") is none
  })
}

test "a bad frame is refused" with scenarios {
  with_tool(() => {
    expect run_command("0x5 -o a.svg") == CommandResult {
      exit_code: 2,
      stderr: "ice-lattice: the frame's sides have to be from 0.1 to 1000000 mm\n",
    }
  })
}

test "a number that's out of range is refused" with scenarios {
  (option, complaint) = each(
    ("-w 0", "--bar-width: has to be from 0.1 to 1000000 mm"),
    ("-w nan", "--bar-width has to be a number, such as 0.5 or 1e-8"),
    ("-p -5", "--pane-size: has to be from 0.1 to 1000000 mm"),
    ("-p inf", "--pane-size has to be a number, such as 0.5 or 1e-8"),
    ("--gap 0", "--gap: has to be from 0.1 to 1000000 mm"),
    ("-a 0", "--sharpest: has to be more than 0 and at most 90 degrees"),
    ("-a 90.01", "--sharpest: has to be more than 0 and at most 90 degrees"),
    ("-s -1", "--seed is out of range"),
  )
  with_tool(() => {
    expect run_command("600x900 {option} -o a.svg")
      == CommandResult { exit_code: 2, stderr: "ice-lattice: {complaint} (see --help)\n" }
  })
}

test "no list is printed if the drawing can't be saved" with scenarios {
  with_tool(() => {
    run = run_command("600x900 -o missing/a.svg")
    expect run.exit_code == 3 and run.stdout == "" and run.stderr.contains("wasn't saved")
  })
}
