// These tests run the real main on a simulated machine.
import server/scenarios { CommandResult, read_file, run_command }

fn with_tool(scene: fn()) { scenarios.run(main, autostart: false, scene) }

test "each option reaches the design" with scenarios {
  with_tool(() => {
    joinery = Joinery { bar_width: 6.0, sharpest: 52.5, gap: 25.0 }
    work = cracking.design(frame.parse("hexagon:500"), joinery, 110.0, 7)
    expect run_command("hexagon:500 -w 6 -a 52.5 --gap 25 -p 110 -s 7 -o a.svg")
      == CommandResult { stdout: cut_list.write(work, Numbering.as_laid(work)) }
    expect read_file("a.svg")
      == drawing.draw(work, Numbering.as_laid(work), has_labels: true).text()
    _ = run_command("hexagon:500 -w 6 -a 52.5 --gap 25 -p 110 -s 7 -o a.svg --no-labels")
    expect read_file("a.svg")
      == drawing.draw(work, Numbering.as_laid(work), has_labels: false).text()
  })
}

test "the gap is two bar widths unless it's given, and the seed changes the design" with scenarios {
  with_tool(() => {
    first = run_command("600x900 -w 14 -o a.svg")
    expect first == run_command("600x900 -w 14 --gap 28 -o a.svg")
    expect first != run_command("600x900 -w 14 --gap 14 -o a.svg")
    expect first != run_command("600x900 -w 14 -s 2 -o a.svg")
  })
}

test "the user is told of a pane that's too large" with scenarios {
  with_tool(() => {
    run = run_command("triangle:800 -a 61 -o a.svg")
    expect run.exit_code == 0 and run.stdout.starts_with("0 bars and 1 pane,")
    expect run.stderr.starts_with("ice-lattice: warning: 1 pane is larger than asked")
  })
}

test "the warning counts the panes that are over the size asked for" with scenarios {
  with_tool(() => {
    joinery = Joinery { bar_width: 12.0, sharpest: 50, gap: 24.0 }
    work = cracking.design(frame.parse("300x400"), joinery, 60.0, 1)
    count = work.panes.count(opening => opening.area() > 3600.0)
    expect 1 < count < work.panes.size
    run = run_command("300x400 -w 12 -a 50 -p 60 -o a.svg")
    expect run.exit_code == 0
    expect run.stderr.starts_with("ice-lattice: warning: {count} panes are larger than asked")
  })
}

test "a pane may be just the size asked for, and no larger" with scenarios {
  with_tool(() => {
    expect run_command("100x100 -w 60 -p 100 -o a.svg").stderr == ""
    expect run_command("100x100.01 -w 60 -p 100 -o a.svg").stderr.contains("1 pane is larger")
  })
}

test "the defaults are those in README.md, and give the list that it shows" with scenarios {
  with_tool(() => {
    expect run_command("600x900 -o a.svg")
      == run_command("600x900 -w 10 -p 130 -a 35 -s 1 -o a.svg")
    expect run_command("300x400 -o a.svg").stdout.starts_with("""
      7 bars and 8 panes, from 1431.1 mm of wood 10 mm wide

      Bar  Length  Starts on     At  Angle  Tip    Ends on     At  Angle  Tip
        1   356.0  F4         300.4     59  right  F2       279.9     59  left
        2   287.0  1 left      70.9     37  left   F3       135.0     68  right
      """)
  })
}

test "a frame that can't be divided gives no design" with scenarios {
  with_tool(() => {
    run = run_command("octagon:100 -o a.svg")
    expect run.exit_code == 1 and run.stdout == "" and run.stderr.contains("three to five sides")
    expect read_file("a.svg") is none
  })
}

test "a bad frame is refused" with scenarios {
  with_tool(() => {
    expect run_command("0x5 -o a.svg") == CommandResult {
      exit_code: 2,
      stderr: "ice-lattice: the frame's sides have to be from 0.1 to 1000000 mm\n",
    }
  })
}

test "a number that's out of range is refused" with scenarios {
  (option, complaint) = each(
    ("-w 0", "--bar-width: has to be from 0.1 to 1000000 mm"),
    ("-w nan", "--bar-width has to be a number, such as 0.5 or 1e-8"),
    ("-p -5", "--pane-size: has to be from 0.1 to 1000000 mm"),
    ("-p inf", "--pane-size has to be a number, such as 0.5 or 1e-8"),
    ("--gap 0", "--gap: has to be from 0.1 to 1000000 mm"),
    ("-a 0", "--sharpest: has to be more than 0 and at most 90 degrees"),
    ("-a 90.01", "--sharpest: has to be more than 0 and at most 90 degrees"),
    ("-s -1", "--seed is out of range"),
  )
  with_tool(() => {
    expect run_command("600x900 {option} -o a.svg")
      == CommandResult { exit_code: 2, stderr: "ice-lattice: {complaint} (see --help)\n" }
  })
}

test "no list is printed if the drawing can't be saved" with scenarios {
  with_tool(() => {
    run = run_command("600x900 -o missing/a.svg")
    expect run.exit_code == 3 and run.stdout == "" and run.stderr.contains("wasn't saved")
  })
}

const housed_key = """
  Fit the bars in this order. Lengths are in mm, and angles in degrees.
  F1, F2 and so on are the frame's sides. In the drawing, a dot marks the start of each
  side and each bar. Left and right are as you look from a bar's start to its end.
  Length  from tip to tip, with both housed ends
  At      along the face that the bar meets, from where it first shows to the joint's middle
  Angle   between the bar and that face, so 90 is a square cut
  Tip     the edge of the bar that's longer at this end
  """

const housing_key = """
  Cut the housings before you fit any bar.
  From, To  where the walls meet the face, along the piece from its start, which is
            a side's corner, or the very tip of a bar as it's cut
  Leans     the end of the piece that the walls slope toward as they go in
  """

fn expect_housed_lists(arguments: Str, bars: Str, housings: Str) {
  with_tool(() => {
    expect run_command("{arguments} -o out.svg")
      == CommandResult { stdout: "{bars}\n\n{housed_key}\n\n{housings}\n\n{housing_key}\n" }
  })
}

test "a small window with housings" with scenarios {
  bars = """
    7 bars and 8 panes, from 1479.9 mm of wood 10 mm wide

    Bar  Length  Starts on     At  Angle  Tip    Ends on     At  Angle  Tip
      1   363.0  F4         300.4     59  right  F2       279.9     59  left
      2   295.2  1 left      70.9     37  left   F3       135.0     68  right
      3   201.5  F1         201.3     76  right  1 right  180.6     73  right
      4   123.5  2 left     159.2     79  right  F4        92.7     79  right
      5   150.7  1 left     299.4     73  right  2 right  224.1     70  right
      6   188.9  F1          60.3     71  left   1 right  136.2     40  right
      7   157.1  F2         101.1     67  left   3 right  162.3     53  right
    """
  housings = """
    14 housings, 3 mm deep

    Cut in    From     To  Angle  Leans  Bar
    F1        55.0   65.6     71  start    6
    F1       196.2  206.5     76  end      3
    F2        95.7  106.5     67  start    7
    F2       274.0  285.7     59  end      1
    F3       129.6  140.4     68  start    2
    F4        87.6   97.8     79  start    4
    F4       294.6  306.2     59  end      1
    1 left    72.1   88.7     37  start    2
    1 right  132.0  147.5     40  end      6
    1 right  178.8  189.3     73  end      3
    1 left   303.7  314.1     73  end      5
    2 left   159.1  169.3     79  end      4
    2 right  237.0  247.6     70  end      5
    3 right  159.1  171.6     53  end      7
    """
  expect_housed_lists("300x400 --housing 3", bars, housings)
}

test "a larger window with housings" with scenarios {
  bars = """
    34 bars and 35 panes, from 8195.9 mm of wood 10 mm wide

    Bar  Length  Starts on     At  Angle  Tip    Ends on      At  Angle  Tip
      1   621.7  F2         404.8     78  left   F4        367.6     78  right
      2   527.1  F1         354.5     71  right  1 left    422.7     59  left
      3   469.9  1 right    387.9     75  left   F3        170.8     63  right
      4   316.1  F4         779.1     54  right  2 left    316.9     73  left
      5   389.6  2 right    133.6     68  right  F2        373.0     49  left
      6   446.2  F4         249.2     65  right  3 left    382.2     38  left
      7   386.9  F2         472.1     40  left   3 right   299.3     67  right
      8   261.1  4 left     261.2     68  right  F4        487.3     58  right
      9   299.4  F1         308.8     39  right  4 right   108.8     75  left
     10   297.9  2 right    202.0     51  right  1 left    158.5     70  right
     11   255.1  F2          66.8     63  left   5 right    85.7     68  left
     12   179.8  6 left     181.2     78  left   F3        474.3     77  left
     13   214.7  3 left      54.3     68  left   6 right   116.8     74  left
     14   216.0  1 right    268.2     66  left   7 left    219.6     76  left
     15   216.5  7 right    301.8     70  left   F2        781.7     70  left
     16   188.8  4 left     211.6     50  right  F4        605.9     76  right
     17   160.3  8 right    181.2     61  left   2 left    478.7     80  left
     18   157.7  F1          78.7     70  left   9 left    220.7     71  left
     19   186.6  9 right    144.9     71  right  2 left    266.2     39  left
     20   187.3  2 right    386.3     77  left   10 left   219.9     52  left
     21   124.8  5 left     236.8     63  right  10 right  170.9     80  left
     22   167.2  F1         387.6     50  left   11 left   126.6     77  right
     23   182.5  F2         180.8     76  left   5 right   153.8     55  left
     24   171.7  12 left     41.9     57  left   F4         73.7     70  right
     25   154.1  6 left     315.7     76  right  F3        403.2     51  left
     26   158.8  1 right    561.5     63  left   13 left   142.0     80  left
     27   181.8  3 left     108.7     40  left   6 right   250.8     78  right
     28   165.0  14 left     75.9     60  left   3 right   198.1     51  right
     29   184.3  1 right    215.7     42  left   7 left     98.8     80  right
     30   161.6  15 left     97.8     80  left   F3        132.2     80  left
     31   187.0  7 right    164.4     78  right  F2        741.0     38  left
     32   149.2  8 right    222.1     78  left   1 left    487.2     58  right
     33    95.6  20 left     61.1     82  left   1 left    310.7     80  left
     34   133.7  5 left     274.9     70  left   1 left    124.5     57  left
    """
  housings = """
    68 housings, 3 mm deep

    Cut in     From     To  Angle  Leans  Bar
    F1         73.4   84.1     70  start   18
    F1        300.8  316.7     39  end      9
    F1        349.2  359.7     71  end      2
    F1        381.1  394.2     50  start   22
    F2         61.2   72.4     63  start   11
    F2        175.7  186.0     76  start   23
    F2        366.4  379.7     49  end      5
    F2        399.7  409.9     78  start    1
    F2        464.3  479.8     40  start    7
    F2        732.9  749.1     38  end     31
    F2        776.3  787.0     70  end     15
    F3        127.1  137.3     80  end     30
    F3        165.2  176.4     63  start    3
    F3        396.7  409.6     51  end     25
    F3        469.2  479.4     77  end     12
    F4         68.4   79.0     70  start   24
    F4        243.7  254.7     65  end      6
    F4        362.5  372.8     78  start    1
    F4        481.5  493.2     58  start    8
    F4        600.7  611.0     76  start   16
    F4        772.9  785.2     54  end      4
    1 left    121.6  133.5     57  end     34
    1 left    156.2  166.9     70  start   10
    1 right   213.4  228.4     42  end     29
    1 right   267.9  278.9     66  end     14
    1 left    308.7  318.8     80  end     33
    1 right   387.9  398.2     75  end      3
    1 left    419.9  431.6     59  end      2
    1 left    484.4  496.2     58  start   32
    1 right   561.0  572.3     63  end     26
    2 right   131.4  142.2     68  start    5
    2 right   198.7  211.6     51  start   10
    2 left    264.8  280.7     39  end     19
    2 left    318.3  328.8     73  end      4
    2 right   384.3  394.6     77  end     20
    2 left    480.2  490.4     80  end     17
    3 left     52.0   62.8     68  start   13
    3 left    104.0  119.5     40  start   27
    3 right   197.4  210.3     51  end     28
    3 right   299.7  310.6     67  end      7
    3 left    377.2  393.5     38  end      6
    4 right   107.4  117.7     75  start    9
    4 left    216.0  229.1     50  end     16
    4 left    266.7  277.5     68  end      8
    5 right    83.6   94.4     68  start   11
    5 right   151.0  163.2     55  start   23
    5 left    238.4  249.7     63  end     21
    5 left    276.8  287.5     70  start   34
    6 right   114.9  125.3     74  start   13
    6 left    184.1  194.3     78  start   12
    6 right   249.0  259.2     78  end     27
    6 left    318.5  328.8     76  end     25
    7 left     98.4  108.5     80  start   29
    7 right   175.9  186.1     78  start   31
    7 left    219.1  229.4     76  end     14
    7 right   313.1  323.7     70  end     15
    8 right   178.7  190.1     61  end     17
    8 right   220.2  230.4     78  end     32
    9 right   144.4  154.9     71  start   19
    9 left    232.5  243.1     71  end     18
    10 right  169.7  179.8     80  start   21
    10 left   225.5  238.2     52  end     20
    11 left   124.8  135.1     77  start   22
    12 left    39.0   51.0     57  start   24
    13 left   140.2  150.4     80  end     26
    14 left    73.4   85.0     60  start   28
    15 left    96.0  106.1     80  start   30
    20 left    59.1   69.2     82  start   33
    """
  expect_housed_lists("600x900 --housing 3", bars, housings)
}

test "square housings of the greatest depth" with scenarios {
  bars = """
    7 bars and 8 panes, from 1584.8 mm of wood 10 mm wide

    Bar  Length  Starts on     At  Angle  Tip  Ends on     At  Angle  Tip
      1   310.0  F4         192.8     90  -    F2       207.2     90  -
      2   197.8  1 left     148.3     90  -    F3       151.7     90  -
      3   310.0  F4         299.1     90  -    F2       100.9     90  -
      4   153.3  F4          92.9     90  -    2 left    94.9     90  -
      5   197.8  1 left     226.7     90  -    F3        73.3     90  -
      6   310.0  F4         246.2     90  -    F2       153.8     90  -
      7   105.9  F1         149.2     90  -    3 right  149.2     90  -
    """
  housings = """
    14 housings, 5 mm deep

    Cut in    From     To  Angle  Leans  Bar
    F1       144.2  154.2     90  -        7
    F2        95.9  105.9     90  -        3
    F2       148.8  158.8     90  -        6
    F2       202.2  212.2     90  -        1
    F3        68.3   78.3     90  -        5
    F3       146.7  156.7     90  -        2
    F4        87.9   97.9     90  -        4
    F4       187.8  197.8     90  -        1
    F4       241.2  251.2     90  -        6
    F4       294.1  304.1     90  -        3
    1 left   148.3  158.3     90  -        2
    1 left   226.7  236.7     90  -        5
    2 left    94.9  104.9     90  -        4
    3 right  149.2  159.2     90  -        7
    """
  expect_housed_lists("300x400 -a 90 -p 150 --housing 5", bars, housings)
}

test "housings in a gable" with scenarios {
  bars = """
    7 bars and 8 panes, from 1299.6 mm of wood 8 mm wide

    Bar  Length  Starts on     At  Angle  Tip    Ends on     At  Angle  Tip
      1   325.3  F5         134.8     71  right  F2       208.5     71  left
      2   234.4  1 left     251.2  38.34  right  F4       153.6     58  left
      3   207.7  F1         246.3     45  right  1 right  114.3     64  left
      4   120.8  1 left      65.7     61  left   2 left   158.7  80.66  left
      5   111.0  2 right     96.0     79  left   F3       120.6  81.68  left
      6   142.5  F1          58.8     61  left   3 left   165.4     74  left
      7   157.9  3 right    140.2     53  left   F2       119.8     82  left
    """
  housings = """
    14 housings, 2.5 mm deep

    Cut in    From     To  Angle  Leans  Bar
    F1        54.3   63.4     61  start    6
    F1       240.6  251.9     45  end      3
    F2       115.8  123.8     82  end      7
    F2       204.3  212.8     71  end      1
    F3       116.6  124.7  81.68  end      5
    F4       148.9  158.3     58  end      2
    F5       130.5  139.0     71  end      1
    1 left    66.5   75.7     61  start    4
    1 right  112.5  121.4     64  start    3
    1 left   250.1  263.0  38.34  end      2
    2 right   96.0  104.1     79  end      5
    2 left   168.8  176.9  80.66  end      4
    3 right  138.7  148.7     53  end      7
    3 left   172.8  181.1     74  end      6
    """
  expect_housed_lists("'0,0 300,0 300,240 150,360 0,240' -w 8 --housing 2.5", bars, housings)
}

test "housings in a frame that needs no bars" with scenarios {
  bars = """
    0 bars and 1 pane, from 0.0 mm of wood 10 mm wide

    Bar  Length  Starts on  At  Angle  Tip  Ends on  At  Angle  Tip
    """
  housings = """
    0 housings, 3 mm deep

    Cut in  From  To  Angle  Leans  Bar
    """
  expect_housed_lists("100x100 --housing 3", bars, housings)
}

test "without housings there's one list, of butted bars" with scenarios {
  list = """
    7 bars and 8 panes, from 1431.1 mm of wood 10 mm wide

    Bar  Length  Starts on     At  Angle  Tip    Ends on     At  Angle  Tip
      1   356.0  F4         300.4     59  right  F2       279.9     59  left
      2   287.0  1 left      70.9     37  left   F3       135.0     68  right
      3   195.3  F1         201.3     76  right  1 right  180.6     73  right
      4   117.4  2 left     159.2     79  right  F4        92.7     79  right
      5   144.3  1 left     299.4     73  right  2 right  224.1     70  right
      6   181.1  F1          60.3     71  left   1 right  136.2     40  right
      7   150.1  F2         101.1     67  left   3 right  162.3     53  right

    Fit the bars in this order. Lengths are in mm, and angles in degrees.
    F1, F2 and so on are the frame's sides. In the drawing, a dot marks the start of each
    side and each bar. Left and right are as you look from a bar's start to its end.
    Length  from tip to tip, with nothing added for tenons
    At      along the face that the bar meets, from that face's start to the joint's middle
    Angle   between the bar and that face, so 90 is a square cut
    Tip     the edge of the bar that's longer at this end

    """
  with_tool(() => {
    expect run_command("300x400 -o out.svg") == CommandResult { stdout: list }
  })
}

test "a housing that's too shallow or too deep is refused, and nothing is written" with scenarios {
  option = each(
    "-w 8 --housing 4.1",
    "--housing 0",
    "--housing 0.09",
    "--housing -3",
    "--housing 5.001",
    "--housing 2000000",
    "-w 0.19 --housing 0.1",
  )
  with_tool(() => {
    expect run_command("300x400 {option} -o out.svg") == CommandResult {
      exit_code: 2,
      stderr: "ice-lattice: --housing has to be from 0.1 mm to half the bar's width (see --help)\n",
    }

    expect read_file("out.svg") is none
  })
}

test "a housing may be at either limit, and its depth reaches the drawing" with scenarios {
  (bar_width, depth) = each((10.0, 0.1), (8.6, 4.3), (0.2, 0.1))
  with_tool(() => {
    joinery = Joinery { bar_width, sharpest: 35, gap: 2.0 * bar_width, housing: depth }
    work = cracking.design(frame.parse("300x400"), joinery, 130.0, 1)
    expect run_command("300x400 -w {bar_width} --housing {depth} -o a.svg")
      == CommandResult { stdout: cut_list.write(work, Numbering.as_laid(work)) }
    expect read_file("a.svg")
      == drawing.draw(work, Numbering.as_laid(work), has_labels: true).text()
  })
}

const butted_key = """
  Fit the bars in this order. Lengths are in mm, and angles in degrees.
  F1, F2 and so on are the frame's sides. In the drawing, a dot marks the start of each
  side and each bar. Left and right are as you look from a bar's start to its end.
  Length  from tip to tip, with nothing added for tenons
  At      along the face that the bar meets, from that face's start to the joint's middle
  Angle   between the bar and that face, so 90 is a square cut
  Tip     the edge of the bar that's longer at this end
  """

fn expect_butted_list(arguments: Str, bars: Str) {
  with_tool(() => {
    expect run_command("{arguments} -o out.svg")
      == CommandResult { stdout: "{bars}\n\n{butted_key}\n" }
  })
}

test "a small window, longest first" with scenarios {
  bars = """
    7 bars and 8 panes, from 1431.1 mm of wood 10 mm wide

    Bar  Length  Starts on     At  Angle  Tip    Ends on     At  Angle  Tip
      1   356.0  F4         300.4     59  right  F2       279.9     59  left
      2   287.0  1 left      70.9     37  left   F3       135.0     68  right
      3   195.3  F1         201.3     76  right  1 right  180.6     73  right
      4   181.1  F1          60.3     71  left   1 right  136.2     40  right
      5   150.1  F2         101.1     67  left   3 right  162.3     53  right
      6   144.3  1 left     299.4     73  right  2 right  224.1     70  right
      7   117.4  2 left     159.2     79  right  F4        92.7     79  right
    """
  expect_butted_list("300x400 --longest-first", bars)
}

test "a larger window, longest first" with scenarios {
  bars = """
    34 bars and 35 panes, from 7961.9 mm of wood 10 mm wide

    Bar  Length  Starts on     At  Angle  Tip    Ends on     At  Angle  Tip
      1   615.5  F2         404.8     78  left   F4       367.6     78  right
      2   520.4  F1         354.5     71  right  1 left   422.7     59  left
      3   463.4  1 right    387.9     75  left   F3       170.8     63  right
      4   438.0  F4         249.2     65  right  3 left   382.2     38  left
      5   382.4  2 right    133.6     68  right  F2       373.0     49  left
      6   379.0  F2         472.1     40  left   3 right  299.3     67  right
      7   309.2  F4         779.1     54  right  2 left   316.9     73  left
      8   291.5  F1         308.8     39  right  7 right  108.8     75  left
      9   290.8  2 right    202.0     51  right  1 left   158.5     70  right
     10   254.3  7 left     261.2     68  right  F4       487.3     58  right
     11   248.5  F2          66.8     63  left   5 right   85.7     68  left
     12   210.1  6 right    301.8     70  left   F2       781.7     70  left
     13   209.7  1 right    268.2     66  left   6 left   219.6     76  left
     14   208.3  3 left      54.3     68  left   4 right  116.8     74  left
     15   181.8  7 left     211.6     50  right  F4       605.9     76  right
     16   180.4  2 right    386.3     77  left   9 left   219.9     52  left
     17   179.1  6 right    164.4     78  right  F2       741.0     38  left
     18   178.7  8 right    144.9     71  right  2 left   266.2     39  left
     19   176.8  1 right    215.7     42  left   6 left    98.8     80  right
     20   175.7  F2         180.8     76  left   5 right  153.8     55  left
     21   174.1  3 left     108.7     40  left   4 right  250.8     78  right
     22   173.7  4 left     181.2     78  left   F3       474.3     77  left
     23   164.9  22 left     41.9     57  left   F4        73.7     70  right
     24   160.3  F1         387.6     50  left   11 left  126.6     77  right
     25   157.7  13 left     75.9     60  left   3 right  198.1     51  right
     26   155.5  12 left     97.8     80  left   F3       132.2     80  left
     27   153.8  10 right   181.2     61  left   2 left   478.7     80  left
     28   152.4  1 right    561.5     63  left   14 left  142.0     80  left
     29   151.4  F1          78.7     70  left   8 left   220.7     71  left
     30   147.2  4 left     315.7     76  right  F3       403.2     51  left
     31   142.5  10 right   222.1     78  left   1 left   487.2     58  right
     32   127.0  5 left     274.9     70  left   1 left   124.5     57  left
     33   118.3  5 left     236.8     63  right  9 right  170.9     80  left
     34    89.5  16 left     61.1     82  left   1 left   310.7     80  left
    """
  expect_butted_list("600x900 --longest-first", bars)
}

test "bars with the same listed length keep their order" with scenarios {
  bars = """
    7 bars and 8 panes, from 1430.1 mm of wood 10 mm wide

    Bar  Length  Starts on     At  Angle  Tip    Ends on     At  Angle  Tip
      1   325.2  F4         249.4     69  right  F2       265.7     69  left
      2   237.1  F1         235.8     51  right  1 right   96.6     72  left
      3   232.5  1 left     220.3     68  right  F3       248.3     47  left
      4   160.8  F4         176.6     59  right  3 left    97.3     78  right
      5   160.8  2 right    154.1     61  left   F2       147.1     80  left
      6   159.0  F1          49.5     64  left   2 left   178.3     65  left
      7   154.9  3 right     48.8     75  right  F3        42.8     58  right
    """
  expect_butted_list("300x400 -s 143 --longest-first", bars)
}

test "without housings, the order goes by the butted lengths" with scenarios {
  bars = """
    7 bars and 8 panes, from 1445.3 mm of wood 10 mm wide

    Bar  Length  Starts on     At  Angle  Tip    Ends on     At  Angle  Tip
      1   327.6  F2         137.2     68  left   F4       141.6     68  right
      2   265.9  1 right     68.4     42  right  F3       176.5     64  left
      3   247.6  F1         172.2     67  right  1 left   239.1     45  left
      4   153.9  3 right     39.9     66  right  1 left    38.6     69  right
      5   153.0  2 right     97.9     69  right  F2       360.0     43  left
      6   149.1  F4         352.7     48  right  3 left   155.2     71  left
      7   148.1  1 right    275.8     70  left   2 left   202.6     68  left
    """
  expect_butted_list("300x400 -s 25 --longest-first", bars)
}

test "with housings, the order goes by the housed lengths, and both lists follow it"
    with scenarios {
  bars = """
    7 bars and 8 panes, from 1494.8 mm of wood 10 mm wide

    Bar  Length  Starts on     At  Angle  Tip    Ends on     At  Angle  Tip
      1   334.1  F2         137.2     68  left   F4       141.6     68  right
      2   273.7  1 right     68.4     42  right  F3       176.5     64  left
      3   255.1  F1         172.2     67  right  1 left   239.1     45  left
      4   160.6  2 right     97.9     69  right  F2       360.0     43  left
      5   160.4  3 right     39.9     66  right  1 left    38.6     69  right
      6   156.3  F4         352.7     48  right  3 left   155.2     71  left
      7   154.6  1 right    275.8     70  left   2 left   202.6     68  left
    """
  housings = """
    14 housings, 3 mm deep

    Cut in    From     To  Angle  Leans  Bar
    F1       166.8  177.7     67  end      3
    F2       131.8  142.6     68  start    1
    F2       352.7  367.3     43  end      4
    F3       170.9  182.0     64  end      2
    F4       136.2  147.0     68  start    1
    F4       346.0  359.5     48  end      6
    1 left    36.5   47.2     69  start    5
    1 right   68.2   83.1     42  start    2
    1 left   235.3  249.4     45  end      3
    1 right  277.7  288.4     70  end      7
    2 right   97.1  107.8     69  start    4
    2 left   212.8  223.6     68  end      7
    3 right   37.7   48.6     66  start    5
    3 left   157.4  168.0     71  end      6
    """
  expect_housed_lists("300x400 -s 25 --housing 3 --longest-first", bars, housings)
}

test "housings in a gable, longest first" with scenarios {
  bars = """
    7 bars and 8 panes, from 1299.6 mm of wood 8 mm wide

    Bar  Length  Starts on     At  Angle  Tip    Ends on     At  Angle  Tip
      1   325.3  F5         134.8     71  right  F2       208.5     71  left
      2   234.4  1 left     251.2  38.34  right  F4       153.6     58  left
      3   207.7  F1         246.3     45  right  1 right  114.3     64  left
      4   157.9  3 right    140.2     53  left   F2       119.8     82  left
      5   142.5  F1          58.8     61  left   3 left   165.4     74  left
      6   120.8  1 left      65.7     61  left   2 left   158.7  80.66  left
      7   111.0  2 right     96.0     79  left   F3       120.6  81.68  left
    """
  housings = """
    14 housings, 2.5 mm deep

    Cut in    From     To  Angle  Leans  Bar
    F1        54.3   63.4     61  start    5
    F1       240.6  251.9     45  end      3
    F2       115.8  123.8     82  end      4
    F2       204.3  212.8     71  end      1
    F3       116.6  124.7  81.68  end      7
    F4       148.9  158.3     58  end      2
    F5       130.5  139.0     71  end      1
    1 left    66.5   75.7     61  start    6
    1 right  112.5  121.4     64  start    3
    1 left   250.1  263.0  38.34  end      2
    2 right   96.0  104.1     79  end      7
    2 left   168.8  176.9  80.66  end      6
    3 right  138.7  148.7     53  end      4
    3 left   172.8  181.1     74  end      5
    """
  expect_housed_lists(
    "'0,0 300,0 300,240 150,360 0,240' -w 8 --housing 2.5 --no-labels --longest-first",
    bars,
    housings,
  )
}

test "a frame that needs no bars, longest first" with scenarios {
  bars = """
    0 bars and 1 pane, from 0.0 mm of wood 10 mm wide

    Bar  Length  Starts on  At  Angle  Tip  Ends on  At  Angle  Tip
    """
  expect_butted_list("100x100 --longest-first", bars)
}

fn saved_labels() -> Text {
  svg = read_file("a.svg") else panic("a drawing was expected")
  svg.lines().filter_map(line => line.strip_suffix("</text>")?.cut('>').1).join(" ")
}

test "the drawing's labels have the new numbers" with scenarios {
  with_tool(() => {
    _ = run_command("300x400 -o a.svg")
    expect saved_labels() == "F1 F2 F3 F4 1 2 3 4 5 6 7"
    _ = run_command("300x400 --longest-first -o a.svg")
    expect saved_labels() == "F1 F2 F3 F4 1 2 3 7 6 4 5"
  })
}

test "the warning and the exit code are the same, longest first" with scenarios {
  arguments = each("300x400 -w 12 -a 50 -p 60", "octagon:100", "0x5")
  with_tool(() => {
    plain = run_command("{arguments} -o a.svg")
    sorted = run_command("{arguments} --longest-first -o a.svg")
    expect plain.stderr != ""
    expect (sorted.exit_code, sorted.stderr) == (plain.exit_code, plain.stderr)
  })
}

test "a bar that's longer than one it ends on is still listed after it" with scenarios {
  with_tool(() => {
    expect run_command("600x900 -s 3 --longest-first -o a.svg").stdout.contains("""
      19   179.8  4 left     257.2     63  right  1 right   416.3     77  left
       20   204.5  19 right   131.2     59  left   F2        511.7     80  left
       21   178.9  9 left      27.7     49  left   4 right   134.2     76  left
      """)
  })
}

test "longest first, the bars that are longer than an earlier one are named" with scenarios {
  bars = """
    33 bars and 34 panes, from 7731.3 mm of wood 10 mm wide
    Longer than an earlier bar: 8, 28

    Bar  Length  Starts on     At  Angle  Tip    Ends on      At  Angle  Tip
      1   706.0  F4         631.0     59  right  F2        629.5     59  left
      2   557.4  F2         130.9     71  left   1 right    91.7     50  left
      3   550.1  1 left     570.9     57  right  F4         92.4     64  right
      4   410.3  1 left     327.4     77  right  F4        166.0     44  right
      5   341.4  2 right    135.2     61  right  1 right   482.6     69  right
      6   272.3  F1         275.0     76  right  2 left    412.3     57  left
      7   261.3  3 right    177.6     79  right  F3        198.1     75  right
      8   263.4  7 right     56.7     57  right  F2        782.2     72  left
      9   256.1  6 left     103.9     62  left   F4        738.2     76  right
     10   246.3  F1         445.9     64  right  2 left    273.7     45  left
     11   236.0  3 right    378.5     71  left   F3        283.6     45  right
     12   229.5  F4         478.2     66  right  4 left    101.1     70  right
     13   221.2  2 right    305.9     72  right  1 right   367.0     58  right
     14   184.5  5 right    278.3     80  right  F2        514.6     70  left
     15   180.7  5 left      89.4     41  left   13 right  143.7     52  right
     16   169.9  1 left     654.5     74  right  8 right    91.7     61  left
     17   168.3  9 right    185.9     62  left   2 left    452.3     67  right
     18   167.3  F2         374.6     80  left   5 right   228.3     70  right
     19   163.8  8 left     173.1     78  right  F3        159.6     60  left
     20   163.5  5 right     58.7     67  right  F2        322.3     57  left
     21   163.1  10 right    30.9     69  right  2 left     56.7     66  right
     22   156.9  F4         390.2     55  right  4 left    217.6     81  right
     23   156.1  6 right     45.4     52  right  10 left   180.3     64  left
     24   154.4  F1          63.3     53  left   9 left     96.3     67  right
     25   154.3  2 right    358.0     56  right  1 right   260.0     74  right
     26   151.9  11 left     36.6     70  left   F3        487.0     65  left
     27   151.0  4 right    143.1     82  right  3 left    230.0     78  right
     28   252.2  1 left     524.8     37  right  27 right   31.9     58  left
     29   146.0  1 left     204.2     56  right  12 right   54.4     49  left
     30   139.8  7 left      91.1     71  left   11 right  114.8     79  left
     31   137.4  4 right    285.5     68  left   3 left    307.3     48  right
     32   119.6  3 right    517.9     62  left   26 left   115.7     79  left
     33    99.2  3 right     93.7     80  left   16 left   121.4     83  left
    """
  expect_butted_list("600x900 -s 36 --longest-first", bars)
}

test "a bar is named even if it's shorter than the one just above it" with scenarios {
  bars = """
    32 bars and 33 panes, from 7870.3 mm of wood 10 mm wide
    Longer than an earlier bar: 16, 17, 30

    Bar  Length  Starts on     At  Angle  Tip    Ends on      At  Angle  Tip
      1   653.0  F4         558.6     69  right  F2        571.8     69  left
      2   545.4  1 left     459.2     68  right  F3        533.7     47  left
      3   502.6  F1         275.1     78  left   1 right   404.2     57  right
      4   379.8  3 left      83.3     55  left   1 right    39.4     68  left
      5   343.9  2 right     91.3     59  right  F3        136.8     74  right
      6   342.3  F2         125.5     49  left   3 right   348.2     61  right
      7   332.9  F4         368.3     71  right  2 left    174.1     66  right
      8   299.4  3 right     35.1     49  right  6 left     82.5     70  right
      9   260.0  6 right    279.5     73  left   F2        447.3     58  left
     10   259.0  3 left     257.9     71  left   1 right   120.4     52  left
     11   245.8  F4         214.9     83  right  2 left    279.4     54  right
     12   239.7  2 right    245.2     68  right  F3        236.8     65  right
     13   233.2  F4         800.4     77  right  4 left    101.4     60  right
     14   224.6  1 left     153.1     50  left   7 right   223.0     52  right
     15   207.4  F2         652.6     64  left   5 right   170.1     80  right
     16   212.4  15 right   161.5     69  left   F2        864.4     47  left
     17   211.5  2 right     58.1     80  left   15 left    41.5     59  right
     18   182.0  11 left     34.4     57  left   2 left    461.9     69  left
     19   181.1  8 left     220.3     52  right  3 right   218.6     79  right
     20   178.5  3 left     301.4     51  left   1 right   244.5     72  left
     21   176.5  1 left     293.5     71  left   7 right   283.7     73  right
     22   176.1  6 right    206.5     60  left   F2        321.2     71  left
     23   169.9  2 right    319.0     58  right  F3        342.7     75  right
     24   167.9  14 left     64.2     81  right  F4        412.1     80  right
     25   167.4  F4         744.5     56  right  4 left    229.1     81  right
     26   155.9  7 left      88.3     49  left   11 right  137.5     61  right
     27   148.3  F1         178.3     61  right  13 right  114.5     74  left
     28   145.6  9 left     113.8     66  left   1 right   495.7     77  right
     29   136.7  F1         491.9     75  right  8 right   197.4     76  right
     30   145.2  F2          60.0     74  left   29 right  100.4     59  right
     31   123.6  4 right    180.8     82  left   10 left    74.2     66  right
     32   122.5  5 left     133.1     70  left   12 right   99.7     79  right
    """
  housings = """
    64 housings, 3 mm deep

    Cut in     From     To  Angle  Leans  Bar
    F1        172.5  184.0     61  end     27
    F1        270.0  280.2     78  start    3
    F1        486.7  497.0     75  end     29
    F2         54.8   65.2     74  start   30
    F2        118.8  132.1     49  start    6
    F2        315.9  326.5     71  end     22
    F2        441.4  453.2     58  end      9
    F2        566.4  577.1     69  end      1
    F2        647.1  658.2     64  start   15
    F2        857.6  871.3     47  end     16
    F3        131.6  142.0     74  start    5
    F3        231.3  242.3     65  start   12
    F3        337.6  347.9     75  start   23
    F3        526.9  540.6     47  end      2
    F4        209.8  219.9     83  end     11
    F4        363.0  373.5     71  end      7
    F4        407.1  417.2     80  start   24
    F4        553.2  563.9     69  end      1
    F4        738.5  750.5     56  end     25
    F4        795.2  805.5     77  end     13
    1 right    37.2   48.0     68  start    4
    1 right   117.2  129.9     52  start   10
    1 left    153.6  166.6     50  start   14
    1 right   242.5  253.0     72  start   20
    1 left    295.3  305.9     71  start   21
    1 right   401.4  413.3     57  end      3
    1 left    460.8  471.6     68  end      2
    1 right   493.7  504.0     77  end     28
    2 right    56.2   66.4     80  end     17
    2 right    88.7  100.4     59  start    5
    2 left    175.9  186.8     66  start    7
    2 right   243.0  253.8     68  start   12
    2 left    280.5  292.9     54  start   11
    2 right   316.3  328.1     58  start   23
    2 left    463.8  474.5     69  end     18
    3 right    33.6   46.9     49  start    8
    3 left     80.3   92.5     55  start    4
    3 right   218.7  228.8     79  end     19
    3 left    255.7  266.3     71  start   10
    3 left    298.1  310.9     51  start   20
    3 right   347.6  359.1     61  end      6
    4 left     99.3  110.8     60  start   13
    4 right   186.4  196.5     82  end     31
    4 left    227.7  237.8     81  start   25
    5 left    137.3  147.9     70  start   32
    5 right   168.5  178.7     80  end     15
    6 left     81.2   91.8     70  start    8
    6 right   213.4  224.9     60  end     22
    6 right   286.9  297.4     73  end      9
    7 left     88.3  101.6     49  start   26
    7 right   219.8  232.5     52  end     14
    7 right   281.6  292.1     73  end     21
    8 right   196.2  206.5     76  end     29
    8 left    226.6  239.3     52  end     19
    9 left    111.5  122.4     66  start   28
    10 left    71.9   82.8     66  start   31
    11 left    32.7   44.6     57  start   18
    11 right  134.8  146.2     61  end     26
    12 right   97.8  108.0     79  end     32
    13 right  112.4  122.8     74  start   27
    14 left    63.1   73.2     81  end     24
    15 left    39.0   50.6     59  start   17
    15 right  164.4  175.1     69  end     16
    29 right   97.6  109.3     59  end     30
    """
  expect_housed_lists("600x900 -s 50 --housing 3 --longest-first", bars, housings)
}

test "without --longest-first, no bar is named as longer" with scenarios {
  bars = """
    33 bars and 34 panes, from 7731.3 mm of wood 10 mm wide

    Bar  Length  Starts on     At  Angle  Tip    Ends on      At  Angle  Tip
      1   706.0  F4         631.0     59  right  F2        629.5     59  left
      2   550.1  1 left     570.9     57  right  F4         92.4     64  right
      3   557.4  F2         130.9     71  left   1 right    91.7     50  left
      4   410.3  1 left     327.4     77  right  F4        166.0     44  right
      5   261.3  2 right    177.6     79  right  F3        198.1     75  right
      6   272.3  F1         275.0     76  right  3 left    412.3     57  left
      7   341.4  3 right    135.2     61  right  1 right   482.6     69  right
      8   229.5  F4         478.2     66  right  4 left    101.1     70  right
      9   151.0  4 right    143.1     82  right  2 left    230.0     78  right
     10   236.0  2 right    378.5     71  left   F3        283.6     45  right
     11   263.4  5 right     56.7     57  right  F2        782.2     72  left
     12   256.1  6 left     103.9     62  left   F4        738.2     76  right
     13   246.3  F1         445.9     64  right  3 left    273.7     45  left
     14   221.2  3 right    305.9     72  right  1 right   367.0     58  right
     15   167.3  F2         374.6     80  left   7 right   228.3     70  right
     16   156.9  F4         390.2     55  right  4 left    217.6     81  right
     17   146.0  1 left     204.2     56  right  8 right    54.4     49  left
     18   137.4  4 right    285.5     68  left   2 left    307.3     48  right
     19   252.2  1 left     524.8     37  right  9 right    31.9     58  left
     20   151.9  10 left     36.6     70  left   F3        487.0     65  left
     21   139.8  5 left      91.1     71  left   10 right  114.8     79  left
     22   163.8  11 left    173.1     78  right  F3        159.6     60  left
     23   169.9  1 left     654.5     74  right  11 right   91.7     61  left
     24   154.4  F1          63.3     53  left   12 left    96.3     67  right
     25   168.3  12 right   185.9     62  left   3 left    452.3     67  right
     26   156.1  6 right     45.4     52  right  13 left   180.3     64  left
     27   163.1  13 right    30.9     69  right  3 left     56.7     66  right
     28   154.3  3 right    358.0     56  right  1 right   260.0     74  right
     29   180.7  7 left      89.4     41  left   14 right  143.7     52  right
     30   163.5  7 right     58.7     67  right  F2        322.3     57  left
     31   184.5  7 right    278.3     80  right  F2        514.6     70  left
     32   119.6  2 right    517.9     62  left   20 left   115.7     79  left
     33    99.2  2 right     93.7     80  left   23 left   121.4     83  left
    """
  expect_butted_list("600x900 -s 36", bars)
}

// Compares each row's Length with every one above it, as the woodworker would.
fn longer_bars_by_hand(rows: [Str]) -> List<Text> {
  lengths = rows.map(row => row.words().get(1)?.to_float() else panic("a length was expected"))
  var longer = List<Text>()
  for i, row in rows {
    if lengths[..i].any(above => lengths[i] > above) { longer.push(row.words().list()[0]) }
  }

  longer
}

test "longest first, I'm told of every bar that's longer than an earlier one, and of no other" (
  seed: u64,
) with scenarios {
  set_time_limit(120s)

  // Square joints give many bars of equal length.
  window = each("300x400", "600x900", "600x900 --housing 3", "600x900 -a 90")
  with_tool(() => {
    run = run_command("{window} -s {seed} --longest-first -o a.svg")
    parts = run.stdout.split_text("\n\n").map(part => part.lines())
    longer = longer_bars_by_hand(parts[1][1..])
    if longer.is_empty() {
      expect parts[0].size == 1
    } else {
      expect parts[0][1..] == ["Longer than an earlier bar: {longer.join(", ")}"]
    }
  })
}

test "a frame of exactly the pane size isn't divided" with scenarios {
  window = each("square:389 -p 389", "389x389 -p 389", "86.8x195.3 -p 130.2")
  bars = """
    0 bars and 1 pane, from 0.0 mm of wood 10 mm wide

    Bar  Length  Starts on  At  Angle  Tip  Ends on  At  Angle  Tip
    """
  expect_butted_list(window, bars)
}

test "nor is it warned of if no bar would fit" with scenarios {
  with_tool(() => {
    expect run_command("square:389 -p 389 -w 150 -o a.svg").stderr == ""
  })
}

test "an excess of over a millionth of the area is warned of" with scenarios {
  with_tool(() => {
    expect run_command("1000x1000.0009 -w 600 -p 1000 -o a.svg").stderr == ""
    expect run_command("1000x1000.0011 -w 600 -p 1000 -o a.svg").stderr.contains("1 pane is larger")
  })
}

test "a frame that's a tenth of a millimetre larger is divided" with scenarios {
  bars = """
    1 bar and 2 panes, from 450.4 mm of wood 10 mm wide

    Bar  Length  Starts on    At  Angle  Tip   Ends on    At  Angle  Tip
      1   450.4  F1         75.9     61  left  F3       97.4     61  right
    """
  expect_butted_list("389x389.1 -p 389", bars)
}

test "a closed outline gives the list and the drawing of its other corners" with scenarios {
  (closed, open) = each(
    ("'0,0 600,0 600,900 0,900 0,0'", "600x900"),
    ("'0,0 0,400 300,400 300,0 0.0,0'", "300x400"),
    ("'0,0 300,0 150,400 -0,0e0'", "'0,0 300,0 150,400'"),
  )
  with_tool(() => {
    run = run_command("{closed} -o closed.svg")
    expect run.exit_code == 0
    expect run == run_command("{open} -o open.svg")
    expect read_file("closed.svg") == read_file("open.svg")
  })
}

test "any other corner that's the same as its neighbor is refused as repeated" with scenarios {
  outline = each("0,0 600,0 600,0 600,900 0,900", "0,0 600,0 600,900 0,900 0,0 0,0")
  with_tool(() => {
    run = run_command("'{outline}' -o a.svg")
    expect run.exit_code == 2 and run.stdout == "" and run.stderr.contains("repeated")
    expect read_file("a.svg") is none
  })
}
