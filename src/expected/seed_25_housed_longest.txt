7 bars and 8 panes, from 1494.8 mm of wood 10 mm wide

Bar  Length  Starts on     At  Angle  Tip    Ends on     At  Angle  Tip
  1   334.1  F2         137.2     68  left   F4       141.6     68  right
  2   273.7  1 right     68.4     42  right  F3       176.5     64  left
  3   255.1  F1         172.2     67  right  1 left   239.1     45  left
  4   160.6  2 right     97.9     69  right  F2       360.0     43  left
  5   160.4  3 right     39.9     66  right  1 left    38.6     69  right
  6   156.3  F4         352.7     48  right  3 left   155.2     71  left
  7   154.6  1 right    275.8     70  left   2 left   202.6     68  left

14 housings, 3 mm deep

Cut in    From     To  Angle  Leans  Bar
F1       166.8  177.7     67  end      3
F2       131.8  142.6     68  start    1
F2       352.7  367.3     43  end      4
F3       170.9  182.0     64  end      2
F4       136.2  147.0     68  start    1
F4       346.0  359.5     48  end      6
1 left    36.5   47.2     69  start    5
1 right   68.2   83.1     42  start    2
1 left   235.3  249.4     45  end      3
1 right  277.7  288.4     70  end      7
2 right   97.1  107.8     69  start    4
2 left   212.8  223.6     68  end      7
3 right   37.7   48.6     66  start    5
3 left   157.4  168.0     71  end      6
