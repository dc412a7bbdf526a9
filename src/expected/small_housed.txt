7 bars and 8 panes, from 1479.9 mm of wood 10 mm wide

Bar  Length  Starts on     At  Angle  Tip    Ends on     At  Angle  Tip
  1   363.0  F4         300.4     59  right  F2       279.9     59  left
  2   295.2  1 left      70.9     37  left   F3       135.0     68  right
  3   201.5  F1         201.3     76  right  1 right  180.6     73  right
  4   123.5  2 left     159.2     79  right  F4        92.7     79  right
  5   150.7  1 left     299.4     73  right  2 right  224.1     70  right
  6   188.9  F1          60.3     71  left   1 right  136.2     40  right
  7   157.1  F2         101.1     67  left   3 right  162.3     53  right

14 housings, 3 mm deep

Cut in    From     To  Angle  Leans  Bar
F1        55.0   65.6     71  start    6
F1       196.2  206.5     76  end      3
F2        95.7  106.5     67  start    7
F2       274.0  285.7     59  end      1
F3       129.6  140.4     68  start    2
F4        87.6   97.8     79  start    4
F4       294.6  306.2     59  end      1
1 left    72.1   88.7     37  start    2
1 right  132.0  147.5     40  end      6
1 right  178.8  189.3     73  end      3
1 left   303.7  314.1     73  end      5
2 left   159.1  169.3     79  end      4
2 right  237.0  247.6     70  end      5
3 right  159.1  171.6     53  end      7
