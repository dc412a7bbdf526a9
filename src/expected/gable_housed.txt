7 bars and 8 panes, from 1299.6 mm of wood 8 mm wide

Bar  Length  Starts on     At  Angle  Tip    Ends on     At  Angle  Tip
  1   325.3  F5         134.8     71  right  F2       208.5     71  left
  2   234.4  1 left     251.2  38.34  right  F4       153.6     58  left
  3   207.7  F1         246.3     45  right  1 right  114.3     64  left
  4   120.8  1 left      65.7     61  left   2 left   158.7  80.66  left
  5   111.0  2 right     96.0     79  left   F3       120.6  81.68  left
  6   142.5  F1          58.8     61  left   3 left   165.4     74  left
  7   157.9  3 right    140.2     53  left   F2       119.8     82  left

14 housings, 2.5 mm deep

Cut in    From     To  Angle  Leans  Bar
F1        54.3   63.4     61  start    6
F1       240.6  251.9     45  end      3
F2       115.8  123.8     82  end      7
F2       204.3  212.8     71  end      1
F3       116.6  124.7  81.68  end      5
F4       148.9  158.3     58  end      2
F5       130.5  139.0     71  end      1
1 left    66.5   75.7     61  start    4
1 right  112.5  121.4     64  start    3
1 left   250.1  263.0  38.34  end      2
2 right   96.0  104.1     79  end      5
2 left   168.8  176.9  80.66  end      4
3 right  138.7  148.7     53  end      7
3 left   172.8  181.1     74  end      6
