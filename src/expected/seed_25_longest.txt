7 bars and 8 panes, from 1445.3 mm of wood 10 mm wide

Bar  Length  Starts on     At  Angle  Tip    Ends on     At  Angle  Tip
  1   327.6  F2         137.2     68  left   F4       141.6     68  right
  2   265.9  1 right     68.4     42  right  F3       176.5     64  left
  3   247.6  F1         172.2     67  right  1 left   239.1     45  left
  4   153.9  3 right     39.9     66  right  1 left    38.6     69  right
  5   153.0  2 right     97.9     69  right  F2       360.0     43  left
  6   149.1  F4         352.7     48  right  3 left   155.2     71  left
  7   148.1  1 right    275.8     70  left   2 left   202.6     68  left
