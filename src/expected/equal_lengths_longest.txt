7 bars and 8 panes, from 1430.1 mm of wood 10 mm wide

Bar  Length  Starts on     At  Angle  Tip    Ends on     At  Angle  Tip
  1   325.2  F4         249.4     69  right  F2       265.7     69  left
  2   237.1  F1         235.8     51  right  1 right   96.6     72  left
  3   232.5  1 left     220.3     68  right  F3       248.3     47  left
  4   160.8  F4         176.6     59  right  3 left    97.3     78  right
  5   160.8  2 right    154.1     61  left   F2       147.1     80  left
  6   159.0  F1          49.5     64  left   2 left   178.3     65  left
  7   154.9  3 right     48.8     75  right  F3        42.8     58  right
