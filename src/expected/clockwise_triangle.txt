3 bars and 4 panes, from 519.6 mm of wood 10 mm wide

Bar  Length  Starts on     At  Angle  Tip    Ends on     At  Angle  Tip
  1   223.2  F2         301.3     54  right  F1       155.8  80.31  right
  2   149.6  F1         207.0  59.31  left   F2       174.6     75  left
  3   146.7  F3         219.4     41  right  1 right  106.0  61.05  left
