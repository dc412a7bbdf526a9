3 bars and 4 panes, from 1140.9 mm of wood 10 mm wide

Bar  Length  Starts on     At  Angle  Tip    Ends on     At  Angle  Tip
  1   523.0  F7         172.9     74  right  F3       177.5     74  left
  2   316.3  F1          75.8     64  left   1 right  372.2     48  right
  3   301.7  1 left     169.9     49  left   F5        65.5     65  right
