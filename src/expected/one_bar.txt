1 bar and 2 panes, from 450.4 mm of wood 10 mm wide

Bar  Length  Starts on    At  Angle  Tip   Ends on    At  Angle  Tip
  1   450.4  F1         75.9     61  left  F3       97.4     61  right
