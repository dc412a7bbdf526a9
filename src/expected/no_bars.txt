0 bars and 1 pane, from 0.0 mm of wood 10 mm wide

Bar  Length  Starts on  At  Angle  Tip  Ends on  At  Angle  Tip
