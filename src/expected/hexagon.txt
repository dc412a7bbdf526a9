10 bars and 11 panes, from 1910.7 mm of wood 6.35 mm wide

Bar  Length  Starts on     At  Angle  Tip    Ends on     At  Angle  Tip
  1   417.9  F6         173.0     74  right  F3       172.6     74  left
  2   217.8  1 left     251.5     61  right  F5       127.4     75  left
  3   203.7  F2          71.3     83  left   1 right  189.8     83  left
  4   201.5  1 left      31.0     45  left   2 left   159.6     74  left
  5   154.2  2 right     41.0     72  right  F4       131.9     87  left
  6   165.0  F1         102.2     80  left   3 left   168.4     63  left
  7   189.6  3 right    131.5     74  left   F3        65.7     83  left
  8   134.6  2 right    117.2     81  right  F4       183.6     84  right
  9   125.7  1 left     350.3     74  right  5 right  116.6     59  right
 10   100.7  7 left     134.8     56  right  1 right  293.3     65  left
