7 bars and 8 panes, from 1431.1 mm of wood 10 mm wide

Bar  Length  Starts on     At  Angle  Tip    Ends on     At  Angle  Tip
  1   356.0  F4         300.4     59  right  F2       279.9     59  left
  2   287.0  1 left      70.9     37  left   F3       135.0     68  right
  3   195.3  F1         201.3     76  right  1 right  180.6     73  right
  4   117.4  2 left     159.2     79  right  F4        92.7     79  right
  5   144.3  1 left     299.4     73  right  2 right  224.1     70  right
  6   181.1  F1          60.3     71  left   1 right  136.2     40  right
  7   150.1  F2         101.1     67  left   3 right  162.3     53  right
