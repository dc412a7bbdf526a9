12 bars and 13 panes, from 1224.5 mm of wood 12 mm wide

Bar  Length  Starts on     At  Angle  Tip    Ends on     At  Angle  Tip
  1   224.3  F4         170.6     66  right  F2       168.5     66  left
  2   125.8  1 left     107.9     79  left   F3       129.2     77  left
  3   146.6  F1          99.7     74  left   1 right  151.4     50  right
  4    96.0  2 left      37.7     57  left   F4        55.2     70  right
  5   113.7  2 right     72.6     79  left   F2       207.1     88  left
  6   117.9  F4         208.6     79  right  3 left    65.6     63  left
  7    92.8  F2          42.8     51  left   3 right  100.4     67  right
  8    80.7  1 left      31.7     57  left   4 left    48.2     79  left
  9    53.6  5 left      64.3     59  right  F3        74.5     57  left
 10    44.8  6 left      73.8     84  left   1 right   75.3     71  right
 11    53.8  F1          60.7     61  right  6 right   37.8     72  left
 12    74.6  F1         147.8     82  left   7 left    54.7     59  left
