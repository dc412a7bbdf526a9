34 bars and 35 panes, from 7961.9 mm of wood 10 mm wide

Bar  Length  Starts on     At  Angle  Tip    Ends on     At  Angle  Tip
  1   615.5  F2         404.8     78  left   F4       367.6     78  right
  2   520.4  F1         354.5     71  right  1 left   422.7     59  left
  3   463.4  1 right    387.9     75  left   F3       170.8     63  right
  4   438.0  F4         249.2     65  right  3 left   382.2     38  left
  5   382.4  2 right    133.6     68  right  F2       373.0     49  left
  6   379.0  F2         472.1     40  left   3 right  299.3     67  right
  7   309.2  F4         779.1     54  right  2 left   316.9     73  left
  8   291.5  F1         308.8     39  right  7 right  108.8     75  left
  9   290.8  2 right    202.0     51  right  1 left   158.5     70  right
 10   254.3  7 left     261.2     68  right  F4       487.3     58  right
 11   248.5  F2          66.8     63  left   5 right   85.7     68  left
 12   210.1  6 right    301.8     70  left   F2       781.7     70  left
 13   209.7  1 right    268.2     66  left   6 left   219.6     76  left
 14   208.3  3 left      54.3     68  left   4 right  116.8     74  left
 15   181.8  7 left     211.6     50  right  F4       605.9     76  right
 16   180.4  2 right    386.3     77  left   9 left   219.9     52  left
 17   179.1  6 right    164.4     78  right  F2       741.0     38  left
 18   178.7  8 right    144.9     71  right  2 left   266.2     39  left
 19   176.8  1 right    215.7     42  left   6 left    98.8     80  right
 20   175.7  F2         180.8     76  left   5 right  153.8     55  left
 21   174.1  3 left     108.7     40  left   4 right  250.8     78  right
 22   173.7  4 left     181.2     78  left   F3       474.3     77  left
 23   164.9  22 left     41.9     57  left   F4        73.7     70  right
 24   160.3  F1         387.6     50  left   11 left  126.6     77  right
 25   157.7  13 left     75.9     60  left   3 right  198.1     51  right
 26   155.5  12 left     97.8     80  left   F3       132.2     80  left
 27   153.8  10 right   181.2     61  left   2 left   478.7     80  left
 28   152.4  1 right    561.5     63  left   14 left  142.0     80  left
 29   151.4  F1          78.7     70  left   8 left   220.7     71  left
 30   147.2  4 left     315.7     76  right  F3       403.2     51  left
 31   142.5  10 right   222.1     78  left   1 left   487.2     58  right
 32   127.0  5 left     274.9     70  left   1 left   124.5     57  left
 33   118.3  5 left     236.8     63  right  9 right  170.9     80  left
 34    89.5  16 left     61.1     82  left   1 left   310.7     80  left
