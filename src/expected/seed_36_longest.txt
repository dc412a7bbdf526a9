33 bars and 34 panes, from 7731.3 mm of wood 10 mm wide
Longer than an earlier bar: 8, 28

Bar  Length  Starts on     At  Angle  Tip    Ends on      At  Angle  Tip
  1   706.0  F4         631.0     59  right  F2        629.5     59  left
  2   557.4  F2         130.9     71  left   1 right    91.7     50  left
  3   550.1  1 left     570.9     57  right  F4         92.4     64  right
  4   410.3  1 left     327.4     77  right  F4        166.0     44  right
  5   341.4  2 right    135.2     61  right  1 right   482.6     69  right
  6   272.3  F1         275.0     76  right  2 left    412.3     57  left
  7   261.3  3 right    177.6     79  right  F3        198.1     75  right
  8   263.4  7 right     56.7     57  right  F2        782.2     72  left
  9   256.1  6 left     103.9     62  left   F4        738.2     76  right
 10   246.3  F1         445.9     64  right  2 left    273.7     45  left
 11   236.0  3 right    378.5     71  left   F3        283.6     45  right
 12   229.5  F4         478.2     66  right  4 left    101.1     70  right
 13   221.2  2 right    305.9     72  right  1 right   367.0     58  right
 14   184.5  5 right    278.3     80  right  F2        514.6     70  left
 15   180.7  5 left      89.4     41  left   13 right  143.7     52  right
 16   169.9  1 left     654.5     74  right  8 right    91.7     61  left
 17   168.3  9 right    185.9     62  left   2 left    452.3     67  right
 18   167.3  F2         374.6     80  left   5 right   228.3     70  right
 19   163.8  8 left     173.1     78  right  F3        159.6     60  left
 20   163.5  5 right     58.7     67  right  F2        322.3     57  left
 21   163.1  10 right    30.9     69  right  2 left     56.7     66  right
 22   156.9  F4         390.2     55  right  4 left    217.6     81  right
 23   156.1  6 right     45.4     52  right  10 left   180.3     64  left
 24   154.4  F1          63.3     53  left   9 left     96.3     67  right
 25   154.3  2 right    358.0     56  right  1 right   260.0     74  right
 26   151.9  11 left     36.6     70  left   F3        487.0     65  left
 27   151.0  4 right    143.1     82  right  3 left    230.0     78  right
 28   252.2  1 left     524.8     37  right  27 right   31.9     58  left
 29   146.0  1 left     204.2     56  right  12 right   54.4     49  left
 30   139.8  7 left      91.1     71  left   11 right  114.8     79  left
 31   137.4  4 right    285.5     68  left   3 left    307.3     48  right
 32   119.6  3 right    517.9     62  left   26 left   115.7     79  left
 33    99.2  3 right     93.7     80  left   16 left   121.4     83  left
