32 bars and 33 panes, from 7870.3 mm of wood 10 mm wide
Longer than an earlier bar: 16, 17, 30

Bar  Length  Starts on     At  Angle  Tip    Ends on      At  Angle  Tip
  1   653.0  F4         558.6     69  right  F2        571.8     69  left
  2   545.4  1 left     459.2     68  right  F3        533.7     47  left
  3   502.6  F1         275.1     78  left   1 right   404.2     57  right
  4   379.8  3 left      83.3     55  left   1 right    39.4     68  left
  5   343.9  2 right     91.3     59  right  F3        136.8     74  right
  6   342.3  F2         125.5     49  left   3 right   348.2     61  right
  7   332.9  F4         368.3     71  right  2 left    174.1     66  right
  8   299.4  3 right     35.1     49  right  6 left     82.5     70  right
  9   260.0  6 right    279.5     73  left   F2        447.3     58  left
 10   259.0  3 left     257.9     71  left   1 right   120.4     52  left
 11   245.8  F4         214.9     83  right  2 left    279.4     54  right
 12   239.7  2 right    245.2     68  right  F3        236.8     65  right
 13   233.2  F4         800.4     77  right  4 left    101.4     60  right
 14   224.6  1 left     153.1     50  left   7 right   223.0     52  right
 15   207.4  F2         652.6     64  left   5 right   170.1     80  right
 16   212.4  15 right   161.5     69  left   F2        864.4     47  left
 17   211.5  2 right     58.1     80  left   15 left    41.5     59  right
 18   182.0  11 left     34.4     57  left   2 left    461.9     69  left
 19   181.1  8 left     220.3     52  right  3 right   218.6     79  right
 20   178.5  3 left     301.4     51  left   1 right   244.5     72  left
 21   176.5  1 left     293.5     71  left   7 right   283.7     73  right
 22   176.1  6 right    206.5     60  left   F2        321.2     71  left
 23   169.9  2 right    319.0     58  right  F3        342.7     75  right
 24   167.9  14 left     64.2     81  right  F4        412.1     80  right
 25   167.4  F4         744.5     56  right  4 left    229.1     81  right
 26   155.9  7 left      88.3     49  left   11 right  137.5     61  right
 27   148.3  F1         178.3     61  right  13 right  114.5     74  left
 28   145.6  9 left     113.8     66  left   1 right   495.7     77  right
 29   136.7  F1         491.9     75  right  8 right   197.4     76  right
 30   145.2  F2          60.0     74  left   29 right  100.4     59  right
 31   123.6  4 right    180.8     82  left   10 left    74.2     66  right
 32   122.5  5 left     133.1     70  left   12 right   99.7     79  right

64 housings, 3 mm deep

Cut in     From     To  Angle  Leans  Bar
F1        172.5  184.0     61  end     27
F1        270.0  280.2     78  start    3
F1        486.7  497.0     75  end     29
F2         54.8   65.2     74  start   30
F2        118.8  132.1     49  start    6
F2        315.9  326.5     71  end     22
F2        441.4  453.2     58  end      9
F2        566.4  577.1     69  end      1
F2        647.1  658.2     64  start   15
F2        857.6  871.3     47  end     16
F3        131.6  142.0     74  start    5
F3        231.3  242.3     65  start   12
F3        337.6  347.9     75  start   23
F3        526.9  540.6     47  end      2
F4        209.8  219.9     83  end     11
F4        363.0  373.5     71  end      7
F4        407.1  417.2     80  start   24
F4        553.2  563.9     69  end      1
F4        738.5  750.5     56  end     25
F4        795.2  805.5     77  end     13
1 right    37.2   48.0     68  start    4
1 right   117.2  129.9     52  start   10
1 left    153.6  166.6     50  start   14
1 right   242.5  253.0     72  start   20
1 left    295.3  305.9     71  start   21
1 right   401.4  413.3     57  end      3
1 left    460.8  471.6     68  end      2
1 right   493.7  504.0     77  end     28
2 right    56.2   66.4     80  end     17
2 right    88.7  100.4     59  start    5
2 left    175.9  186.8     66  start    7
2 right   243.0  253.8     68  start   12
2 left    280.5  292.9     54  start   11
2 right   316.3  328.1     58  start   23
2 left    463.8  474.5     69  end     18
3 right    33.6   46.9     49  start    8
3 left     80.3   92.5     55  start    4
3 right   218.7  228.8     79  end     19
3 left    255.7  266.3     71  start   10
3 left    298.1  310.9     51  start   20
3 right   347.6  359.1     61  end      6
4 left     99.3  110.8     60  start   13
4 right   186.4  196.5     82  end     31
4 left    227.7  237.8     81  start   25
5 left    137.3  147.9     70  start   32
5 right   168.5  178.7     80  end     15
6 left     81.2   91.8     70  start    8
6 right   213.4  224.9     60  end     22
6 right   286.9  297.4     73  end      9
7 left     88.3  101.6     49  start   26
7 right   219.8  232.5     52  end     14
7 right   281.6  292.1     73  end     21
8 right   196.2  206.5     76  end     29
8 left    226.6  239.3     52  end     19
9 left    111.5  122.4     66  start   28
10 left    71.9   82.8     66  start   31
11 left    32.7   44.6     57  start   18
11 right  134.8  146.2     61  end     26
12 right   97.8  108.0     79  end     32
13 right  112.4  122.8     74  start   27
14 left    63.1   73.2     81  end     24
15 left    39.0   50.6     59  start   17
15 right  164.4  175.1     69  end     16
29 right   97.6  109.3     59  end     30
