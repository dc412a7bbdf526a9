34 bars and 35 panes, from 8195.9 mm of wood 10 mm wide

Bar  Length  Starts on     At  Angle  Tip    Ends on      At  Angle  Tip
  1   621.7  F2         404.8     78  left   F4        367.6     78  right
  2   527.1  F1         354.5     71  right  1 left    422.7     59  left
  3   469.9  1 right    387.9     75  left   F3        170.8     63  right
  4   316.1  F4         779.1     54  right  2 left    316.9     73  left
  5   389.6  2 right    133.6     68  right  F2        373.0     49  left
  6   446.2  F4         249.2     65  right  3 left    382.2     38  left
  7   386.9  F2         472.1     40  left   3 right   299.3     67  right
  8   261.1  4 left     261.2     68  right  F4        487.3     58  right
  9   299.4  F1         308.8     39  right  4 right   108.8     75  left
 10   297.9  2 right    202.0     51  right  1 left    158.5     70  right
 11   255.1  F2          66.8     63  left   5 right    85.7     68  left
 12   179.8  6 left     181.2     78  left   F3        474.3     77  left
 13   214.7  3 left      54.3     68  left   6 right   116.8     74  left
 14   216.0  1 right    268.2     66  left   7 left    219.6     76  left
 15   216.5  7 right    301.8     70  left   F2        781.7     70  left
 16   188.8  4 left     211.6     50  right  F4        605.9     76  right
 17   160.3  8 right    181.2     61  left   2 left    478.7     80  left
 18   157.7  F1          78.7     70  left   9 left    220.7     71  left
 19   186.6  9 right    144.9     71  right  2 left    266.2     39  left
 20   187.3  2 right    386.3     77  left   10 left   219.9     52  left
 21   124.8  5 left     236.8     63  right  10 right  170.9     80  left
 22   167.2  F1         387.6     50  left   11 left   126.6     77  right
 23   182.5  F2         180.8     76  left   5 right   153.8     55  left
 24   171.7  12 left     41.9     57  left   F4         73.7     70  right
 25   154.1  6 left     315.7     76  right  F3        403.2     51  left
 26   158.8  1 right    561.5     63  left   13 left   142.0     80  left
 27   181.8  3 left     108.7     40  left   6 right   250.8     78  right
 28   165.0  14 left     75.9     60  left   3 right   198.1     51  right
 29   184.3  1 right    215.7     42  left   7 left     98.8     80  right
 30   161.6  15 left     97.8     80  left   F3        132.2     80  left
 31   187.0  7 right    164.4     78  right  F2        741.0     38  left
 32   149.2  8 right    222.1     78  left   1 left    487.2     58  right
 33    95.6  20 left     61.1     82  left   1 left    310.7     80  left
 34   133.7  5 left     274.9     70  left   1 left    124.5     57  left

68 housings, 3 mm deep

Cut in     From     To  Angle  Leans  Bar
F1         73.4   84.1     70  start   18
F1        300.8  316.7     39  end      9
F1        349.2  359.7     71  end      2
F1        381.1  394.2     50  start   22
F2         61.2   72.4     63  start   11
F2        175.7  186.0     76  start   23
F2        366.4  379.7     49  end      5
F2        399.7  409.9     78  start    1
F2        464.3  479.8     40  start    7
F2        732.9  749.1     38  end     31
F2        776.3  787.0     70  end     15
F3        127.1  137.3     80  end     30
F3        165.2  176.4     63  start    3
F3        396.7  409.6     51  end     25
F3        469.2  479.4     77  end     12
F4         68.4   79.0     70  start   24
F4        243.7  254.7     65  end      6
F4        362.5  372.8     78  start    1
F4        481.5  493.2     58  start    8
F4        600.7  611.0     76  start   16
F4        772.9  785.2     54  end      4
1 left    121.6  133.5     57  end     34
1 left    156.2  166.9     70  start   10
1 right   213.4  228.4     42  end     29
1 right   267.9  278.9     66  end     14
1 left    308.7  318.8     80  end     33
1 right   387.9  398.2     75  end      3
1 left    419.9  431.6     59  end      2
1 left    484.4  496.2     58  start   32
1 right   561.0  572.3     63  end     26
2 right   131.4  142.2     68  start    5
2 right   198.7  211.6     51  start   10
2 left    264.8  280.7     39  end     19
2 left    318.3  328.8     73  end      4
2 right   384.3  394.6     77  end     20
2 left    480.2  490.4     80  end     17
3 left     52.0   62.8     68  start   13
3 left    104.0  119.5     40  start   27
3 right   197.4  210.3     51  end     28
3 right   299.7  310.6     67  end      7
3 left    377.2  393.5     38  end      6
4 right   107.4  117.7     75  start    9
4 left    216.0  229.1     50  end     16
4 left    266.7  277.5     68  end      8
5 right    83.6   94.4     68  start   11
5 right   151.0  163.2     55  start   23
5 left    238.4  249.7     63  end     21
5 left    276.8  287.5     70  start   34
6 right   114.9  125.3     74  start   13
6 left    184.1  194.3     78  start   12
6 right   249.0  259.2     78  end     27
6 left    318.5  328.8     76  end     25
7 left     98.4  108.5     80  start   29
7 right   175.9  186.1     78  start   31
7 left    219.1  229.4     76  end     14
7 right   313.1  323.7     70  end     15
8 right   178.7  190.1     61  end     17
8 right   220.2  230.4     78  end     32
9 right   144.4  154.9     71  start   19
9 left    232.5  243.1     71  end     18
10 right  169.7  179.8     80  start   21
10 left   225.5  238.2     52  end     20
11 left   124.8  135.1     77  start   22
12 left    39.0   51.0     57  start   24
13 left   140.2  150.4     80  end     26
14 left    73.4   85.0     60  start   28
15 left    96.0  106.1     80  start   30
20 left    59.1   69.2     82  start   33
