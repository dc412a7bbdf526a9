7 bars and 8 panes, from 1584.8 mm of wood 10 mm wide

Bar  Length  Starts on     At  Angle  Tip  Ends on     At  Angle  Tip
  1   310.0  F4         192.8     90  -    F2       207.2     90  -
  2   197.8  1 left     148.3     90  -    F3       151.7     90  -
  3   310.0  F4         299.1     90  -    F2       100.9     90  -
  4   153.3  F4          92.9     90  -    2 left    94.9     90  -
  5   197.8  1 left     226.7     90  -    F3        73.3     90  -
  6   310.0  F4         246.2     90  -    F2       153.8     90  -
  7   105.9  F1         149.2     90  -    3 right  149.2     90  -

14 housings, 5 mm deep

Cut in    From     To  Angle  Leans  Bar
F1       144.2  154.2     90  -        7
F2        95.9  105.9     90  -        3
F2       148.8  158.8     90  -        6
F2       202.2  212.2     90  -        1
F3        68.3   78.3     90  -        5
F3       146.7  156.7     90  -        2
F4        87.9   97.9     90  -        4
F4       187.8  197.8     90  -        1
F4       241.2  251.2     90  -        6
F4       294.1  304.1     90  -        3
1 left   148.3  158.3     90  -        2
1 left   226.7  236.7     90  -        5
2 left    94.9  104.9     90  -        4
3 right  149.2  159.2     90  -        7
