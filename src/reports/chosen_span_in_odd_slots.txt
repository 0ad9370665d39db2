Spans for 54 slots, 16 poles, 1 layer
Span  Factor  Harmonics  Paths
   1   0.429    135.61%  1
   3   0.941     19.61%  1
Chosen: span 3

Balanced three-phase winding: 54 slots, 16 poles, span 3, 1 layer
Coils: 27, with 9 in each phase
Span: slot 1 to slot 4, or 4/9 of an electrical turn (full pitch is 1/2)
Winding factor: 0.941, with harmonics of 19.61%
Repeating section: 54 slots and 16 poles, once around the core

Coils (current enters at the in slot, and leaves at the out slot)
Coil  In slot  Out slot  Direction
A1          1         4  forward
A2         14        11  reverse
A3         15        18  forward
A4         21        24  forward
A5         28        25  reverse
A6         34        31  reverse
A7         35        38  forward
A8         41        44  forward
A9         48        45  reverse
B1         37        40  forward
B2         50        47  reverse
B3         51        54  forward
B4          3         6  forward
B5         10         7  reverse
B6         16        13  reverse
B7         17        20  forward
B8         23        26  forward
B9         30        27  reverse
C1         19        22  forward
C2         32        29  reverse
C3         33        36  forward
C4         39        42  forward
C5         46        43  reverse
C6         52        49  reverse
C7         53         2  forward
C8          5         8  forward
C9         12         9  reverse

Parallel groups (a group's coils are in series, each one's out to the next one's in)
Paths  Groups
    1  A1-A9
    1  B1-B9
    1  C1-C9

Slots (angles are in electrical turns)
Slot  Angle  Coil
   1      0  A1 in
   2   4/27  C7 out
   3   8/27  B4 in
   4    4/9  A1 out
   5  16/27  C8 in
   6  20/27  B4 out
   7    8/9  B5 out
   8   1/27  C8 out
   9   5/27  C9 out
  10    1/3  B5 in
  11  13/27  A2 out
  12  17/27  C9 in
  13    7/9  B6 out
  14  25/27  A2 in
  15   2/27  A3 in
  16    2/9  B6 in
  17  10/27  B7 in
  18  14/27  A3 out
  19    2/3  C1 in
  20  22/27  B7 out
  21  26/27  A4 in
  22    1/9  C1 out
  23   7/27  B8 in
  24  11/27  A4 out
  25    5/9  A5 out
  26  19/27  B8 out
  27  23/27  B9 out
  28      0  A5 in
  29   4/27  C2 out
  30   8/27  B9 in
  31    4/9  A6 out
  32  16/27  C2 in
  33  20/27  C3 in
  34    8/9  A6 in
  35   1/27  A7 in
  36   5/27  C3 out
  37    1/3  B1 in
  38  13/27  A7 out
  39  17/27  C4 in
  40    7/9  B1 out
  41  25/27  A8 in
  42   2/27  C4 out
  43    2/9  C5 out
  44  10/27  A8 out
  45  14/27  A9 out
  46    2/3  C5 in
  47  22/27  B2 out
  48  26/27  A9 in
  49    1/9  C6 out
  50   7/27  B2 in
  51  11/27  B3 in
  52    5/9  C6 in
  53  19/27  C7 in
  54  23/27  B3 out
