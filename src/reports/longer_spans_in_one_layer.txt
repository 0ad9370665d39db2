Spans for 30 slots, 16 poles, 1 layer
Span  Factor     Harmonics  Paths
   1   0.711       177.71%  1
   3   0.562       432.70%  1
   5   0.829       145.39%  1
   7   0.389  over 999.99%  1
   9   0.910       137.38%  1
Chosen: span 9

Balanced three-phase winding: 30 slots, 16 poles, span 9, 1 layer
Coils: 15, with 5 in each phase
Span: slot 1 to slot 10, or 12/5 of an electrical turn (full pitch is 1/2)
Winding factor: 0.910, with harmonics of 137.38%
Repeating section: 30 slots and 16 poles, once around the core

Coils (current enters at the in slot, and leaves at the out slot)
Coil  In slot  Out slot  Direction
A1          1        10  forward
A2         12         3  reverse
A3          5        14  forward
A4         16         7  reverse
A5          9        18  forward
B1         21        30  forward
B2          2        23  reverse
B3         25         4  forward
B4          6        27  reverse
B5         29         8  forward
C1         11        20  forward
C2         22        13  reverse
C3         15        24  forward
C4         26        17  reverse
C5         19        28  forward

Parallel groups (a group's coils are in series, each one's out to the next one's in)
Paths  Groups
    1  A1-A5
    1  B1-B5
    1  C1-C5

Slots (angles are in electrical turns)
Slot  Angle  Coil
   1      0  A1 in
   2   4/15  B2 in
   3   8/15  A2 out
   4    4/5  B3 out
   5   1/15  A3 in
   6    1/3  B4 in
   7    3/5  A4 out
   8  13/15  B5 out
   9   2/15  A5 in
  10    2/5  A1 out
  11    2/3  C1 in
  12  14/15  A2 in
  13    1/5  C2 out
  14   7/15  A3 out
  15  11/15  C3 in
  16      0  A4 in
  17   4/15  C4 out
  18   8/15  A5 out
  19    4/5  C5 in
  20   1/15  C1 out
  21    1/3  B1 in
  22    3/5  C2 in
  23  13/15  B2 out
  24   2/15  C3 out
  25    2/5  B3 in
  26    2/3  C4 in
  27  14/15  B4 out
  28    1/5  C5 out
  29   7/15  B5 in
  30  11/15  B1 out
