Spans for 15 slots, 8 poles, 2 layers
Span  Factor  Harmonics  Paths
   1   0.711     38.85%  1
   2   0.951     39.56%  1
Chosen: span 2

Balanced three-phase winding: 15 slots, 8 poles, span 2, 2 layers
Coils: 15, with 5 in each phase
Turns of wire: 103 in each phase, with 20 or 21 in each coil
Span: slot 1 to slot 3, or 8/15 of an electrical turn (full pitch is 1/2)
Winding factor: 0.951, with harmonics of 39.56%
Repeating section: 15 slots and 8 poles, once around the core

Coils (current enters at the in slot, and leaves at the out slot)
Coil  In slot  Out slot  Direction  Turns
A1          1         3  forward       21
A2          5         3  reverse       21
A3          5         7  forward       20
A4          9         7  reverse       21
A5          9        11  forward       20
B1          6         8  forward       21
B2         10         8  reverse       21
B3         10        12  forward       20
B4         14        12  reverse       21
B5         14         1  forward       20
C1         11        13  forward       21
C2         15        13  reverse       21
C3         15         2  forward       20
C4          4         2  reverse       21
C5          4         6  forward       20

Parallel groups (a group's coils are in series, each one's out to the next one's in)
Paths  Groups
    1  A1-A5
    1  B1-B5
    1  C1-C5

Slots (angles are in electrical turns)
Slot  Angle  Top     Bottom
   1      0  A1 in   B5 out
   2   4/15  C4 out  C3 out
   3   8/15  A2 out  A1 out
   4    4/5  C5 in   C4 in
   5   1/15  A3 in   A2 in
   6    1/3  B1 in   C5 out
   7    3/5  A4 out  A3 out
   8  13/15  B2 out  B1 out
   9   2/15  A5 in   A4 in
  10    2/5  B3 in   B2 in
  11    2/3  C1 in   A5 out
  12  14/15  B4 out  B3 out
  13    1/5  C2 out  C1 out
  14   7/15  B5 in   B4 in
  15  11/15  C3 in   C2 in
