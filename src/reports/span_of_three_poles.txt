Balanced three-phase winding: 12 slots, 4 poles, span 9, 2 layers
Coils: 12, with 4 in each phase
Span: slot 1 to slot 10, or 3/2 of an electrical turn (full pitch is 1/2)
Winding factor: 1.000, with harmonics of 9.66%
Repeating section: 6 slots and 2 poles, 2 times around the core

Coils (current enters at the in slot, and leaves at the out slot)
Coil  In slot  Out slot  Direction
A1          1        10  forward
A2          1         4  reverse
A3          7         4  forward
A4          7        10  reverse
B1          3        12  forward
B2          3         6  reverse
B3          9         6  forward
B4          9        12  reverse
C1          5         2  forward
C2          5         8  reverse
C3         11         8  forward
C4         11         2  reverse

Parallel groups (a group's coils are in series, each one's out to the next one's in)
Paths  Groups
    1  A1-A4
    1  B1-B4
    1  C1-C4
    2  A1-A2 | A3-A4
    2  B1-B2 | B3-B4
    2  C1-C2 | C3-C4
    4  A1 | A2 | A3 | A4
    4  B1 | B2 | B3 | B4
    4  C1 | C2 | C3 | C4

Slots (angles are in electrical turns)
Slot  Angle  Top     Bottom
   1      0  A1 in   A2 in
   2    1/6  C4 out  C1 out
   3    1/3  B1 in   B2 in
   4    1/2  A2 out  A3 out
   5    2/3  C1 in   C2 in
   6    5/6  B2 out  B3 out
   7      0  A3 in   A4 in
   8    1/6  C2 out  C3 out
   9    1/3  B3 in   B4 in
  10    1/2  A4 out  A1 out
  11    2/3  C3 in   C4 in
  12    5/6  B4 out  B1 out
