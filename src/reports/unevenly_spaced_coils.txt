Balanced three-phase winding: 24 slots, 8 poles, span 2, 1 layer
Coils: 12, with 4 in each phase
Span: slot 1 to slot 3, or 1/3 of an electrical turn (full pitch is 1/2)
Winding factor: 0.866, with harmonics of 82.77%
Repeating section: 12 slots and 4 poles, 2 times around the core

Coils (current enters at the in slot, and leaves at the out slot)
Coil  In slot  Out slot  Direction
A1          1         3  forward
A2          6         4  reverse
A3         13        15  forward
A4         18        16  reverse
B1          9        11  forward
B2         14        12  reverse
B3         21        23  forward
B4          2        24  reverse
C1         17        19  forward
C2         22        20  reverse
C3          5         7  forward
C4         10         8  reverse

Parallel groups (a group's coils are in series, each one's out to the next one's in)
Paths  Groups
    1  A1-A4
    1  B1-B4
    1  C1-C4
    2  A1-A2 | A3-A4
    2  B1-B2 | B3-B4
    2  C1-C2 | C3-C4

Slots (angles are in electrical turns)
Slot  Angle  Coil
   1      0  A1 in
   2    1/6  B4 in
   3    1/3  A1 out
   4    1/2  A2 out
   5    2/3  C3 in
   6    5/6  A2 in
   7      0  C3 out
   8    1/6  C4 out
   9    1/3  B1 in
  10    1/2  C4 in
  11    2/3  B1 out
  12    5/6  B2 out
  13      0  A3 in
  14    1/6  B2 in
  15    1/3  A3 out
  16    1/2  A4 out
  17    2/3  C1 in
  18    5/6  A4 in
  19      0  C1 out
  20    1/6  C2 out
  21    1/3  B3 in
  22    1/2  C2 in
  23    2/3  B3 out
  24    5/6  B4 out
