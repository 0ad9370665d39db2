Balanced three-phase winding: 12 slots, 4 poles, span 3, 1 layer
Coils: 6, with 2 in each phase
Span: slot 1 to slot 4, or 1/2 of an electrical turn (full pitch is 1/2)
Winding factor: 1.000, with harmonics of 9.66%
Repeating section: 6 slots and 2 poles, 2 times around the core

Coils (current enters at the in slot, and leaves at the out slot)
Coil  In slot  Out slot  Direction
A1          1         4  forward
A2          7        10  forward
B1          3         6  forward
B2          9        12  forward
C1          5         8  forward
C2         11         2  forward

Parallel groups (a group's coils are in series, each one's out to the next one's in)
Paths  Groups
    1  A1-A2
    1  B1-B2
    1  C1-C2
    2  A1 | A2
    2  B1 | B2
    2  C1 | C2

Slots (angles are in electrical turns)
Slot  Angle  Coil
   1      0  A1 in
   2    1/6  C2 out
   3    1/3  B1 in
   4    1/2  A1 out
   5    2/3  C1 in
   6    5/6  B1 out
   7      0  A2 in
   8    1/6  C1 out
   9    1/3  B2 in
  10    1/2  A2 out
  11    2/3  C2 in
  12    5/6  B2 out
