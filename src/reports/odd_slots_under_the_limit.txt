Balanced three-phase winding: 18 slots, 10 poles, span 3, 1 layer
Coils: 9, with 3 in each phase
Span: slot 1 to slot 4, or 5/6 of an electrical turn (full pitch is 1/2)
Winding factor: 0.480, with harmonics of 781.79%
Repeating section: 18 slots and 10 poles, once around the core

Coils (current enters at the in slot, and leaves at the out slot)
Coil  In slot  Out slot  Direction
A1          1         4  forward
A2          6         3  reverse
A3          5         8  forward
B1         13        16  forward
B2         18        15  reverse
B3         17         2  forward
C1          7        10  forward
C2         12         9  reverse
C3         11        14  forward

Parallel groups (a group's coils are in series, each one's out to the next one's in)
Paths  Groups
    1  A1-A3
    1  B1-B3
    1  C1-C3

Slots (angles are in electrical turns)
Slot  Angle  Coil
   1      0  A1 in
   2   5/18  B3 out
   3    5/9  A2 out
   4    5/6  A1 out
   5    1/9  A3 in
   6   7/18  A2 in
   7    2/3  C1 in
   8  17/18  A3 out
   9    2/9  C2 out
  10    1/2  C1 out
  11    7/9  C3 in
  12   1/18  C2 in
  13    1/3  B1 in
  14  11/18  C3 out
  15    8/9  B2 out
  16    1/6  B1 out
  17    4/9  B3 in
  18  13/18  B2 in
