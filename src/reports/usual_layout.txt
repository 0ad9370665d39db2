Balanced three-phase winding: 18 slots, 2 poles, span 9, 1 layer
Coils: 9, with 3 in each phase
Span: slot 1 to slot 10, or 1/2 of an electrical turn (full pitch is 1/2)
Winding factor: 0.960, with harmonics of 1.41%
Repeating section: 18 slots and 2 poles, once around the core

Coils (current enters at the in slot, and leaves at the out slot)
Coil  In slot  Out slot  Direction
A1          1        10  forward
A2          2        11  forward
A3          3        12  forward
B1          7        16  forward
B2          8        17  forward
B3          9        18  forward
C1         13         4  forward
C2         14         5  forward
C3         15         6  forward

Parallel groups (a group's coils are in series, each one's out to the next one's in)
Paths  Groups
    1  A1-A3
    1  B1-B3
    1  C1-C3

Slots (angles are in electrical turns)
Slot  Angle  Coil
   1      0  A1 in
   2   1/18  A2 in
   3    1/9  A3 in
   4    1/6  C1 out
   5    2/9  C2 out
   6   5/18  C3 out
   7    1/3  B1 in
   8   7/18  B2 in
   9    4/9  B3 in
  10    1/2  A1 out
  11    5/9  A2 out
  12  11/18  A3 out
  13    2/3  C1 in
  14  13/18  C2 in
  15    7/9  C3 in
  16    5/6  B1 out
  17    8/9  B2 out
  18  17/18  B3 out
