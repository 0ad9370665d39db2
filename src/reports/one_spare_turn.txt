Balanced three-phase winding: 18 slots, 4 poles, span 5, 1 layer
Coils: 9, with 3 in each phase
Turns of wire: 100 in each phase, with 33 or 34 in each coil
Span: slot 1 to slot 6, or 5/9 of an electrical turn (full pitch is 1/2)
Winding factor: 0.945, with harmonics of 18.20%
Repeating section: 18 slots and 4 poles, once around the core

Coils (current enters at the in slot, and leaves at the out slot)
Coil  In slot  Out slot  Direction  Turns
A1          1         6  forward       34
A2         10         5  reverse       33
A3          9        14  forward       33
B1         13        18  forward       34
B2          4        17  reverse       33
B3          3         8  forward       33
C1          7        12  forward       34
C2         16        11  reverse       33
C3         15         2  forward       33

Parallel groups (a group's coils are in series, each one's out to the next one's in)
Paths  Groups
    1  A1-A3
    1  B1-B3
    1  C1-C3

Slots (angles are in electrical turns)
Slot  Angle  Coil
   1      0  A1 in
   2    1/9  C3 out
   3    2/9  B3 in
   4    1/3  B2 in
   5    4/9  A2 out
   6    5/9  A1 out
   7    2/3  C1 in
   8    7/9  B3 out
   9    8/9  A3 in
  10      0  A2 in
  11    1/9  C2 out
  12    2/9  C1 out
  13    1/3  B1 in
  14    4/9  A3 out
  15    5/9  C3 in
  16    2/3  C2 in
  17    7/9  B2 out
  18    8/9  B1 out
