Balanced three-phase winding: 24 slots, 4 poles, span 5, 1 layer
Coils: 12, with 4 in each phase
Turns of wire: 101 in each phase, with 25 or 26 in each coil
Span: slot 1 to slot 6, or 5/12 of an electrical turn (full pitch is 1/2)
Winding factor: 0.966, with harmonics of 2.84%
Repeating section: 12 slots and 2 poles, 2 times around the core, but not with the same turns of wire

Coils (current enters at the in slot, and leaves at the out slot)
Coil  In slot  Out slot  Direction  Turns
A1          1         6  forward       26
A2         12         7  reverse       25
A3         13        18  forward       25
A4         24        19  reverse       25
B1          5        10  forward       26
B2         16        11  reverse       25
B3         17        22  forward       25
B4          4        23  reverse       25
C1          9        14  forward       26
C2         20        15  reverse       25
C3         21         2  forward       25
C4          8         3  reverse       25

Parallel groups (a group's coils are in series, each one's out to the next one's in)
Paths  Groups
    1  A1-A4
    1  B1-B4
    1  C1-C4
Ruled out by the turns of wire: 2, 4 (the number of paths has to divide 101)

Slots (angles are in electrical turns)
Slot  Angle  Coil
   1      0  A1 in
   2   1/12  C3 out
   3    1/6  C4 out
   4    1/4  B4 in
   5    1/3  B1 in
   6   5/12  A1 out
   7    1/2  A2 out
   8   7/12  C4 in
   9    2/3  C1 in
  10    3/4  B1 out
  11    5/6  B2 out
  12  11/12  A2 in
  13      0  A3 in
  14   1/12  C1 out
  15    1/6  C2 out
  16    1/4  B2 in
  17    1/3  B3 in
  18   5/12  A3 out
  19    1/2  A4 out
  20   7/12  C2 in
  21    2/3  C3 in
  22    3/4  B3 out
  23    5/6  B4 out
  24  11/12  A4 in
