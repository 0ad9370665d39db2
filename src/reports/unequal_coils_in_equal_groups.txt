Balanced three-phase winding: 12 slots, 10 poles, span 1, 2 layers
Coils: 12, with 4 in each phase
Turns of wire: 90 in each phase, with 22 or 23 in each coil
Span: slot 1 to slot 2, or 5/12 of an electrical turn (full pitch is 1/2)
Winding factor: 0.933, with harmonics of 96.83%
Repeating section: 12 slots and 10 poles, once around the core

Coils (current enters at the in slot, and leaves at the out slot)
Coil  In slot  Out slot  Direction  Turns
A1          1         2  forward       23
A2          3         2  reverse       22
A3          8         7  reverse       23
A4          8         9  forward       22
B1          9        10  forward       23
B2         11        10  reverse       22
B3          4         3  reverse       23
B4          4         5  forward       22
C1          5         6  forward       23
C2          7         6  reverse       22
C3         12        11  reverse       23
C4         12         1  forward       22

Parallel groups (a group's coils are in series, each one's out to the next one's in)
Paths  Groups
    1  A1-A4
    1  B1-B4
    1  C1-C4
    2  A1-A2 | A3-A4
    2  B1-B2 | B3-B4
    2  C1-C2 | C3-C4

Slots (angles are in electrical turns)
Slot  Angle  Top     Bottom
   1      0  A1 in   C4 out
   2   5/12  A2 out  A1 out
   3    5/6  B3 out  A2 in
   4    1/4  B4 in   B3 in
   5    2/3  C1 in   B4 out
   6   1/12  C2 out  C1 out
   7    1/2  A3 out  C2 in
   8  11/12  A4 in   A3 in
   9    1/3  B1 in   A4 out
  10    3/4  B2 out  B1 out
  11    1/6  C3 out  B2 in
  12   7/12  C4 in   C3 in
