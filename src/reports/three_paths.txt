Balanced three-phase winding: 9 slots, 6 poles, span 1, 2 layers
Coils: 9, with 3 in each phase
Span: slot 1 to slot 2, or 1/3 of an electrical turn (full pitch is 1/2)
Winding factor: 0.866, with harmonics of 46.22%
Repeating section: 3 slots and 2 poles, 3 times around the core

Coils (current enters at the in slot, and leaves at the out slot)
Coil  In slot  Out slot  Direction
A1          1         2  forward
A2          4         5  forward
A3          7         8  forward
B1          2         3  forward
B2          5         6  forward
B3          8         9  forward
C1          3         4  forward
C2          6         7  forward
C3          9         1  forward

Parallel groups (a group's coils are in series, each one's out to the next one's in)
Paths  Groups
    1  A1-A3
    1  B1-B3
    1  C1-C3
    3  A1 | A2 | A3
    3  B1 | B2 | B3
    3  C1 | C2 | C3

Slots (angles are in electrical turns)
Slot  Angle  Top    Bottom
   1      0  A1 in  C3 out
   2    1/3  B1 in  A1 out
   3    2/3  C1 in  B1 out
   4      0  A2 in  C1 out
   5    1/3  B2 in  A2 out
   6    2/3  C2 in  B2 out
   7      0  A3 in  C2 out
   8    1/3  B3 in  A3 out
   9    2/3  C3 in  B3 out
