Balanced three-phase winding: 6 slots, 4 poles, span 1, 2 layers
Coils: 6, with 2 in each phase
Span: slot 1 to slot 2, or 1/3 of an electrical turn (full pitch is 1/2)
Winding factor: 0.866, with harmonics of 46.22%
Repeating section: 3 slots and 2 poles, 2 times around the core

Coils (current enters at the in slot, and leaves at the out slot)
Coil  In slot  Out slot  Direction
A1          1         2  forward
A2          4         5  forward
B1          2         3  forward
B2          5         6  forward
C1          3         4  forward
C2          6         1  forward

Parallel groups (a group's coils are in series, each one's out to the next one's in)
Paths  Groups
    1  A1-A2
    1  B1-B2
    1  C1-C2
    2  A1 | A2
    2  B1 | B2
    2  C1 | C2

Slots (angles are in electrical turns)
Slot  Angle  Top    Bottom
   1      0  A1 in  C2 out
   2    1/3  B1 in  A1 out
   3    2/3  C1 in  B1 out
   4      0  A2 in  C1 out
   5    1/3  B2 in  A2 out
   6    2/3  C2 in  B2 out
