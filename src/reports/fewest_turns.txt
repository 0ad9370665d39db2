Balanced three-phase winding: 9 slots, 8 poles, span 1, 2 layers
Coils: 9, with 3 in each phase
Turns of wire: 3 in each phase, with 1 in each coil
Span: slot 1 to slot 2, or 4/9 of an electrical turn (full pitch is 1/2)
Winding factor: 0.945, with harmonics of 118.21%
Repeating section: 9 slots and 8 poles, once around the core

Coils (current enters at the in slot, and leaves at the out slot)
Coil  In slot  Out slot  Direction  Turns
A1          1         2  forward        1
A2          3         2  reverse        1
A3          3         4  forward        1
B1          4         5  forward        1
B2          6         5  reverse        1
B3          6         7  forward        1
C1          7         8  forward        1
C2          9         8  reverse        1
C3          9         1  forward        1

Parallel groups (a group's coils are in series, each one's out to the next one's in)
Paths  Groups
    1  A1-A3
    1  B1-B3
    1  C1-C3

Slots (angles are in electrical turns)
Slot  Angle  Top     Bottom
   1      0  A1 in   C3 out
   2    4/9  A2 out  A1 out
   3    8/9  A3 in   A2 in
   4    1/3  B1 in   A3 out
   5    7/9  B2 out  B1 out
   6    2/9  B3 in   B2 in
   7    2/3  C1 in   B3 out
   8    1/9  C2 out  C1 out
   9    5/9  C3 in   C2 in
