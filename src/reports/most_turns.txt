Balanced three-phase winding: 3 slots, 2 poles, span 1, 2 layers
Coils: 3, with 1 in each phase
Turns of wire: 1000000 in each phase, with 1000000 in each coil
Span: slot 1 to slot 2, or 1/3 of an electrical turn (full pitch is 1/2)
Winding factor: 0.866, with harmonics of 46.22%
Repeating section: 3 slots and 2 poles, once around the core

Coils (current enters at the in slot, and leaves at the out slot)
Coil  In slot  Out slot  Direction    Turns
A1          1         2  forward    1000000
B1          2         3  forward    1000000
C1          3         1  forward    1000000

Parallel groups (a group's coils are in series, each one's out to the next one's in)
Paths  Groups
    1  A1
    1  B1
    1  C1

Slots (angles are in electrical turns)
Slot  Angle  Top    Bottom
   1      0  A1 in  C1 out
   2    1/3  B1 in  A1 out
   3    2/3  C1 in  B1 out
