Spans for 12 slots, 22 poles, 2 layers
Span  Factor     Harmonics  Paths
   1   0.250  over 999.99%  1, 2
   2   0.483  over 999.99%  1, 2
   3   0.683  over 999.99%  1, 2
   4   0.837  over 999.99%  1, 2
   5   0.933  over 999.99%  1, 2
Chosen: span 5

Balanced three-phase winding: 12 slots, 22 poles, span 5, 2 layers
Coils: 12, with 4 in each phase
Span: slot 1 to slot 6, or 55/12 of an electrical turn (full pitch is 1/2)
Winding factor: 0.933, with harmonics of over 999.99%
Repeating section: 12 slots and 22 poles, once around the core

Coils (current enters at the in slot, and leaves at the out slot)
Coil  In slot  Out slot  Direction
A1          1         6  forward
A2          2         7  forward
A3         12         7  reverse
A4          1         8  reverse
B1          9         2  forward
B2         10         3  forward
B3          8         3  reverse
B4          9         4  reverse
C1          5        10  forward
C2          6        11  forward
C3          4        11  reverse
C4          5        12  reverse

Parallel groups (a group's coils are in series, each one's out to the next one's in)
Paths  Groups
    1  A1-A4
    1  B1-B4
    1  C1-C4
    2  A1-A2 | A3-A4
    2  B1-B2 | B3-B4
    2  C1-C2 | C3-C4

Slots (angles are in electrical turns)
Slot  Angle  Top     Bottom
   1      0  A1 in   A4 in
   2  11/12  A2 in   B1 out
   3    5/6  B3 out  B2 out
   4    3/4  B4 out  C3 in
   5    2/3  C1 in   C4 in
   6   7/12  C2 in   A1 out
   7    1/2  A3 out  A2 out
   8   5/12  A4 out  B3 in
   9    1/3  B1 in   B4 in
  10    1/4  B2 in   C1 out
  11    1/6  C3 out  C2 out
  12   1/12  C4 out  A3 in
