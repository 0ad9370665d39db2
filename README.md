# winding

Decides whether a stripped motor core can take a balanced three-phase winding. It prints where every
coil goes and which groups can be connected in parallel, or the divisibility condition that fails.

Build it with `stet build`, which writes tmp/main. All four options are required:

| Option | Meaning |
|-|-|
| `--slots` | The slots in the core |
| `--poles` | The magnetic poles, an even number |
| `--span` | The slots that a coil steps over. A coil from slot 1 to slot 8 has a span of 7 |
| `--layers` | The coil sides in each slot: 1 or 2 |

```
$ tmp/main --slots 6 --poles 4 --span 1 --layers 2
Balanced three-phase winding: 6 slots, 4 poles, span 1, 2 layers
Coils: 6, with 2 in each phase
Span: slot 1 to slot 2, or 1/3 of an electrical turn (full pitch is 1/2)
Repeating section: 3 slots and 2 poles, 2 times around the core

Coils (current enters at the in slot, and leaves at the out slot)
Coil  In slot  Out slot  Direction
A1          1         2  forward
A2          4         5  forward
B1          2         3  forward
B2          5         6  forward
C1          3         4  forward
C2          6         1  forward

Parallel groups (a group's coils are in series, each one's out to the next one's in)
Paths  Groups
    1  A1-A2
    1  B1-B2
    1  C1-C2
    2  A1 | A2
    2  B1 | B2
    2  C1 | C2

Slots (angles are in electrical turns)
Slot  Angle  Top    Bottom
   1      0  A1 in  C2 out
   2    1/3  B1 in  A1 out
   3    2/3  C1 in  B1 out
   4      0  A2 in  C1 out
   5    1/3  B2 in  A2 out
   6    2/3  C2 in  B2 out
```

Each row of the parallel groups is one way to connect a phase. Use the same number of paths in all
three. To put groups in parallel, join their first coils' in leads, and their last coils' out leads.

```
$ tmp/main --slots 24 --poles 6 --span 4 --layers 2
No balanced three-phase winding: 24 slots, 6 poles, span 4, 2 layers
The slot count has to be divisible by 3 x gcd(slots, pole pairs).
24 is not divisible by 3 x gcd(24, 3) = 9.
The phases can't be a third of a turn apart, whatever the span or layers.
```

It exits with 0 for a winding, 1 if there is none, 2 for a mistake in the command line, and 3 if the
output couldn't be written.

A balanced winding isn't always a good one. The command doesn't judge a span that's far from full
pitch, harmonics, noise or magnetic pull.

## How sure it is
**Proved,** for every winding that it lays out:
- The three phases have the same number of coils. Each coil of B is exactly a third of an electrical
  turn after its twin in A, and each coil of C the same after its twin in B.
- A phase's coils can't cancel each other, and nor can the two sides of a coil.
- Groups that are offered in parallel have the same voltages, coil for coil, and are one arrangement
  repeated evenly around the core.
- Each slot's angle is worked out exactly.

It's also proved that the condition named in a refusal really fails.

**Checked on every run:** each slot holds exactly the requested number of coil sides. The check is
proved never to pass a wrong count, and the program stops without printing if it fails.

**Only tested:**
- A request that meets the conditions always gets a winding. Every one up to 96 slots is tried, for
  pole counts up to twice the slots, along with a sample of larger ones.
- No balanced winding exists when it refuses. A search of every possible winding agrees up to 12
  slots.
- The printed text matches the winding. Reports up to 48 slots are read back, and checked for slot
  contents, spans, angles, balance, and the voltages and inductances of parallel groups.
- The repeating section, the textbook winding factors and path counts, and that no other way to wind
  one layer has a higher voltage (up to 48 slots).
