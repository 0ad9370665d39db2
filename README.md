# winding

This is a command for a motor repair shop that has a stripped core and no winding diagram. You give
it the numbers of slots, poles and layers, and it decides whether the core can take a balanced
three-phase winding. If it can, the command prints where every coil goes and which groups of coils
can be connected in parallel. If it can't, the command prints the condition that fails. It also
rates the winding, can choose the coil span for you, and can share a phase's turns of wire among its
coils.

## Laying out a winding
Build the command with `stet build`, which writes tmp/main. Only `--span` and `--turns` may be left
out.

| Option | Meaning |
|-|-|
| `--slots` | The slots in the core, from 1 to 2000 |
| `--poles` | The magnetic poles: an even number, from 2 up to the size of a 64-bit integer |
| `--span` | The slots that a coil steps over, from 1 to one less than the slots. A coil from slot 1 to slot 8 has a span of 7 |
| `--layers` | The coil sides in each slot: 1 or 2 |
| `--turns` | The turns of wire in one phase, all its coils together, from 1 to 1000000 |

Any other value is a mistake in the command line, whether or not the core could be balanced.

This lays out a core of 6 slots for 4 poles, with phases A, B and C:

```
$ tmp/main --slots 6 --poles 4 --span 1 --layers 2
Balanced three-phase winding: 6 slots, 4 poles, span 1, 2 layers
Coils: 6, with 2 in each phase
Span: slot 1 to slot 2, or 1/3 of an electrical turn (full pitch is 1/2)
Winding factor: 0.866, with harmonics of 46.22%
Repeating section: 3 slots and 2 poles, 2 times around the core

Coils (current enters at the in slot, and leaves at the out slot)
Coil  In slot  Out slot  Direction
A1          1         2  forward
A2          4         5  forward
B1          2         3  forward
B2          5         6  forward
C1          3         4  forward
C2          6         1  forward

Parallel groups (a group's coils are in series, each one's out to the next one's in)
Paths  Groups
    1  A1-A2
    1  B1-B2
    1  C1-C2
    2  A1 | A2
    2  B1 | B2
    2  C1 | C2

Slots (angles are in electrical turns)
Slot  Angle  Top    Bottom
   1      0  A1 in  C2 out
   2    1/3  B1 in  A1 out
   3    2/3  C1 in  B1 out
   4      0  A2 in  C1 out
   5    1/3  B2 in  A2 out
   6    2/3  C2 in  B2 out
```

Each row of the parallel groups is one way to connect a phase, and every number of paths that the
winding can safely have is listed, fewest first. Use the same number of paths in all three phases.
To put groups in parallel, join their first coils' in leads, and their last coils' out leads.

A core that can't be balanced is refused, with the reason. NOTES.md lists the conditions.

```
$ tmp/main --slots 24 --poles 6 --span 4 --layers 2
No balanced three-phase winding: 24 slots, 6 poles, span 4, 2 layers
The slot count has to be divisible by 3 x gcd(slots, pole pairs).
24 is not divisible by 3 x gcd(24, 3) = 9.
The phases can't be a third of a turn apart, whatever the span or layers.
```

The command exits with 0 for a winding, 1 if there is none, 2 for a mistake in the command line, and
3 if the answer couldn't be written. As with other Stet tools, a closed pipe (as after `| head`)
gives 141, running out of memory gives 102, and help that couldn't be written gives 101.

## The two figures
A balanced winding isn't always a good one, so each report rates it. Both figures are rounded to the
nearest, and a half rounds up. The command doesn't judge noise or magnetic pull.

**The winding factor** is the share of the greatest possible voltage that a phase gets, so higher is
better. Take each of a phase's coil sides as an arrow of length 1 at its slot's angle, reversed for
an out side. The factor is the length of their sum, divided by their number.

**The harmonics** say how much of the field has the wrong number of poles, so lower is better. Send
a current of 2 through each coil of A, and -1 through each coil of B and C. Go once around the core,
keep a running total of the slots' currents (in sides add, out sides subtract), and subtract its
mean. That's a staircase with one equally wide step for each slot. Divide its mean square by that of
its Fourier component with the requested number of poles, and subtract 1. A percentage that would
print as more than 999.99% is shown as `over 999.99%`.

## Laying out one layer
One layer can often be wound in several ways with the same span. The usual layout is one with the
highest voltage. With an odd span, the command also tries starting a coil in every odd-numbered
slot, and uses that if it has the same factor and lower harmonics. This goes by the figures as
they're printed, and all that are `over 999.99%` are equal. It applies to a span that you type, and
to each row of the table of spans.

No other layout is tried, so an even span, or a slightly lower factor, may allow lower harmonics.

## Choosing the span
Without `--span`, the command compares the spans from 1 up to slots / poles, rounded up, and leaves
out those that it would refuse. If none of them has a printed factor of at least 0.850, it goes on
to longer spans, shortest first, and stops after the first that has. A still longer span may rate
better.

It prints their figures and safe numbers of paths, its choice, and then the whole report that you'd
get by typing that span.

```
$ tmp/main --slots 6 --poles 2 --layers 1
Spans for 6 slots, 2 poles, 1 layer
Span  Factor  Harmonics  Paths
   1   0.500    119.32%  1
   3   1.000      9.66%  1
Chosen: span 3

Balanced three-phase winding: 6 slots, 2 poles, span 3, 1 layer
Coils: 3, with 1 in each phase
Span: slot 1 to slot 4, or 1/2 of an electrical turn (full pitch is 1/2)
Winding factor: 1.000, with harmonics of 9.66%
Repeating section: 6 slots and 2 poles, once around the core

Coils (current enters at the in slot, and leaves at the out slot)
Coil  In slot  Out slot  Direction
A1          1         4  forward
B1          3         6  forward
C1          5         2  forward

Parallel groups (a group's coils are in series, each one's out to the next one's in)
Paths  Groups
    1  A1
    1  B1
    1  C1

Slots (angles are in electrical turns)
Slot  Angle  Coil
   1      0  A1 in
   2    1/6  C1 out
   3    1/3  B1 in
   4    1/2  A1 out
   5    2/3  C1 in
   6    5/6  B1 out
```

The choice goes by the figures as they're printed, so you can check it by eye:
1. Only a span whose factor is at least nine tenths of the table's highest may be chosen.
2. Of those, it takes the lowest harmonics. All that are `over 999.99%` are equal.
3. On a tie, it takes the higher factor, and then the shorter span, which uses less wire.

If no span can wind the core, it prints the usual refusal with no span in its heading, and exits
with 1. A span that you give is always used, however poor, and no table of spans is printed.

## Sharing the turns of wire
With `--turns`, the summary gains a line and the coil table a column. Any extra turns are spread
out: a phase's first k coils, by their numbers, together get k times the average, rounded up. All
three phases are shared in the same way.

```
$ tmp/main --slots 6 --poles 4 --span 1 --layers 2 --turns 101
Balanced three-phase winding: 6 slots, 4 poles, span 1, 2 layers
Coils: 6, with 2 in each phase
Turns of wire: 101 in each phase, with 50 or 51 in each coil
Span: slot 1 to slot 2, or 1/3 of an electrical turn (full pitch is 1/2)
Winding factor: 0.866, with harmonics of 46.22%
Repeating section: 3 slots and 2 poles, 2 times around the core, but not with the same turns of wire

Coils (current enters at the in slot, and leaves at the out slot)
Coil  In slot  Out slot  Direction  Turns
A1          1         2  forward       51
A2          4         5  forward       50
B1          2         3  forward       51
B2          5         6  forward       50
C1          3         4  forward       51
C2          6         1  forward       50

Parallel groups (a group's coils are in series, each one's out to the next one's in)
Paths  Groups
    1  A1-A2
    1  B1-B2
    1  C1-C2
Ruled out by the turns of wire: 2 (the number of paths has to divide 101)

Slots (angles are in electrical turns)
Slot  Angle  Top    Bottom
   1      0  A1 in  C2 out
   2    1/3  B1 in  A1 out
   3    2/3  C1 in  B1 out
   4      0  A2 in  C1 out
   5    1/3  B2 in  A2 out
   6    2/3  C2 in  B2 out
```

**A number of paths is only offered if it divides the turns.** This winding can have 2 paths with
100 turns, but not with 101: coils of 51 and 50 turns would have different voltages, and a current
would circulate between them. A line below the groups names each number of paths that the turns rule
out, if there are any. The `Paths` column in the table of spans follows the same rule, with no such
line. The turns are for all the paths together, so with 100 turns, each of the 2 paths has 50.

If any coil's turns differ from its twin's in another section, the summary's line about the
repeating section ends with `but not with the same turns of wire`. Then don't wind one section and
copy it.

The two figures and the section's size still count every coil alike, so the same layout and span are
chosen, and a refusal reads the same. There have to be at least slots x layers / 6 turns, so that no
coil is left empty. Fewer is a mistake in the command line, even for a core that would be refused.

## How sure it is
**These are proved,** for 1 to 2000 slots and any number of poles. No larger core is ever laid out.
- A request gets a winding if it meets the conditions, and otherwise a refusal for the first that
  fails. No three phases that match coil for coil could fill a refused core, with your span or, if
  you left it out, with any.
- The program never stops on an error of its own, as long as memory lasts. Unless a write fails, the
  answer is printed whole, with nothing else, and the exit code matches it.
- Every slot holds the requested number of coil sides, and every coil has the requested span. With
  two layers, a slot has one side in its top and one in its bottom. Each slot's angle is exact.
- The phases have equal numbers of coils, and are exactly a third of an electrical turn apart, coil
  for coil. No two coils of a phase work against each other, and a coil's own sides never cancel.
- The coils' slots, phases and directions repeat after the repeating section, and no sooner.
- The turns of wire are shared as described above, and add up exactly. Every coil has at least one,
  and no two coils differ by more than one.
- Groups that are offered in parallel have the same voltages and turns, coil for coil, and repeat
  evenly around the core. Each way to cut a phase into such runs of consecutive coils is offered
  once, fewest paths first. One that would be safe but for the turns is ruled out instead, just when
  its number of paths doesn't divide them.
- Taking the rounded figures as given, the second layout never has the same factor and lower
  harmonics than the winding that you get, and the usual one is only given up for such a gain.
- Again by those figures, the table's spans and the choice among them follow "Choosing the span".
  Each row, and the report under the table, is for the winding that you'd get by typing that span.

**These are only tested,** on many inputs but not all.
- The command line is read correctly, and its mistakes and lost output get the right exit codes.
- The printed words, numbers and tables match what was worked out. They're read back for small cores
  (reports up to 48 slots, or 18 with `--turns`, and refusals and tables of spans up to 72), and
  reports for some large and random ones too.
- The two figures, which are worked out in floating point, have the right values and rounding. Some
  span always has a factor of at least 0.850.
- With one layer, no layout has a higher voltage than the one you get (up to 48 slots), and the
  second layout starts its coils in the odd-numbered slots.
- Groups in parallel have equal inductances, and the coils' numbering hides no other groups that
  repeat evenly around the core.
- `--turns` changes no figure, chosen span or refusal. The numbers of paths that it offers or rules
  out are the ones that you'd get without it, and the summary says just when a section's turns
  differ.
- A refused core can't be balanced by phases that match only in their total voltage (up to 144
  slots).
- Requests are answered promptly, even the largest. The proofs set no limit on time or memory.

Nothing here is about concentric or other windings with mixed spans, so a refusal doesn't rule those
out. "Voltage" means the voltage from the field with the requested number of poles, without
harmonics.

`stet prove` checks the proofs, and `stet test --scripts` runs the tests. src/balance.stet defines
the words that the claims use, and the longer arguments are in src/proofs/.
