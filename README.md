# winding

Decides whether a stripped motor core can take a balanced three-phase winding. It prints where every
coil goes and which groups can be connected in parallel, or the divisibility condition that fails.
It rates the winding, can choose the coil span, and can share a phase's turns of wire among its
coils.

Build it with `stet build`, which writes tmp/main. Only `--span` and `--turns` may be left out:

| Option | Meaning |
|-|-|
| `--slots` | The slots in the core, from 1 to 2000 |
| `--poles` | The magnetic poles: an even number, from 2 up to the size of a 64-bit integer |
| `--span` | The slots that a coil steps over, from 1 to one less than the slots. A coil from slot 1 to slot 8 has a span of 7. Optional |
| `--layers` | The coil sides in each slot: 1 or 2 |
| `--turns` | The turns of wire in one phase, all its coils together, from 1 to 1000000. Optional |

Any other value is a mistake in the command line, whether or not the core could be balanced.

```
$ tmp/main --slots 6 --poles 4 --span 1 --layers 2
Balanced three-phase winding: 6 slots, 4 poles, span 1, 2 layers
Coils: 6, with 2 in each phase
Span: slot 1 to slot 2, or 1/3 of an electrical turn (full pitch is 1/2)
Winding factor: 0.866, with harmonics of 46.22%
Repeating section: 3 slots and 2 poles, 2 times around the core

Coils (current enters at the in slot, and leaves at the out slot)
Coil  In slot  Out slot  Direction
A1          1         2  forward
A2          4         5  forward
B1          2         3  forward
B2          5         6  forward
C1          3         4  forward
C2          6         1  forward

Parallel groups (a group's coils are in series, each one's out to the next one's in)
Paths  Groups
    1  A1-A2
    1  B1-B2
    1  C1-C2
    2  A1 | A2
    2  B1 | B2
    2  C1 | C2

Slots (angles are in electrical turns)
Slot  Angle  Top    Bottom
   1      0  A1 in  C2 out
   2    1/3  B1 in  A1 out
   3    2/3  C1 in  B1 out
   4      0  A2 in  C1 out
   5    1/3  B2 in  A2 out
   6    2/3  C2 in  B2 out
```

Each row of the parallel groups is one way to connect a phase, and every number of paths that the
winding can safely have is listed, fewest first. Use the same number of paths in all three phases.
To put groups in parallel, join their first coils' in leads, and their last coils' out leads.

```
$ tmp/main --slots 24 --poles 6 --span 4 --layers 2
No balanced three-phase winding: 24 slots, 6 poles, span 4, 2 layers
The slot count has to be divisible by 3 x gcd(slots, pole pairs).
24 is not divisible by 3 x gcd(24, 3) = 9.
The phases can't be a third of a turn apart, whatever the span or layers.
```

It exits with 0 for a winding, 1 if there is none, 2 for a mistake in the command line, and 3 if the
answer couldn't be written. As with other Stet tools, a closed pipe (as after `| head`) gives 141,
running out of memory gives 102, and help that couldn't be written gives 101.

## The two figures
A balanced winding isn't always a good one, so each report rates it. Both figures are rounded to the
nearest, and a half rounds up. The command doesn't judge noise or magnetic pull.

**The winding factor** is the share of the greatest possible voltage that a phase gets, so higher is
better. Take each of a phase's coil sides as an arrow of length 1 at its slot's angle, reversed for
an out side. The factor is the length of their sum, divided by their number.

**The harmonics** say how much of the field has the wrong number of poles, so lower is better. Send a
current of 2 through each coil of A, and -1 through each coil of B and C. Go once around the core,
keep a running total of the slots' currents (in sides add, out sides subtract), and subtract its
mean. That's a staircase with one equally wide step for each slot. Divide its mean square by that of
its Fourier component with the requested number of poles, and subtract 1. A percentage that would
print as more than 999.99% is shown as `over 999.99%`.

## Laying out one layer
One layer can often be wound in several ways with the same span. The usual layout is one with the
highest voltage. With an odd span, the command also tries starting a coil in every odd-numbered slot,
and uses that if it has the same factor and lower harmonics. This goes by the figures as they're
printed, and all that are `over 999.99%` are equal. It applies to a span that you type, and to each
row of the table of spans.

No other layout is tried, so an even span, or a slightly lower factor, may allow lower harmonics.

## Choosing the span
Without `--span`, the command compares the spans from 1 up to slots / poles, rounded up, and leaves
out those that it would refuse. If none of them has a printed factor of at least 0.850, it goes on to
longer spans, shortest first, and stops after the first that has. A still longer span may rate better.

It prints their figures and safe numbers of paths, its choice, and then the whole report that you'd
get by typing that span.

```
$ tmp/main --slots 18 --poles 4 --layers 1
Spans for 18 slots, 4 poles, 1 layer
Span  Factor  Harmonics  Paths
   1   0.328    126.14%  1
   3   0.831     17.57%  1
   5   0.945     18.20%  1
Chosen: span 5

Balanced three-phase winding: 18 slots, 4 poles, span 5, 1 layer
...
```

The choice goes by the figures as they're printed, so you can check it by eye:
1. Only a span whose factor is at least nine tenths of the table's highest may be chosen.
2. Of those, it takes the lowest harmonics. All that are `over 999.99%` are equal.
3. On a tie, it takes the higher factor, and then the shorter span, which uses less wire.

If no span can wind the core, it prints the usual refusal with no span in its heading, and exits
with 1. A span that you give is always used, however poor, and no table of spans is printed.

## Sharing the turns of wire
With `--turns`, the summary gains a line and the coil table a column. Any extra turns are spread out:
a phase's first k coils, by their numbers, together get k times the average, rounded up. All three
phases are shared in the same way.

```
$ tmp/main --slots 12 --poles 4 --span 3 --layers 2 --turns 202
Balanced three-phase winding: 12 slots, 4 poles, span 3, 2 layers
Coils: 12, with 4 in each phase
Turns of wire: 202 in each phase, with 50 or 51 in each coil
...
Coil  In slot  Out slot  Direction  Turns
A1          1         4  forward       51
A2          7         4  reverse       50
A3          7        10  forward       51
A4          1        10  reverse       50
...
Paths  Groups
    1  A1-A4
    1  B1-B4
    1  C1-C4
    2  A1-A2 | A3-A4
    2  B1-B2 | B3-B4
    2  C1-C2 | C3-C4
Ruled out by the turns of wire: 4 (the number of paths has to divide 202)
...
```

**A number of paths is only offered if it divides the turns.** This winding can have 4 paths with 200
turns, but not with 202: coils of 51 and 50 turns would have different voltages, and a current would
circulate between them. A line below the groups names each number of paths that the turns rule out,
if there are any. The `Paths` column in the table of spans follows the same rule, with no such line.
The turns are for all the paths together, so each of the 2 paths above has 101.

If any coil's turns differ from its twin's in another section, the summary's line about the repeating
section ends with `but not with the same turns of wire`. Then don't wind one section and copy it.

The two figures and the section's size still count every coil alike, so the same layout and span are
chosen, and a refusal reads the same. There have to be at least slots x layers / 6 turns, so that no
coil is left empty. Fewer is a mistake in the command line, even for a core that would be refused.

## How sure it is
**Proved,** for 1 to 2000 slots and any number of poles:
- No core of more than 2000 slots is ever laid out.
- A request gets a winding if it meets the divisibility conditions, which NOTES.md lists, and a
  refusal if it doesn't. The program never stops on an error of its own, as long as memory lasts.
- Unless a write fails, the report or the refusal is printed whole, with nothing else, and the exit
  code is 0 or 1 to match.
- Every slot holds exactly the requested number of coil sides, with every coil at the requested span.
  With two layers, one side is in its top and the other in its bottom.
- The three phases have the same number of coils. B1 is exactly a third of an electrical turn after
  A1, C1 is the same after B1, and so on for every coil.
- A phase's coils never work against each other: any two are less than a sixth of an electrical turn
  apart. The two sides of a coil never cancel.
- With one layer and an odd span, the second layout that's tried never has the same factor and lower
  harmonics than the winding that you get. The usual layout is only given up for one that has the same
  factor and lower harmonics. That the second layout's coils start in the odd-numbered slots is only
  tested.
- With `--turns`, each phase's coils add up to exactly those turns, and its first k coils get k times
  the average, rounded up. Every coil has at least one turn, and no two differ by more than one.
- Groups that are offered in parallel have the same voltages and the same turns of wire, coil for
  coil, and are one arrangement repeated evenly around the core.
- The report lists every number of paths that the winding can safely have, and no other. Each comes
  once, fewest first, with three rows. That none is missing is proved only for groups of consecutive
  coils, such as A1-A2 and A3-A4. That the coils' numbering hides no other groups that repeat evenly
  around the core is only tested.
- `--turns` rules out just those numbers of paths that don't divide the turns. Each number that the
  coils' layout allows is either offered or ruled out, and never both. That those are the numbers
  you'd get without `--turns` is only tested.
- The coils' slots, phases and directions repeat after the repeating section, and no sooner. Their
  turns of wire may differ from one section to the next. That the summary says so, just when they
  do, is only tested.
- Each slot's angle is worked out exactly.
- A refusal is for the first condition that fails. No choice of slots and directions could then fill
  the core with three phases that have a voltage and are a third of a turn apart, coil for coil.
  If you leave the span out, a core is only refused if that's so for every span.
- The table of spans has one row for each span that isn't refused, shortest first, up to slots / poles,
  rounded up, or up to the first with a factor of at least 0.850 if that's longer. It has no other row.
  That some span always has such a factor is only tested. A row's figures and numbers of paths come
  from the same winding that you'd get by typing its span.
- The chosen span is the best in the table, by the three rules under "Choosing the span". The report
  under the table is exactly the one for typing that span.

src/balance.stet defines the words that these claims use, and the longer arguments are in
src/proofs/.

**Where the proofs stop:**
- Reading the command line is only tested.
- The proofs are about the winding or the refusal that's worked out, and which rows the tables of
  paths and spans have. Writing that out as text is only tested. That includes the summary, the coil
  and slot tables, the `Turns` column, the coil names in each group, the line about paths that are
  ruled out, and a refusal's words and numbers.
- The two figures are worked out in floating point. Their values and their rounding are only tested.
  The proofs about the choice of layout and span take the rounded figures as given.
- The proof about refusals leaves out phases that match only in their total voltage, and not coil for
  coil. Nothing here, proved or tested, is about coils of mixed spans.
- "Voltage" means the voltage from the field with the requested number of poles, without harmonics.
  That groups in parallel have equal inductances is only tested.
- They set no limit on time or memory.

**Only tested:**
- A refused core can't be balanced in total voltage either. Every request up to 144 slots is checked
  against an exact model of the voltages that any circuit can have, and up to 12 slots against a
  search of every winding.
- The printed text matches the winding. Reports are read back for every request up to 48 slots, for
  twelve larger cores up to 216 slots, with up to 24 poles and the usual spans, and for random pole
  counts of any size. They're checked for their summary lines, coil numbers, slot contents, spans,
  angles, balance, numbers of paths, and the voltages and inductances of parallel groups.
- Both figures match a model that follows their definitions, in each of those reports and for random
  cores of any allowed size. The factors that are exactly halfway are tried too, and so are the
  figures that come nearest to halfway, which a one-off search of every request found.
- Each printed row of a table of spans matches the text of that span's own report, and the choice is
  made again from the printed figures. That's for every core up to 72 slots with up to four poles a
  slot, and for some of 216 and 360 slots.
- A table of spans has a row with a factor of at least 0.850, for every core up to 144 slots, and for
  random cores of any allowed size.
- The printed numbers of paths are also read back for random cores of any allowed size, and for a core
  that has each possible number: up to 666 with two layers, and 333 with one.
- Reports with `--turns` are read back in the same way, with each coil's voltage and inductance
  weighed by its printed turns. That's for every request up to 18 slots, with every remainder of
  turns, and for four larger cores. The summary, the turns and the paths are also read back for
  random cores. In all of these, the paths that are named as ruled out are just those that you'd gain
  by leaving `--turns` out.
- `--turns` changes neither the figures nor the chosen span (up to 36 slots), nor a refusal (up to
  24). Without it, a report has no line or column for the turns.
- The arithmetic that a refusal prints is right, for every request up to 72 slots.
- With one layer and an odd span, a coil in every odd-numbered slot, dealt and rated by a separate
  model, never has the same factor with lower harmonics. That's for every request up to 72 slots,
  and for random cores of any allowed size.
- The textbook winding factors and path counts, and that no other way to wind one layer has a higher
  voltage (up to 48 slots), or identical groups for another number of paths (up to 72).
- Mistakes in the command line, lost output and the exit codes.
- Requests are answered promptly. Random numbers of any size are tried for the slots, poles, span and
  layers. The built command is timed on the largest cores, with and without a span, with the most
  turns, and on slot counts far over the limit.

In these tests, "every request" means every span, both layer counts, and up to two poles a slot. The
angles start again after that, though the harmonics go on growing.
