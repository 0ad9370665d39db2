# Notes

## Open questions about the spec
None.

## Rules that must always hold
1. Every slot holds exactly as many coil sides as I asked for, and every coil has my span, or the
   chosen one if I left it out.
2. If it says "balanced", the three phases have the same number of coils, and sit exactly a third
   of an electrical turn apart.
3. Groups that it offers in parallel are electrically identical, so no current circulates in them.
4. It only turns my core away if no balanced winding exists with my span, or with any span at all if
   I left it out. The condition that it names really fails.
5. The coils of a phase never work against each other, so a phase always has a voltage.
6. A slot's angle is exact, and never rounded.
7. The report offers every number of paths that the winding can safely have, and no other. With
   `--turns`, each number that I'd get without it is either offered or named as ruled out, and never
   both.
8. Any request that I type is answered promptly: with a winding, a refusal or a mistake in the
   command line.
9. A table of spans always has a row with a factor of at least 0.850.
10. The chosen span is in that table, and no other row beats it by README.md's rules for the choice,
    which go by the figures as they're printed.
11. Each row agrees with that span's own report, and the report under the table is exactly what I'd
    get by typing the chosen span.
12. Each phase's coils add up to exactly the turns of wire that I asked for. Every coil has at least
    one turn, and no two coils differ by more than one.
13. With one layer and an odd span, starting a coil in every odd-numbered slot never gives the same
    printed factor with lower printed harmonics than the winding that I get.

## Other rules
- A winding exists when all of these hold. A refusal names the first that fails, on standard output.
  1. 3 x gcd(slots, pole pairs) divides the slots.
  2. For one layer, 2 divides the slots, and so does 2 x gcd(slots, span).
  3. The slots don't divide span x pole pairs.
- With no span, a refusal names the first of those that no span can mend: the first condition, or
  an odd slot count for one layer. So a core of one slot is refused by the first.
- A refusal's advice is only about the condition that it names, so a later one may then fail.
- If an option is given twice, its last value counts.
- The fewest turns allowed aren't rounded down, so 25 slots in two layers need 9 turns.
- Coil A1 is always a forward coil that starts in slot 1. A forward coil's current goes in at its
  starting slot, and comes out one span further on. Angles grow with the slot number.
- With two layers, a coil starts in the top of a slot and ends in the bottom of another.
- A phase's coils are numbered in order around the core, and a parallel group is a run of them.
- Equal voltages aren't enough for groups in parallel. They also have to lie alike around the core,
  so that their inductances match. So one layer with 24 slots, 8 poles and a span of 2 is offered
  2 paths and not 4.
- The repeating section is the shortest that repeats with the same directions. With one layer, it may
  be longer than slots / gcd(slots, pole pairs).
- The summary gives all of a span's angle, so a span of three poles is 3/2 of a turn. The slot table
  leaves out whole turns.
- The harmonics go by the pole count as it was typed. Two pole counts that give the same coils have
  the same winding factor, but not the same harmonics.
