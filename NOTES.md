# Notes

## Open questions about the spec
- **Are more than two layers wanted?** The spec doesn't say. Only 1 and 2 are accepted, since a
  winding of three or four layers also needs a shift between its layers, which isn't an input.
- **May coils differ in span?** The spec gives one span, so every coil has it. Concentric and other
  mixed-span windings aren't considered, and a refusal says nothing about them.
- **How is a span counted?** Here it's the number of slots that a coil steps over, so a coil from
  slot 1 to slot 8 has a span of 7. Some shops call that "1-8".
- **What's the largest core that the shop sees?** The spec sets no limit, so a mistyped slot count is
  wound like any other. One in the billions uses up the memory, and one near 2^48 runs for hours or
  days with no output. With a limit, either would be a mistake in the command line.
- **Are equal voltages enough for groups in parallel?** Here they also have to lie alike (see below).
  That's the safer reading, but it offers fewer paths for some single layers with an even span. With
  72 slots, 16 poles and a span of 4, it offers only 1 path, where equal voltages would allow 4.

## Rules that must always hold
1. Every slot holds exactly as many coil sides as I asked for, and every coil has my span.
2. If it says "balanced", the three phases have the same number of coils, and sit exactly a third
   of an electrical turn apart.
3. Groups that it offers in parallel are electrically identical, so no current circulates in them.
4. It only turns my core away if no balanced winding exists, and the condition that it names
   really fails.
5. The coils of a phase never work against each other, so a phase always has a voltage.
6. A slot's angle is exact, and never rounded.

## Other rules
- A winding exists when all of these hold. A refusal names the first that fails, on standard output.
  1. 3 x gcd(slots, pole pairs) divides the slots.
  2. For one layer, 2 divides the slots, and so does 2 x gcd(slots, span).
  3. The slots don't divide span x pole pairs.
- An odd pole count, or a span that isn't less than the slots, is a mistake in the command line.
- If an option is given twice, its last value counts.
- A refusal's advice is only about the condition that it names, so a later one may then fail.
- Coil A1 is always a forward coil that starts in slot 1. A forward coil's current goes in at its
  starting slot, and comes out one span further on. Angles grow with the slot number.
- With two layers, a coil starts in the top of a slot and ends in the bottom of another.
- A phase's coils are numbered in order around the core, and a parallel group is a run of them.
- "Electrically identical" means more than equal voltages. The groups also have to lie alike around
  the core, so that their inductances match. So one layer with 24 slots, 8 poles and a span of 2 is
  offered 2 paths and not 4.
- The repeating section is the shortest that repeats with the same directions. With one layer, it may
  be longer than slots / gcd(slots, pole pairs).
- The summary gives all of a span's angle, so a span of three poles is 3/2 of a turn. The slot table
  leaves out whole turns.
- The only limit on slots is 2^48, the most that a list holds. Time and memory grow with the slot
  count, and a million slots take a few seconds and about 300 MB.
