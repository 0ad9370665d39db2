# Notes

## Open questions about the spec
- **Are more than two layers wanted?** The spec doesn't say. Only 1 and 2 are accepted, since a
  winding of three or four layers also needs a shift between its layers, which isn't an input.
- **May coils differ in span?** The spec gives one span, so every coil has it. Concentric and other
  mixed-span windings aren't considered, and a refusal says nothing about them.
- **How is a span counted?** Here it's the number of slots that a coil steps over, so a coil from
  slot 1 to slot 8 has a span of 7. Some shops call that "1-8".

## Rules that must always hold
1. Every slot holds exactly as many coil sides as I asked for, and every coil has my span.
2. If it says "balanced", the three phases have the same number of coils, and sit exactly a third
   of an electrical turn apart.
3. Groups that it offers in parallel are electrically identical, so no current circulates in them.
4. It only turns my core away if no balanced winding exists, and the condition that it names
   really fails.
5. The coils of a phase never work against each other, so a phase always has a voltage.
6. A slot's angle is exact, and never rounded.
