# Reviews

## 2027-01-08, at 162fea3
**No bug found.**

What I tried, on the built command:
- About 28,000 requests, read back by a separate model: slot contents, balance, turns, both figures,
  the section, the paths and the refusals. They covered every span and both layer counts for each
  multiple of 3 up to 36 slots, with up to two poles a slot, a sample of the other slot counts, and
  3,000 random cores of up to 1998 slots, some with 19-digit pole counts. About half had `--turns`,
  including the fewest allowed, one too few, and 1000000.
- About 2,200 requests with no span, checking each row against its own report, and the choice.
- The 24 given cases, and odd command lines: signs, leading zeros, blanks, `1e3`, `1,000`, bytes that
  aren't UTF-8, huge numbers, missing values and repeated options.
- A full disk, a closed output and a closed pipe. The largest request takes 0.2 s.

Known gaps that could hurt a user, for the owner to decide. Each is as documented:
1. **The turns can take paths away, and the report doesn't say so.**
   `--slots 36 --poles 4 --span 7 --layers 2` has 1, 2 or 4 paths with `--turns 300`, but only 1 with
   301. That's safe, but a technician may believe that the core can't be connected for two voltages,
   when one turn fewer would allow it. Should the report say which paths the turns ruled out?
2. **The summary counts every coil alike.** `--slots 12 --poles 4 --span 3 --layers 2 --turns 201`
   says that a section of 6 slots repeats twice, but A1 has 51 turns and its twin A3 has 50. Someone
   who winds one section and copies it gets 202. The figures move little: the 36-slot core above with
   18 turns prints harmonics of 1.11%, where its real turns give 1.25%.
3. **With far more poles than slots, the chosen span can be poor.** `--slots 12 --poles 22 --layers 2`
   compares only span 1, with a factor of 0.250, though span 6 has 0.966. Such cores are rare.
4. **Magnetic pull isn't judged.** `--slots 9 --poles 8 --layers 2` is called balanced, with a factor
   of 0.945 and no warning, though each phase lies all on one side of the core.

A gap in the proofs, though today's answers are right: no claim says that a phase's coils are numbered
in order around the core, and the proof that every number of paths is listed takes their order as
given. In a scratch copy that sorted them by direction, every claim still proved, but
`--slots 12 --poles 4 --span 3 --layers 2` lost its 2 and 4 paths. The tests caught it.
