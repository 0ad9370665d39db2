# Reviews

## 2027-01-08, at 162fea3
**No bug found.**

What I tried, on the built command:
- About 28,000 requests, read back by a separate model: slot contents, balance, turns, both figures,
  the section, the paths and the refusals. They covered every span and both layer counts for each
  multiple of 3 up to 36 slots, with up to two poles a slot, a sample of the other slot counts, and
  3,000 random cores of up to 1998 slots, some with 19-digit pole counts. About half had `--turns`,
  including the fewest allowed, one too few, and 1000000.
- About 2,200 requests with no span, checking each row against its own report, and the choice.
- The 24 given cases, and odd command lines: signs, leading zeros, blanks, `1e3`, `1,000`, bytes that
  aren't UTF-8, huge numbers, missing values and repeated options.
- A full disk, a closed output and a closed pipe. The largest request takes 0.2 s.

Known gaps that could hurt a user, for the owner to decide. Each is as documented:
1. **The turns can take paths away, and the report doesn't say so.**
   `--slots 36 --poles 4 --span 7 --layers 2` has 1, 2 or 4 paths with `--turns 300`, but only 1 with
   301. That's safe, but a technician may believe that the core can't be connected for two voltages,
   when one turn fewer would allow it. Should the report say which paths the turns ruled out?
2. **The summary counts every coil alike.** `--slots 12 --poles 4 --span 3 --layers 2 --turns 201`
   says that a section of 6 slots repeats twice, but A1 has 51 turns and its twin A3 has 50. Someone
   who winds one section and copies it gets 202. The figures move little: the 36-slot core above with
   18 turns prints harmonics of 1.11%, where its real turns give 1.25%.
3. **With far more poles than slots, the chosen span can be poor.** `--slots 12 --poles 22 --layers 2`
   compares only span 1, with a factor of 0.250, though span 6 has 0.966. Such cores are rare.
4. **Magnetic pull isn't judged.** `--slots 9 --poles 8 --layers 2` is called balanced, with a factor
   of 0.945 and no warning, though each phase lies all on one side of the core.

A gap in the proofs, though today's answers are right: no claim says that a phase's coils are numbered
in order around the core, and the proof that every number of paths is listed takes their order as
given. In a scratch copy that sorted them by direction, every claim still proved, but
`--slots 12 --poles 4 --span 3 --layers 2` lost its 2 and 4 paths. The tests caught it.

## 2027-01-08, at b4fb7d2
**No bug found.** The code is the same as in the review above, so I looked where that one didn't.

What I tried, on the built command:
- About 13,000 reports of up to 72 slots as electrical circuits, two thirds of them with `--turns`.
  Groups that are offered in parallel always had the same voltage (odd harmonics up to the 13th),
  and the same coupling to each phase, across the air gap and in the slots.
- For phases of up to 16 coils, a search for equal groups among coils that aren't consecutive.
- Every other way to pair the slots, for about 4,500 one-layer requests of up to 216 slots, with
  gcd(slots, span) up to 10. None had a higher winding factor.
- The chosen span against all spans up to half the core, for the 516 windable requests of up to 72
  slots with no more poles than slots.
- A reader that stalls for two minutes, a non-blocking pipe, stopping and resuming, Ctrl-C, a narrow
  terminal, a file size limit, another locale, and about 55 more odd command lines.

Gaps that could hurt a user, for the owner to decide. The four above are still open.

5. **With one layer, the same span can often be laid out with far lower harmonics.**
   `--slots 54 --poles 16 --layers 1` chooses span 3, with a factor of 0.941 and harmonics of 117.47%.
   Starting a coil of that span in every odd slot is balanced too, with the same factor and 19.61%.
   Its phase A, as in slot to out slot, is 1-4, 8-5, 15-18, 28-25, 29-32, 35-38, 42-39, 48-45 and
   49-52. Likewise, `--slots 24 --poles 8 --span 4 --layers 1` prints 247.26% where 64.49% is
   possible. The printed figures are right, and nothing promises the lowest harmonics. But the table
   of spans reads as if each figure were the span's own. Should the layout be chosen by them too?
6. **With one layer, gap 3 also affects cores that have about two slots a pole.**
   `--slots 18 --poles 8 --layers 1` chooses span 3 (0.831, 464.35%), though span 7, which isn't
   compared, has 0.945 and 81.84%. `--slots 30 --poles 16 --layers 1` chooses span 1 (0.711, 177.71%),
   though span 13 has 0.951 and 117.09%. The longer coils do use more wire.
7. **"Every number of paths" means only groups that repeat evenly around the core.**
   `--slots 60 --poles 8 --span 6 --layers 1` lists only 1 path. Yet A3, A5, A7, A9 and A10 are exactly
   A1, A2, A4, A6 and A8 moved by 15 slots, with the same voltage, inductance and coupling to B and C.
   I don't count it against rule 7: NOTES.md makes a group a run of coils, and the winding's own 2-pole
   and 6-pole fields meet these two groups differently, so a current could circulate on load. But
   README.md says it's tested that the numbering hides no other grouping, and that test only allows
   for groups that cut the core into equal sectors. Is that what "lie alike" should mean?
8. **Uneven turns can couple the phases unequally, though the report says "balanced".** In
   `--slots 12 --poles 4 --span 3 --layers 1 --turns 11`, the mutual inductance of C and A is 3.4% more
   than that of the other two pairs. The voltages and self inductances still match, so it's balanced
   as SPEC.md defines it. Without `--turns`, all three pairs matched in every report.
