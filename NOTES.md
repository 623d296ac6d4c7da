# Notes

## Open questions
- Should a schedule that's too large for memory be refused? SPEC.md sets no limit, so there's none
  here short of 2^48 rounds, and 20 participants over a billion cycles stop the program, even if it
  catches `TooManyRounds`. The alternative is a limit on pairings that callers can change.
- SPEC.md gives everyone in an odd field one bye per cycle, and leaves fields of fewer than two to
  the builder. A lone participant gets no rounds here, and so no bye, because rounds without
  pairings would be work that produces nothing.
- SPEC.md's n - 2 repeated sides are only "as rarely as possible" if an even field has no byes,
  which is how it's read here. With rests and five rounds in place of three, four participants need
  repeat none: BA, AC, DA with CB, BD, DC, where the first of each pair is at home.

## Rules that must always hold
1. I meet everyone else exactly once in each cycle, and never myself.
2. I'm in every round exactly once: in one pairing, or on the bye.
3. In an odd field I have one bye in each cycle. In an even field I have none.
4. We take the same side twice running as rarely as possible: never in an odd field, skipping over
   byes, and n - 2 times per cycle between all of us in an even field of n. A new cycle adds none.
5. Each further cycle is the one before it, backwards and with sides swapped.
6. My own schedule says the same as the rounds do.
7. The work is proportional to what I asked for.

## Other rules that a user would notice
- In an odd field's first cycle, the byes go in the order of the list.
- In an even field, the first and the last in the list never repeat a side, in any cycle. Everyone
  else does once per cycle.
