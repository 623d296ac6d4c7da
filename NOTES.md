# Notes

## Open questions
None.

## Rules that must always hold
These hold for the ordinary schedule and for every league, whatever its grounds and requests.

1. I meet everyone else exactly once in each cycle, and never myself.
2. I'm in every round exactly once: in one pairing, or on the bye.
3. In an odd field of three or more I have one bye in each cycle. In an even field I have none.
4. We take the same side twice running as rarely as possible: never in an odd field, skipping over
   byes, and n - 2 times per cycle between all of us in an even field of n. A new cycle adds none.
5. Each further cycle is the one before it, backwards and with sides swapped.
6. A single round, my own schedule and my ground's diary all say the same as the rounds do.
7. The work is proportional to what I asked for. With grounds, work and memory are proportional to
   what I get back plus the size of the field. Each request adds only the work of reading it.
8. The club that I share a ground with is never at home in a round in which I am.
9. If I asked to open away and the league wasn't refused, I'm not at home in the first round.
10. Requests are refused as impossible only when no reordering will do. One that breaks rule 8, in
    any cycle, won't do.
11. Whichever of the package's calls I use, with positions that I've checked, the package never
    stops my program's release, even if my program must not panic.
12. A memory limit that I work out from README.md is enough.

## Other rules that a user would notice
In a league, "the list" in the first two of these is the reordered one.

- In an odd field's first cycle, the byes go in the order of the list.
- In an even field, the first and the last in the list never repeat a side, in any cycle. Everyone
  else does once per cycle.
- In an odd field, once any ground clashes or any request needs a change, the sharers of a ground
  that didn't clash may change places too. In an even field they only ever change places with each
  other, when the one who would open at home asks not to.
