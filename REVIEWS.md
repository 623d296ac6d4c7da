# Reviews

## 2027-01-06, of 0cc39d3
I found two bugs, and no wrong schedule.

### Bugs, worst first
**1. A program that asks to open away can't be released.**
- Input: README.md's example under "Asking to open away", unchanged, as the only code of a new
  project (`stet new NAME tool`, without the starter's other code, tests and limits). Run
  `stet add DIR sport/round_robin`, and then `stet release`.
- Right answer: a release. SPEC.md asks for "a package that other programs import", and README.md's
  other two examples release by the same steps.
- What it did: "FAILED: 4 errors. Nothing was built.", with or without `--thorough`, after this:

  ```text
  deps/sport.round_robin/round_robin.stet:232:46: error: unproved: This index may be out of range,
  and `must not panic` covers it. This is in package `sport/round_robin`. Its author needs to fix
  it. Also at 255:13, 256:13, 262:42.
  ```

- `League.opening_away` followed by any of `rounds`, `round_at`, `turns` and `diary` failed, for Int,
  Text and record participants. With `turns` the errors are at lines 238, 276 and 278, and with
  `diary` at 217 too. The same twelve programs with `League(participants, grounds)` all released.
- The example passes `stet build` and `stet prove --thorough`, and prints the right fixtures, so a
  user only finds out when they come to ship.

**2. A schedule of names takes twice the memory that README.md says.**
- Input: one cycle of `rounds` for 10,000 Text participants, in a built program.
- Right answer: about 800 MB. README.md gives that figure, and 16 bytes for a pairing or a turn, with
  no word on the type. It's there to help a caller set limits, and every example uses Text.
- What it did: it took 1,605 MB, where Int took 804 MB. In `tasks.isolated` with a limit of 1 GB, Int
  succeeded and Text ran out of memory. With Text a pairing takes 32 bytes, a turn 24, and a diary's
  entry 32, where README.md says 24.

### Named gaps, for the owner to decide
- Nothing limits memory, so a huge field or number of cycles stops the calling program. NOTES.md has
  this as a rule. README.md's way round it works: `tasks.isolated` with a limit caught 2^30 to 2^48
  cycles, and a field of 100,000. Bug 2 affects the choice of that limit.
- `turns` and `diary` panic on a position that isn't in the list, as README.md says, while grounds
  and requests refuse one with a failure. A caller that passes on a user's number must check it.

### What I tried and found right
- An importing program against a model written apart from it, on 271,179 cases: every set of grounds
  and requests for fields of up to eight, and 40,000 random ones of up to 60. I compared clashes,
  `:impossible` (with a search, and with README.md's count), how many change places, reordered and
  repeated input, turns, diaries, rounds as late as 2^56, and the rules in NOTES.md.
- SPEC.md's rules for fields of 2 to 60, over four cycles.
- Which refusal comes first, and the least and greatest Int as positions.
- Participants that are optional, NaN, empty records, bytes or slices.
- Leagues of a million (0.32 s at most) and ten million (3.8 s at most), with half asking, one too
  many asking, one request repeated, and half or all sharing.
- 5,000 leagues without requests, which have the same rounds as before requests were added.
