# Reviews
The three bugs below have since been fixed, and so have both points in the second review's "For the
owner to decide".

## 2027-01-06, of 0cc39d3
I found two bugs, and no wrong schedule.

### Bugs, worst first
**1. A program that asks to open away can't be released.**
- Input: README.md's example under "Asking to open away", unchanged, as the only code of a new
  project (`stet new NAME tool`, without the starter's other code, tests and limits). Run
  `stet add DIR sport/round_robin`, and then `stet release`.
- Right answer: a release. SPEC.md asks for "a package that other programs import", and README.md's
  other two examples release by the same steps.
- What it did: "FAILED: 4 errors. Nothing was built.", with or without `--thorough`, after this:

  ```text
  deps/sport.round_robin/round_robin.stet:232:46: error: unproved: This index may be out of range,
  and `must not panic` covers it. This is in package `sport/round_robin`. Its author needs to fix
  it. Also at 255:13, 256:13, 262:42.
  ```

- `League.opening_away` followed by any of `rounds`, `round_at`, `turns` and `diary` failed, for Int,
  Text and record participants. With `turns` the errors are at lines 238, 276 and 278, and with
  `diary` at 217 too. The same twelve programs with `League(participants, grounds)` all released.
- The example passes `stet build` and `stet prove --thorough`, and prints the right fixtures, so a
  user only finds out when they come to ship.

**2. A schedule of names takes twice the memory that README.md says.**
- Input: one cycle of `rounds` for 10,000 Text participants, in a built program.
- Right answer: about 800 MB. README.md gives that figure, and 16 bytes for a pairing or a turn, with
  no word on the type. It's there to help a caller set limits, and every example uses Text.
- What it did: it took 1,605 MB, where Int took 804 MB. In `tasks.isolated` with a limit of 1 GB, Int
  succeeded and Text ran out of memory. With Text a pairing takes 32 bytes, a turn 24, and a diary's
  entry 32, where README.md says 24.

### Named gaps, for the owner to decide
- Nothing limits memory, so a huge field or number of cycles stops the calling program. NOTES.md has
  this as a rule. README.md's way round it works: `tasks.isolated` with a limit caught 2^30 to 2^48
  cycles, and a field of 100,000. Bug 2 affects the choice of that limit.
- `turns` and `diary` panic on a position that isn't in the list, as README.md says, while grounds
  and requests refuse one with a failure. A caller that passes on a user's number must check it.

### What I tried and found right
- An importing program against a model written apart from it, on 271,179 cases: every set of grounds
  and requests for fields of up to eight, and 40,000 random ones of up to 60. I compared clashes,
  `:impossible` (with a search, and with README.md's count), how many change places, reordered and
  repeated input, turns, diaries, rounds as late as 2^56, and the rules in NOTES.md.
- SPEC.md's rules for fields of 2 to 60, over four cycles.
- Which refusal comes first, and the least and greatest Int as positions.
- Participants that are optional, NaN, empty records, bytes or slices.
- Leagues of a million (0.32 s at most) and ten million (3.8 s at most), with half asking, one too
  many asking, one request repeated, and half or all sharing.
- 5,000 leagues without requests, which have the same rounds as before requests were added.

## 2027-01-06, of 73c6d23
The code is the same as above, so I looked at how other programs take the package in. Both bugs
above are still open. I found one more, which is small, and no wrong schedule.

### Bugs, worst first
**1 and 2, above, reach further than was recorded.**
- Bug 1 also stops `stet release --lib js` of a library that asks to open away. And it stops a
  program whose only request is in a function that `main` never calls, or in one that only computes
  a constant. A request that's only in a .tests file does no harm.
- Bug 2's 16 bytes for a pairing are too few for Int as well, if the field is small. `rounds` for
  four Ints over a million cycles has 6 million pairings, so 96 MB by README.md, and took 219 MB. Two
  Ints over five million cycles took 282 MB, against 80 MB.

**3. README.md promises a proof that a user's release doesn't make.**
- Input: README.md's example under "Shared grounds", unchanged, as the only code of a new project,
  set up as in bug 1. Run `stet release -v`.
- Right answer: README.md says "Your own program's `stet release` proves again that nothing in this
  package panics", and excepts only `League.opening_away`, which this example doesn't call.
- What it did: the release passes, but of five guards in order.stet (lines 52, 71, 96 twice, and 104)
  it says that each "isn't proved again here". out/main.report, which is for the program's own users,
  says "Packages can panic in 5 places in sport/round_robin".
- I saw none of them panic, and the package's own release proves them all. The example does get the
  proof if it begins with `must not panic`.

### For the owner to decide
Neither of these breaks a written rule, and both are reported before the program runs.
- A library for Python or Rust can't pass on `FaultyGround`. An `export fn` that lists it in `fails`
  is refused: "It fails with a type that isn't pub, or that's in a private module". `TooManyRounds`
  is accepted, and so is `FaultyGround` for C, JavaScript and Wasm. Catching it and failing with a
  type of one's own works.
- A league doesn't say how many participants it has, which makes the gap on positions above harder
  to close. A function that's given a league and its list, and tests a position against the list
  before it calls `diary`, can't be released under `must not panic`. It can if it makes the league
  itself.

### What I tried and found right
- Some 25 importing programs without requests, built, run and released. They pass, return, store and
  reassign leagues, share one between tasks, make one from a temporary list or a slice, save fixtures
  as JSON, and have fields of 0, 1 and 2. Participants included unique values, records of 4 KB, and
  another schedule's pairings.
- Changing the list under a league, or a league's fields, doesn't compile.
- The package's own `stet release`, and `stet prove deps` in an importer.
- JavaScript and Wasm builds, on 30,000 random leagues of up to 30 with grounds and requests. They
  agreed on rounds, turns, diaries and refusals, and kept the rules on meetings, clashes and requests.
  Rounds as late as 2^56 were right, and a league of a million took 1.1 s and 0.1 s.
- Both named gaps in a server. A huge field or number of cycles got 507, and a position outside the
  list got 500, and the server carried on. 400 requests, eight at a time, got the right answers.
- Time: everyone's turns and diary, for 2,000 to 8,000, take time in proportion to their size. Three
  million empty results from a league of a million take 0.03 s.
