# round_robin
This Stet package makes schedules in which every pair of participants meets once in each cycle. You
give it a list, and it returns rounds of pairings by the circle method. Each pairing has a home side
and an away side, and those alternate as much as possible. If the list has an odd size, one
participant sits out each round, which is called a bye. Use it for a league's fixtures, or to rotate
mentoring partners and who speaks first.

## Your first schedule
In an empty folder, create a program and add the package to it. Replace DIR with the path of the
folder that has this README.md.

```sh
stet new fixtures tool empty
cd fixtures
stet add DIR sport/round_robin
```

Replace the contents of src/main.stet with this program:

```stet
import sport/round_robin

fn main() {
  clubs = ["Leeds", "York", "Hull"]
  for index, round in round_robin.rounds(clubs, cycles: 2) {
    for game in round.pairings { Console.print("Round {index + 1}: {game.home} v {game.away}") }
    if round.bye is some(club) { Console.print("Round {index + 1}: {club} has a bye") }
  }
}
```

Then run `stet run`, which prints two cycles of three rounds each:

```text
Round 1: York v Hull
Round 1: Leeds has a bye
Round 2: Hull v Leeds
Round 2: York has a bye
Round 3: Leeds v York
Round 3: Hull has a bye
Round 4: York v Leeds
Round 4: Hull has a bye
Round 5: Leeds v Hull
Round 5: York has a bye
Round 6: Hull v York
Round 6: Leeds has a bye
```

For a longer example, demo/main.stet prints a league's fixtures, a mentor's diary and a shared
ground's diary.

## The ordinary schedule
These calls give the ordinary schedule of your list. The participants in the list are the field, and
a participant's position is its index there, counting from 0.

| Call | What it returns |
|-|-|
| `rounds(participants, cycles = 1)` | Every round in order. Each has its `pairings` of `home` and `away`, and in an odd field a `bye`. |
| `round_at(participants, index)` | One round, counting from 0, without working out the others. A round is the same however many cycles follow it. |
| `turns(participants, position, cycles = 1)` | One participant's schedule: `:home(opponent)`, `:away(opponent)` or `:bye` for each round. |
| `rounds_per_cycle(participant_count)` | n for an odd field of n, and n - 1 for an even one. |

- Participants can be of any type. They're told apart by position, so two equal values are two
  participants. The results borrow them from your list, so copy them into a record of your own to
  save a schedule.
- The same list always gives the same schedule. For a random draw, shuffle it first.
- Each further cycle replays the one before it backwards with sides swapped. So the same pairs meet
  in a cycle's last round and in the next cycle's first, and the same participant has both byes.
- Fewer than two participants have no rounds and no turns, and `round_at` returns none.
- `rounds` and `turns` build their whole result in memory, and running out of it stops the program.
  So limit both the field and the cycles if they come from outside, or make the call in
  `tasks.isolated` with a limit on memory, which "Working out the memory" gives. `round_at` gives
  the same rounds one at a time.
- `rounds` and `turns` fail with `TooManyRounds` only past the 2^48 items that a list can hold, and
  memory runs out long before that. The failure has the `cycles` that you asked for and the field's
  `rounds_per_cycle`.
- `turns` panics if `position` isn't in the list.

## Shared grounds
Two clubs that share a ground can't both be at home in one round. Give each shared ground to a
`League`, as two positions in your list, and they never will be.

```stet
import sport/round_robin

fn main() {
  clubs = ["Leeds", "York", "Hull", "Bath"]
  league = round_robin.League(clubs, grounds: [(1, 3)]) catch error {
    Console.print("No fixtures: {error}")
    return
  }

  for index, entry in league.diary(1, cycles: 2) {
    booking = if entry is some(game) { "{game.home} v {game.away}" } else { "free" }
    Console.print("Round {index + 1} at York and Bath's ground: {booking}")
  }
}
```

| Call | What it returns |
|-|-|
| `League(participants, grounds)` | The league, or it fails with `FaultyGround`. Its work and memory follow the size of the field, so make it once. |
| `league.participant_count()` | How many participants are in its list. A bye isn't one. |
| `league.rounds(cycles = 1)` | Every round, as `rounds` gives them. |
| `league.round_at(index)` | One round, as `round_at` gives it. |
| `league.turns(position, cycles = 1)` | One participant's schedule, as `turns` gives it. |
| `league.diary(position, cycles = 1)` | For each round, the pairing at that participant's ground, whichever sharer is at home, or none if it's free. Whoever doesn't share has a ground of their own. |

- The schedule is the ordinary one of a reordered list, so it keeps every rule on meetings, byes,
  sides and cycles. Positions always mean your own list.
- If the ordinary schedule has no clash, however many cycles are played, you get that one. Otherwise
  at most two participants change places for each ground given.
- The reordering doesn't depend on the cycles, the order of the grounds, or the order within one.
- `FaultyGround` has the first faulty ground's `index` from 0, the `position` at fault (the first
  given, if both are), and the first `reason` that applies: `:not_in_list`, `:same_twice` or
  `:already_in_a_ground`. So three can't share, and a ground can't be given twice.
- A league's `rounds`, `turns` and `diary` build their whole result in memory, and running out of it
  stops the program. They fail with `TooManyRounds` only past 2^48 rounds.
- A league of fewer than two has no rounds, no turns and empty diaries, and its `round_at` returns
  none.
- `turns` and `diary` panic if `position` isn't in the list. If it comes from outside, test
  `0 <= position < league.participant_count()` first. That's all that `must not panic` needs,
  wherever the league was made.
- A league borrows your list, and its results borrow from the league. So a function can return a
  league, but not the rounds of one that it made itself.

## Asking to open away
A club whose ground isn't ready can ask not to be at home in the first round. Give the positions of
those who ask to `League.opening_away`, and each of them is away in that round, or has the bye.

```stet
import sport/round_robin

fn main() {
  clubs = ["Leeds", "York", "Hull", "Bath"]
  league = round_robin.League.opening_away(clubs, grounds: [], requests: [0]) catch error {
    Console.print("No fixtures: {error}")
    return
  }

  // Leeds asked, so this begins with "Hull v Bath" and "York v Leeds".
  for round in league.rounds(cycles: 2) {
    for game in round.pairings { Console.print("{game.home} v {game.away}") }
  }
}
```

- It returns a `League` like any other, with the same calls, and its schedule is still the ordinary
  one of a reordered list.
- If `League(participants, grounds)` already grants every request, you get that league. Otherwise,
  compared with your list, at most two participants change places for each ground and two for each
  request.
- The reordering doesn't depend on the cycles or on the order of the requests, and a position that's
  given twice counts once.
- A faulty ground is refused first, with `FaultyGround`. After that it fails with `RefusedRequests`:
  `:not_in_list(position)` for the first position that isn't in the list, or else `:impossible` if
  no reordering grants them all and keeps all sharers apart.
- At most half the field, rounded up, can ask. Each shared ground uses up one of those places even
  if neither sharer asks, and two if both do. Both can only ask in an odd field, where one gets the
  bye, and then for just one ground.

## Working out the memory
A schedule has `cycles * rounds_per_cycle(n)` rounds for n participants, and each round has `n / 2`
pairings, rounded down. Allow this many bytes:

| Participants | A round | A pairing | A turn | A diary's entry |
|-|-|-|-|-|
| Numbers | 48 | 28 | 17 | 28 |
| Names | 48 | 56 | 32 | 48 |

1. For `rounds`, count each round and each of its pairings, and for `round_at` those of one round.
   For `turns` count a turn for each round, and for `diary` an entry for each round.
2. If you make a league, add 32 bytes for each participant, whatever its grounds and requests.
3. Add 4 MB.

So one cycle for 10,000 names needs a limit of 9,999 × (48 + 5,000 × 56) bytes + 4 MB, which is
2,804 MB. Four numbers over a million cycles need 3,000,000 × (48 + 2 × 28) bytes + 4 MB, or 316 MB.

- Numbers are Int or F64, and names are Text or Str of any length. A limit for those is enough, and
  if it's over 100 MB it's at most twice what the call needs.
- For other kinds, these are enough but may be generous. Use the row for numbers for a smaller
  number, and the row for names for a list, or a record that holds a Text or a List. Anything else,
  such as a record of numbers, may be copied into the result. So multiply the row for numbers by its
  size in 8-byte words, counting one for each number and optional, and two for a Str or an i128.
- This is for the call in a native program, as `tasks.isolated` counts it. Your list, and whatever
  you make from the result, are extra. A limit on the whole process has to cover those too, and
  Stet starts to stop work when three quarters of that limit is in use, or later.

## Shipping your program
- Your own `stet release` proves again that nothing panics in the parts of this package that you
  call, given memory. So its report has no line that says "Packages can panic". It doesn't prove the
  rules for schedules again, and says that it trusts the package's claims. `stet prove deps` proves
  them.
- A position that you haven't checked counts as a guard in your own code. Once you check it, your
  program can say `must not panic`.
- A library for another language, such as a wheel or a crate, can fail with `FaultyGround`,
  `RefusedRequests` and `TooManyRounds` as they are.

## What's proved
The rules for schedules are proved for participants numbered 0 to n - 1. Without a league, any list
of Text is proved to get the same schedule, position for position. Each file in theorems/ has its
definitions first, and then its theorems in the order of the promises here.

### The ordinary schedule
These hold for every field of two or more, and any number of cycles (theorems/schedules.stet).
- Every pair meets exactly once in each cycle.
- Everyone is in each round exactly once, in a pairing or on the bye. An odd field gives everyone
  one bye per cycle, and an even field gives none.
- In an odd field nobody takes the same side in consecutive meetings, even from one cycle to the
  next. In an even field of n that happens n - 2 times within each cycle, at most once to any one
  participant, and never where two cycles meet.
- No other way to play an even field's cycle repeats fewer sides, as long as everyone plays in
  every round. A longer cycle in which some sit out can do better, but isn't offered.
- The first cycle's pairs meet in the circle method's order. Each further cycle is the one before
  it, backwards and with sides swapped.
- `turns` and `round_at` agree with `rounds`. However late the index, `round_at` gives the same
  round as it does at that point of the first two cycles.

### Shared grounds
These hold for a league of two or more, with any grounds that aren't faulty (theorems/grounds.stet).
- The league gets a whole schedule, and two sharers are never at home in the same round.
- The schedule is the ordinary one of a list that has each participant once, and that list is the
  same for any number of cycles. So it keeps the ordinary schedule's rules on meetings, byes, sides
  and cycles.
- If two cycles of the ordinary schedule have no clash, the league's rounds are the ordinary ones.
  In any case, at most twice as many participants change places as there are grounds.
- The order of the grounds, and of the positions in each, makes no difference to the rounds.
- The league's `round_at` and `turns` agree with its `rounds`. A diary has every pairing that's
  played at its ground, and no other.

### Requests to open away
These hold for a league of two or more in which some ask to open away, with any grounds that aren't
faulty (theorems/requests.stet).
- Nobody who asked is at home in the first round.
- Sharers are still never at home together, and the schedule is still the ordinary one of a
  reordered list. Single rounds, turns and diaries still agree with the rounds.
- Requests are only refused as `:impossible` if every reordering puts someone who asked at home in
  the first round, or has a clash within two cycles.
- If the league without requests already grants them all, you get that league's rounds. In any case,
  at most two change places for each ground, and two for each participant who asked.
- The order of the requests or the grounds, and repeating a request, make no difference to the
  rounds.

### Refusals and the smallest fields
These hold for any list of Int. Those on fewer than two participants end each file in theorems/, and
the others are claims in round_robin.stet.
- A league fails with `FaultyGround` exactly when a ground is faulty, and the failure has the right
  index, reason and position. Without requests, nothing else refuses a league.
- If no ground is faulty, requests are refused as `:not_in_list` exactly when a position isn't in
  the list, and the failure has the first such position.
- Fewer than two participants are accepted, with any number of cycles, and get no rounds, no
  turns and an empty diary. A lone participant may ask to open away.
- Apart from `FaultyGround` and `RefusedRequests`, `TooManyRounds` is the only failure. It comes
  exactly when there would be over 2^48 rounds, and holds the cycles and the rounds per cycle.
- Every call ends, and nothing panics, given memory and arguments that are in range.
- A league's `participant_count` is the size of the list that it was made from.

## What's checked at run time
A `position` for `turns` or `diary` that isn't in the list panics, and so does a count or an index
that doesn't fit a Size.

## What's only tested
- Participants other than Int and Text, and leagues of Text, run the same code as those that are
  proved. They're tested on a few types.
- The words of the failures' messages are tested on examples.
- The count of how many can ask to open away, which is at most half the field, is tested against a
  search of every reordering, for fields of up to seven.
- Which side each participant takes first, and the order of the pairings within a round, are tested
  on examples, for fields of up to seven. So is exactly who changes places in a league, and when a
  given participant repeats a side.
- Work is proportional to the pairings or turns that are returned. test/large.stet tries fields of
  3,000 in full, parts of a field of a million, rounds as late as 2^56, small fields over 500,000
  cycles, and empty results for a huge field or a huge number of cycles. It also tries leagues in
  which everyone shares, where making the league adds work for the size of the field: 3,000 in full,
  and parts of a million. And it tries leagues of a million in which half ask to open away. All of
  that takes a few seconds, and a case fails after 5 s of CPU time. So it catches work that grows
  with the wrong number, but not code that's just a few times slower.
- Memory is proportional to what's returned, and a league's to its field, however often a request is
  repeated. That's tested with Int alone, for fields of up to 301 over up to seven cycles.
- The limits in "Working out the memory" are enough, and not over twice what a large result needs.
  test/memory.stet runs each call under its limit in `tasks.isolated`, for names and numbers in ten
  sizes of field, and for five other kinds in two. The peaks of whole processes were only measured
  by hand, on 64-bit Linux.
- Programs that use the package can be released, and their reports don't say that it can panic.
  Scripts in test/ release and run this page's three examples and the programs in importers/, which
  make every call for eight kinds of participant.
- Libraries that use the package can be released for Python, Rust, JavaScript and C. The scripts
  build each of those, but only call the ones for Python.
