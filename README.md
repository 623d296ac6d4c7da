# round_robin
Schedules in which every pair of participants meets once per cycle, built by the circle method. Use
it for a league's fixtures, or to rotate mentoring partners and who speaks first.

Add it with `stet add DIR sport/round_robin`, where DIR is this folder.

```stet
import sport/round_robin

fn main() {
  clubs = ["Leeds", "York", "Hull"]
  for index, round in round_robin.rounds(clubs, cycles: 2) {
    for game in round.pairings { Console.print("Round {index + 1}: {game.home} v {game.away}") }
    if round.bye is some(club) { Console.print("Round {index + 1}: {club} has a bye") }
  }
}
```

| Call | What it returns |
|-|-|
| `rounds(participants, cycles = 1)` | Every round in order. Each has its `pairings` of `home` and `away`, and in an odd field a `bye`. |
| `round_at(participants, index)` | One round, counting from 0, without working out the others. A round is the same however many cycles follow it. |
| `turns(participants, position, cycles = 1)` | One participant's schedule: `:home(opponent)`, `:away(opponent)` or `:bye` for each round. |
| `rounds_per_cycle(participant_count)` | n for an odd field of n, and n - 1 for an even one. |

demo/main.stet prints a league's fixtures and a mentor's diary.

- Participants can be of any type. They're told apart by position, so two equal values are two
  participants. The results borrow them from your list, so copy them into a record of your own to
  save a schedule.
- The same list always gives the same schedule. For a random draw, shuffle it first.
- Each further cycle replays the one before it backwards with sides swapped. So the same pairs meet
  in a cycle's last round and in the next cycle's first, and the same participant has both byes.
- Fewer than two participants have no rounds and no turns, and `round_at` returns none.
- `rounds` and `turns` build their whole result in memory, so put a limit on a number of cycles that
  comes from outside. They fail with `TooManyRounds` only past the 2^48 items that a list can hold.
  `turns` panics if `position` isn't in the list.

## What's proved
For every field of two or more, and any number of cycles (proved.stet):
- Every pair meets exactly once in each cycle.
- Everyone is in each round exactly once, in a pairing or on the bye. An odd field gives everyone
  one bye per cycle, and an even field gives none.
- In an odd field nobody takes the same side in consecutive meetings, even from one cycle to the
  next. In an even field of n that happens n - 2 times within each cycle, at most once to any one
  participant, and never where two cycles meet.
- Each further cycle is the one before it, backwards and with sides swapped.
- `turns` and `round_at` agree with `rounds`.

These are proved for participants numbered 0 to n - 1, and any list of Text is proved to get the
same schedule, position for position. Other types run the same code, and a few are tested.

It's also proved (round_robin.stet) that every call ends, that `TooManyRounds` is the only failure
and comes only past 2^48 rounds, and that nothing panics, given memory and arguments that are in
range. A `position` or a count that's out of range is checked at run time.

## What's only tested
- The rounds come in the circle method's order, for fields of up to 33.
- Work is proportional to the pairings or turns that are returned. test/large.stet makes 18 million
  pairings, and one round and one participant's schedule in a field of a million, in under a second.

That no schedule has fewer than n - 2 repeated sides is a known result, and isn't proved here.
