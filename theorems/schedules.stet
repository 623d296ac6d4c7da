// README.md's promises for the ordinary schedule.
part of proved

// Definitions

// The players are the numbers 0..n, so that a claim can tell who is who.
spec fn is_numbered(players: [Int]) -> Bool {
  2 <= players.size <= Size.max_items() and every position, player in players { player == position }
}

spec fn is_home(round: Round<Int>, player: Int) -> Bool {
  any pairing in round.pairings { pairing.home == player }
}

spec fn hosts(round: Round<Int>, home: Int, away: Int) -> Bool {
  any pairing in round.pairings { pairing.home == home and pairing.away == away }
}

spec fn meet(round: Round<Int>, a: Int, b: Int) -> Bool { hosts(round, a, b) or hosts(round, b, a) }

spec fn meet_once(played: [Round<Int>], a: Int, b: Int) -> Bool {
  played.count(round => meet(round, a, b)) == 1
}

spec fn appearances(round: Round<Int>, player: Int) -> Int {
  round.pairings.count(pairing => pairing.home == player)
    + round.pairings.count(pairing => pairing.away == player)
    + Int(round.bye == player)
}

// The rounds of one cycle, where the first cycle is 0.
spec fn rounds_in(schedule: [Round<Int>], size: Size, cycle: Size) -> [Round<Int>] {
  start = cycle * rounds_per_cycle(size)
  end = start + rounds_per_cycle(size)
  if end <= schedule.size { schedule[start..end] } else { [] }
}

spec fn repeats_at(played: [Round<Int>], index: Int, player: Int) -> Bool {
  0 < index < played.size and is_home(played[index - 1], player) == is_home(played[index], player)
}

// Counts the rounds in which a player takes the same side as in the round before.
spec fn repeats(played: [Round<Int>], player: Int) -> Int {
  range_list(1, played.size).count(index => repeats_at(played, index, player))
}

spec fn all_repeats(played: [Round<Int>], size: Int) -> Int {
  range_list(0, size).sum(player => repeats(played, player))
}

spec fn everyone_plays(round: Round<Int>, size: Size) -> Bool {
  round.bye is none and every player in 0..size { appearances(round, player) == 1 }
}

// Any way at all to play a cycle in which nobody rests, by the circle method or not.
spec fn is_cycle_without_byes(played: [Round<Int>], size: Size) -> Bool {
  (every round in played { everyone_plays(round, size) }) and every b in 0..size {
    every a in 0..b { meet_once(played, a, b) }
  }
}

spec fn is_swapped(replay: Round<Int>, original: Round<Int>) -> Bool {
  replay.bye == original.bye
    and replay.pairings.size == original.pairings.size
    and every slot, pairing in replay.pairings {
      pairing.home == original.pairings[slot].away and pairing.away == original.pairings[slot].home
    }
}

// Promise: every pair meets exactly once in each cycle.

pub proof fn every_pair_meets_once_per_cycle(
  players: [Int],
  cycles: Size,
  cycle: Size,
  a: Size,
  b: Size,
) {
  require is_numbered(players), cycle < cycles, a < b < players.size

  claim if rounds(players, cycles) returns schedule {
    rounds_in(schedule, players.size, cycle).count(round => meet(round, a, b)) == 1
  }

  if rounds(players, cycles) returns schedule {
    meets_once(schedule, players.size, cycles, cycle, a, b)
  }
}

// Promise: everyone is in each round exactly once, and only an odd field has byes.

pub proof fn everyone_is_in_each_round_once(
  players: [Int],
  cycles: Size,
  index: Size,
  player: Size,
) {
  require is_numbered(players), player < players.size

  claim if rounds(players, cycles) returns schedule and index < schedule.size {
    appearances(schedule[index], player) == 1
  }

  if rounds(players, cycles) returns schedule and index < schedule.size {
    appears_once(schedule[index], circle.stage(players.size, index), player)
  }
}

pub proof fn only_an_odd_field_has_one_bye_each(
  players: [Int],
  cycles: Size,
  cycle: Size,
  player: Size,
) {
  require is_numbered(players), cycle < cycles, player < players.size

  claim if rounds(players, cycles) returns schedule {
    rounds_in(schedule, players.size, cycle).count(round => round.bye == player) == players.size % 2
  }

  if rounds(players, cycles) returns schedule {
    rests_once(schedule, players.size, cycles, cycle, player)
  }
}

// Promise: an odd field repeats no side, and an even field n - 2 in each cycle.

// This holds from one cycle into the next too.
pub proof fn an_odd_field_always_alternates(
  players: [Int],
  cycles: Size,
  player: Size,
  earlier: Size,
  later: Size,
) {
  require is_numbered(players), players.size % 2 == 1, player < players.size, earlier < later

  claim if rounds(players, cycles) returns schedule and later < schedule.size {
    are_consecutive_meetings = every index in earlier..=later {
      (schedule[index].bye == player) == (earlier < index < later)
    }

    if are_consecutive_meetings {
      is_home(schedule[earlier], player) != is_home(schedule[later], player)
    }
  }

  if rounds(players, cycles) returns schedule and later < schedule.size {
    rounds_follow_the_circle(players, cycles)
    next_side(schedule, players.size, cycles, earlier, player)
    next_side(schedule, players.size, cycles, later - 1, player)
  }
}

pub proof fn an_even_field_repeats_the_fewest_sides(players: [Int], cycles: Size, cycle: Size) {
  require is_numbered(players), players.size % 2 == 0, cycle < cycles

  claim if rounds(players, cycles) returns schedule {
    played = rounds_in(schedule, players.size, cycle)
    range_list(0, players.size).sum(player => repeats(played, player)) == players.size - 2
  }

  // Nobody bears more than their share.
  claim if rounds(players, cycles) returns schedule {
    every player in 0..players.size {
      repeats(rounds_in(schedule, players.size, cycle), player) <= 1
    }
  }

  if rounds(players, cycles) returns schedule {
    whole_cycle(schedule, players.size, cycles, cycle)
    repeats_of_field(rounds_in(schedule, players.size, cycle), players.size, cycle)
  }
}

pub proof fn a_new_cycle_repeats_no_side(players: [Int], cycles: Size, cycle: Size, player: Size) {
  require is_numbered(players), players.size % 2 == 0, 0 < cycle < cycles, player < players.size

  spec start = cycle * rounds_per_cycle(players.size)

  claim if rounds(players, cycles) returns schedule {
    is_home(schedule[start - 1], player) != is_home(schedule[start], player)
  }

  if rounds(players, cycles) returns schedule {
    sides_swap_between_cycles(schedule, players.size, cycles, cycle, player)
  }
}

// Promise: no other way to play an even field's cycle repeats fewer sides.

pub proof fn no_schedule_repeats_fewer_sides(
  players: [Int],
  cycles: Size,
  cycle: Size,
  rival: [Round<Int>],
) {
  require is_numbered(players), players.size % 2 == 0, cycle < cycles
  require is_cycle_without_byes(rival, players.size)

  claim if rounds(players, cycles) returns schedule {
    all_repeats(rounds_in(schedule, players.size, cycle), players.size)
      <= all_repeats(rival, players.size)
  }

  an_even_field_repeats_the_fewest_sides(players, cycles, cycle)
  all_but_two_repeat(rival, players.size, players.size)
}

// The claim above would be empty if nothing could be a rival, so this shows that ours can.
pub proof fn an_even_field_plays_cycles_without_byes(players: [Int], cycles: Size, cycle: Size) {
  require is_numbered(players), players.size % 2 == 0, cycle < cycles

  claim if rounds(players, cycles) returns schedule {
    is_cycle_without_byes(rounds_in(schedule, players.size, cycle), players.size)
  }

  if rounds(players, cycles) returns schedule { has_no_byes(schedule, players.size, cycles, cycle) }
}

// Promise: the first cycle is in the circle method's order, and each further one replays the last.

// In the circle method the odd one out moves on by a seat in each round. It rests or meets the
// center, and the others meet whoever is as far from it the other way around.
pub proof fn the_first_cycle_turns_the_circle(players: [Int], index: Size, a: Size, b: Size) {
  require is_numbered(players), index < rounds_per_cycle(players.size), a < b < players.size

  spec seat_count = rounds_per_cycle(players.size)
  spec is_center = b == seat_count
  spec are_across = (a - index + b - index) % seat_count == 0

  claim if rounds(players, cycles: 1) returns schedule {
    meet(schedule[index], a, b) == if is_center { a == index } else { are_across }
  }

  if rounds(players, cycles: 1) returns schedule {
    round_in_cycle(schedule, players.size, 1, 0, index)
    meets_at_one_step(schedule[index], stage_in(players.size, 0, index), a, b)
  }
}

pub proof fn each_cycle_replays_the_last_backwards(
  players: [Int],
  cycles: Size,
  cycle: Size,
  offset: Size,
) {
  require is_numbered(players), 0 < cycle < cycles, offset < rounds_per_cycle(players.size)

  spec start = cycle * rounds_per_cycle(players.size)

  claim if rounds(players, cycles) returns schedule {
    is_swapped(schedule[start + offset], schedule[start - 1 - offset])
  }

  if rounds(players, cycles) returns schedule {
    round_in_cycle(schedule, players.size, cycles, cycle, offset)
    round_in_cycle(schedule, players.size, cycles, cycle - 1, seats(players.size) - 1 - offset)
  }
}

// Promise: `turns` and `round_at` agree with `rounds`. For `round_at`, `rounds` claims that itself.

pub proof fn turns_agree_with_rounds(players: [Int], cycles: Size, player: Size, index: Size) {
  require is_numbered(players), player < players.size

  claim if rounds(players, cycles) returns schedule
      and turns(players, player, cycles) returns own
      and index < own.size {
    match own[index] {
      :home(other) => hosts(schedule[index], player, other)
      :away(other) => hosts(schedule[index], other, player)
      :bye => schedule[index].bye == player
    }
  }
}

// No list holds a round past 2^48, so this is what ties the latest of them to the rules above.
pub proof fn rounds_come_back_every_second_cycle(players: [Int], index: Size) {
  require is_numbered(players)

  spec early = index % (2 * rounds_per_cycle(players.size))

  claim round_at(players, index) == round_at(players, early)

  stages_come_back(players.size, index)
}

// Promise: any list of Text gets the same schedule, even if some of its items are equal.

pub proof fn rounds_depend_only_on_positions(
  names: [Text],
  players: [Int],
  cycles: Size,
  index: Size,
) {
  require is_numbered(players), names.size == players.size

  // A generic function is only proved for the types that it's called with, so `rounds` needs this.
  claim if rounds(names, cycles) returns schedule and index < schedule.size {
    round_at(names, index) == schedule[index]
  }

  claim if rounds(players, cycles) returns schedule {
    rounds(names, cycles) returns named and named.size == schedule.size
  }

  claim if round_at(names, index) returns some(named)
      and round_at(players, index) returns some(round) {
    named.pairings.size == round.pairings.size
      and (every slot, pairing in round.pairings {
        named.pairings[slot].home == names[pairing.home]
          and named.pairings[slot].away == names[pairing.away]
      })
      and if round.bye is some(player) { named.bye == names[player] } else { named.bye is none }
  }
}

pub proof fn turns_depend_only_on_positions(
  names: [Text],
  players: [Int],
  cycles: Size,
  player: Size,
  index: Size,
) {
  require is_numbered(players), names.size == players.size, player < players.size

  claim if turns(players, player, cycles) returns own {
    turns(names, player, cycles) returns named and named.size == own.size
  }

  claim if turns(names, player, cycles) returns named
      and turns(players, player, cycles) returns own
      and index < own.size {
    match own[index] {
      :home(other) => named[index] is :home(name) and name == names[other]
      :away(other) => named[index] is :away(name) and name == names[other]
      :bye => named[index] is :bye
    }
  }
}

// Promise: fewer than two participants are accepted.

// The claims above leave these fields out, and a function's own claims say nothing of a call that
// its `require` refuses. So this is what shows that the calls are accepted.
pub proof fn fewer_than_two_get_an_empty_schedule(players: [Int], cycles: Size, index: Size) {
  require players.size < 2

  claim rounds(players, cycles) returns []
  claim round_at(players, index) is none
  claim if players.size == 1 { turns(players, 0, cycles) returns [] }
}
