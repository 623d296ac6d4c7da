// Lemmas on why no cycle without byes has fewer than n - 2 repeated sides.
//
// A player who never repeats a side has all of its sides settled by its first. Two such players who
// start on the same side are never on opposite sides, so they can't meet. That leaves room for one
// who starts at home and one who starts away, and everyone else repeats at least once.
part of proved

spec fn alternates_from(played: [Round<Int>], player: Int, starts_home: Bool) -> Bool {
  repeats(played, player) == 0 and played.size > 0 and is_home(played[0], player) == starts_home
}

proof fn side_is_settled(played: [Round<Int>], player: Int, starts_home: Bool, index: Int) {
  require alternates_from(played, player, starts_home), 0 <= index < played.size

  claim is_home(played[index], player) == (starts_home == (index % 2 == 0))

  if index > 0 {
    side_is_settled(played, player, starts_home, index - 1)
    prove range_list(1, played.size)[index - 1] == index
  }
}

proof fn opponents_take_opposite_sides(round: Round<Int>, a: Int, b: Int) {
  require meet(round, a, b), appearances(round, a) == 1, appearances(round, b) == 1

  claim is_home(round, a) != is_home(round, b)

  // Whoever is away has used up its one appearance, so it isn't at home as well.
  count_range(round.pairings, pairing => pairing.away == a)

  // The same goes for the other.
  count_range(round.pairings, pairing => pairing.away == b)
}

proof fn no_two_alternate_together(
  played: [Round<Int>],
  size: Size,
  a: Int,
  b: Int,
  starts_home: Bool,
) {
  require is_cycle_without_byes(played, size), 0 <= a < b < size

  claim not (alternates_from(played, a, starts_home) and alternates_from(played, b, starts_home))

  if alternates_from(played, a, starts_home) and alternates_from(played, b, starts_home) {
    prove meet_once(played, a, b)
    prove every index, round in played { not meet(round, a, b) } by {
      // The two are on the same side in this round.
      side_is_settled(played, a, starts_home, index)
      side_is_settled(played, b, starts_home, index)
      opponents_take_opposite_sides(round, a, b)
    }
  }
}

spec fn someone_alternates_from(played: [Round<Int>], count: Int, starts_home: Bool) -> Bool {
  any player in 0..count { alternates_from(played, player, starts_home) }
}

// Each of the first `count` players repeats a side, except at most one for each starting side.
proof fn all_but_two_repeat(played: [Round<Int>], size: Size, count: Int) {
  require is_cycle_without_byes(played, size), size >= 2, 0 <= count <= size

  claim all_repeats(played, count)
    >= count
      - Int(someone_alternates_from(played, count, true))
      - Int(someone_alternates_from(played, count, false))

  if count > 0 {
    newest = count - 1
    all_but_two_repeat(played, size, newest)
    if repeats(played, newest) == 0 {
      starts_home = is_home(played[0], newest)
      prove every other in 0..newest { not alternates_from(played, other, starts_home) } by {
        no_two_alternate_together(played, size, other, newest, starts_home)
      }
    }
  }
}

proof fn has_no_byes(schedule: [Round<Int>], size: Size, cycles: Size, cycle: Size) {
  require follows_the_circle(schedule, size, cycles), size % 2 == 0, cycle < cycles

  spec played = rounds_in(schedule, size, cycle)

  claim is_cycle_without_byes(played, size)

  whole_cycle(schedule, size, cycles, cycle)
  prove every offset, round in played { everyone_plays(round, size) } by {
    prove every player in 0..size { appearances(round, player) == 1 } by {
      appears_once(round, stage_in(size, cycle, offset), player)
    }
  }

  prove every b in 0..size {
    every a in 0..b { meet_once(played, a, b) }
  } by {
    meets_once(schedule, size, cycles, cycle, a, b)
  }
}
