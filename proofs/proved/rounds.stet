// Lemmas on who is in each round, and on where a round falls in its cycle.
part of proved

// How far around the circle a seat is from the odd one out.
spec fn lead(stage: Stage, player: Int) -> Int {
  if player >= stage.step { player - stage.step } else { player - stage.step + seats(stage.field) }
}

spec fn seats(size: Int) -> Int { size - 1 + size % 2 }

spec fn rests(stage: Stage, player: Int) -> Bool { stage.field % 2 == 1 and player == stage.step }

spec fn slot_for(stage: Stage, player: Int) -> Int {
  count = seats(stage.field)
  if player == count {
    0
  } else {
    min(lead(stage, player), count - lead(stage, player)) - stage.field % 2
  }
}

spec fn has_home_side(stage: Stage, player: Int) -> Bool {
  unswapped = if player == seats(stage.field) {
    stage.step % 2 == 1
  } else if player == stage.step {
    stage.step % 2 == 0
  } else {
    lead(stage, player) % 2 == 1
  }

  unswapped != stage.is_swapped
}

spec fn opponent(stage: Stage, player: Int) -> Int {
  count = seats(stage.field)
  if player == count { return stage.step }
  if player == stage.step { return count }
  across = stage.step - lead(stage, player)
  if across < 0 { across + count } else { across }
}

// Whether a round of numbered players is the one that the circle gives at this stage.
spec fn shows(round: Round<Int>, stage: Stage) -> Bool {
  round.bye == stage.bye()
    and round.pairings.size == stage.field / 2
    and every slot, pairing in round.pairings {
      pairing.home == stage.pair(slot).home and pairing.away == stage.pair(slot).away
    }
}

spec fn follows_the_circle(schedule: [Round<Int>], size: Size, cycles: Size) -> Bool {
  size >= 2
    and schedule.size == cycles * seats(size)
    and schedule.size <= Size.max_items()
    and every index, round in schedule { shows(round, circle.stage(size, index)) }
}

proof fn rounds_follow_the_circle(players: [Int], cycles: Size) {
  require is_numbered(players)

  claim if rounds(players, cycles) returns schedule {
    follows_the_circle(schedule, players.size, cycles)
  }
}

proof fn place_in_round(round: Round<Int>, stage: Stage, player: Size) {
  require shows(round, stage), player < stage.field

  spec own = slot_for(stage, player)

  claim (round.bye == player) == rests(stage, player)
  claim if rests(stage, player) { own == -1 } else { 0 <= own < round.pairings.size }
  claim every slot, pairing in round.pairings {
    (pairing.home == player) == (slot == own and has_home_side(stage, player))
      and (pairing.away == player) == (slot == own and not has_home_side(stage, player))
      and (pairing.home != player or pairing.away == opponent(stage, player))
      and (pairing.away != player or pairing.home == opponent(stage, player))
  }
}

// Counts the items that pass a test, when only the one at `at` can.
proof fn count_single<T: Exact>(items: [T], passes: fn(T) -> Bool, at: Int) {
  require every index, item in items { index == at or not passes(item) }

  claim items.count(passes) == Int(0 <= at < items.size and passes(items[at]))
}

proof fn appears_once(round: Round<Int>, stage: Stage, player: Size) {
  require shows(round, stage), player < stage.field

  claim appearances(round, player) == 1

  place_in_round(round, stage, player)
}

proof fn hosting(round: Round<Int>, stage: Stage, player: Size, other: Int) {
  require shows(round, stage), player < stage.field

  spec faces = not rests(stage, player) and opponent(stage, player) == other

  claim hosts(round, player, other) == (faces and has_home_side(stage, player))
  claim hosts(round, other, player) == (faces and not has_home_side(stage, player))

  place_in_round(round, stage, player)
  if not rests(stage, player) {
    pairing = round.pairings[slot_for(stage, player)]
    prove pairing.home == player or pairing.away == player
  }
}

// Turns a round's offset in a cycle into its step, or a step into its offset.
spec fn oriented(size: Int, cycle: Int, number: Int) -> Int {
  if cycle % 2 == 1 { seats(size) - 1 - number } else { number }
}

spec fn stage_in(size: Size, cycle: Int, offset: Int) -> Stage {
  Stage { field: size, step: oriented(size, cycle, offset), is_swapped: cycle % 2 == 1 }
}

proof fn round_in_cycle(
  schedule: [Round<Int>],
  size: Size,
  cycles: Size,
  cycle: Size,
  offset: Size,
) {
  require follows_the_circle(schedule, size, cycles), cycle < cycles, offset < seats(size)

  spec index = cycle * seats(size) + offset

  claim index < schedule.size
  claim shows(schedule[index], stage_in(size, cycle, offset))

  prove index / seats(size) == cycle and index % seats(size) == offset
}

proof fn stages_come_back(size: Size, index: Size) {
  require size >= 2

  spec length = seats(size)
  spec early = index % (2 * length)

  claim circle.stage(size, index) == circle.stage(size, early)

  laps = index / (2 * length)
  prove index / length == 2 * laps + early / length and index % length == early % length
}

proof fn whole_cycle(schedule: [Round<Int>], size: Size, cycles: Size, cycle: Size) {
  require follows_the_circle(schedule, size, cycles), cycle < cycles

  claim rounds_in(schedule, size, cycle).size == seats(size)
  claim every offset, round in rounds_in(schedule, size, cycle) {
    shows(round, stage_in(size, cycle, offset))
  } by {
    round_in_cycle(schedule, size, cycles, cycle, offset)
  }
}

// Two seats face each other when the odd one out is midway between them, one way or the other.
spec fn meeting_step(size: Int, a: Int, b: Int) -> Int {
  count = seats(size)
  if b == count { return a }
  if (a + b) % 2 == 0 { return (a + b) / 2 }
  if a + b >= count { (a + b - count) / 2 } else { (a + b + count) / 2 }
}

proof fn meets_at_one_step(round: Round<Int>, stage: Stage, a: Size, b: Size) {
  require shows(round, stage), a < b < stage.field

  claim meet(round, a, b) == (stage.step == meeting_step(stage.field, a, b))

  hosting(round, stage, a, b)
}

proof fn meets_once(
  schedule: [Round<Int>],
  size: Size,
  cycles: Size,
  cycle: Size,
  a: Size,
  b: Size,
) {
  require follows_the_circle(schedule, size, cycles), cycle < cycles, a < b < size

  spec played = rounds_in(schedule, size, cycle)

  claim played.count(round => meet(round, a, b)) == 1

  whole_cycle(schedule, size, cycles, cycle)
  at = oriented(size, cycle, meeting_step(size, a, b))
  prove every offset, round in played { meet(round, a, b) == (offset == at) } by {
    meets_at_one_step(round, stage_in(size, cycle, offset), a, b)
  }

  count_single(played, round => meet(round, a, b), at)
}

proof fn rests_once(schedule: [Round<Int>], size: Size, cycles: Size, cycle: Size, player: Size) {
  require follows_the_circle(schedule, size, cycles), cycle < cycles, player < size

  spec played = rounds_in(schedule, size, cycle)

  claim played.count(round => round.bye == player) == size % 2

  whole_cycle(schedule, size, cycles, cycle)
  count_single(played, round => round.bye == player, oriented(size, cycle, player))
}
