// Lemmas on how a player's side changes from one round to the next.
part of proved

proof fn side_in_round(round: Round<Int>, stage: Stage, player: Size) {
  require shows(round, stage), player < stage.field

  claim (round.bye == player) == rests(stage, player)
  claim is_home(round, player) == (not rests(stage, player) and has_home_side(stage, player))

  hosting(round, stage, player, opponent(stage, player))
}

// The circle moves on by a step, or turns back at the end of a cycle.
spec fn comes_after(next: Stage, stage: Stage) -> Bool {
  step = if stage.is_swapped { stage.step - 1 } else { stage.step + 1 }
  if 0 <= step < seats(stage.field) {
    next.field == stage.field and next.step == step and next.is_swapped == stage.is_swapped
  } else {
    next.field == stage.field and next.step == stage.step and next.is_swapped != stage.is_swapped
  }
}

proof fn next_stage(size: Size, index: Size) {
  require size >= 2, index < Size.max_items()

  claim comes_after(circle.stage(size, index + 1), circle.stage(size, index))
}

// In an odd field a player goes into a bye from home and comes out of it away, and otherwise
// changes sides in every round.
proof fn next_side(schedule: [Round<Int>], size: Size, cycles: Size, index: Size, player: Size) {
  require follows_the_circle(schedule, size, cycles), size % 2 == 1
  require index + 1 < schedule.size, player < size

  spec round = schedule[index]
  spec next = schedule[index + 1]

  claim if round.bye != player or next.bye != player {
    if round.bye == player {
      not is_home(next, player)
    } else {
      is_home(round, player) != is_home(next, player)
    }
  }

  next_stage(size, index)
  side_in_round(round, circle.stage(size, index), player)
  side_in_round(next, circle.stage(size, index + 1), player)
}

spec fn is_cycle(played: [Round<Int>], size: Size, cycle: Size) -> Bool {
  size >= 2
    and played.size == seats(size)
    and every offset, round in played { shows(round, stage_in(size, cycle, offset)) }
}

// A seat repeats its side just before or just after it meets the center. The first seat is spared,
// since its repeat would fall outside the cycle.
spec fn repeat_offset(size: Int, cycle: Int, player: Int) -> Int {
  step = player + player % 2
  if cycle % 2 == 1 { seats(size) - step } else { step }
}

proof fn repeat_in_cycle(
  played: [Round<Int>],
  size: Size,
  cycle: Size,
  player: Size,
  offset: Size,
) {
  require is_cycle(played, size, cycle), size % 2 == 0, player < size, 0 < offset < played.size

  claim repeats_at(played, offset, player) == (offset == repeat_offset(size, cycle, player))

  side_in_round(played[offset - 1], stage_in(size, cycle, offset - 1), player)
  side_in_round(played[offset], stage_in(size, cycle, offset), player)
}

proof fn repeats_of_player(played: [Round<Int>], size: Size, cycle: Size, player: Size) {
  require is_cycle(played, size, cycle), size % 2 == 0, player < size

  claim repeats(played, player) == Int(0 < player < size - 1)

  at = repeat_offset(size, cycle, player)
  prove every offset in 1..played.size { repeats_at(played, offset, player) == (offset == at) } by {
    repeat_in_cycle(played, size, cycle, player, offset)
  }

  count_single(range_list(1, played.size), index => repeats_at(played, index, player), at - 1)
}

proof fn repeats_of_first(played: [Round<Int>], size: Size, cycle: Size, count: Size) {
  require is_cycle(played, size, cycle), size % 2 == 0, count <= size

  claim range_list(0, count).sum(player => repeats(played, player))
    == (count - 1).clamp(0, size - 2)

  if count > 0 {
    repeats_of_first(played, size, cycle, count - 1)
    repeats_of_player(played, size, cycle, count - 1)
  }
}

proof fn repeats_of_field(played: [Round<Int>], size: Size, cycle: Size) {
  require is_cycle(played, size, cycle), size % 2 == 0

  claim range_list(0, size).sum(player => repeats(played, player)) == size - 2
  claim every player in 0..size { repeats(played, player) <= 1 } by {
    repeats_of_player(played, size, cycle, player)
  }

  repeats_of_first(played, size, cycle, size)
}

proof fn sides_swap_between_cycles(
  schedule: [Round<Int>],
  size: Size,
  cycles: Size,
  cycle: Size,
  player: Size,
) {
  require follows_the_circle(schedule, size, cycles),
    size % 2 == 0,
    0 < cycle < cycles,
    player < size

  spec start = cycle * seats(size)

  claim 0 < start < schedule.size
  claim is_home(schedule[start - 1], player) != is_home(schedule[start], player)

  round_in_cycle(schedule, size, cycles, cycle - 1, seats(size) - 1)
  round_in_cycle(schedule, size, cycles, cycle, 0)
  side_in_round(schedule[start - 1], stage_in(size, cycle - 1, seats(size) - 1), player)
  side_in_round(schedule[start], stage_in(size, cycle, 0), player)
}
