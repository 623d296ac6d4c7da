// Lemmas on which places can share a ground, and on a league's rounds.
part of proved

proof fn sides_differ(stage: Stage, a: Size, b: Size) {
  require order.are_apart(stage.field, a, b)

  claim rests(stage, a) or rests(stage, b) or has_home_side(stage, a) != has_home_side(stage, b)
}

// Who a league's player is at home to in a round, if anyone.
spec fn guest(league: League<Int>, index: Size, player: Size) -> Size? {
  if league.participants.size < 2 or player >= league.participants.size { return none }

  stage = circle.stage(league.participants.size, index)
  place = league.order.places[player]
  if rests(stage, place) or not has_home_side(stage, place) { return none }
  league.order.positions.get(opponent(stage, place))
}

proof fn hosting_in_league(league: League<Int>, index: Size, round: Round<Int>, player: Size) {
  require is_numbered(league.participants), player < league.participants.size
  require league.round_at(index) == round

  claim every pairing in round.pairings {
    if pairing.home == player { guest(league, index, player) == pairing.away }
  }

  claim if guest(league, index, player) is some(away) { hosts(round, player, away) }

  stage = circle.stage(league.participants.size, index)
  if guest(league, index, player) is some(away) {
    pairing = round.pairings[slot_for(stage, league.order.places[player])]
    prove pairing.home == player and pairing.away == away
  }
}

proof fn diary_entry(league: League<Int>, cycles: Size, player: Size, index: Size) {
  require is_numbered(league.participants), player < league.participants.size

  spec host = if guest(league, index, player) is none { league.sharers[player] } else { player }

  claim if league.diary(player, cycles) returns diary and index < diary.size {
    if diary[index] is some(entry) {
      entry.home == host and guest(league, index, host) == entry.away
    } else {
      guest(league, index, host) is none
    }
  }
}

proof fn never_home_together(
  league: League<Int>,
  index: Size,
  round: Round<Int>,
  a: Size,
  b: Size,
) {
  require is_numbered(league.participants), a < league.sharers.size, league.sharers[a] == b, a != b
  require league.round_at(index) == round

  claim not (is_home(round, a) and is_home(round, b))

  hosting_in_league(league, index, round, a)
  hosting_in_league(league, index, round, b)
  sides_differ(
    circle.stage(league.participants.size, index),
    league.order.places[a],
    league.order.places[b],
  )
}

// A step at which two places that can't share are on the same side.
spec fn clashing_step(size: Int, a: Int, b: Int) -> Int {
  last = seats(size) - 1
  if b == seats(size) {
    return if a % 2 == 1 { last } else { 0 }
  }

  if a % 2 == b % 2 {
    return if a == 0 { last } else { 0 }
  }

  if b == a + 1 { a } else { a + 1 }
}

// If both are away at that step, then both are at home in its replay.
proof fn others_clash(schedule: [Round<Int>], size: Size, a: Size, b: Size) {
  require follows_the_circle(schedule, size, 2), a < b < size, not order.are_apart(size, a, b)

  claim any round in schedule { is_home(round, a) and is_home(round, b) }

  step = clashing_step(size, a, b)
  cycle = if has_home_side(stage_in(size, 0, step), a) { 0 } else { 1 }
  offset = oriented(size, cycle, step)
  round = schedule[cycle * seats(size) + offset]
  side_in_round(round, stage_in(size, cycle, offset), a)
  side_in_round(round, stage_in(size, cycle, offset), b)
}

proof fn no_clash_is_missed(schedule: [Round<Int>], sharers: [Size], grounds: [Ground]) {
  require follows_the_circle(schedule, sharers.size, 2), has_no_clash(schedule, grounds)
  require sharing.is_mutual(sharers), sharing.holds(sharers, grounds, grounds.size)

  claim order.is_clash_free(sharers)

  prove every position, sharer in sharers {
    if position < sharer { order.are_apart(sharers.size, position, sharer) }
  } by {
    if position < sharer and not order.are_apart(sharers.size, position, sharer) {
      others_clash(schedule, sharers.size, position, sharer)
    }
  }
}

proof fn same_sharers(sharers: [Size], others: [Size], grounds: [Ground], shuffled: [Ground]) {
  require sharers.size == others.size, are_among(grounds, shuffled), are_among(shuffled, grounds)
  require sharing.holds(sharers, grounds, grounds.size),
    sharing.holds(others, shuffled, shuffled.size)

  claim sharers == others
}
