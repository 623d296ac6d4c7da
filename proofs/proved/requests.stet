// Lemmas on who is at home in a league's first round.
part of proved

proof fn opening_side(league: League<Int>, round: Round<Int>, player: Size) {
  require is_numbered(league.participants), player < league.participants.size
  require league.round_at(0) == round

  claim is_home(round, player) == league.order.opens_at_home_spec(player)

  hosting_in_league(league, 0, round, player)
}

proof fn side_in_rival(rival: [Int], index: Size, round: Round<Int>, place: Size) {
  require 2 <= rival.size <= Size.max_items(), place < rival.size, round_at(rival, index) == round

  spec stage = circle.stage(rival.size, index)

  claim if not rests(stage, place) and has_home_side(stage, place) { is_home(round, rival[place]) }

  if not rests(stage, place) and has_home_side(stage, place) {
    prove round.pairings[slot_for(stage, place)].home == rival[place]
  }
}

proof fn rival_grants(rival: [Int], round: Round<Int>, asks: [Bool], requests: [Int]) {
  require 2 <= rival.size <= Size.max_items(), round_at(rival, 0) == round
  require grants(round, requests), request_checking.holds(asks, requests)

  claim every place, position in rival {
    not (asks.get(position) == true and circle.opens_at_home(rival.size, place))
  } by {
    side_in_rival(rival, 0, round, place)
  }
}

proof fn rival_clashes(players: [Int], rival: [Int], schedule: [Round<Int>], a: Size, b: Size) {
  require is_numbered(players),
    rival.size == players.size,
    rounds(rival, cycles: 2) returns played and played == schedule
  require a < b < rival.size, not order.are_apart(rival.size, a, b)

  claim any round in schedule { is_home(round, rival[a]) and is_home(round, rival[b]) }

  if rounds(players, cycles: 2) returns ordinary {
    others_clash(ordinary, players.size, a, b)
    if ordinary.find_where(round => is_home(round, a) and is_home(round, b)) is some(index) {
      side_in_round(ordinary[index], circle.stage(players.size, index), a)
      side_in_round(ordinary[index], circle.stage(players.size, index), b)
      side_in_rival(rival, index, schedule[index], a)
      side_in_rival(rival, index, schedule[index], b)
    }
  }
}

proof fn rival_keeps_apart(
  players: [Int],
  rival: [Int],
  schedule: [Round<Int>],
  sharers: [Size],
  grounds: [Ground],
) {
  require is_numbered(players),
    order.is_reordering(rival, players.size),
    rounds(rival, cycles: 2) returns played and played == schedule
  require has_no_clash(schedule, grounds), sharing.holds(sharers, grounds, grounds.size)

  claim every a, first in rival {
    every b, second in rival {
      if a != b and sharers.get(first) == second { order.are_apart(rival.size, a, b) }
    }
  } by {
    if not order.are_apart(rival.size, a, b) and a != b {
      rival_clashes(players, rival, schedule, min(a, b), max(a, b))
    }
  }
}
