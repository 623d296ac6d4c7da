// README.md's promises for shared grounds.
//
// These use the definitions in schedules.stet too. sharing.stet defines `are_sound`, which says
// that no ground is faulty, and `holds`, which says that a league has just the grounds given.
// order.stet defines `moved`, which counts those who changed places.
part of proved

// Definitions

// The rules that take any league like this hold with requests and without.
spec fn is_league_of(league: League<Int>, players: [Int], grounds: [Ground]) -> Bool {
  is_numbered(players)
    and league.participants == players
    and sharing.are_sound(players.size, grounds, grounds.size)
    and sharing.holds(league.sharers, grounds, grounds.size)
}

spec fn has_no_clash(schedule: [Round<Int>], grounds: [Ground]) -> Bool {
  every round in schedule {
    every ground in grounds { not (is_home(round, ground.0) and is_home(round, ground.1)) }
  }
}

// Whether `round` is `ordinary` with `list[place]` in each place.
spec fn is_reordered(round: Round<Int>, ordinary: Round<Int>, list: [Size]) -> Bool {
  round.pairings.size == ordinary.pairings.size
    and (every slot, pairing in ordinary.pairings {
      list.get(pairing.home) == round.pairings[slot].home
        and list.get(pairing.away) == round.pairings[slot].away
    })
    and if ordinary.bye is some(place) {
      round.bye is some(player) and list.get(place) == player
    } else {
      round.bye is none
    }
}

// Whether each of `few` is among `grounds`, either way round.
spec fn are_among(few: [Ground], grounds: [Ground]) -> Bool {
  every ground in few { grounds.has(ground) or grounds.has((ground.1, ground.0)) }
}

spec fn uses_ground_of(grounds: [Ground], host: Int, player: Int) -> Bool {
  host == player or grounds.has((host, player)) or grounds.has((player, host))
}

// Promise: a league gets a whole schedule, and two sharers are never at home in the same round.

pub proof fn a_league_has_the_players_and_grounds_given(
  players: [Int],
  grounds: [Ground],
  requests: [Int],
) {
  require is_numbered(players)

  claim if League(players, grounds) returns league { is_league_of(league, players, grounds) }
  claim if League.opening_away(players, grounds, requests) returns league {
    is_league_of(league, players, grounds)
  }
}

// The other theorems only cover the calls that return, so this shows that calls are accepted.
pub proof fn sound_grounds_get_a_whole_schedule(
  players: [Int],
  grounds: [Ground],
  cycles: Size,
  player: Size,
  index: Size,
) {
  require is_numbered(players), player < players.size
  require sharing.are_sound(players.size, grounds, grounds.size)

  claim League(players, grounds) returns league and league.round_at(index) is not none
  claim if League(players, grounds) returns league and rounds(players, cycles) returns ordinary {
    league.turns(player, cycles) returns own
      and own.size == ordinary.size
      and league.diary(player, cycles) returns diary
      and diary.size == ordinary.size
  }
}

pub proof fn sharers_are_never_home_together(
  league: League<Int>,
  players: [Int],
  grounds: [Ground],
  which: Size,
  index: Size,
) {
  require is_league_of(league, players, grounds), which < grounds.size

  claim if league.round_at(index) returns some(round) {
    not (is_home(round, grounds[which].0) and is_home(round, grounds[which].1))
  }

  if league.round_at(index) returns some(round) {
    never_home_together(league, index, round, grounds[which].0, grounds[which].1)
  }
}

// Promise: the schedule is the ordinary one of a reordered list.

// A league's list has each player exactly once, so this carries schedules.stet's rules over to it.
pub proof fn a_league_plays_the_ordinary_schedule_of_a_reordered_list(
  league: League<Int>,
  players: [Int],
  grounds: [Ground],
  cycles: Size,
  index: Size,
  player: Size,
) {
  require is_league_of(league, players, grounds), player < players.size

  spec list = league.order.positions

  claim list.size == players.size and list.count(position => position == player) == 1

  claim if rounds(players, cycles) returns ordinary {
    league.rounds(cycles) returns schedule and schedule.size == ordinary.size
  }

  claim if league.round_at(index) returns some(round)
      and round_at(players, index) returns some(ordinary) {
    is_reordered(round, ordinary, list)
  }
}

// Promise: a draw without a clash is kept, and at most two change places for each ground.

// Two cycles are enough to look at, since the rounds come back after that.
pub proof fn a_draw_without_a_clash_is_kept(players: [Int], grounds: [Ground], index: Size) {
  require is_numbered(players)

  claim if League(players, grounds) returns league
      and rounds(players, cycles: 2) returns ordinary
      and has_no_clash(ordinary, grounds) {
    league.round_at(index) == round_at(players, index)
  }

  if League(players, grounds) returns league
      and rounds(players, cycles: 2) returns ordinary
      and has_no_clash(ordinary, grounds) {
    prove order.is_clash_free(league.sharers) by {
      no_clash_is_missed(ordinary, league.sharers, grounds)
    }
  }
}

pub proof fn at_most_two_change_places_for_each_ground(players: [Int], grounds: [Ground]) {
  require is_numbered(players)

  claim if League(players, grounds) returns league { league.order.moved() <= 2 * grounds.size }
}

// Promise: the order of the grounds makes no difference.

pub proof fn the_order_of_the_grounds_is_ignored(
  players: [Int],
  grounds: [Ground],
  shuffled: [Ground],
  index: Size,
) {
  require is_numbered(players), are_among(grounds, shuffled), are_among(shuffled, grounds)

  claim if League(players, grounds) returns league and League(players, shuffled) returns other {
    league.round_at(index) == other.round_at(index)
  }

  if League(players, grounds) returns league and League(players, shuffled) returns other {
    same_sharers(league.sharers, other.sharers, grounds, shuffled)
  }
}

// Promise: single rounds, turns and diaries agree with the rounds. For single rounds,
// `League.rounds` claims that itself.

pub proof fn a_leagues_turns_agree_with_its_rounds(
  league: League<Int>,
  players: [Int],
  grounds: [Ground],
  cycles: Size,
  player: Size,
  index: Size,
) {
  require is_league_of(league, players, grounds), player < players.size

  claim if league.rounds(cycles) returns schedule
      and league.turns(player, cycles) returns own
      and index < own.size {
    match own[index] {
      :home(other) => hosts(schedule[index], player, other)
      :away(other) => hosts(schedule[index], other, player)
      :bye => schedule[index].bye == player
    }
  }
}

pub proof fn a_diary_agrees_with_the_rounds(
  league: League<Int>,
  players: [Int],
  grounds: [Ground],
  cycles: Size,
  player: Size,
  index: Size,
) {
  require is_league_of(league, players, grounds), player < players.size

  // An entry is a pairing of that round, at that ground.
  claim if league.rounds(cycles) returns schedule
      and league.diary(player, cycles) returns diary
      and index < diary.size
      and diary[index] is some(entry) {
    hosts(schedule[index], entry.home, entry.away) and uses_ground_of(grounds, entry.home, player)
  }

  // No pairing at that ground is left out.
  claim if league.rounds(cycles) returns schedule
      and league.diary(player, cycles) returns diary
      and index < diary.size {
    every pairing in schedule[index].pairings {
      if uses_ground_of(grounds, pairing.home, player) { diary[index] == pairing }
    }
  }

  if league.rounds(cycles) returns schedule and index < schedule.size {
    sharer = league.sharers[player]
    diary_entry(league, cycles, player, index)
    hosting_in_league(league, index, schedule[index], player)
    hosting_in_league(league, index, schedule[index], sharer)
    if sharer != player {
      never_home_together(league, index, schedule[index], player, sharer)
    }
  }
}

// Promise: fewer than two participants are accepted.

pub proof fn a_league_of_fewer_than_two_gets_an_empty_schedule(
  players: [Int],
  cycles: Size,
  index: Size,
) {
  require players.size < 2

  claim League(players, []) returns league
    and league.rounds(cycles) returns []
    and league.round_at(index) is none
    and (players.size == 0
      or league.turns(0, cycles) returns [] and league.diary(0, cycles) returns [])
}
