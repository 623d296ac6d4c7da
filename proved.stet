// SPEC.md's rules, stated about what the package returns. This file is only here for its proofs,
// and the lemmas behind them are in proofs/.
//
// The players are the numbers 0..n, so that a claim can tell who is who.
part proofs/proved/rounds
part proofs/proved/sides
part proofs/proved/fewest
part proofs/proved/grounds
part proofs/proved/requests

import ./asking
import ./circle { Stage }
import ./order
import ./round_robin { Ground, League, Round, round_at, rounds, rounds_per_cycle, turns }
import ./sharing

spec fn is_numbered(players: [Int]) -> Bool {
  2 <= players.size <= Size.max_items() and every position, player in players { player == position }
}

spec fn appearances(round: Round<Int>, player: Int) -> Int {
  round.pairings.count(pairing => pairing.home == player)
    + round.pairings.count(pairing => pairing.away == player)
    + Int(round.bye == player)
}

spec fn hosts(round: Round<Int>, home: Int, away: Int) -> Bool {
  any pairing in round.pairings { pairing.home == home and pairing.away == away }
}

spec fn meet(round: Round<Int>, a: Int, b: Int) -> Bool { hosts(round, a, b) or hosts(round, b, a) }

// The rounds of one cycle, where the first cycle is 0.
spec fn rounds_in(schedule: [Round<Int>], size: Size, cycle: Size) -> [Round<Int>] {
  start = cycle * rounds_per_cycle(size)
  end = start + rounds_per_cycle(size)
  if end <= schedule.size { schedule[start..end] } else { [] }
}

pub proof fn everyone_is_in_each_round_once(
  players: [Int],
  cycles: Size,
  index: Size,
  player: Size,
) {
  require is_numbered(players), player < players.size

  claim if rounds(players, cycles) returns schedule and index < schedule.size {
    appearances(schedule[index], player) == 1
  }

  if rounds(players, cycles) returns schedule and index < schedule.size {
    appears_once(schedule[index], circle.stage(players.size, index), player)
  }
}

pub proof fn every_pair_meets_once_per_cycle(
  players: [Int],
  cycles: Size,
  cycle: Size,
  a: Size,
  b: Size,
) {
  require is_numbered(players), cycle < cycles, a < b < players.size

  claim if rounds(players, cycles) returns schedule {
    rounds_in(schedule, players.size, cycle).count(round => meet(round, a, b)) == 1
  }

  if rounds(players, cycles) returns schedule {
    meets_once(schedule, players.size, cycles, cycle, a, b)
  }
}

pub proof fn only_an_odd_field_has_one_bye_each(
  players: [Int],
  cycles: Size,
  cycle: Size,
  player: Size,
) {
  require is_numbered(players), cycle < cycles, player < players.size

  claim if rounds(players, cycles) returns schedule {
    rounds_in(schedule, players.size, cycle).count(round => round.bye == player) == players.size % 2
  }

  if rounds(players, cycles) returns schedule {
    rests_once(schedule, players.size, cycles, cycle, player)
  }
}

spec fn is_home(round: Round<Int>, player: Int) -> Bool {
  any pairing in round.pairings { pairing.home == player }
}

// Counts the rounds in which a player takes the same side as in the round before.
spec fn repeats(played: [Round<Int>], player: Int) -> Int {
  range_list(1, played.size).count(index => repeats_at(played, index, player))
}

spec fn repeats_at(played: [Round<Int>], index: Int, player: Int) -> Bool {
  0 < index < played.size and is_home(played[index - 1], player) == is_home(played[index], player)
}

// This holds from one cycle into the next too.
pub proof fn an_odd_field_always_alternates(
  players: [Int],
  cycles: Size,
  player: Size,
  earlier: Size,
  later: Size,
) {
  require is_numbered(players), players.size % 2 == 1, player < players.size, earlier < later

  claim if rounds(players, cycles) returns schedule and later < schedule.size {
    are_consecutive_meetings = every index in earlier..=later {
      (schedule[index].bye == player) == (earlier < index < later)
    }

    if are_consecutive_meetings {
      is_home(schedule[earlier], player) != is_home(schedule[later], player)
    }
  }

  if rounds(players, cycles) returns schedule and later < schedule.size {
    rounds_follow_the_circle(players, cycles)
    next_side(schedule, players.size, cycles, earlier, player)
    next_side(schedule, players.size, cycles, later - 1, player)
  }
}

pub proof fn an_even_field_repeats_the_fewest_sides(players: [Int], cycles: Size, cycle: Size) {
  require is_numbered(players), players.size % 2 == 0, cycle < cycles

  claim if rounds(players, cycles) returns schedule {
    played = rounds_in(schedule, players.size, cycle)
    range_list(0, players.size).sum(player => repeats(played, player)) == players.size - 2
  }

  // Nobody bears more than their share.
  claim if rounds(players, cycles) returns schedule {
    every player in 0..players.size {
      repeats(rounds_in(schedule, players.size, cycle), player) <= 1
    }
  }

  if rounds(players, cycles) returns schedule {
    whole_cycle(schedule, players.size, cycles, cycle)
    repeats_of_field(rounds_in(schedule, players.size, cycle), players.size, cycle)
  }
}

// Any way at all to play a cycle in which nobody rests, by the circle method or not.
spec fn is_cycle_without_byes(played: [Round<Int>], size: Size) -> Bool {
  (every round in played { everyone_plays(round, size) }) and every b in 0..size {
    every a in 0..b { meet_once(played, a, b) }
  }
}

spec fn everyone_plays(round: Round<Int>, size: Size) -> Bool {
  round.bye is none and every player in 0..size { appearances(round, player) == 1 }
}

spec fn meet_once(played: [Round<Int>], a: Int, b: Int) -> Bool {
  played.count(round => meet(round, a, b)) == 1
}

spec fn all_repeats(played: [Round<Int>], size: Int) -> Int {
  range_list(0, size).sum(player => repeats(played, player))
}

pub proof fn no_schedule_repeats_fewer_sides(
  players: [Int],
  cycles: Size,
  cycle: Size,
  rival: [Round<Int>],
) {
  require is_numbered(players), players.size % 2 == 0, cycle < cycles
  require is_cycle_without_byes(rival, players.size)

  claim if rounds(players, cycles) returns schedule {
    all_repeats(rounds_in(schedule, players.size, cycle), players.size)
      <= all_repeats(rival, players.size)
  }

  an_even_field_repeats_the_fewest_sides(players, cycles, cycle)
  all_but_two_repeat(rival, players.size, players.size)
}

// The claim above would be empty if nothing could be a rival, so this shows that ours can.
pub proof fn an_even_field_plays_cycles_without_byes(players: [Int], cycles: Size, cycle: Size) {
  require is_numbered(players), players.size % 2 == 0, cycle < cycles

  claim if rounds(players, cycles) returns schedule {
    is_cycle_without_byes(rounds_in(schedule, players.size, cycle), players.size)
  }

  if rounds(players, cycles) returns schedule { has_no_byes(schedule, players.size, cycles, cycle) }
}

pub proof fn a_new_cycle_repeats_no_side(players: [Int], cycles: Size, cycle: Size, player: Size) {
  require is_numbered(players), players.size % 2 == 0, 0 < cycle < cycles, player < players.size

  spec start = cycle * rounds_per_cycle(players.size)

  claim if rounds(players, cycles) returns schedule {
    is_home(schedule[start - 1], player) != is_home(schedule[start], player)
  }

  if rounds(players, cycles) returns schedule {
    sides_swap_between_cycles(schedule, players.size, cycles, cycle, player)
  }
}

pub proof fn each_cycle_replays_the_last_backwards(
  players: [Int],
  cycles: Size,
  cycle: Size,
  offset: Size,
) {
  require is_numbered(players), 0 < cycle < cycles, offset < rounds_per_cycle(players.size)

  spec start = cycle * rounds_per_cycle(players.size)

  claim if rounds(players, cycles) returns schedule {
    is_swapped(schedule[start + offset], schedule[start - 1 - offset])
  }

  if rounds(players, cycles) returns schedule {
    round_in_cycle(schedule, players.size, cycles, cycle, offset)
    round_in_cycle(schedule, players.size, cycles, cycle - 1, seats(players.size) - 1 - offset)
  }
}

spec fn is_swapped(replay: Round<Int>, original: Round<Int>) -> Bool {
  replay.bye == original.bye
    and replay.pairings.size == original.pairings.size
    and every slot, pairing in replay.pairings {
      pairing.home == original.pairings[slot].away and pairing.away == original.pairings[slot].home
    }
}

// No list holds a round past 2^48, so this is what ties the latest of them to the rules above.
pub proof fn rounds_come_back_every_second_cycle(players: [Int], index: Size) {
  require is_numbered(players)

  spec early = index % (2 * rounds_per_cycle(players.size))

  claim round_at(players, index) == round_at(players, early)

  stages_come_back(players.size, index)
}

// In the circle method the odd one out moves on by a seat in each round. It rests or meets the
// center, and the others meet whoever is as far from it the other way around.
pub proof fn the_first_cycle_turns_the_circle(players: [Int], index: Size, a: Size, b: Size) {
  require is_numbered(players), index < rounds_per_cycle(players.size), a < b < players.size

  spec seat_count = rounds_per_cycle(players.size)
  spec is_center = b == seat_count
  spec are_across = (a - index + b - index) % seat_count == 0

  claim if rounds(players, cycles: 1) returns schedule {
    meet(schedule[index], a, b) == if is_center { a == index } else { are_across }
  }

  if rounds(players, cycles: 1) returns schedule {
    round_in_cycle(schedule, players.size, 1, 0, index)
    meets_at_one_step(schedule[index], stage_in(players.size, 0, index), a, b)
  }
}

pub proof fn turns_agree_with_rounds(players: [Int], cycles: Size, player: Size, index: Size) {
  require is_numbered(players), player < players.size

  claim if rounds(players, cycles) returns schedule
      and turns(players, player, cycles) returns own
      and index < own.size {
    match own[index] {
      :home(other) => hosts(schedule[index], player, other)
      :away(other) => hosts(schedule[index], other, player)
      :bye => schedule[index].bye == player
    }
  }
}

// The claims above leave these fields out, and a function's own claims say nothing of a call that
// its `require` refuses. So this is what shows that the calls are accepted.
pub proof fn fewer_than_two_get_an_empty_schedule(players: [Int], cycles: Size, index: Size) {
  require players.size < 2

  claim rounds(players, cycles) returns []
  claim round_at(players, index) is none
  claim if players.size == 1 { turns(players, 0, cycles) returns [] }
}

// The next two carry all of the above over to other lists, even ones with equal items.

pub proof fn rounds_depend_only_on_positions(
  names: [Text],
  players: [Int],
  cycles: Size,
  index: Size,
) {
  require is_numbered(players), names.size == players.size

  // A generic function is only proved for the types that it's called with, so `rounds` needs this.
  claim if rounds(names, cycles) returns schedule and index < schedule.size {
    round_at(names, index) == schedule[index]
  }

  claim if rounds(players, cycles) returns schedule {
    rounds(names, cycles) returns named and named.size == schedule.size
  }

  claim if round_at(names, index) returns some(named)
      and round_at(players, index) returns some(round) {
    named.pairings.size == round.pairings.size
      and (every slot, pairing in round.pairings {
        named.pairings[slot].home == names[pairing.home]
          and named.pairings[slot].away == names[pairing.away]
      })
      and if round.bye is some(player) { named.bye == names[player] } else { named.bye is none }
  }
}

pub proof fn turns_depend_only_on_positions(
  names: [Text],
  players: [Int],
  cycles: Size,
  player: Size,
  index: Size,
) {
  require is_numbered(players), names.size == players.size, player < players.size

  claim if turns(players, player, cycles) returns own {
    turns(names, player, cycles) returns named and named.size == own.size
  }

  claim if turns(names, player, cycles) returns named
      and turns(players, player, cycles) returns own
      and index < own.size {
    match own[index] {
      :home(other) => named[index] is :home(name) and name == names[other]
      :away(other) => named[index] is :away(name) and name == names[other]
      :bye => named[index] is :bye
    }
  }
}

// Next are the rules for shared grounds.

// The rules that take any league like this hold with requests and without.
spec fn is_league_of(league: League<Int>, players: [Int], grounds: [Ground]) -> Bool {
  is_numbered(players)
    and league.participants == players
    and sharing.are_sound(players.size, grounds, grounds.size)
    and sharing.holds(league.sharers, grounds, grounds.size)
}

pub proof fn a_league_has_the_players_and_grounds_given(
  players: [Int],
  grounds: [Ground],
  requests: [Int],
) {
  require is_numbered(players)

  claim if League(players, grounds) returns league { is_league_of(league, players, grounds) }
  claim if League.opening_away(players, grounds, requests) returns league {
    is_league_of(league, players, grounds)
  }
}

pub proof fn sharers_are_never_home_together(
  league: League<Int>,
  players: [Int],
  grounds: [Ground],
  which: Size,
  index: Size,
) {
  require is_league_of(league, players, grounds), which < grounds.size

  claim if league.round_at(index) returns some(round) {
    not (is_home(round, grounds[which].0) and is_home(round, grounds[which].1))
  }

  if league.round_at(index) returns some(round) {
    never_home_together(league, index, round, grounds[which].0, grounds[which].1)
  }
}

// Whether `round` is `ordinary` with `list[place]` in each place.
spec fn is_reordered(round: Round<Int>, ordinary: Round<Int>, list: [Size]) -> Bool {
  round.pairings.size == ordinary.pairings.size
    and (every slot, pairing in ordinary.pairings {
      list.get(pairing.home) == round.pairings[slot].home
        and list.get(pairing.away) == round.pairings[slot].away
    })
    and if ordinary.bye is some(place) {
      round.bye is some(player) and list.get(place) == player
    } else {
      round.bye is none
    }
}

// This carries every rule above over to a league, since its list has each player exactly once.
pub proof fn a_league_plays_the_ordinary_schedule_of_a_reordered_list(
  league: League<Int>,
  players: [Int],
  grounds: [Ground],
  cycles: Size,
  index: Size,
  player: Size,
) {
  require is_league_of(league, players, grounds), player < players.size

  spec list = league.order.positions

  claim list.size == players.size and list.count(position => position == player) == 1

  claim if rounds(players, cycles) returns ordinary {
    league.rounds(cycles) returns schedule and schedule.size == ordinary.size
  }

  claim if league.round_at(index) returns some(round)
      and round_at(players, index) returns some(ordinary) {
    is_reordered(round, ordinary, list)
  }
}

pub proof fn at_most_two_change_places_for_each_ground(players: [Int], grounds: [Ground]) {
  require is_numbered(players)

  claim if League(players, grounds) returns league { league.order.moved() <= 2 * grounds.size }
}

spec fn has_no_clash(schedule: [Round<Int>], grounds: [Ground]) -> Bool {
  every round in schedule {
    every ground in grounds { not (is_home(round, ground.0) and is_home(round, ground.1)) }
  }
}

// Two cycles are enough to look at, since the rounds come back after that.
pub proof fn a_draw_without_a_clash_is_kept(players: [Int], grounds: [Ground], index: Size) {
  require is_numbered(players)

  claim if League(players, grounds) returns league
      and rounds(players, cycles: 2) returns ordinary
      and has_no_clash(ordinary, grounds) {
    league.round_at(index) == round_at(players, index)
  }

  if League(players, grounds) returns league
      and rounds(players, cycles: 2) returns ordinary
      and has_no_clash(ordinary, grounds) {
    prove order.is_clash_free(league.sharers) by {
      no_clash_is_missed(ordinary, league.sharers, grounds)
    }
  }
}

// Whether each of `few` is among `grounds`, either way round.
spec fn are_among(few: [Ground], grounds: [Ground]) -> Bool {
  every ground in few { grounds.has(ground) or grounds.has((ground.1, ground.0)) }
}

pub proof fn the_order_of_the_grounds_is_ignored(
  players: [Int],
  grounds: [Ground],
  shuffled: [Ground],
  index: Size,
) {
  require is_numbered(players), are_among(grounds, shuffled), are_among(shuffled, grounds)

  claim if League(players, grounds) returns league and League(players, shuffled) returns other {
    league.round_at(index) == other.round_at(index)
  }

  if League(players, grounds) returns league and League(players, shuffled) returns other {
    same_sharers(league.sharers, other.sharers, grounds, shuffled)
  }
}

pub proof fn a_leagues_turns_agree_with_its_rounds(
  league: League<Int>,
  players: [Int],
  grounds: [Ground],
  cycles: Size,
  player: Size,
  index: Size,
) {
  require is_league_of(league, players, grounds), player < players.size

  claim if league.rounds(cycles) returns schedule
      and league.turns(player, cycles) returns own
      and index < own.size {
    match own[index] {
      :home(other) => hosts(schedule[index], player, other)
      :away(other) => hosts(schedule[index], other, player)
      :bye => schedule[index].bye == player
    }
  }
}

spec fn uses_ground_of(grounds: [Ground], host: Int, player: Int) -> Bool {
  host == player or grounds.has((host, player)) or grounds.has((player, host))
}

pub proof fn a_diary_agrees_with_the_rounds(
  league: League<Int>,
  players: [Int],
  grounds: [Ground],
  cycles: Size,
  player: Size,
  index: Size,
) {
  require is_league_of(league, players, grounds), player < players.size

  // An entry is a pairing of that round, at that ground.
  claim if league.rounds(cycles) returns schedule
      and league.diary(player, cycles) returns diary
      and index < diary.size
      and diary[index] is some(entry) {
    hosts(schedule[index], entry.home, entry.away) and uses_ground_of(grounds, entry.home, player)
  }

  // No pairing at that ground is left out.
  claim if league.rounds(cycles) returns schedule
      and league.diary(player, cycles) returns diary
      and index < diary.size {
    every pairing in schedule[index].pairings {
      if uses_ground_of(grounds, pairing.home, player) { diary[index] == pairing }
    }
  }

  if league.rounds(cycles) returns schedule and index < schedule.size {
    sharer = league.sharers[player]
    diary_entry(league, cycles, player, index)
    hosting_in_league(league, index, schedule[index], player)
    hosting_in_league(league, index, schedule[index], sharer)
    if sharer != player {
      never_home_together(league, index, schedule[index], player, sharer)
    }
  }
}

// The claims above only cover the calls that return, so these two show that calls are accepted.

pub proof fn sound_grounds_get_a_whole_schedule(
  players: [Int],
  grounds: [Ground],
  cycles: Size,
  player: Size,
  index: Size,
) {
  require is_numbered(players), player < players.size
  require sharing.are_sound(players.size, grounds, grounds.size)

  claim League(players, grounds) returns league and league.round_at(index) is not none
  claim if League(players, grounds) returns league and rounds(players, cycles) returns ordinary {
    league.turns(player, cycles) returns own
      and own.size == ordinary.size
      and league.diary(player, cycles) returns diary
      and diary.size == ordinary.size
  }
}

pub proof fn a_league_of_fewer_than_two_gets_an_empty_schedule(
  players: [Int],
  cycles: Size,
  index: Size,
) {
  require players.size < 2

  claim League(players, []) returns league
    and league.rounds(cycles) returns []
    and league.round_at(index) is none
    and (players.size == 0
      or league.turns(0, cycles) returns [] and league.diary(0, cycles) returns [])
}

// The rest are the rules for requests to open away.

pub proof fn nobody_who_asked_opens_at_home(
  players: [Int],
  grounds: [Ground],
  requests: [Int],
  player: Size,
) {
  require is_numbered(players), requests.has(player)

  claim if League.opening_away(players, grounds, requests) returns league {
    league.round_at(0) is some(round) and not is_home(round, player)
  }

  if League.opening_away(players, grounds, requests) returns league
      and league.round_at(0) returns some(round) {
    opening_side(league, round, player)
  }
}

// Two cycles are enough to look at, since the rounds come back after that.
pub proof fn requests_are_granted_if_any_reordering_will_do(
  players: [Int],
  grounds: [Ground],
  requests: [Int],
  rival: List<Int>,
) {
  require is_numbered(players), is_permutation(rival, players)
  require sharing.are_sound(players.size, grounds, grounds.size),
    asking.are_listed(players.size, requests)

  claim if rounds(rival, cycles: 2) returns schedule
      and has_no_clash(schedule, grounds)
      and grants(schedule[0], requests) {
    League.opening_away(players, grounds, requests) returns _
  }

  if rounds(rival, cycles: 2) returns schedule
      and has_no_clash(schedule, grounds)
      and grants(schedule[0], requests)
      and sharing.find_sharers(players.size, grounds) returns sharers
      and asking.find_askers(players.size, requests) returns asks {
    rival_keeps_apart(players, rival, schedule, sharers, grounds)
    rival_spares(rival, schedule[0], asks, requests)
  }
}

pub proof fn a_league_that_grants_every_request_is_kept(
  players: [Int],
  grounds: [Ground],
  requests: [Int],
  index: Size,
) {
  require is_numbered(players), asking.are_listed(players.size, requests)

  claim if League(players, grounds) returns usual
      and usual.round_at(0) returns some(first)
      and grants(first, requests) {
    League.opening_away(players, grounds, requests) returns league
      and league.round_at(index) == usual.round_at(index)
  }

  if League(players, grounds) returns usual
      and usual.round_at(0) returns some(first)
      and grants(first, requests) {
    prove every player in requests { not usual.order.is_host(player) } by {
      opening_side(usual, first, player)
    }
  }
}

spec fn grants(round: Round<Int>, requests: [Int]) -> Bool {
  every player in requests { not is_home(round, player) }
}

pub proof fn at_most_two_more_change_places_for_each_request(
  players: [Int],
  grounds: [Ground],
  requests: [Int],
) {
  require is_numbered(players)

  // A position that's given twice counts once.
  spec asker_count = range_list(0, players.size).count(player => requests.has(player))

  claim if League.opening_away(players, grounds, requests) returns league {
    league.order.moved() <= 2 * grounds.size + 2 * asker_count
  }

  if asking.find_askers(players.size, requests) returns asks {
    prove order.asker_count(asks) == asker_count
  }
}

// This covers the grounds' order too, and a request that's given twice.
pub proof fn the_order_of_the_requests_is_ignored(
  players: [Int],
  grounds: [Ground],
  shuffled: [Ground],
  requests: [Int],
  others: [Int],
  index: Size,
) {
  require is_numbered(players), are_among(grounds, shuffled), are_among(shuffled, grounds)
  require sharing.are_sound(players.size, shuffled, shuffled.size)
  require every player in requests { others.has(player) },
    every player in others { requests.has(player) }

  claim if League.opening_away(players, grounds, requests) returns league {
    League.opening_away(players, shuffled, others) returns other
      and league.round_at(index) == other.round_at(index)
  }

  if League(players, grounds) returns league and League(players, shuffled) returns other {
    same_sharers(league.sharers, other.sharers, grounds, shuffled)
  }

  if asking.find_askers(players.size, requests) returns asks
      and asking.find_askers(players.size, others) returns same {
    prove asks == same
  }
}

pub proof fn a_lone_participant_may_ask(players: [Int], requests: [Int]) {
  require players.size < 2, asking.are_listed(players.size, requests)

  claim League.opening_away(players, [], requests) returns league and league.round_at(0) is none
}
