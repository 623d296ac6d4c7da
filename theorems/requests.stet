// README.md's promises for requests to open away.
//
// These use the definitions in schedules.stet and grounds.stet too. request_checking.stet defines
// `are_listed`, which says that each request is a position in the list.
part of proved

// Definitions

spec fn grants(round: Round<Int>, requests: [Int]) -> Bool {
  every player in requests { not is_home(round, player) }
}

// Promise: nobody who asked is at home in the first round.

pub proof fn nobody_who_asked_opens_at_home(
  players: [Int],
  grounds: [Ground],
  requests: [Int],
  player: Size,
) {
  require is_numbered(players), requests.has(player)

  claim if League.opening_away(players, grounds, requests) returns league {
    league.round_at(0) is some(round) and not is_home(round, player)
  }

  if League.opening_away(players, grounds, requests) returns league
      and league.round_at(0) returns some(round) {
    opening_side(league, round, player)
  }
}

// Promise: sharers are still never at home together, the schedule is still that of a reordered
// list, and the views still agree. Those are the theorems in grounds.stet that require
// `is_league_of`, since they cover a league with requests too.

// Promise: requests are only refused as impossible if no reordering will do.

// Two cycles are enough to look at, since the rounds come back after that.
pub proof fn requests_are_granted_if_any_reordering_will_do(
  players: [Int],
  grounds: [Ground],
  requests: [Int],
  rival: List<Int>,
) {
  require is_numbered(players), is_permutation(rival, players)
  require sharing.are_sound(players.size, grounds, grounds.size),
    request_checking.are_listed(players.size, requests)

  claim if rounds(rival, cycles: 2) returns schedule
      and has_no_clash(schedule, grounds)
      and grants(schedule[0], requests) {
    League.opening_away(players, grounds, requests) returns _
  }

  if rounds(rival, cycles: 2) returns schedule
      and has_no_clash(schedule, grounds)
      and grants(schedule[0], requests)
      and sharing.find_sharers(players.size, grounds) returns sharers
      and request_checking.find_askers(players.size, requests) returns asks {
    rival_keeps_apart(players, rival, schedule, sharers, grounds)
    rival_grants(rival, schedule[0], asks, requests)
  }
}

// Promise: a league that grants every request is kept, and at most two more change places for each.

pub proof fn a_league_that_grants_every_request_is_kept(
  players: [Int],
  grounds: [Ground],
  requests: [Int],
  index: Size,
) {
  require is_numbered(players), request_checking.are_listed(players.size, requests)

  claim if League(players, grounds) returns usual
      and usual.round_at(0) returns some(first)
      and grants(first, requests) {
    League.opening_away(players, grounds, requests) returns league
      and league.round_at(index) == usual.round_at(index)
  }

  if League(players, grounds) returns usual
      and usual.round_at(0) returns some(first)
      and grants(first, requests) {
    prove every player in requests { not usual.order.opens_at_home_spec(player) } by {
      opening_side(usual, first, player)
    }
  }
}

pub proof fn at_most_two_more_change_places_for_each_request(
  players: [Int],
  grounds: [Ground],
  requests: [Int],
) {
  require is_numbered(players)

  // A position that's given twice counts once.
  spec asker_count = range_list(0, players.size).count(player => requests.has(player))

  claim if League.opening_away(players, grounds, requests) returns league {
    league.order.moved() <= 2 * grounds.size + 2 * asker_count
  }

  if request_checking.find_askers(players.size, requests) returns asks {
    prove order.asker_count(asks) == asker_count
  }
}

// Promise: the order of the requests makes no difference.

// This covers the grounds' order too, and a request that's given twice.
pub proof fn the_order_of_the_requests_is_ignored(
  players: [Int],
  grounds: [Ground],
  shuffled: [Ground],
  requests: [Int],
  others: [Int],
  index: Size,
) {
  require is_numbered(players), are_among(grounds, shuffled), are_among(shuffled, grounds)
  require sharing.are_sound(players.size, shuffled, shuffled.size)
  require every player in requests { others.has(player) },
    every player in others { requests.has(player) }

  claim if League.opening_away(players, grounds, requests) returns league {
    League.opening_away(players, shuffled, others) returns other
      and league.round_at(index) == other.round_at(index)
  }

  if League(players, grounds) returns league and League(players, shuffled) returns other {
    same_sharers(league.sharers, other.sharers, grounds, shuffled)
  }

  if request_checking.find_askers(players.size, requests) returns asks
      and request_checking.find_askers(players.size, others) returns same {
    prove asks == same
  }
}

// Promise: a lone participant may ask.

pub proof fn a_lone_participant_may_ask(players: [Int], requests: [Int]) {
  require players.size < 2, request_checking.are_listed(players.size, requests)

  claim League.opening_away(players, [], requests) returns league and league.round_at(0) is none
}
