// Shared grounds, as a program that imports the package sees them.
import random
import round_robin { FaultyGround, Ground, GroundFault, League, Pairing, TooManyRounds }
import sim
import tasks
import ./budgets
import ./helpers {
  all_sharings, check_each_participant, clashes, is_home, moved, reordered, repeaters, written,
  written_diary,
}
import ./numbered { numbered }

fn refusal(size: Size, grounds: [Ground]) -> (Int, GroundFault, Int)? {
  _ = League(numbered(size), grounds) catch e { return (e.index, e.reason, e.position) }
  none
}

test refusal {
  6, [(0, 1), (2, 6)]         => (1, :not_in_list, 6)
  6, [(7, 7)]                 => (0, :not_in_list, 7)
  6, [(3, 3)]                 => (0, :same_twice, 3)
  6, [(0, 1), (2, 1), (9, 9)] => (1, :already_in_a_ground, 1)
  6, [(0, 1), (1, 0)]         => (1, :already_in_a_ground, 1)
  1, [(0, 1)]                 => (0, :not_in_list, 1)
  1, [(0, 0)]                 => (0, :same_twice, 0)
  0, [(0, 1)]                 => (0, :not_in_list, 0)
  6, [(-1, 6)]                => (0, :not_in_list, -1)
  6, [(0, 1), (1, 6)]         => (1, :not_in_list, 6)
  6, [(0, 1), (1, 1)]         => (1, :same_twice, 1)
  6, [(5, 0), (1, 4), (3, 2)] => none
  0, []                       => none
}

test "a position at either end of Int is refused, and doesn't panic" {
  position = each(Int.min_value(), Int.max_value())
  expect League(numbered(6), [(0, position)]) fails FaultyGround(e) and e.position == position
}

fn count_rounds(grounds: [Ground], cycles: Size) -> Size {
  League(numbered(6), grounds).rounds(cycles).size
}

test "a faulty ground is refused with no cycles, and ahead of too many rounds" {
  grounds: List<Ground> =
    each([(0, 1), (2, 6)], [(7, 7)], [(3, 3)], [(0, 1), (2, 1), (9, 9)], [(0, 1), (1, 0)])
  expect count_rounds(grounds, each(0, 1 << 48)) fails FaultyGround(e)
    and refusal(6, grounds) == (e.index, e.reason, e.position)
}

fn message(grounds: [Ground]) -> Text {
  _ = League(numbered(6), grounds) catch e { return "{e}" }
  "accepted"
}

test message {
  [(0, 1), (2, 6)] => "ground 1 is refused, because position 6 is not in the list"
  [(3, 3)]         => "ground 0 is refused, because position 3 is given twice"
  [(0, 4), (2, 4)] => "ground 1 is refused, because position 4 is already in an earlier ground"
}

fn refusal_by_search(size: Size, grounds: [Ground]) -> (Int, GroundFault, Int)? {
  for index, (first, second) in grounds {
    for position in [first, second] {
      if position < 0 or position >= size { return (index, :not_in_list, position) }
    }

    if first == second { return (index, :same_twice, first) }
    for position in [first, second] {
      if grounds[..index].any(earlier => earlier.0 == position or earlier.1 == position) {
        return (index, :already_in_a_ground, position)
      }
    }
  }

  none
}

test "any three grounds are refused just as a plain search would refuse them" {
  size = each(0..=6)
  var choices = List<Ground>()
  for first in -1..=size {
    for second in -1..=size { choices.push((first, second)) }
  }

  for a in choices {
    for b in choices {
      for c in choices {
        expect refusal(size, [a, b, c]) == refusal_by_search(size, [a, b, c])
      }
    }
  }
}

fn fixtures(letters: Str, grounds: [Ground], cycles: Size) -> Text {
  League(letters.char_list(), grounds).rounds(cycles).map(written).join("; ")
}

test fixtures {
  "ABCD", [(1, 2)], 2          => "AD BC; DB CA; CD AB; DC BA; BD AC; DA CB"
  "ABCD", [], 2                => "AD BC; DB CA; CD AB; DC BA; BD AC; DA CB"
  "ABCDE", [(4, 0), (1, 2)], 1 => "BE DC (A); CA ED (B); DB AE (C); EC BA (D); AD CB (E)"
  "ABCD", [(1, 3)], 0          => ""
  "A", [], 3                   => ""
  "", [], 3                    => ""
}

test "in an odd field, a ground that didn't clash may move when another does" {
  expect fixtures("ABCDEFG", [(2, 3)], cycles: 1)
    == "BG FC DE (A); CA GD EF (B); DB AE FG (C); EC BF GA (D); FD CG AB (E); GE DA BC (F); "
      + "AF EB CD (G)"

  expect fixtures("ABCDEFG", [(2, 3), (0, 4)], cycles: 1)
    == "DG FC AE (B); CB GA EF (D); AD BE FG (C); EC DF GB (A); FA CG BD (E); GE AB DC (F); "
      + "BF ED CA (G)"
}

fn diary(letters: Str, grounds: [Ground], position: Size, cycles: Size) -> Text {
  written_diary(League(letters.char_list(), grounds).diary(position, cycles))
}

test diary {
  "ABCD", [(1, 2)], 1, 2          => "BC, CA, CD, BA, BD, CB"
  "ABCD", [(1, 2)], 2, 2          => "BC, CA, CD, BA, BD, CB"
  "ABCD", [(1, 2)], 0, 2          => "AD, free, AB, free, AC, free"
  "ABCD", [], 1, 2                => "BC, free, free, BA, BD, free"
  "ABCDE", [(4, 0), (1, 2)], 0, 1 => "free, ED, AE, EC, AD"
  "ABCDE", [(4, 0), (1, 2)], 4, 1 => "free, ED, AE, EC, AD"
  "ABCDE", [(4, 0), (1, 2)], 3, 1 => "DC, free, DB, free, free"
  "ABCD", [(1, 3)], 1, 0          => ""
  "A", [], 0, 3                   => ""
}

test "a league says how many participants it has, and a bye isn't one" {
  size = each(0, 1, 4, 5)
  players = List.filled(size, "a club")
  grounds: List<Ground> = if size >= 4 and each(false, true) { [(1, 3)] } else { [] }
  requests: List<Int> = if size >= 1 and each(false, true) { [0] } else { [] }
  expect League(players, grounds).participant_count() == size
  expect League.opening_away(players, grounds, requests).participant_count() == size
}

unique type Club { badge: Int }

test "participants needn't be copyable" {
  clubs = [Club { badge: 7 }, Club { badge: 9 }]
  league = League(clubs, [(0, 1)])
  expect league.rounds()[0].pairings[0].away.badge == 9
  expect league.round_at(1) is some(replay) and replay.pairings[0].home.badge == 9
  expect league.turns(1)[0] is :away(host) and host.badge == 7
  expect league.diary(1)[0] is some(pairing) and pairing.home.badge == 7
}

test "participants may themselves be borrowed" {
  clubs: List<Str> = "Leeds York Hull".words().list()
  expect League(clubs, [(0, 1)]).diary(0)[0] is some(pairing) and pairing.home == "York"
}

test "participants who are equal, or none, are told apart by position" {
  seeds: List<Int?> = [none, none, none, none]
  league = League(seeds, [(1, 2)])
  expect league.diary(0).map(entry => entry is none) == [false, true, false]
  expect league.diary(1).all(entry => entry is not none)
}

fn league_of(clubs: [Text]) -> League<Text> {
  grounds: List<Ground> = [(1, 2)]
  League(clubs, grounds)
}

test "a league outlives its list of grounds" {
  clubs: List<Text> = ["Leeds", "York", "Hull", "Bath"]
  expect league_of(clubs).rounds()[0].pairings[1].away == "Hull"
}

test "too many rounds are refused as they are without grounds" {
  league = League(numbered(4), [(1, 3)])
  cycles = 1 << 48
  expect league.rounds(cycles) fails TooManyRounds(e)
    and e.cycles == cycles
    and e.rounds_per_cycle == 3
  expect league.turns(1, cycles) fails TooManyRounds(e)
    and e.cycles == cycles
    and e.rounds_per_cycle == 3

  expect league.diary(1, cycles) fails TooManyRounds(e)
    and e.cycles == cycles
    and e.rounds_per_cycle == 3
}

test "fewer than two participants have no round to look up" {
  expect League(numbered(each(0, 1)), []).round_at(0) is none
}

test "a lone participant has no turns" { expect League(['A'], []).turns(0, cycles: 3).is_empty() }

test "a position that isn't in the list panics, even if there would be no entries" {
  wants_diary = each(false, true)
  size = each(0..=3)
  position = size + each(0, 1)
  cycles = each(0, 1)
  sim.allow_panics(1)
  expect tasks.isolated(() => {
    league = League(numbered(size), [])
    if wants_diary {
      league.diary(position, cycles).size
    } else {
      league.turns(position, cycles).size
    }
  }) fails tasks.StopReport { reason: :panic, .. }
}

fn free_rounds(entries: [Pairing<Int>?]) -> Int { entries.count(entry => entry is none) }

test "a clash that only the second cycle has is avoided from the first" {
  players = numbered(4)
  grounds: List<Ground> = [(1, 3)]
  expect clashes(round_robin.rounds(players, cycles: 1), grounds) == 0
  expect clashes(round_robin.rounds(players, cycles: 2)[3..4], grounds) == 1

  league = League(players, grounds)
  list = reordered(league, 4)
  schedule = league.rounds(cycles: 2)
  expect moved(list) == 2 and schedule == round_robin.rounds(list, cycles: 2)
  expect schedule.all(round => is_home(round, 1) != is_home(round, 3))
  expect league.rounds() == schedule[..3]
}

test "one exchange rids twenty clubs of 17 clashes" {
  players = numbered(20)
  grounds: List<Ground> = [(2, 4)]
  expect clashes(round_robin.rounds(players, cycles: 2), grounds) == 17

  league = League(players, grounds)
  schedule = league.rounds(cycles: 2)
  expect clashes(schedule, grounds) == 0 and moved(reordered(league, 20)) == 2
  expect repeaters(schedule).size == 36
  for index, round in schedule { expect league.round_at(index) == round }
  check_each_participant(league, 20, grounds, cycles: 2)
  entries = league.diary(2, cycles: 2)
  expect entries.size == 38 and free_rounds(entries) == 0
  expect league.round_at(38_000_000) == schedule[0]
}

test "an odd field with three grounds keeps its sides and its byes" {
  players = numbered(7)
  grounds: List<Ground> = [(0, 2), (1, 5), (3, 6)]
  league = League(players, grounds)
  schedule = league.rounds(cycles: 2)
  expect clashes(schedule, grounds) == 0 and repeaters(schedule).is_empty()
  for cycle in schedule.chunks(7) {
    expect players.all(player => cycle.count(round => round.bye == player) == 1)
  }

  expect League(players, [(6, 3), (2, 0), (5, 1)]).rounds(cycles: 2) == schedule
  for (sharer, _) in grounds {
    expect league.diary(sharer, cycles: 2).chunks(7).map(free_rounds) == [1, 1]
  }
}

test "when all of an even field shares, each ground has one pairing in every round" {
  league = League(numbered(6), [(0, 2), (1, 3), (4, 5)])
  (a, b) = each((0, 2), (1, 3), (4, 5))
  expect league.rounds(cycles: 2).all(round => is_home(round, a) != is_home(round, b))
  expect free_rounds(league.diary(a, cycles: 2)) == 0
}

// Checks that a league has no clash, plays the ordinary schedule of a reordered list in every view,
// moves no more participants than it may, and ignores the order of its grounds.
fn check_league(size: Size, grounds: [Ground]) {
  players = numbered(size)
  league = League(players, grounds)
  schedule = league.rounds(cycles: 3)
  expect clashes(schedule, grounds) == 0

  list = reordered(league, size)
  expect list.sorted() == players
  expect schedule == round_robin.rounds(list, cycles: 3)
  expect league.rounds() == round_robin.rounds(list)
  for index, round in schedule { expect league.round_at(index) == round }
  check_each_participant(league, size, grounds, cycles: 3)

  needs_reordering = clashes(round_robin.rounds(players, cycles: 3), grounds) > 0
  expect moved(list) <= if needs_reordering { 2 * grounds.size } else { 0 }

  expect League(players, grounds.reversed()).rounds(cycles: 3) == schedule
  expect League(players, grounds.map(((a, b)) => (b, a))).rounds(cycles: 3) == schedule
}

test "every way to share grounds in a small field keeps the rules" {
  size = each(0..=9)
  for grounds in all_sharings(numbered(size)) { check_league(size, grounds) }
}

type Field = Size where it <= 40

test "random grounds in a larger field keep the rules" (size: Field, seed: u64) {
  var rng = random.new(seed), players = numbered(size)
  rng.shuffle(edit players)
  count = each(min(1, size / 2), rng.below(size / 2 + 1), size / 2)
  check_league(size, List.filled_by(count, index => (players[2 * index], players[2 * index + 1])))
}

test "a league allocates in proportion to its field, and its calls to what they return" {
  size = each(2, 3, 4, 33, 300, 301)
  cycles = each(0, 1, 2, 7)
  players = numbered(size)
  grounds = List<Ground>.filled_by(size / 2, position => (position, position + size / 2))
  expect sim.bytes_allocated(() => { _ = League(players, grounds) }) <= size * budgets.participant

  league = League(players, grounds)
  count = cycles * round_robin.rounds_per_cycle(size)
  per_round = budgets.round + size / 2 * budgets.pairing
  expect sim.bytes_allocated(() => { _ = league.rounds(cycles) }) <= count * per_round
  expect sim.bytes_allocated(() => { _ = league.round_at(count) }) <= per_round
  expect sim.bytes_allocated(() => { _ = league.turns(size / 2, cycles) }) <= count * budgets.turn
  expect sim.bytes_allocated(() => { _ = league.diary(size / 2, cycles) }) <= count * budgets.entry
}
