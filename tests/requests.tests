// Requests to open away, as a program that imports the package sees them.
import random
import round_robin { FaultyGround, Ground, League, RefusedRequests }
import sim
import ./budgets
import ./helpers {
  all_sharings, check_each_participant, clashes, is_home, moved, reordered, written, written_diary,
}
import ./numbered { numbered }

fn fixtures(letters: Str, grounds: [Ground], requests: [Int], cycles: Size) -> Text {
  League.opening_away(letters.char_list(), grounds, requests).rounds(cycles).map(written).join("; ")
}

test fixtures {
  "ABCD", [], [2, 3], 2     => "AD BC; DB CA; CD AB; DC BA; BD AC; DA CB"
  "ABCD", [], [], 2         => "AD BC; DB CA; CD AB; DC BA; BD AC; DA CB"
  "ABCDE", [], [0, 2, 4], 1 => "BE DC (A); CA ED (B); DB AE (C); EC BA (D); AD CB (E)"
  "ABCD", [], [0], 0        => ""
  "A", [], [0], 3           => ""
  "", [], [], 3             => ""
}

test "in an even field, a sharer who asks changes places with the other, and nobody else moves" {
  expect fixtures("ABCDEF", [(1, 2)], [1], cycles: 1)
    == "AF CE DB; FC BA ED; BF DC AE; FD EB CA; EF AD BC"
}

test "two who ask and don't share each get a stand-in" {
  expect fixtures("ABCDEF", [], [0, 3], cycles: 1)
    == "CF BD EA; FB AC DE; AF EB CD; FE DA BC; DF CE AB"
}

test "when both sharers ask in an odd field, their ground is free in the first round alone" {
  league = League.opening_away("ABCDE".char_list(), [(1, 2)], requests: [1, 2])
  expect league.rounds().map(written).join("; ")
    == "DC AE (B); EB CA (D); AD BC (E); CE DB (A); BA ED (C)"

  expect written_diary(league.diary(each(1, 2))) == "free, CA, BC, CE, BA"
}

test "when two sharers are the whole field, one may ask but not both" {
  letters = "AB".char_list()
  league = League.opening_away(letters, [(0, 1)], requests: [0])
  expect league.rounds(cycles: 3).map(written) == ["BA", "AB", "BA"]
  expect written_diary(league.diary(each(0, 1), cycles: 3)) == "BA, AB, BA"

  expect League.opening_away(letters, [(0, 1)], requests: [0, 1]) fails RefusedRequests(e)
    and "{e}" == "the requests to open away are refused, because they can't all be granted"
}

fn first_hosts(size: Size, grounds: [Ground], requests: [Int]) -> List<Int> {
  league = League.opening_away(numbered(size), grounds, requests)
  round = league.round_at(0) else panic("expected a round")
  numbered(size).filter(player => is_home(round, player))
}

test first_hosts {
  2, [], [0]          => [1]
  4, [], [0, 1]       => [2, 3]
  5, [], [0, 1, 3]    => [2, 4]
  4, [(1, 2)], [1]    => [0, 2]
  4, [(0, 1)], [1, 2] => [0, 3]
}

test "one exchange grants one request, however often it's made" {
  players = numbered(4)
  league = League.opening_away(players, [], requests: [0])
  list = reordered(league, 4)
  schedule = league.rounds(cycles: 2)
  expect not is_home(schedule[0], 0)
  expect moved(list) == 2 and schedule == round_robin.rounds(list, cycles: 2)
  expect league.rounds() == schedule[..3]
  expect League.opening_away(players, [], requests: [0, 0]).rounds(cycles: 2) == schedule
}

test "two sharers who both ask in an odd field get the bye and an away match" {
  size = each(3, 5, 7)
  grounds: List<Ground> = [(1, 2)]
  schedule = League.opening_away(numbered(size), grounds, requests: [1, 2]).rounds(cycles: 2)
  expect schedule[0].bye == 1 and not is_home(schedule[0], 2)
  expect clashes(schedule, grounds) == 0
}

test "the order of the requests makes no difference" {
  expect fixtures("ABCD", [], [1, 0], 2) == fixtures("ABCD", [], [0, 1], 2)
}

test "twenty clubs get a shared ground and two requests, and every call agrees" {
  players = numbered(20)
  grounds: List<Ground> = [(2, 4)]
  league = League.opening_away(players, grounds, requests: [7, 11])
  schedule = league.rounds(cycles: 2)
  expect not is_home(schedule[0], 7) and not is_home(schedule[0], 11)
  expect clashes(schedule, grounds) == 0 and moved(reordered(league, 20)) <= 6
  for index, round in schedule { expect league.round_at(index) == round }
  check_each_participant(league, 20, grounds, cycles: 2)
  expect league.diary(7, cycles: 2)[0] is none
}

fn refusal(size: Size, grounds: [Ground], requests: [Int]) -> RefusedRequests? {
  players = numbered(size)
  _ = League.opening_away(players, grounds, requests) catch RefusedRequests(e) { return e }
  none
}

test refusal {
  4, [], [0, 1, 2]                  => :impossible
  5, [], [0, 1, 2, 3]               => :impossible
  4, [], [0, 1, 0, 1, 0]            => none
  6, [], [1, 6, -1]                 => :not_in_list(6)
  6, [], [-1, 6]                    => :not_in_list(-1)
  6, [], [0, 1, 2, 3, 9]            => :not_in_list(9)
  6, [], [Int.min_value()]          => :not_in_list(Int.min_value())
  6, [], [Int.max_value()]          => :not_in_list(Int.max_value())
  1, [], [1]                        => :not_in_list(1)
  0, [], [0]                        => :not_in_list(0)

  // In an even field, one of a ground's two sharers is at home in every round.
  6, [(0, 1)], [0, 1]               => :impossible
  6, [(0, 1)], [2, 3, 4]            => :impossible

  // An odd field has just one bye in a round, so just one ground can be spared.
  7, [(0, 1), (2, 3)], [0, 1, 2, 4] => none
  7, [(0, 1), (2, 3)], [0, 1, 2, 3] => :impossible
  7, [(0, 1), (2, 3)], [0, 1, 4, 5] => :impossible
}

test "a faulty ground is refused ahead of any request" {
  requests: List<Int> = each([9], [0, 1, 2, 3], [])
  expect League.opening_away(numbered(6), [(3, 3)], requests) fails FaultyGround {
    index: 0,
    reason: :same_twice,
    position: 3,
  }
}

test "requests are refused with no cycles, and ahead of too many rounds" {
  cycles = each(0, 1 << 48)
  expect fixtures("ABCD", [], [4], cycles) fails :not_in_list(4)
  expect fixtures("ABCD", [], [0, 1, 2], cycles) fails :impossible
}

fn message(requests: [Int]) -> Text {
  _ = League.opening_away(numbered(6), [], requests) catch e { return "{e}" }
  "accepted"
}

test message {
  [1, 6, -1]   => "the requests to open away are refused, because position 6 is not in the list"
  [0, 1, 2, 3] => "the requests to open away are refused, because they can't all be granted"
}

unique type Club { badge: Int }

fn league_of(clubs: [Club]) -> League<Club> {
  requests: List<Int> = [0]
  League.opening_away(clubs, [], requests)
}

test "participants needn't be copyable, and a league outlives its list of requests" {
  clubs = [Club { badge: 7 }, Club { badge: 9 }]
  expect league_of(clubs).rounds()[0].pairings[0].away.badge == 7
}

fn grants(league: League<Int>, requests: [Int]) -> Bool {
  round = league.round_at(0) else return true
  not requests.any(player => is_home(round, player))
}

// Checks the rules for requests that can be granted, by looking only at what the calls return.
// No position is in `requests` twice.
fn check_granted(size: Size, grounds: [Ground], requests: [Int]) {
  players = numbered(size)
  league = League.opening_away(players, grounds, requests)
  schedule = league.rounds(cycles: 2)
  expect grants(league, requests) and clashes(schedule, grounds) == 0

  list = reordered(league, size)
  expect list.sorted() == players and schedule == round_robin.rounds(list, cycles: 2)
  expect moved(list) <= 2 * grounds.size + 2 * requests.size

  usual = League(players, grounds)
  if grants(usual, requests) { expect list == reordered(usual, size) }

  turned = grounds.reversed().map(((a, b)) => (b, a))
  other = League.opening_away(players, turned, requests.reversed() + requests)
  expect reordered(other, size) == list
}

fn all_orders(players: [Int]) -> List<List<Int>> {
  if players.is_empty() { return [[]] }
  players.flat_map(first => {
    all_orders(players.filter(player => player != first)).map(rest => rest + [first])
  })
}

expect Set.of(all_orders(numbered(5))).size == 120

// For each player, the rounds of two cycles in which it's at home.
fn home_rounds(list: [Int]) -> List<Set<Int>> {
  var at_home = List.filled(list.size, Set<Int>())
  for index, round in round_robin.rounds(list, cycles: 2) {
    for pairing in round.pairings { at_home[pairing.home].add(index) }
  }

  at_home
}

// Tries every reordering, and returns who doesn't open at home in each that has no clash.
fn openings_by_search(orders: [List<Set<Int>>], grounds: [Ground]) -> Set<List<Bool>> {
  var found = Set<List<Bool>>()
  for at_home in orders {
    if grounds.all(((a, b)) => not at_home[a].has_any(at_home[b])) {
      found.add(at_home.map(rounds => not rounds.has(0)))
    }
  }

  found
}

// README.md's account of how many can ask.
fn has_room(size: Size, grounds: [Ground], requests: [Int]) -> Bool {
  closed = grounds.count(((a, b)) => requests.has(a) and requests.has(b))
  unasked = grounds.count(((a, b)) => not requests.has(a) and not requests.has(b))
  closed <= size % 2 and requests.size + unasked <= size.ceil_div(2)
}

test "any requests in a small field are granted, unless a search finds that no reordering will do" {
  size = each(0..=7)
  players = numbered(size)
  orders = all_orders(players).map(list => home_rounds(list))
  for grounds in all_sharings(players) {
    openings = openings_by_search(orders, grounds)
    for chosen in 0..(1 << size) {
      requests = players.filter(player => (chosen >> player) % 2 == 1)
      is_possible = openings.any(is_spared => requests.all(player => is_spared[player]))
      expect is_possible == has_room(size, grounds, requests)
      if is_possible {
        check_granted(size, grounds, requests)
      } else {
        expect refusal(size, grounds, requests) == :impossible
      }
    }
  }
}

type Field = Size where 2 <= it <= 40

// The grounds and requests are read off a hidden draw, so there's a reordering that will do.
test "requests that some draw grants in a larger field are granted" (size: Field, seed: u64) {
  var rng = random.new(seed), draw = numbered(size)
  rng.shuffle(edit draw)
  at_home = home_rounds(draw)
  is_full = each(false, true)

  var grounds = List<Ground>(), unshared = numbered(size)
  while unshared.pop() is some(a) {
    if unshared.find_where(b => not at_home[a].has_any(at_home[b])) is some(at)
        and rng.below(2) == 0 {
      grounds.push((a, unshared.remove(at)))
    }
  }

  var requests = List<Int>()
  for player in draw {
    if not at_home[player].has(0) and (is_full or rng.below(2) == 0) { requests.push(player) }
  }

  check_granted(size, grounds, requests)
  league = League.opening_away(numbered(size), grounds, requests)
  for index, round in league.rounds(cycles: 2) { expect league.round_at(index) == round }
  check_each_participant(league, size, grounds, cycles: 2)
}

test "a league with requests allocates in proportion to its field, however often they're repeated" {
  size = each(2, 3, 4, 33, 300, 301)
  players = numbered(size)
  requests = List.filled_by(20 * size, index => index % (size / 2))

  // It may work out two orders, since it tries the usual one first.
  expect sim.bytes_allocated(() => { _ = League.opening_away(players, [], requests) })
    <= 2 * size * budgets.participant
}
