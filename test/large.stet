// Runs the package on sizes where work that outgrew its result would take minutes or years, and
// fails a check that goes over its limit on CPU time.
import round_robin { FaultyGround, Ground, League, RefusedRequests, TooManyRounds }
import tasks
import ../tests/numbered { numbered }

// The slowest check takes about a fiftieth of this, which leaves room for a slower machine.
const cpu_limit = 5s

const largest_size: Size = 1 << 56

fn check(holds: Bool, rule: Str) {
  if holds { return }
  Log.line("expected that {rule}")
  panic("a rule was broken")
}

// This makes nine million pairings.
fn check_whole_schedule(size: Size) {
  players = numbered(size)
  var has_hosted = List.filled(size * size, false), was_home = List<Bool?>.filled(size, none)
  var pairings = 0, repeats = 0
  for round in round_robin.rounds(players, cycles: 2) {
    for pairing in round.pairings {
      cell = pairing.home * size + pairing.away
      check(pairing.home != pairing.away and not has_hosted[cell], "each pairing is new")
      has_hosted[cell] = true
      pairings += 1

      if replace(edit was_home[pairing.home], true) == true { repeats += 1 }
      if replace(edit was_home[pairing.away], false) == false { repeats += 1 }
    }
  }

  check(pairings == size * (size - 1), "everyone hosts everyone else")
  check(repeats == if size % 2 == 1 { 0 } else { 2 * (size - 2) }, "repeats are at their minimum")
}

// The whole schedule would have a million million pairings.
fn check_parts_of_a_huge_schedule(size: Size) {
  players = numbered(size)
  for position in [0, 777, size - 1] {
    turns = round_robin.turns(players, position, cycles: 2)
    check(turns.size == 2 * round_robin.rounds_per_cycle(size), "there's a turn for each round")
    check(turns.count(turn => turn is :bye) == 2 * (size % 2), "byes come once per odd cycle")
  }

  round = round_robin.round_at(players, 777) else panic("expected a round")
  check(round.pairings.size == size / 2, "one round can be had alone")
  check(round.bye == if size % 2 == 1 { 777 } else { none }, "the bye moves on with each round")
}

fn check_late_rounds(size: Size) {
  players = numbered(size)
  period = 2 * round_robin.rounds_per_cycle(size)
  for index in [1 << 40, Size.max_items(), largest_size - 1, largest_size] {
    early = round_robin.round_at(players, index % period) else panic("expected a round")
    check(round_robin.round_at(players, index) == early, "rounds come back every second cycle")
  }
}

fn check_many_cycles(size: Size) {
  cycles = 500_000
  players = numbered(size)
  hosted = round_robin.rounds(players, cycles)
    .sum(round => round.pairings.count(pairing => pairing.home == 0))
  check(hosted == (size - 1) * cycles / 2, "half of the meetings are at home")

  turns = round_robin.turns(players, 0, cycles)
  check(turns.count(turn => turn is :home(_)) == hosted, "turns agree with rounds")
}

fn check_too_few_to_meet(size: Size) {
  players = numbered(size)
  for count in [1 << 40, Size.max_items() - 1, largest_size] {
    check(round_robin.rounds(players, cycles: count).is_empty(), "there are no rounds")
    check(round_robin.round_at(players, index: count) is none, "there's no late round")
    for position in 0..size {
      check(round_robin.turns(players, position, cycles: count).is_empty(), "there are no turns")
    }
  }
}

// This makes the calls once for each participant, so none of them can afford to visit the field.
fn check_no_cycles(size: Size) {
  players = numbered(size)
  for position in 0..size {
    check(round_robin.rounds(players, cycles: 0).is_empty(), "no cycles have no rounds")
    check(round_robin.turns(players, position, cycles: 0).is_empty(), "no cycles have no turns")
  }
}

// Each position in the first half shares with one in the second, so nearly every ground clashes.
fn halves(size: Size) -> List<Ground> {
  List.filled_by(size / 2, position => (position, position + size / 2))
}

fn check_parts_of_a_huge_league(size: Size) {
  players = numbered(size)
  grounds = halves(size)
  league = League(players, grounds)

  round = league.round_at(largest_size) else panic("expected a round")
  var is_home = List.filled(size, false)
  for pairing in round.pairings { is_home[pairing.home] = true }
  for (a, b) in grounds {
    check(not (is_home[a] and is_home[b]), "sharers aren't at home together")
    check(is_home[a] or is_home[b] or round.bye == a or round.bye == b, "a shared ground is used")
  }

  length = round_robin.rounds_per_cycle(size)
  check(league.turns(777).size == length, "there's a turn for each round")
  diary = league.diary(777)
  check(diary.size == length, "there's an entry for each round")
  check(diary.count(entry => entry is none) == size % 2, "only an odd field leaves a ground free")
}

fn check_whole_league(size: Size) {
  players = numbered(size)
  grounds = halves(size)
  var last_hosted = List.filled(size, -1)
  for index, round in League(players, grounds).rounds(cycles: 2) {
    for pairing in round.pairings { last_hosted[pairing.home] = index }
    clash = grounds.any(((a, b)) => last_hosted[a] == index and last_hosted[b] == index)
    check(not clash, "sharers aren't at home together")
  }
}

fn check_last_ground_is_faulty(size: Size) {
  _ = League(numbered(size), halves(size) + [(size - 1, 0)]) catch e {
    check(e.index == size / 2 and e.reason is :already_in_a_ground, "the last ground is refused")
    return
  }

  check(false, "a faulty ground is refused")
}

fn first_hosts(size: Size, grounds: [Ground], requests: [Int]) -> List<Bool> {
  players = numbered(size)
  league = League.opening_away(players, grounds, requests)
  round = league.round_at(0) else panic("expected a round")
  var is_home = List.filled(size, false)
  for pairing in round.pairings { is_home[pairing.home] = true }
  is_home
}

// The first half asks, rounded up, so every stand-in is far down the list.
fn check_half_ask(size: Size) {
  count = size - size / 2
  for position, is_home in first_hosts(size, [], numbered(count)) {
    check(is_home == (position >= count), "just those who didn't ask open at home")
  }
}

// In an odd field the last request is from a sharer of one who has asked already.
fn check_all_share_and_half_ask(size: Size) {
  grounds = halves(size)
  requests = numbered(size - size / 2)
  is_home = first_hosts(size, grounds, requests)
  check(not requests.any(position => is_home[position]), "nobody who asked opens at home")
  check(not grounds.any(((a, b)) => is_home[a] and is_home[b]), "sharers aren't at home together")
}

fn check_one_too_many_ask(size: Size) {
  _ = first_hosts(size, [], numbered(size - size / 2 + 1)) catch RefusedRequests(e) {
    check(e is :impossible, "the requests can't all be granted")
    return
  }

  check(false, "too many requests are refused")
}

fn run(
  name: Str,
  sizes: [Size],
  job: concurrent fn(Size) fails TooManyRounds | FaultyGround | RefusedRequests,
) {
  for size in sizes {
    tasks.isolated(limits: tasks.Limits { cpu: :total(cpu_limit) }, () => job(size)) catch e {
      Log.line("{name}, in a field of {size}: {e}")
      panic("a check didn't finish")
    }
  }
}

fn main() {
  run("a whole schedule", [3000, 3001], check_whole_schedule)
  run("parts of a huge schedule", [1_000_000, 1_000_001], check_parts_of_a_huge_schedule)
  run("late rounds", [2, 3, 4, 5, 1_000_000, 1_000_001], check_late_rounds)
  run("many cycles", [2, 3, 4], check_many_cycles)
  run("too few to meet", [0, 1], check_too_few_to_meet)
  run("no cycles", [1_000_000, 1_000_001], check_no_cycles)
  run("parts of a huge league", [1_000_000, 1_000_001], check_parts_of_a_huge_league)
  run("a whole league", [3000, 3001], check_whole_league)
  run("a faulty last ground", [1_000_000, 1_000_001], check_last_ground_is_faulty)
  run("half ask to open away", [1_000_000, 1_000_001], check_half_ask)
  run("all share and half ask", [1_000_000, 1_000_001], check_all_share_and_half_ask)
  run("one too many ask", [1_000_000, 1_000_001], check_one_too_many_ask)
}
