// The ordinary schedule, as a program that imports the package sees it.
import round_robin {
  Pairing, Round, TooManyRounds, Turn, round_at, rounds, rounds_per_cycle, turns,
}
import sim
import tasks
import ./budgets
import ./helpers { repeaters, turn_by_search, written }
import ./numbered { numbered }

fn fixtures(letters: Str, cycles: Size = 1) -> List<Text> {
  rounds(letters.char_list(), cycles).map(written)
}

expect fixtures("AB") == ["AB"]
expect fixtures("ABC") == ["BC (A)", "CA (B)", "AB (C)"]
expect fixtures("ABCD") == ["AD BC", "DB CA", "CD AB"]
expect fixtures("ABCDEF") == ["AF BE DC", "FB CA ED", "CF DB AE", "FD EC BA", "EF AD CB"]

expect fixtures("ABCDEFG").join("; ")
  == "BG FC DE (A); CA GD EF (B); DB AE FG (C); EC BF GA (D); FD CG AB (E); GE DA BC (F); "
    + "AF EB CD (G)"

fn own_schedule(letters: Str, position: Size, cycles: Size) -> List<Text> {
  turns(letters.char_list(), position, cycles).map(turn => match turn {
    :home(other) => "home to {other}"
    :away(other) => "away to {other}"
    :bye => "bye"
  })
}

test "the first of six never repeats a side" {
  own = own_schedule("ABCDEF", 0, cycles: 2)
  expect own[..5].join(", ") == "home to F, away to C, home to E, away to B, home to D"
  expect own[5..].join(", ") == "away to D, home to B, away to E, home to C, away to F"
}

test "the third of six repeats a side once in each cycle" {
  own = own_schedule("ABCDEF", 2, cycles: 2)
  expect own[..5].join(", ") == "away to D, home to A, home to F, away to E, home to B"
  expect own[5..].join(", ") == "away to B, home to E, away to F, away to A, home to D"
}

test "the latest round that can be asked for" {
  expect round_at("ABCDEF".char_list(), 1 << 56).map(written) == "DF CE AB"
  expect round_at("ABCDE".char_list(), 1 << 56).map(written) == "CE AB (D)"
}

test "an importer can make each call, and name and read each result" {
  players = [10, 20, 30]
  expect round_robin.rounds_per_cycle(participant_count: 3) == 3

  schedule: List<Round<Int>> = round_robin.rounds(participants: players, cycles: 2)
  opener: Pairing<Int> = schedule[0].pairings[0]
  expect opener.home == 20 and opener.away == 30 and schedule[0].bye == 10
  expect round_robin.round_at(participants: players, index: 5) == schedule[5]

  own: List<Turn<Int>> = round_robin.turns(participants: players, position: 1, cycles: 1)
  expect own is [:home(30), :bye, :away(10)]
}

test "fewer than two participants have no rounds" { expect fixtures(each("", "A")).is_empty() }

test "a lone participant has no turns, and there's no round to look up" {
  expect turns(['A'], 0, cycles: 3).is_empty()
  expect round_at(each("", "A").char_list(), 0) is none
}

test "a position that isn't in the list panics, even if there would be no turns" {
  size = each(0..=3)
  position = size + each(0, 1)
  cycles = each(0, 1)
  sim.allow_panics(1)
  expect tasks.isolated(() => turns(numbered(size), position, cycles).size) fails tasks.StopReport {
    reason: :panic,
    ..,
  }
}

test "equal participants are still separate participants" {
  expect fixtures("AAB") == ["AB (A)", "BA (A)", "AA (B)"]
}

unique type Mentor { badge: Int }

test "participants needn't be copyable" {
  mentors = [Mentor { badge: 7 }, Mentor { badge: 9 }]
  expect rounds(mentors)[0].pairings[0].away.badge == 9
  expect round_at(mentors, 1) is some(replay) and replay.pairings[0].home.badge == 9
  expect turns(mentors, 1)[0] is :away(host) and host.badge == 7
}

test "participants may themselves be borrowed" {
  clubs: List<Str> = "Leeds York Hull".words().list()
  expect rounds(clubs)[0].bye == "Leeds"
  expect round_at(clubs, 1) is some(second) and second.bye == "York"
  expect turns(clubs, 2)[0] is :away(host) and host == "York"
}

test "a participant that's none is still a participant, and its bye is still a bye" {
  seeds: List<Int?> = [none, 7, 9]
  expect rounds(seeds)[0].bye is some(none)
  expect turns(seeds, 1)[2] is :away(none)
}

test "the first number of cycles that's too many is refused, and the failure gives both numbers" {
  // 2^48 is 281_474_976_710_656, which is one more than a multiple of 3.
  letters = each("ABC", "ABCD").char_list()
  expect rounds(letters, cycles: 93_824_992_236_886) fails TooManyRounds {
    cycles: 93_824_992_236_886,
    rounds_per_cycle: 3,
  }

  expect turns(letters, 0, cycles: 93_824_992_236_886) fails TooManyRounds {
    cycles: 93_824_992_236_886,
    rounds_per_cycle: 3,
  }
}

test "a number of rounds that would wrap around to a small one is refused" {
  // This is 2^64 + 256 rounds.
  cycles = 71_777_214_294_589_696
  expect rounds(numbered(257), cycles) fails TooManyRounds { rounds_per_cycle: 257, .. }
  expect turns(numbered(257), 0, cycles) fails TooManyRounds { rounds_per_cycle: 257, .. }
}

test "an importer can read the failure's numbers" {
  cycles = 1 << 48
  expect round_robin.rounds([10, 20, 30], cycles) fails TooManyRounds(error)
    and error.cycles == cycles
    and error.rounds_per_cycle == 3
}

fn refusal(letters: Str, cycles: Size) -> Text {
  _ = rounds(letters.char_list(), cycles) catch error { return "{error}" }
  "accepted"
}

test refusal {
  "ABCDE", (1 << 48) + 1 => "281474976710657 cycles of 5 rounds are more than a list can hold"
  "AB", (1 << 48) + 1    => "281474976710657 cycles of 1 round are more than a list can hold"
}

// The tests below check SPEC.md's rules on the rounds themselves, for fields of the numbers 0..n.

const largest_field = 33

fn unordered(a: Int, b: Int) -> (Int, Int) { (min(a, b), max(a, b)) }

// Returns the last of `number` cycles.
fn cycle(players: [Int], number: Size) -> List<Round<Int>> {
  var schedule = rounds(players, cycles: number)
  schedule.split_off(schedule.size - rounds_per_cycle(players.size))
}

test "every pair meets exactly once per cycle" {
  size = each(2..=largest_field)
  players = numbered(size)
  var met = Set<(Int, Int)>()
  for round in cycle(players, each(1..=3)) {
    for pairing in round.pairings {
      pair = unordered(pairing.home, pairing.away)
      expect pair.0 != pair.1 and not met.has(pair)
      met.add(pair)
    }
  }

  expect met.size == size * (size - 1) / 2
}

test "everyone is in each round exactly once" {
  players = numbered(each(2..=largest_field))
  for round in cycle(players, each(1..=3)) {
    var present = List<Int>()
    for pairing in round.pairings { present.extend([pairing.home, pairing.away]) }
    if round.bye is some(resting) { present.push(resting) }
    expect present.sorted() == players
  }
}

test "an odd field gives everyone one bye per cycle, and an even field none" {
  players = numbered(each(2..=largest_field))
  var byes = List<Int>()
  for round in cycle(players, each(1..=3)) {
    if round.bye is some(resting) { byes.push(resting) }
  }

  expect byes.sorted() == if players.size % 2 == 1 { players } else { [] }
}

test "a side is repeated as rarely as possible, and new cycles keep that minimum" {
  size = each(2..=largest_field)
  cycles = each(1..=4)
  found = repeaters(rounds(numbered(size), cycles))
  expect found.size == if size % 2 == 1 { 0 } else { cycles * (size - 2) }
}

test "nobody repeats a side twice in a cycle" {
  found = repeaters(cycle(numbered(each(2..=largest_field)), each(1..=3)))
  expect Set.of(found).size == found.size
}

test "each further cycle replays the previous one backwards with sides swapped" {
  players = numbered(each(2..=largest_field))
  number = each(1..=3)
  replayed = cycle(players, number).reversed().map(round => Round {
    pairings: round.pairings.map(pairing => Pairing { home: pairing.away, away: pairing.home }),
    bye: round.bye,
  })

  expect cycle(players, number + 1) == replayed
}

test "a round is the same alone as in the whole schedule" {
  players = numbered(each(2..=largest_field))
  for index, round in rounds(players, cycles: 3) { expect round_at(players, index) == round }
}

test "a participant's own schedule agrees with the rounds" {
  players = numbered(each(2..=largest_field))
  schedule = rounds(players, cycles: 3)
  for position, player in players {
    expect turns(players, position, cycles: 3)
      == schedule.map(round => turn_by_search(round, player))
  }
}

// The circle method as it's done by hand: two rows face each other, and between rounds everyone
// moves along by one except the head of the table, who is nobody in an odd field.
fn pairs_by_hand(size: Size) -> List<Set<(Int, Int)>> {
  head = if size % 2 == 0 { size - 1 } else { size }
  var ring = numbered(head), schedule = List<Set<(Int, Int)>>()
  for _ in 0..head {
    var pairs = Set<(Int, Int)>()
    if head < size { pairs.add((ring[0], head)) }
    for near in 1..=head / 2 { pairs.add(unordered(ring[near], ring[head - near])) }
    schedule.push(pairs)
    ring = ring[1..] + [ring[0]]
  }

  schedule
}

test "the first cycle is the one that turning the circle by hand gives" {
  players = numbered(each(2..=largest_field))
  pairs = rounds(players)
    .map(round => Set.of(round.pairings.map(game => unordered(game.home, game.away))))
  expect pairs == pairs_by_hand(players.size)
}

test "a call allocates in proportion to what it returns, even counting what it frees" {
  size = each(1, 2, 3, 4, 33, 300, 301)
  cycles = each(0, 1, 2, 7)
  players = numbered(size)
  count = cycles * rounds_per_cycle(size)
  per_round = budgets.round + size / 2 * budgets.pairing

  expect sim.bytes_allocated(() => { _ = rounds(players, cycles) }) <= count * per_round
  expect sim.bytes_allocated(() => { _ = round_at(players, count) }) <= per_round
  expect sim.bytes_allocated(() => { _ = turns(players, size / 2, cycles) }) <= count * budgets.turn
}
