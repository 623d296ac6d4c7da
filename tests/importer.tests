// These import the package by its name, so they see only what another program would.
import round_robin { Ground, League, Pairing, Round, TooManyRounds, Turn }

test "an importer can make each call, and name and read each result" {
  players = [10, 20, 30]
  expect round_robin.rounds_per_cycle(participant_count: 3) == 3

  schedule: List<Round<Int>> = round_robin.rounds(participants: players, cycles: 2)
  opener: Pairing<Int> = schedule[0].pairings[0]
  expect opener.home == 20 and opener.away == 30 and schedule[0].bye == 10
  expect round_robin.round_at(participants: players, index: 5) == schedule[5]

  own: List<Turn<Int>> = round_robin.turns(participants: players, position: 1, cycles: 1)
  expect own is [:home(30), :bye, :away(10)]
}

test "an importer can read the failure's numbers" {
  cycles = 1 << 48
  expect round_robin.rounds([10, 20, 30], cycles) fails TooManyRounds(error)
    and error.cycles == cycles
    and error.rounds_per_cycle == 3
}

test "a league says how many participants it has, and a bye isn't one" {
  size = each(0, 1, 4, 5)
  players = List.filled(size, "a club")
  grounds: List<Ground> = if size >= 4 and each(false, true) { [(1, 3)] } else { [] }
  requests: List<Int> = if size >= 1 and each(false, true) { [0] } else { [] }
  expect League(players, grounds).participant_count() == size
  expect League.opening_away(players, grounds, requests).participant_count() == size
}
