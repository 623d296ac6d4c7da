// Helpers that more than one file of tests uses. They work from what the public calls return, and
// share no code with the package.
import round_robin { Ground, League, Pairing, Round, Turn }
import ./numbered { numbered }

// Writes a round as "AB CD (E)", where A and C are at home and E has the bye.
pub fn written(round: Round<Char>) -> Text {
  pairings = round.pairings.map(pairing => "{pairing.home}{pairing.away}").join(" ")
  if round.bye is some(resting) { "{pairings} ({resting})" } else { pairings }
}

// Writes a ground's diary as "AB, free, AC".
pub fn written_diary(entries: [Pairing<Char>?]) -> Text {
  entries
    .map(entry => if entry is some(pairing) { "{pairing.home}{pairing.away}" } else { "free" })
    .join(", ")
}

pub fn is_home(round: Round<Int>, player: Int) -> Bool {
  round.pairings.any(pairing => pairing.home == player)
}

// Lists a participant each time that it takes the same side as in its previous meeting.
pub fn repeaters(schedule: [Round<Int>]) -> List<Int> {
  var was_home = Map<Int, Bool>(), found = List<Int>()
  for round in schedule {
    for pairing in round.pairings {
      if was_home.get(pairing.home) == true { found.push(pairing.home) }
      if was_home.get(pairing.away) == false { found.push(pairing.away) }
      was_home[pairing.home] = true
      was_home[pairing.away] = false
    }
  }

  found
}

// Counts the times that both sharers of a ground are at home in one round.
pub fn clashes(schedule: [Round<Int>], grounds: [Ground]) -> Int {
  grounds.sum(((a, b)) => schedule.count(round => is_home(round, a) and is_home(round, b)))
}

// Works out which list a league's first round is the ordinary first round of.
pub fn reordered(league: League<Int>, size: Size) -> List<Int> {
  players = numbered(size)
  ordinary = round_robin.round_at(players, 0) else return players
  actual = league.round_at(0) else panic("expected a round")

  var list = List.filled(size, -1)
  for slot, pairing in ordinary.pairings {
    list[pairing.home] = actual.pairings[slot].home
    list[pairing.away] = actual.pairings[slot].away
  }

  if ordinary.bye is some(place) { list[place] = actual.bye else panic("expected a bye") }
  list
}

// Counts the participants who aren't in their own place in a reordered list.
pub fn moved(list: [Int]) -> Int { numbered(list.size).count(place => list[place] != place) }

pub fn turn_by_search(round: Round<Int>, player: Int) -> Turn<Int> {
  for pairing in round.pairings {
    if pairing.home == player { return :home(pairing.away) }
    if pairing.away == player { return :away(pairing.home) }
  }

  :bye
}

fn entry_by_search(round: Round<Int>, grounds: [Ground], player: Int) -> Pairing<Int>? {
  for pairing in round.pairings {
    host = pairing.home
    if host == player or grounds.has((host, player)) or grounds.has((player, host)) {
      return pairing
    }
  }

  none
}

// Checks everyone's turns and diary against a search of the league's rounds.
pub fn check_each_participant(league: League<Int>, size: Size, grounds: [Ground], cycles: Size) {
  schedule = league.rounds(cycles)
  for player in 0..size {
    expect league.turns(player, cycles) == schedule.map(round => turn_by_search(round, player))
    expect league.diary(player, cycles)
      == schedule.map(round => entry_by_search(round, grounds, player))
  }
}

// Every way for some of `players` to share grounds.
pub fn all_sharings(players: [Int]) -> List<List<Ground>> {
  first = players.first() else return [[]]
  var found = all_sharings(players[1..])
  for sharer in players[1..] {
    for rest in all_sharings(players[1..].filter(player => player != sharer)) {
      found.push(rest + [(first, sharer)])
    }
  }

  found
}

expect all_sharings(numbered(9)).size == 2620
