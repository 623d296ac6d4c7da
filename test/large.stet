// Runs the package on sizes where work that outgrew its result would never finish.
import ../round_robin

fn numbered(size: Size) -> List<Int> { List.filled_by(size, position => position) }

fn check(holds: Bool, rule: Str) {
  if not holds { panic("expected that {rule}") }
}

// This makes nine million pairings.
fn check_whole_schedule(size: Size) {
  players = numbered(size)
  var has_hosted = List.filled(size * size, false), was_home = List<Bool?>.filled(size, none)
  var pairings = 0, repeats = 0
  for round in round_robin.rounds(players, cycles: 2) {
    for pairing in round.pairings {
      cell = pairing.home * size + pairing.away
      check(pairing.home != pairing.away and not has_hosted[cell], "each pairing is new")
      has_hosted[cell] = true
      pairings += 1

      if replace(edit was_home[pairing.home], true) == true { repeats += 1 }
      if replace(edit was_home[pairing.away], false) == false { repeats += 1 }
    }
  }

  check(pairings == size * (size - 1), "everyone hosts everyone else")
  check(repeats == if size % 2 == 1 { 0 } else { 2 * (size - 2) }, "repeats are at their minimum")
}

// The whole schedule would have a million million pairings.
fn check_parts_of_a_huge_schedule() {
  players = numbered(1_000_001)
  turns = round_robin.turns(players, 777, cycles: 2)
  check(turns.size == 2 * players.size, "there's a turn for each round")
  check(turns.count(turn => turn is :bye) == 2, "there's one bye per cycle")

  round = round_robin.round_at(players, 777) else panic("expected a round")
  check(round.pairings.size == 500_000 and round.bye == 777, "one round can be had alone")
}

fn main() {
  check_whole_schedule(3000)
  check_whole_schedule(3001)
  check_parts_of_a_huge_schedule()
}
