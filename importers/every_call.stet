// Makes each of the package's calls, on each kind of league and many kinds of participant, for
// test/programs.sh to release. It prints how many items each kind got back.
import round_robin { League }

data Club { name: Text, founded: Int }
data Seed { rank: Int }
unique type Mentor { badge: Int }

// Each index and `never` here is only safe by what the package claims of its results.
fn use_league<T>(league: League<T>) -> List<Size> {
  rounds = league.rounds(cycles: 2) catch _ { return [] }
  round = league.round_at(0) else return []
  [rounds.size, round.pairings.size, rounds[0].pairings.size]
}

// This takes any league at all, and the check is all that it knows of the position.
fn use_position<T>(league: League<T>, position: Int) -> List<Size> {
  if not 0 <= position < league.participant_count() { return [] }
  [league.turns(position).size, league.diary(position).size]
}

fn use_all<T>(participants: [T]) {
  if participants.size != 4 { return }

  plain = round_robin.rounds(participants) catch _ { never }
  round = round_robin.round_at(participants, 0) else never
  var sizes: List<Size> = [
    round_robin.rounds_per_cycle(participants.size),
    plain[2].pairings.size,
    round.pairings.size,
    round_robin.turns(participants, 3).size,
  ]

  sharing = League(participants, grounds: [(1, 3)])
  sizes += use_league(sharing) + [sharing.turns(3).size, sharing.diary(3).size]

  asking = League.opening_away(participants, grounds: [(1, 3)], requests: [0])
  last_round = asking.rounds()[2]
  sizes += use_league(asking) + [asking.turns(3).size, asking.diary(3).size]
  for league in [sharing, asking] {
    for position in [-1, 3, 4] { sizes += use_position(league, position) }
  }

  Console.print("{sizes} {last_round.pairings.size}")
}

fn main() {
  names: List<Text> = ["Leeds", "York", "Hull", "Bath"]
  use_all(names)
  use_all<Str>(["Leeds", "York", "Hull", "Bath"])
  use_all([0, 1, 2, 3])
  use_all([0.5, 1.5, 2.5, 3.5])
  use_all<Int?>([none, 1, 2, 3])
  use_all(names.map(name => Club { name, founded: 1900 }))
  use_all(List.filled_by(4, rank => Seed { rank }))
  use_all(List.filled_by(4, badge => Mentor { badge }))
}
