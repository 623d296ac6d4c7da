// Makes each of the package's calls, on each kind of league and many kinds of participant, for
// test/programs.sh to release. It prints how many items each call returned.
import round_robin { League }

data Club { name: Text, founded: Int }
data Seed { rank: Int }
unique type Mentor { badge: Int }

// Each index and `never` here is only safe by what the package claims of its results.
fn use_league<T>(label: Str, league: League<T>) {
  rounds = league.rounds(cycles: 2) catch _ { return }
  round = league.round_at(0) else return
  Console.print("{label}: {rounds.size} rounds, {rounds[0].pairings.size} pairings in the first")
  Console.print("{label}: {round.pairings.size} pairings from round_at")
}

// This takes any league at all, and the check is all that it knows of the position.
fn use_position<T>(label: Str, league: League<T>, position: Int) {
  if not 0 <= position < league.participant_count() { return }

  turns = league.turns(position)
  diary = league.diary(position)
  Console.print("{label}: {turns.size} turns, {diary.size} entries for checked position {position}")
}

fn use_all<T>(kind: Str, participants: [T]) {
  if participants.size != 4 { return }

  var label = "{kind}, ordinary"
  plain = round_robin.rounds(participants) catch _ { never }
  round = round_robin.round_at(participants, 0) else never
  Console.print("{label}: {round_robin.rounds_per_cycle(participants.size)} rounds per cycle")
  Console.print("{label}: {plain[2].pairings.size} pairings in the last round")
  Console.print("{label}: {round.pairings.size} pairings from round_at")
  Console.print("{label}: {round_robin.turns(participants, 3).size} turns")

  label = "{kind}, sharing"
  sharing = League(participants, grounds: [(1, 3)])
  use_league(label, sharing)
  Console.print("{label}: {sharing.turns(3).size} turns, {sharing.diary(3).size} entries")
  for position in [-1, 3, 4] { use_position(label, sharing, position) }

  label = "{kind}, asking"
  asking = League.opening_away(participants, grounds: [(1, 3)], requests: [0])
  use_league(label, asking)
  Console.print("{label}: {asking.rounds()[2].pairings.size} pairings in the last round")
  Console.print("{label}: {asking.turns(3).size} turns, {asking.diary(3).size} entries")
  for position in [-1, 3, 4] { use_position(label, asking, position) }
}

fn main() {
  names: List<Text> = ["Leeds", "York", "Hull", "Bath"]
  use_all("Text", names)
  use_all<Str>("Str", ["Leeds", "York", "Hull", "Bath"])
  use_all("Int", [0, 1, 2, 3])
  use_all("F64", [0.5, 1.5, 2.5, 3.5])
  use_all<Int?>("Int?", [none, 1, 2, 3])
  use_all("Club", names.map(name => Club { name, founded: 1900 }))
  use_all("Seed", List.filled_by(4, rank => Seed { rank }))
  use_all("Mentor", List.filled_by(4, badge => Mentor { badge }))
}
