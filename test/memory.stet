// Works out limits on memory as README.md says to, and runs the calls under them.
import round_robin { League }
import tasks
import ../tests/numbered { numbered }

type Call = rounds | round_at | turns | league_rounds | diary | requests

// The bytes that README.md allows for each item, for one kind of participant.
data Costs { round: Int, pairing: Int, turn: Int, entry: Int }

const for_numbers = Costs { round: 48, pairing: 28, turn: 17, entry: 28 }
const for_names = Costs { round: 48, pairing: 56, turn: 32, entry: 48 }
const per_call = 4_000_000
const per_member = 32

const readme: [u8] = embed "../README.md"

fn check_readme_agrees() {
  for phrase in [
    "| Numbers | {for_numbers.row()} |",
    "| Names | {for_names.row()} |",
    "Add {per_call / 1_000_000} MB",
    "{per_member} bytes for each participant",
  ] {
    if not readme.contains(phrase) {
      Log.line("README.md doesn't say {phrase}")
      panic("this script has other figures than README.md")
    }
  }
}

fn Costs.row(self) -> Text { "{@round} | {@pairing} | {@turn} | {@entry}" }

fn Costs.times(self, words: Int) -> Costs {
  Costs {
    round: @round * words,
    pairing: @pairing * words,
    turn: @turn * words,
    entry: @entry * words,
  }
}

fn limit_for(costs: Costs, call: Call, field: Size, cycles: Size) -> Int {
  count = cycles * round_robin.rounds_per_cycle(field)
  round = costs.round + field / 2 * costs.pairing
  league = field * per_member
  per_call + match call {
    :rounds => count * round
    :round_at => round
    :turns => count * costs.turn
    :league_rounds => league + count * round
    :diary => league + count * costs.entry
    :requests => league + count * costs.turn
  }
}

fn fits<T>(participants: [T], call: Call, cycles: Size, memory: Int) -> Bool {
  // The ground clashes, and the requests need a second reordering.
  grounds: List<(Int, Int)> = if participants.size >= 4 { [(0, 2)] } else { [] }
  requests: List<Int> = if participants.size >= 6 { [0, 3] } else { [0] }

  _ = tasks.isolated(limits: tasks.Limits { memory }, () => match call {
    :rounds => round_robin.rounds(participants, cycles).size
    :round_at => round_robin.round_at(participants, 0).map(round => round.pairings.size) else 0
    :turns => round_robin.turns(participants, 0, cycles).size
    :league_rounds => League(participants, grounds).rounds(cycles).size
    :diary => League(participants, grounds).diary(0, cycles).size
    :requests => League.opening_away(participants, grounds, requests).turns(0, cycles).size
  }) catch tasks.StopReport(report) {
    if report.reason is not :memory { panic("a call was stopped, but not for its memory") }
    return false
  }

  true
}

fn complain(verdict: Str, limit: Int, call: Call, field: Size, cycles: Size) {
  Log.line("{limit} bytes for {call} of {field} over {cycles} cycles: {verdict}")
  panic("a limit from README.md is wrong")
}

fn check_enough<T>(participants: [T], costs: Costs, call: Call, cycles: Size) {
  limit = limit_for(costs, call, participants.size, cycles)
  if not fits(participants, call, cycles, limit) {
    complain("too few", limit, call, participants.size, cycles)
  }
}

// A limit for a large result has to be enough, and half of it mustn't be.
fn check<T>(participants: [T], costs: Costs, call: Call, cycles: Size) {
  check_enough(participants, costs, call, cycles)

  limit = limit_for(costs, call, participants.size, cycles)
  if fits(participants, call, cycles, limit / 2) {
    complain("over twice enough", limit, call, participants.size, cycles)
  }
}

// Returns the fewest cycles for which README.md's limit is over 100 MB.
fn many_cycles(costs: Costs, call: Call, field: Size) -> Size {
  per_cycle = limit_for(costs, call, field, cycles: 1) - limit_for(costs, call, field, cycles: 0)
  100_000_000 / per_cycle + 1
}

// In the middle four, a round's pairings are just over a size that the allocator has.
const fields: List<Size> = [2, 3, 4, 5, 34, 66, 130, 642, 2001]

const calls_with_cycles: List<Call> = [:rounds, :turns, :league_rounds, :diary, :requests]

fn check_every_shape<T>(costs: Costs, make: fn(Size) -> List<T>) {
  for field in fields {
    participants = make(field)
    for call in Call.all { check_enough(participants, costs, call, cycles: 1) }
    for call in calls_with_cycles {
      check(participants, costs, call, many_cycles(costs, call, field))
    }
  }

  // Here it's the league or a single round that takes the memory.
  huge = make(4_000_001)
  for call in [Call.round_at, :diary, :requests] { check(huge, costs, call, cycles: 0) }
}

// README.md only promises these kinds that a limit is enough.
fn check_other_kind<T>(costs: Costs, make: fn(Size) -> T) {
  for field in [2, 66] {
    participants = List.filled_by(field, position => make(position))
    for call in calls_with_cycles {
      check_enough(participants, costs, call, many_cycles(costs, call, field))
    }
  }
}

data Club { name: Text, results: [Int; 20] }
data Seed { rank: Int, points: Int, rating: F64 }

fn names(field: Size) -> List<Text> { List.filled_by(field, position => "Club {position}") }

// A user reported that these calls took more memory than README.md once said. Here they have fewer
// participants or cycles, which keeps each limit between 80 and 260 MB, so that they're quick.
fn check_reported_calls() {
  // In a large field the pairings take the memory, and a name's takes twice what a number's does.
  check(names(3000), for_names, :rounds, cycles: 1)
  check(numbered(3000), for_numbers, :rounds, cycles: 1)

  // The smaller the field, the more the rounds themselves count.
  check(names(20), for_names, :rounds, cycles: 10_000)
  check(numbered(4), for_numbers, :rounds, cycles: 300_000)
  check(numbered(2), for_numbers, :rounds, cycles: 1_000_000)

  // Turns and entries are larger for names too.
  check(names(2), for_names, :turns, cycles: 3_000_000)
  check(names(2), for_names, :diary, cycles: 3_000_000)
}

fn main() {
  check_reported_calls()

  check_every_shape(for_numbers, numbered)
  check_every_shape(for_names, names)

  check_other_kind(for_numbers, rank => F64(rank))
  check_other_kind<Str>(for_names, _ => "a club")
  check_other_kind(for_names, _ => Club { name: "a club", results: [0; 20] })
  check_other_kind(for_numbers.times(3), rank => Seed { rank, points: 0, rating: 0.5 })
  check_other_kind<Int?>(for_numbers.times(2), rank => rank)

  check_readme_agrees()
}
