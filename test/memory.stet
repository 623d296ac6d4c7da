// Works out limits on memory as README.md says to, and runs the calls under them.
import round_robin { League }
import tasks

type Call = rounds | turns | diary

// The bytes that README.md allows for each item, for one kind of participant.
data Costs { pairing: Int, turn: Int, entry: Int }

const for_numbers = Costs { pairing: 16, turn: 16, entry: 24 }
const for_names = Costs { pairing: 16, turn: 16, entry: 24 }

fn limit_for(costs: Costs, call: Call, field: Size, cycles: Size) -> Int {
  count = cycles * round_robin.rounds_per_cycle(field)
  match call {
    :rounds => count * (field / 2) * costs.pairing
    :turns => count * costs.turn
    :diary => count * costs.entry + field * 24
  }
}

fn fits<T>(participants: [T], call: Call, cycles: Size, memory: Int) -> Bool {
  _ = tasks.isolated(limits: tasks.Limits { memory }, () => match call {
    :rounds => round_robin.rounds(participants, cycles).size
    :turns => round_robin.turns(participants, 0, cycles).size
    :diary => League(participants, []).diary(0, cycles).size
  }) catch tasks.StopReport(report) {
    if report.reason is not :memory { panic("a call was stopped, but not for its memory") }
    return false
  }

  true
}

// A limit has to be enough, and half of it mustn't be.
fn check<T>(participants: [T], costs: Costs, call: Call, cycles: Size) {
  limit = limit_for(costs, call, participants.size, cycles)
  is_enough = fits(participants, call, cycles, limit)
  if is_enough and not fits(participants, call, cycles, limit / 2) { return }

  verdict = if is_enough { "over twice enough" } else { "too few" }
  Log.line("{limit} bytes are {verdict} for {call} of {participants.size} over {cycles} cycles")
  panic("a limit from README.md is wrong")
}

fn numbers(field: Size) -> List<Int> { List.filled_by(field, position => position) }

fn names(field: Size) -> List<Text> { List.filled_by(field, position => "Club {position}") }

fn main() {
  check(names(3000), for_names, :rounds, cycles: 1)
  check(numbers(3000), for_numbers, :rounds, cycles: 1)
  check(names(20), for_names, :rounds, cycles: 10_000)
  check(numbers(4), for_numbers, :rounds, cycles: 300_000)
  check(numbers(2), for_numbers, :rounds, cycles: 1_000_000)
  check(names(2), for_names, :turns, cycles: 3_000_000)
  check(names(2), for_names, :diary, cycles: 3_000_000)
}
