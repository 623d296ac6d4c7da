// Prints the diary and the schedule for each position in its arguments, for test/programs.sh to
// release.
import round_robin { League }

fn make_league(clubs: [Text]) -> League<Text> { League(clubs, grounds: [(1, 3)]) }

// This has only the league to check the position against.
fn show(league: League<Text>, position: Int) {
  if not 0 <= position < league.participant_count() {
    Console.print("There's no club {position}")
    return
  }

  bookings = league.diary(position).map(entry => {
    if entry is some(game) { "{game.home} v {game.away}" } else { "free" }
  })

  turns = league.turns(position).map(turn => match turn {
    :home(other) => "at home to {other}"
    :away(other) => "away to {other}"
    :bye => "bye"
  })

  Console.print(bookings.join(", "))
  Console.print(turns.join(", "))
}

fn main() {
  clubs: List<Text> = ["Leeds", "York", "Hull", "Bath"]
  league = make_league(clubs)
  for typed in Env.args() {
    if typed.to_int() is some(position) { show(league, position) }
  }
}
