// A program that uses the package. It prints a league's fixtures, one mentor's diary, and the diary
// of a ground that two clubs share.
import round_robin

data Person { name: Text, team: Text }

fn print_fixtures(clubs: [Str]) {
  for index, round in round_robin.rounds(clubs, cycles: 2) {
    games = round.pairings.map(game => "{game.home} v {game.away}").join(", ")
    Console.print("Round {index + 1}: {games}")
  }
}

// Here the home side is the one who speaks first.
fn print_diary(people: [Person], position: Size) {
  Console.print("{people[position].name}'s diary")
  for index, turn in round_robin.turns(people, position) {
    entry = match turn {
      :home(partner) => "speak first with {partner.name} from {partner.team}"
      :away(partner) => "listen first to {partner.name} from {partner.team}"
      :bye => "free"
    }

    Console.print("Week {index + 1}: {entry}")
  }
}

fn print_shared_ground(clubs: [Str], ground: round_robin.Ground) {
  league = round_robin.League(clubs, [ground]) catch error {
    Console.print("No fixtures: {error}")
    return
  }

  (first, second) = ground
  Console.print("The ground of {clubs[first]} and {clubs[second]}")
  for index, entry in league.diary(first, cycles: 2) {
    booking = if entry is some(game) { "{game.home} v {game.away}" } else { "free" }
    Console.print("Round {index + 1}: {booking}")
  }
}

fn main() {
  clubs: List<Str> = ["Leeds", "York", "Hull", "Bath"]
  print_fixtures(clubs)
  Console.print("")

  people = [
    Person { name: "Ada", team: "Design" },
    Person { name: "Ben", team: "Sales" },
    Person { name: "Cleo", team: "Support" },
  ]

  print_diary(people, 1)
  Console.print("")

  // The fixtures above have York and Bath both at home in round 4.
  print_shared_ground(clubs, (1, 3))
  print_shared_ground(clubs, (1, 4))
}
