// A program that uses the package. It prints a league's fixtures, and one mentor's diary.
import round_robin

data Person { name: Text, team: Text }

fn print_fixtures(clubs: [Str]) {
  for index, round in round_robin.rounds(clubs, cycles: 2) {
    games = round.pairings.map(game => "{game.home} v {game.away}").join(", ")
    Console.print("Round {index + 1}: {games}")
  }
}

// Here the home side is the one who speaks first.
fn print_diary(people: [Person], position: Size) {
  Console.print("{people[position].name}'s diary")
  for index, turn in round_robin.turns(people, position) {
    entry = match turn {
      :home(partner) => "speak first with {partner.name} from {partner.team}"
      :away(partner) => "listen first to {partner.name} from {partner.team}"
      :bye => "free"
    }

    Console.print("Week {index + 1}: {entry}")
  }
}

fn main() {
  print_fixtures(["Leeds", "York", "Hull", "Bath"])
  Console.print("")

  people = [
    Person { name: "Ada", team: "Design" },
    Person { name: "Ben", team: "Sales" },
    Person { name: "Cleo", team: "Support" },
  ]

  print_diary(people, 1)
}
