#!/bin/sh
# Releases programs that use the package, and runs them.
. importers/project.sh

# What a release proves of the package depends on what the program calls. So each of these makes
# just one call, on a league in which the first of four asked to open away.
asking() {
  cat <<END
import round_robin { League }

data Club { name: Text }

Club is Shown {
  fn text(self) -> Text { @name }
}

fn show<T: Shown>(clubs: [T]) {
  league = League.opening_away(clubs, grounds: [], requests: [0])
  $1
}

fn main() {
  names: List<Text> = ["Leeds", "York", "Hull", "Bath"]
  show(names)
  show([0, 1, 2, 3])
  show(names.map(name => Club { name }))
}
END
}

ship "The first round" "$(asking 'round = league.round_at(0) else return
  Console.print(round.pairings.map(game => "{game.home} v {game.away}").join(", "))')" "\
Hull v Bath, York v Leeds
2 v 3, 1 v 0
Hull v Bath, York v Leeds"

ship "A schedule" "$(asking 'if clubs.is_empty() { return }
  Console.print(league.turns(0).map(turn => match turn {
    :home(other) => "at home to {other}"
    :away(other) => "away to {other}"
    :bye => "bye"
  }).join(", "))')" "\
away to York, at home to Hull, at home to Bath
away to 1, at home to 2, at home to 3
away to York, at home to Hull, at home to Bath"

ship "A diary" "$(asking 'if clubs.is_empty() { return }
  Console.print(league.diary(0).map(entry => {
    if entry is some(game) { "{game.home} v {game.away}" } else { "free" }
  }).join(", "))')" "\
free, Leeds v Hull, Leeds v Bath
free, 0 v 2, 0 v 3
free, Leeds v Hull, Leeds v Bath"

every_call_output() {
  for kind in Text Str Int F64 'Int?' Club Seed Mentor; do
    cat <<END
$kind, ordinary: 3 rounds per cycle
$kind, ordinary: 2 pairings in the last round
$kind, ordinary: 2 pairings from round_at
$kind, ordinary: 3 turns
$kind, sharing: 6 rounds, 2 pairings in the first
$kind, sharing: 2 pairings from round_at
$kind, sharing: 3 turns, 3 entries
$kind, sharing: 3 turns, 3 entries for checked position 3
$kind, asking: 6 rounds, 2 pairings in the first
$kind, asking: 2 pairings from round_at
$kind, asking: 2 pairings in the last round
$kind, asking: 3 turns, 3 entries
$kind, asking: 3 turns, 3 entries for checked position 3
END
  done
}

ship "Every call" "$(cat "$package/importers/every_call.stet")" "$(every_call_output)"

ship "A typed position" "$(cat "$package/importers/typed_position.stet")" "\
There's no club 4
There's no club -1
York v Bath, Bath v Leeds, York v Leeds
at home to Bath, away to Hull, at home to Leeds" 4 -1 1
