// A library that uses the package, for test/libraries.sh to release.
must not panic

import round_robin { League }

export fn first_round(names: [Text], requests: [Int]) -> Text {
  league = League.opening_away(names, grounds: [], requests) catch error { return "{error}" }
  round = league.round_at(0) else return ""
  round.pairings.map(game => "{game.home} v {game.away}").join(", ")
}
