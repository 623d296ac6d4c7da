// Lemmas on who is at home in a league's first round.
part of proved

proof fn opening_side(league: League<Int>, round: Round<Int>, player: Size) {
  require is_numbered(league.participants), player < league.participants.size
  require league.round_at(0) == round

  claim is_home(round, player) == league.order.is_host(player)

  hosting_in_league(league, 0, round, player)
}
