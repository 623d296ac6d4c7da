// Round-robin schedules, in which every pair of participants meets once per cycle, and sides
// alternate as much as possible.
//
// Participants are told apart by their positions in the list, and are never compared or copied, so
// they can be of any type. The results borrow them from the list.

pub module

import ./circle { FieldSize }

// Two participants who meet. The sides can stand for anything, such as who speaks first.
pub data Pairing<T> { home: read T, away: read T }

// Every participant is either in one of the pairings or has the bye. Only an odd field has byes.
pub data Round<T> { pairings: List<Pairing<T>>, bye: read T? }

// Returns the rounds of one cycle. Fewer than two participants have no rounds.
pub fn rounds<T>(participants: [T]) -> List<Round<T>> {
  field = FieldSize.of(participants.size) else return []
  List.filled_by(circle.cycle_length(field), step => build_round(participants, step))
}

fn build_round<T>(participants: [T], step: Size) -> Round<T> {
  require participants.size >= 2, step < circle.cycle_length(participants.size)

  field = participants.size
  pairings = List.filled_by(field / 2, slot => {
    pair = circle.pair(field, step, slot)
    Pairing { home: participants[pair.home], away: participants[pair.away] }
  })

  bye: read T? = if circle.bye(field, step) is some(position) {
    participants[position]
  } else {
    none
  }

  Round { pairings, bye }
}
