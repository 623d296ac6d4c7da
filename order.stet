// Reorders the participants so that those who share a ground are never at home together.
//
// A position is an index in the caller's list, and a place is an index in the reordered list, which
// is the one that the circle method is given.

import ./circle

// `positions` has the participant in each place, and `places` has the place of each participant.
pub type Order { pub readonly positions: List<Size>, pub readonly places: List<Size> }

// `sharers` has each participant's sharer, or the participant itself if it doesn't share.
pub fn Order.without_clashes(sharers: [Size]) -> Order {
  unchanged = List<Size>.filled_by(sharers.size, position => position)
  var order = Order { positions: unchanged, places: unchanged }
  if not has_clash(sharers) { return order }

  for position, sharer in sharers {
    if position < sharer { order.pair_up(position, sharer) }
  }

  order
}

// Whether the ordinary schedule ever has two sharers at home in one round.
fn has_clash(sharers: [Size]) -> Bool {
  for position, sharer in sharers {
    if position < sharer and not circle.never_clash(sharers.size, position, sharer) { return true }
  }

  false
}

// Makes two participants' places counterparts, by at most one exchange. That can't undo an earlier
// call for two others, since they fill both places of another pair.
fn Order.pair_up(edit self, a: Size, b: Size) {
  // The later one stays, because place 0 has no counterpart in an odd field.
  stays = max(@places[a], @places[b])
  moves = min(@places[a], @places[b])
  @exchange(moves, circle.counterpart(@places.size, stays))
}

fn Order.exchange(edit self, place: Size, other: Size) {
  @places.swap(@positions[place], @positions[other])
  @positions.swap(place, other)
}
