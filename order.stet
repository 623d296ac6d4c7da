// Reorders the participants so that those who share a ground are never at home together.
//
// A position is an index in the caller's list, and a place is an index in the reordered list, which
// is the one that the circle method is given.
//
// Some shapes here keep a user's release working. Read "A user's release" in AGENTS.md before you
// simplify one.
part request_granting, proofs/order/moves, proofs/order/stuck

import ./circle
import ./sharing

// `positions` has the participant in each place, and `places` has the place of each participant.
pub type Order { pub readonly positions: List<Size>, pub readonly places: List<Size> }
  where positions.size == places.size,
    positions.all(position => position < places.size),
    places.all(place => place < positions.size)
  claim every place, position in @positions { @places[position] == place }
  claim every position, place in @places { @positions[place] == position }

// `sharers` has each participant's sharer, or the participant itself if it doesn't share.
internal fn Order.without_clashes(sharers: [Size]) -> Order {
  require sharing.are_in_field(sharers)
  proved require sharing.is_mutual(sharers)

  claim result.places.size == sharers.size
  claim result.keeps_apart(sharers)
  claim result.moved() <= 2 * sharing.ground_count(sharers, sharers.size)
  claim if is_clash_free(sharers) {
    every place, position in result.positions { position == place }
  }

  var order = Order.unchanged(sharers.size)
  if has_clash(sharers) { order.pair_all(sharers) }
  order
}

fn Order.unchanged(field: Size) -> Order {
  require field <= Size.max_items()

  claim result.positions.size == field
    and every place, position in result.positions { position == place }

  unchanged = List<Size>.filled_by(field, position => position)
  Order { positions: unchanged, places: unchanged }
}

// Whether the ordinary schedule ever has two sharers at home in one round.
fn has_clash(sharers: [Size]) -> Bool {
  require sharing.are_in_field(sharers)

  claim result == not is_clash_free(sharers)

  for position, sharer in sharers {
    if position < sharer and not circle.never_clash(sharers.size, position, sharer) { return true }
  }

  false
}

// Makes the places of each ground's two sharers counterparts.
fn Order.pair_all(edit self, sharers: [Size]) {
  require sharing.are_in_field(sharers), @places.size == sharers.size
  proved require sharing.is_mutual(sharers)

  claim @places.size == sharers.size
  claim @has_paired_all(sharers, sharers.size)
  claim @has_kept_pairs(old self, sharers)
  claim @moved() <= (old self).moved() + 2 * (old self).unpaired(sharers, sharers.size)

  for position, sharer in sharers {
    invariant @places.size == sharers.size and @has_paired_all(sharers, position)
    invariant @has_kept_pairs(old self, sharers)
    invariant @moved() <= (old self).moved() + 2 * (old self).unpaired(sharers, position)

    if position < sharer { @pair_up(position, sharer) }
  }
}

// Makes two participants' places counterparts, by at most one exchange. That can't undo an earlier
// call for two others, since they fill both places of another pair.
fn Order.pair_up(edit self, a: Size, b: Size) {
  require a != b, a < @places.size, b < @places.size

  claim @places.size == (old @places).size
  claim @has_paired(a, b)
  claim every c in 0..@places.size {
    every d in 0..@places.size {
      if c != a and c != b and d != a and d != b and (old self).has_paired(c, d) {
        @places[c] == (old @places)[c] and @places[d] == (old @places)[d]
      }
    }
  }

  claim @moved() <= (old self).moved() + 2
  claim if (old self).has_paired(a, b) { self == old self }

  // The later one stays, because place 0 has no counterpart in an odd field.
  stays = max(@places[a], @places[b])
  moves = min(@places[a], @places[b])
  @exchange(moves, circle.counterpart(@places.size, stays))
}

fn Order.exchange(edit self, place: Size, other: Size) {
  require place < @positions.size, other < @positions.size

  claim @moved() <= (old self).moved() + 2

  @places.swap(@positions[place], @positions[other])
  @positions.swap(place, other)
}

// The rest of this file is only for proofs.

// Counts the places that have changed hands.
pub spec fn Order.moved(self) -> Int {
  range_list(0, @positions.size).count(place => @positions.get(place) != place)
}

// Whether two different places are never at home together. This is the spec of
// `circle.never_clash`.
pub spec fn are_apart(field: Size, a: Size, b: Size) -> Bool {
  low = min(a, b)
  high = max(a, b)
  are_the_ends = low == 0 and high == field - 1
  are_next = high == low + 1 and (field % 2 == 1 or low % 2 == 1)
  low < high < field and (are_the_ends or are_next)
}

pub spec fn Order.keeps_apart(self, sharers: [Size]) -> Bool {
  @places.size == sharers.size and every position, sharer in sharers {
    sharer == position
      or sharer < sharers.size and are_apart(sharers.size, @places[position], @places[sharer])
  }
}

pub spec fn is_clash_free(sharers: [Size]) -> Bool {
  every position, sharer in sharers {
    if position < sharer { are_apart(sharers.size, position, sharer) }
  }
}

spec fn Order.has_paired(self, a: Size, b: Size) -> Bool {
  a != b
    and a < @places.size
    and b < @places.size
    and are_counterparts(@places.size, @places[a], @places[b])
}

// Whether each ground whose earlier position is below `end` is in a pair of counterparts.
spec fn Order.has_paired_all(self, sharers: [Size], end: Int) -> Bool {
  every position, sharer in sharers {
    if position < end and position < sharer { @has_paired(position, sharer) }
  }
}

// Whether all sharers who were paired in `before` are still in the same places.
spec fn Order.has_kept_pairs(self, before: Order, sharers: [Size]) -> Bool {
  every position, sharer in sharers {
    if before.has_paired(position, sharer) { @places.get(position) == before.places.get(position) }
  }
}

// Counts the grounds that aren't paired, of those whose earlier position is below `end`.
spec fn Order.unpaired(self, sharers: [Size], end: Int) -> Int {
  range_list(0, end).count(position => {
    sharing.shares_with_later(sharers, position) and not @has_paired(position, sharers[position])
  })
}

spec fn are_counterparts(field: Size, a: Size, b: Size) -> Bool {
  a != b and a < field and b < field and circle.counterpart(field, max(a, b)) == min(a, b)
}
