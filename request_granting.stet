// Grants the requests to open away, by reordering the participants so that those who ask aren't at
// home in the first round.
//
// Of two counterparts, one opens at home and the other away. So once the grounds are paired up, one
// exchange grants each request: with the asker's sharer, or else with someone who has no sharer and
// didn't ask.
//
// Some shapes here keep a user's release working. Read "A user's release" in AGENTS.md before you
// simplify one.
part of order

// `asks` says whether each participant asked to open away. Returns none if no order will do.
internal fn Order.opening_away(sharers: [Size], asks: [Bool]) -> Order? {
  require sharing.are_in_field(sharers), asks.size == sharers.size
  proved require sharing.is_mutual(sharers)

  claim if result is some(order) { order.places.size == sharers.size }
  claim if result is some(order) { order.keeps_apart(sharers) and order.grants_spec(asks) }
  claim if Order.without_clashes(sharers).grants_spec(asks) {
    result == Order.without_clashes(sharers)
  }

  claim if result is some(order) {
    order.moved() <= 2 * sharing.ground_count(sharers, sharers.size) + 2 * asker_count(asks)
  }

  claim if result is none {
    every rival: List<Int> { not will_do(rival, sharers, asks) }
  }

  usual = Order.without_clashes(sharers)
  if usual.grants(asks) { return usual }

  var order = Order.unchanged(sharers.size)
  if sharers.size % 2 == 1 and find_closed_ground(sharers, asks) is some(position) {
    order.pair_all_and_rest(sharers, position)
    proof two_are_granted(order, asks, position, sharers[position])
  } else {
    prove order.unpaired(sharers, sharers.size) <= sharing.ground_count(sharers, sharers.size)
    order.pair_all(sharers)
    prove order.askers_at_home(asks, asks.size) <= asker_count(asks)
  }

  prove order.moved() + 2 * order.askers_at_home(asks, asks.size)
    <= 2 * sharing.ground_count(sharers, sharers.size) + 2 * asker_count(asks)

  prove order.is_ready(sharers, asks)
  if order.send_away(sharers, asks) { return order }

  proof nothing_will_do(order, sharers, asks)
  none
}

// A ground is closed if both of its sharers ask. Returns the first participant who has such a
// ground.
fn find_closed_ground(sharers: [Size], asks: [Bool]) -> Size? {
  require sharing.are_in_field(sharers), asks.size == sharers.size
  proved require sharing.is_mutual(sharers)

  claim if result is some(position) { position < sharers.size and sharers.size >= 2 }
  claim if result is some(position) {
    is_closed(sharers, asks, position) and position < sharers[position]
  }

  claim if result is none {
    every position in 0..sharers.size { not is_closed(sharers, asks, position) }
  }

  for position, sharer in sharers {
    if position < sharer and asks[position] and asks[sharer] { return position }
  }

  none
}

// Pairs up an odd field's grounds, but gives `resting` the first bye and its sharer the last place.
// Those are the only two places that never clash and of which neither opens at home.
fn Order.pair_all_and_rest(edit self, sharers: [Size], resting: Size) {
  require sharing.are_in_field(sharers), @places.size == sharers.size
  require resting < sharers.size, sharers.size >= 2
  proved require sharing.is_mutual(sharers), sharers.size % 2 == 1
  proved require sharing.shares_with_later(sharers, resting)

  claim @places[resting] == 0 and @places[sharers[resting]] == sharers.size - 1
  claim every position, sharer in sharers {
    if position < sharer and position != resting { @has_paired(position, sharer) }
  }

  claim @keeps_apart(sharers)
  claim @moved() <= (old self).moved() + 2 * sharing.ground_count(sharers, sharers.size) + 4

  // Holding the last two places keeps other grounds out of them, and no pair takes place 0. So the
  // final exchange parts no sharers.
  last = sharers.size - 1
  @exchange(@places[sharers[resting]], last)
  @exchange(@places[resting], last - 1)
  proof one_is_paired(self, sharers, resting)
  @pair_all(sharers)

  // This ground was paired already, so it hasn't moved.
  prove @places[resting] == last - 1 and @places[sharers[resting]] == last
  @exchange(last - 1, 0)
}

fn Order.opens_at_home(self, position: Size) -> Bool {
  require position < @places.size

  claim result == @opens_at_home_spec(position)

  circle.opens_at_home(@places.size, @places[position])
}

fn Order.grants(self, asks: [Bool]) -> Bool {
  require asks.size == @places.size

  claim result == @grants_spec(asks)

  for position, has_asked in asks {
    if has_asked and @opens_at_home(position) { return false }
  }

  true
}

// Exchanges each asker who's at home with a stand-in, and returns false if one can't be found.
fn Order.send_away(edit self, sharers: [Size], asks: [Bool]) -> Bool {
  require sharing.are_in_field(sharers), asks.size == sharers.size, @places.size == sharers.size
  proved require sharing.is_mutual(sharers), @is_ready(sharers, asks)

  claim @is_ready(sharers, asks)
  claim if result { @grants_spec(asks) }
  claim if not result {
    any position in 0..asks.size { @is_stuck(sharers, asks, position) }
  }

  claim @moved() <= (old self).moved() + 2 * (old self).askers_at_home(asks, asks.size)

  // Each search goes on from where the last one ended, so together they visit the field once.
  var searched: Size = 0
  for position, sharer in sharers {
    // Exchanges leave the two ends alone, and grant each request in turn.
    invariant @places.size == sharers.size and @is_ready(sharers, asks)
    invariant every done in 0..position { not @is_asker_at_home(asks, done) }
    invariant every passed in 0..searched { not @can_stand_in(sharers, asks, passed) }
    invariant every other in 0..asks.size {
      if @is_asker_at_home(asks, other) { (old self).is_asker_at_home(asks, other) }
    }

    invariant @moved() <= (old self).moved() + 2 * (old self).askers_at_home(asks, position)

    if not (asks[position] and @opens_at_home(position)) { continue }
    if sharer != position {
      if asks[sharer] { return false }
      @exchange(@places[position], @places[sharer])
    } else {
      searched = @find_stand_in(sharers, asks, searched) else return false
      @exchange(@places[position], @places[searched])
    }
  }

  true
}

// Returns the first position from `start` on that's free to take a lone asker's place at home.
fn Order.find_stand_in(self, sharers: [Size], asks: [Bool], start: Size) -> Size? {
  require asks.size == sharers.size, @places.size == asks.size

  claim if result is some(position) { position < sharers.size }
  claim if result is some(position) { @can_stand_in(sharers, asks, position) }
  claim every position in start..(result else sharers.size) {
    not @can_stand_in(sharers, asks, position)
  }

  for position in start..sharers.size {
    if sharers[position] == position and not asks[position] and not @opens_at_home(position) {
      return position
    }
  }

  none
}

// The rest of this file is only for proofs.

// The spec of `Order.grants`. This and the next stay apart from their code, so that one slip can't
// change both.
pub spec fn Order.grants_spec(self, asks: [Bool]) -> Bool {
  every position, has_asked in asks { not (has_asked and @opens_at_home_spec(position)) }
}

// The spec of `Order.opens_at_home`.
pub spec fn Order.opens_at_home_spec(self, position: Int) -> Bool {
  place = @places.get(position) else return false
  if place == 0 { @places.size % 2 == 0 } else { place % 2 == 1 and place < @places.size - 1 }
}

// Whether a participant asked, and yet opens at home.
spec fn Order.is_asker_at_home(self, asks: [Bool], position: Int) -> Bool {
  asks.get(position) == true and @opens_at_home_spec(position)
}

// Counts those who asked and yet open at home, of the positions below `end`.
spec fn Order.askers_at_home(self, asks: [Bool], end: Int) -> Int {
  range_list(0, end).count(position => @is_asker_at_home(asks, position))
}

pub spec fn asker_count(asks: [Bool]) -> Int {
  range_list(0, asks.size).count(position => asks.get(position) == true)
}

spec fn is_closed(sharers: [Size], asks: [Bool], position: Int) -> Bool {
  sharers.get(position) is some(sharer)
    and sharer != position
    and asks.get(position) == true
    and asks.get(sharer) == true
}

// Whether each shared ground that isn't closed has a pairing in the first round.
spec fn Order.uses_open_grounds(self, sharers: [Size], asks: [Bool]) -> Bool {
  every position, sharer in sharers {
    sharer == position
      or is_closed(sharers, asks, position)
      or @opens_at_home_spec(position)
      or @opens_at_home_spec(sharer)
  }
}

spec fn Order.can_stand_in(self, sharers: [Size], asks: [Bool], position: Int) -> Bool {
  sharers.get(position) == position
    and asks.get(position) == false
    and not @opens_at_home_spec(position)
}

// Whether an odd field that has any closed ground has given one of them the first and last places.
spec fn Order.rests_a_closed_ground(self, sharers: [Size], asks: [Bool]) -> Bool {
  sharers.size % 2 == 0
    or (every position in 0..sharers.size { not is_closed(sharers, asks, position) })
    or @positions.first() is some(resting)
      and is_closed(sharers, asks, resting)
      and @positions.last() == sharers[resting]
}

// Whether the grounds are arranged so that one exchange grants any request that can be granted.
spec fn Order.is_ready(self, sharers: [Size], asks: [Bool]) -> Bool {
  @keeps_apart(sharers)
    and @uses_open_grounds(sharers, asks)
    and @rests_a_closed_ground(sharers, asks)
}

// Whether an asker opens at home, and has no stand-in.
spec fn Order.is_stuck(self, sharers: [Size], asks: [Bool], position: Int) -> Bool {
  @is_asker_at_home(asks, position)
    and (is_closed(sharers, asks, position)
      or sharers.get(position) == position
        and every other in 0..sharers.size { not @can_stand_in(sharers, asks, other) })
}

// Whether `list` has each position once.
pub spec fn is_reordering(list: [Int], field: Int) -> Bool {
  list.size == field
    and list.all_distinct(position => position)
    and (every position in list { 0 <= position < field })
    and every position in 0..field { list.has(position) }
}

// Whether a reordered list keeps all sharers apart and grants every request.
pub spec fn will_do(list: [Int], sharers: [Size], asks: [Bool]) -> Bool {
  is_reordering(list, sharers.size)
    and list.size <= Size.max_items()
    and (every place, position in list {
      not (asks.get(position) == true and circle.opens_at_home(list.size, place))
    })
    and every a, first in list {
      every b, second in list {
        if a != b and sharers.get(first) == second { are_apart(list.size, a, b) }
      }
    }
}
