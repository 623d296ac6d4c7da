// Checks the grounds that a caller gives, and finds who shares with whom.

import ./round_robin { FaultyGround, Ground }

// Returns each participant's sharer, by position. Whoever doesn't share is its own sharer. This
// keeps nothing of the order in which the grounds were given.
pub fn find_sharers(field: Size, grounds: [Ground]) -> List<Size> fails FaultyGround {
  require field <= Size.max_items()

  claim succeeds == are_sound(field, grounds, grounds.size)
  claim if fails FaultyGround(error) { is_first_fault(field, grounds, error) }

  // The size and the range stand alone for a user's release (AGENTS.md).
  claim if succeeds { result.size == field and are_in_field(result) }
  claim if succeeds { is_mutual(result) }
  claim if succeeds { holds(result, grounds, grounds.size) }
  claim if succeeds { ground_count(result, field) == grounds.size }

  var sharers = List<Size>.filled_by(field, position => position)
  for index, (first, second) in grounds {
    invariant are_sound(field, grounds, index)
    invariant holds(sharers, grounds, index)
    invariant ground_count(sharers, field) == index

    if not 0 <= first < field {
      fail FaultyGround { index, reason: :not_in_list, position: first }
    }

    if not 0 <= second < field {
      fail FaultyGround { index, reason: :not_in_list, position: second }
    }

    if first == second {
      fail FaultyGround { index, reason: :same_twice, position: first }
    }

    if sharers[first] != first {
      fail FaultyGround { index, reason: :already_in_a_ground, position: first }
    }

    if sharers[second] != second {
      fail FaultyGround { index, reason: :already_in_a_ground, position: second }
    }

    spec before = sharers
    sharers[first] = second
    sharers[second] = first
    proof one_more_ground(before, sharers, min(first, second))
  }

  sharers
}

// Whether each sharer is a position in the list.
pub fn are_in_field(sharers: [Size]) -> Bool { sharers.all(sharer => sharer < sharers.size) }

// The rest of this file is only for proofs.

pub spec fn is_listed(field: Int, position: Int) -> Bool { 0 <= position < field }

// Whether a position is in one of the grounds before the one at `index`.
pub spec fn is_taken(grounds: [Ground], index: Int, position: Int) -> Bool {
  any earlier, ground in grounds {
    earlier < index and (ground.0 == position or ground.1 == position)
  }
}

// Whether each of the first `count` grounds has two positions of its own in the list.
pub spec fn are_sound(field: Int, grounds: [Ground], count: Int) -> Bool {
  every index, ground in grounds {
    if index < count {
      is_listed(field, ground.0)
        and is_listed(field, ground.1)
        and ground.0 != ground.1
        and not is_taken(grounds, index, ground.0)
        and not is_taken(grounds, index, ground.1)
    }
  }
}

// Whether a failure names the first faulty ground, its first reason and its first faulty position.
pub spec fn is_first_fault(field: Int, grounds: [Ground], error: FaultyGround) -> Bool {
  if error.index >= grounds.size or not are_sound(field, grounds, error.index) { return false }

  (first, second) = grounds[error.index]
  are_listed = is_listed(field, first) and is_listed(field, second)
  match error.reason {
    :not_in_list => not are_listed
      and error.position == if is_listed(field, first) { second } else { first }
    :same_twice => are_listed and first == second and error.position == first
    :already_in_a_ground => are_listed
      and first != second
      and is_taken(grounds, error.index, error.position)
      and error.position == if is_taken(grounds, error.index, first) { first } else { second }
  }
}

// Whether everyone is their sharer's sharer.
pub spec fn is_mutual(sharers: [Size]) -> Bool {
  every position, sharer in sharers { sharer < sharers.size and sharers[sharer] == position }
}

// Whether two positions are one of the first `count` grounds, either way round.
pub spec fn share(grounds: [Ground], count: Int, a: Int, b: Int) -> Bool {
  any index, ground in grounds {
    index < count and (ground.0 == a and ground.1 == b or ground.0 == b and ground.1 == a)
  }
}

// Whether `sharers` holds the first `count` grounds, and no others.
pub spec fn holds(sharers: [Size], grounds: [Ground], count: Int) -> Bool {
  (every index, ground in grounds {
    if index < count {
      sharers.get(ground.0) == ground.1 and sharers.get(ground.1) == ground.0
    }
  })
    and every position, sharer in sharers {
      sharer == position or share(grounds, count, position, sharer)
    }
}

// Counts the shared grounds whose earlier position is below `end`.
pub spec fn ground_count(sharers: [Size], end: Int) -> Int {
  range_list(0, end).count(position => shares_with_later(sharers, position))
}

pub spec fn shares_with_later(sharers: [Size], position: Int) -> Bool {
  0 <= position < sharers.size and position < sharers[position]
}

proof fn one_more_ground(before: [Size], after: [Size], added: Size) {
  require before.size == after.size, added < after.size
  require not shares_with_later(before, added), shares_with_later(after, added)
  require every position in 0..after.size {
    position == added or shares_with_later(before, position) == shares_with_later(after, position)
  }

  claim ground_count(after, after.size) == ground_count(before, before.size) + 1

  count_differs_at(
    range_list(0, after.size),
    added,
    position => shares_with_later(before, position),
    position => shares_with_later(after, position),
  )
}
