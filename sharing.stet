// Checks the grounds that a caller gives, and finds who shares with whom.

// The positions of two participants who share a ground. People type these in, so any Int may come.
pub type Ground = (Int, Int)

pub type GroundFault = not_in_list | same_twice | already_in_a_ground

// The first faulty ground, where `index` counts from 0. If both of its positions are at fault,
// `position` is the first.
pub data FaultyGround { index: Size, reason: GroundFault, position: Int }

FaultyGround is Shown {
  fn text(self) -> Text {
    fault = match @reason {
      :not_in_list => "is not in the list"
      :same_twice => "is given twice"
      :already_in_a_ground => "is already in an earlier ground"
    }

    "ground {@index} is refused, because position {@position} {fault}"
  }
}

// Returns each participant's sharer, by position. Whoever doesn't share is its own sharer. This
// keeps nothing of the order in which the grounds were given.
pub fn find_sharers(field: Size, grounds: [Ground]) -> List<Size> fails FaultyGround {
  var sharers = List<Size>.filled_by(field, position => position)
  for index, (first, second) in grounds {
    if not 0 <= first < field {
      fail FaultyGround { index, reason: :not_in_list, position: first }
    }

    if not 0 <= second < field {
      fail FaultyGround { index, reason: :not_in_list, position: second }
    }

    if first == second {
      fail FaultyGround { index, reason: :same_twice, position: first }
    }

    if sharers[first] != first {
      fail FaultyGround { index, reason: :already_in_a_ground, position: first }
    }

    if sharers[second] != second {
      fail FaultyGround { index, reason: :already_in_a_ground, position: second }
    }

    sharers[first] = second
    sharers[second] = first
  }

  sharers
}
