// Shared grounds, as a program that imports the package sees them.
import round_robin { FaultyGround, Ground, GroundFault, League }

fn numbered(size: Size) -> List<Int> { List.filled_by(size, position => position) }

fn refusal(size: Size, grounds: [Ground]) -> (Int, GroundFault, Int)? {
  _ = League(numbered(size), grounds) catch e { return (e.index, e.reason, e.position) }
  none
}

test refusal {
  6, [(0, 1), (2, 6)]         => (1, :not_in_list, 6)
  6, [(7, 7)]                 => (0, :not_in_list, 7)
  6, [(3, 3)]                 => (0, :same_twice, 3)
  6, [(0, 1), (2, 1), (9, 9)] => (1, :already_in_a_ground, 1)
  6, [(0, 1), (1, 0)]         => (1, :already_in_a_ground, 1)
  1, [(0, 1)]                 => (0, :not_in_list, 1)
  1, [(0, 0)]                 => (0, :same_twice, 0)
  0, [(0, 1)]                 => (0, :not_in_list, 0)
  6, [(-1, 6)]                => (0, :not_in_list, -1)
  6, [(0, 1), (1, 6)]         => (1, :not_in_list, 6)
  6, [(0, 1), (1, 1)]         => (1, :same_twice, 1)
  6, [(5, 0), (1, 4), (3, 2)] => none
  0, []                       => none
}

test "a position at either end of Int is refused, and doesn't panic" {
  position = each(Int.min_value(), Int.max_value())
  expect League(numbered(6), [(0, position)]) fails FaultyGround(e) and e.position == position
}

fn message(grounds: [Ground]) -> Text {
  _ = League(numbered(6), grounds) catch e { return "{e}" }
  "accepted"
}

test message {
  [(0, 1), (2, 6)] => "ground 1 is refused, because position 6 is not in the list"
  [(3, 3)]         => "ground 0 is refused, because position 3 is given twice"
  [(0, 4), (2, 4)] => "ground 1 is refused, because position 4 is already in an earlier ground"
}

fn refusal_by_search(size: Size, grounds: [Ground]) -> (Int, GroundFault, Int)? {
  for index, (first, second) in grounds {
    for position in [first, second] {
      if position < 0 or position >= size { return (index, :not_in_list, position) }
    }

    if first == second { return (index, :same_twice, first) }
    for position in [first, second] {
      if grounds[..index].any(earlier => earlier.0 == position or earlier.1 == position) {
        return (index, :already_in_a_ground, position)
      }
    }
  }

  none
}

test "any three grounds are refused just as a plain search would refuse them" {
  size = each(0..=6)
  var choices = List<Ground>()
  for first in -1..=size {
    for second in -1..=size { choices.push((first, second)) }
  }

  for a in choices {
    for b in choices {
      for c in choices {
        expect refusal(size, [a, b, c]) == refusal_by_search(size, [a, b, c])
      }
    }
  }
}
