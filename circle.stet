// The circle method, on positions in the list of participants.
//
// An odd number of participants sit around a circle, in the order of the list. At each step of a
// cycle, the one whose position equals the step is the odd one out, and the others pair off across
// the circle: its two neighbors, then the two beyond those, and so on. In an odd field the odd one
// out has the bye. In an even field it meets the last participant, who sits in the center.

// How many participants there are, when that's enough for a pairing.
pub type FieldSize = Size where it >= 2

// The positions of two participants who meet.
pub data Pair { home: Size, away: Size }

// Each seat on the circle is the odd one out once, so this is also the number of seats.
pub fn cycle_length(field: FieldSize) -> Size {
  if field % 2 == 1 { field } else { field - 1 }
}

pub fn bye(field: FieldSize, step: Size) -> Size? {
  if field % 2 == 1 { step } else { none }
}

// Returns one of a step's `field / 2` pairs.
pub fn pair(field: FieldSize, step: Size, slot: Size) -> Pair {
  require step < cycle_length(field), slot < field / 2

  // Only an even field has a pair at distance 0, where the center stands in for the second seat.
  distance = slot + field % 2
  if distance == 0 {
    center = field - 1
    return facing(step, center, is_home: step % 2 == 0)
  }

  // A seat's distance changes by one at each step, so this makes its sides alternate.
  seats = cycle_length(field)
  facing(seat(seats, step + distance), seat(seats, step - distance), is_home: distance % 2 == 1)
}

fn facing(position: Size, opponent: Size, is_home: Bool) -> Pair {
  if is_home {
    Pair { home: position, away: opponent }
  } else {
    Pair { home: opponent, away: position }
  }
}

// Brings a number that's less than one lap out back onto the circle, without a division.
fn seat(seats: Size, number: Int) -> Size {
  require -seats <= number < 2 * seats

  if number < 0 { number + seats } else if number >= seats { number - seats } else { number }
}
