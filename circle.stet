// The circle method, on places. A place is an index in the list that the circle goes by, which is
// the caller's own list unless a league has reordered it (order.stet).
//
// An odd number of participants sit around a circle, in the order of the list. At each step of a
// cycle, the one whose place equals the step is the odd one out, and the others pair off across the
// circle: its two neighbors, then the two beyond those, and so on. In an odd field the odd one out
// has the bye. In an even field it meets the last participant, who sits in the center.

// How many participants there are, when that's enough for a pairing.
pub type FieldSize = Size where it >= 2

// The places of two participants who meet.
pub data Pair { home: Size, away: Size }

// All that decides the pairs of one round.
pub data Stage { field: FieldSize, step: Size, is_swapped: Bool } where step < cycle_length(field)

// Each seat on the circle is the odd one out once, so this is also the number of seats.
pub fn cycle_length(field: FieldSize) -> Size {
  if field % 2 == 1 { field } else { field - 1 }
}

// Returns the stage of a round, given its index in the whole schedule. Every second cycle takes the
// steps backwards with sides swapped, so nobody repeats a side where two cycles meet.
pub fn stage(field: FieldSize, index: Size) -> Stage {
  length = cycle_length(field)
  offset = index % length
  is_replay = index / length % 2 == 1
  Stage { field, step: if is_replay { length - 1 - offset } else { offset }, is_swapped: is_replay }
}

// Whether two places are never at home together, in any cycle. In an odd field that's true of any
// neighbors on the circle. In an even field, each place has just one such other.
pub fn never_clash(field: Size, a: Size, b: Size) -> Bool {
  require a < b < field

  if field % 2 == 1 { b - a == 1 or b - a == field - 1 } else { counterpart(field, b) == a }
}

// Returns a place that's never at home together with this one. It pairs 1 with 2, 3 with 4 and
// so on, which leaves 0 for an even field's center. In an odd field 0 is nobody's counterpart, and
// its own is its neighbor at the end of the list.
pub fn counterpart(field: Size, place: Size) -> Size {
  require place < field

  // No caller passes 0, but a user's release can't prove that (AGENTS.md).
  if place == 0 { return field - 1 }
  if place % 2 == 0 { place - 1 } else if place == field - 1 { 0 } else { place + 1 }
}

// Whether a place is at home in the first round. Place 0 is the odd one out then, so in an odd
// field it has the bye, and in an even field it's at home to the center.
pub fn opens_at_home(field: Size, place: Size) -> Bool {
  require place < field

  if place == 0 { field % 2 == 0 } else { place % 2 == 1 and place != field - 1 }
}

pub fn Stage.bye(self) -> Size? {
  if @field % 2 == 1 { @step } else { none }
}

// Returns one of the round's `field / 2` pairs.
pub fn Stage.pair(self, slot: Size) -> Pair {
  require slot < @field / 2

  // Only an even field has a pair at distance 0, where the center stands in for the second seat.
  distance = slot + @field % 2
  if distance == 0 {
    center = @field - 1
    return @facing(@step, center, hosts_first: @step % 2 == 0)
  }

  // A seat's distance changes by one at each step, so this makes its sides alternate.
  @facing(@seat(distance), @seat(-distance), hosts_first: distance % 2 == 1)
}

// Returns the pair that a participant is in, or none for its bye, without a search of the round.
pub fn Stage.pair_with(self, place: Size) -> Pair? {
  require place < @field

  if @bye() == place { return none }
  @pair(@slot_of(place))
}

fn Stage.slot_of(self, place: Size) -> Size {
  require place < @field, @bye() != place

  seats = cycle_length(@field)
  if place == seats { return 0 }  // This is the center.
  gap = (place - @step).abs()
  min(gap, seats - gap) - @field % 2
}

// `hosts_first` says whether `place` is at home when the two meet in the first cycle.
fn Stage.facing(self, place: Size, opponent: Size, hosts_first: Bool) -> Pair {
  if hosts_first != @is_swapped {
    Pair { home: place, away: opponent }
  } else {
    Pair { home: opponent, away: place }
  }
}

// Returns the seat that's `distance` further around the circle than the odd one out.
fn Stage.seat(self, distance: Int) -> Size {
  require -cycle_length(@field) < distance < cycle_length(@field)

  seats = cycle_length(@field)
  number = @step + distance
  if number < 0 { number + seats } else if number >= seats { number - seats } else { number }
}
