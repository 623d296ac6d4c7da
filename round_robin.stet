// Round-robin schedules, in which every pair of participants meets once per cycle, and sides
// alternate as much as possible.
//
// Participants are told apart by their positions in the list, and are never compared or copied, so
// they can be of any type. The results borrow them from the list.
//
// Some shapes here keep a user's release working. Read "A user's release" in AGENTS.md before you
// simplify one.

pub module

must not panic

import ./request_checking
import ./circle
import ./order { Order }
import ./sharing

// Two participants who meet. The sides can stand for anything, such as who speaks first.
pub data Pairing<T> { home: read T, away: read T }

// Every participant is either in one of the pairings or has the bye. Only an odd field has byes.
pub data Round<T> { pairings: List<Pairing<T>>, bye: read T? }

// What one participant does in a round: the side that it takes and who it meets, or its bye.
pub type Turn<T> = home(read T) | away(read T) | bye

// The schedule has more rounds than a list can hold, which is 2^48.
pub data TooManyRounds { cycles: Size, rounds_per_cycle: Size }

TooManyRounds is Shown {
  fn text(self) -> Text {
    noun = if @rounds_per_cycle == 1 { "round" } else { "rounds" }
    "{@cycles} cycles of {@rounds_per_cycle} {noun} are more than a list can hold"
  }
}

// These two are the rule for each call that takes `cycles`. It either returns `total_rounds` items,
// or fails as `is_too_many` says. No list is longer than the limit, so it never has the choice.
spec fn total_rounds(participant_count: Size, cycles: Size) -> Int {
  cycles * rounds_per_cycle(participant_count)
}

spec fn is_too_many(participant_count: Size, cycles: Size, error: TooManyRounds) -> Bool {
  total_rounds(participant_count, cycles) > Size.max_items()
    and error.cycles == cycles
    and error.rounds_per_cycle == rounds_per_cycle(participant_count)
}

// Returns every round in order. Each cycle after the first replays the one before it backwards,
// with sides swapped. Fewer than two participants have no rounds.
pub fn rounds<T>(participants: [T], cycles: Size = 1) -> List<Round<T>> fails TooManyRounds {
  claim if fails TooManyRounds(error) { is_too_many(participants.size, cycles, error) }
  claim if succeeds { result.size == total_rounds(participants.size, cycles) }
  claim if succeeds {
    every index, round in result { identical(round_at(participants, index), some(round)) }
  }

  claim terminates

  List.filled_by(
    round_count(participants.size, cycles),
    index => build_round(participants, index, place => place),
  )
}

// Returns the round at `index` in `rounds`, without working out the others. A round is the same
// however many cycles follow it, so any index will do. Returns none for fewer than two
// participants.
pub fn round_at<T>(participants: [T], index: Size) -> Round<T>? {
  claim (result is none) == (participants.size < 2)
  claim terminates

  if participants.size < 2 { none } else { build_round(participants, index, place => place) }
}

// Returns the schedule of the participant at `position`, with one turn for each round in `rounds`.
// It doesn't work out anyone else's pairings.
pub fn turns<T>(participants: [T], position: Size, cycles: Size = 1) -> List<Turn<T>>
    fails TooManyRounds {
  require position < participants.size

  claim if fails TooManyRounds(error) { is_too_many(participants.size, cycles, error) }
  claim if succeeds { result.size == total_rounds(participants.size, cycles) }
  claim terminates

  List.filled_by(
    round_count(participants.size, cycles),
    index => build_turn(participants, position, index, place => place),
  )
}

pub fn rounds_per_cycle(participant_count: Size) -> Size {
  // With n - 1 others to meet, and a bye in an odd field, no cycle could be shorter.
  claim result
    == if participant_count < 2 { 0 } else { participant_count - 1 + participant_count % 2 }

  if participant_count < 2 { 0 } else { circle.cycle_length(participant_count) }
}

// The positions of two participants who share a ground. People type these in, so any Int may come.
pub type Ground = (Int, Int)

pub type GroundFault = not_in_list | same_twice | already_in_a_ground

// The first faulty ground, where `index` counts from 0. If both of its positions are at fault,
// `position` is the first.
pub data FaultyGround { index: Size, reason: GroundFault, position: Int }

FaultyGround is Shown {
  fn text(self) -> Text {
    fault = match @reason {
      :not_in_list => "is not in the list"
      :same_twice => "is given twice"
      :already_in_a_ground => "is already in an earlier ground"
    }

    "ground {@index} is refused, because position {@position} {fault}"
  }
}

// `not_in_list` holds the first position given that isn't in the list.
pub type RefusedRequests = not_in_list(Int) | impossible

RefusedRequests is Shown {
  fn text(self) -> Text {
    reason = match self {
      :not_in_list(position) => "position {position} is not in the list"
      :impossible => "they can't all be granted"
    }

    "the requests to open away are refused, because {reason}"
  }
}

// Participants, some of whom share a ground. Its schedule is the ordinary one of a reordered list,
// in which two sharers are never at home in the same round.
pub type League<T> {
  internal readonly participants: [T],
  internal readonly sharers: List<Size>,
  internal readonly order: Order,
}
  where sharers.size == participants.size,
    order.places.size == participants.size,
    sharing.are_in_field(sharers)
  claim sharing.is_mutual(@sharers)
  claim @order.keeps_apart(@sharers)

// Each ground is two positions in `participants`. Fails for the first ground that's faulty.
pub fn League.new(participants: [T], grounds: [Ground]) -> League<T> fails FaultyGround {
  from participants

  claim succeeds == sharing.are_sound(participants.size, grounds, grounds.size)
  claim if fails FaultyGround(error) { sharing.is_first_fault(participants.size, grounds, error) }
  claim if succeeds { result.participant_count() == participants.size }
  claim terminates

  sharers = sharing.find_sharers(participants.size, grounds)
  League { participants, order: Order.without_clashes(sharers), sharers }
}

// Makes a league in which nobody whose position is in `requests` is at home in the first round. If
// `League(participants, grounds)` already grants them all, this is the same league. Faulty grounds
// are refused first, then a position that isn't in the list, and then requests that no reordering
// could grant.
pub fn League.opening_away(participants: [T], grounds: [Ground], requests: [Int]) -> League<T>
    fails FaultyGround | RefusedRequests {
  from participants

  spec are_sound = sharing.are_sound(participants.size, grounds, grounds.size)
  spec are_listed = request_checking.are_listed(participants.size, requests)

  claim (fails FaultyGround) == not are_sound
  claim if fails FaultyGround(error) { sharing.is_first_fault(participants.size, grounds, error) }
  claim if are_sound and not are_listed { fails RefusedRequests }
  claim if fails RefusedRequests(error) {
    if are_listed {
      error is :impossible
    } else {
      request_checking.is_first_unlisted(participants.size, requests, error)
    }
  }

  claim if succeeds { result.participant_count() == participants.size }
  claim terminates

  sharers = sharing.find_sharers(participants.size, grounds)
  asks = request_checking.find_askers(participants.size, requests)
  reordered = Order.opening_away(sharers, asks) else fail RefusedRequests.impossible
  League { participants, order: reordered, sharers }
}

// Returns the size of the league's list, so `turns` and `diary` accept any position below this.
pub fn League.participant_count(self) -> Size { @participants.size }

// Returns every round in order, as `rounds` does.
pub fn League.rounds(self, cycles: Size = 1) -> List<Round<T>> fails TooManyRounds {
  claim if fails TooManyRounds(error) { is_too_many(@participants.size, cycles, error) }
  claim if succeeds { result.size == total_rounds(@participants.size, cycles) }
  claim if succeeds {
    every index, round in result { identical(@round_at(index), some(round)) }
  }

  claim terminates

  List.filled_by(round_count(@participants.size, cycles), index => @build_round(index))
}

// Returns one round without working out the others, as `round_at` does.
pub fn League.round_at(self, index: Size) -> Round<T>? {
  claim (result is none) == (@participants.size < 2)
  claim terminates

  if @participants.size < 2 { none } else { @build_round(index) }
}

// Returns the schedule of the participant at `position` in the caller's list, as `turns` does.
pub fn League.turns(self, position: Size, cycles: Size = 1) -> List<Turn<T>> fails TooManyRounds {
  require position < @participant_count()

  claim if fails TooManyRounds(error) { is_too_many(@participants.size, cycles, error) }
  claim if succeeds { result.size == total_rounds(@participants.size, cycles) }
  claim terminates

  List.filled_by(round_count(@participants.size, cycles), index => @build_turn(position, index))
}

// Returns the diary of the ground where the participant at `position` is at home. For each round it
// has the pairing that's played there, whichever sharer is the host, or none if the ground is free.
pub fn League.diary(self, position: Size, cycles: Size = 1) -> List<Pairing<T>?>
    fails TooManyRounds {
  require position < @participant_count()

  claim if fails TooManyRounds(error) { is_too_many(@participants.size, cycles, error) }
  claim if succeeds { result.size == total_rounds(@participants.size, cycles) }
  claim terminates

  List.filled_by(
    round_count(@participants.size, cycles),
    index => @hosted_by(position, index) else @hosted_by(@sharers[position], index),
  )
}

// Returns a participant's pairing in one round, if it's at home.
fn League.hosted_by(self, position: Size, index: Size) -> Pairing<T>? {
  require @participants.size >= 2, position < @participants.size

  :home(away) = @build_turn(position, index) else return none
  Pairing { home: @participants[position], away }
}

fn League.build_round(self, index: Size) -> Round<T> {
  require @participants.size >= 2

  build_round(@participants, index, place => @order.positions[place])
}

fn League.build_turn(self, position: Size, index: Size) -> Turn<T> {
  require @participants.size >= 2, position < @participants.size

  build_turn(@participants, @order.places[position], index, place => @order.positions[place])
}

fn round_count(participant_count: Size, cycles: Size) -> Size fails TooManyRounds {
  length = rounds_per_cycle(participant_count)
  if length.checked_mul(cycles) is some(count) and count <= Size.max_items() { return count }
  fail TooManyRounds { cycles, rounds_per_cycle: length }
}

// `position_at` says which participant has each place in the order that the circle goes by.
inline fn build_round<T>(
  participants: [T],
  index: Size,
  position_at: pure fn(Size) -> Size,
) -> Round<T> {
  require participants.size >= 2

  stage = circle.stage(participants.size, index)
  pairings = List.filled_by(participants.size / 2, slot => {
    pair = stage.pair(slot)
    Pairing {
      home: participants[position_at(pair.home)],
      away: participants[position_at(pair.away)],
    }
  })

  Round {
    pairings,
    bye: if stage.bye() is some(place) { participants[position_at(place)] } else { none },
  }
}

inline fn build_turn<T>(
  participants: [T],
  place: Size,
  index: Size,
  position_at: pure fn(Size) -> Size,
) -> Turn<T> {
  require participants.size >= 2, place < participants.size

  pair = circle.stage(participants.size, index).pair_with(place) else return :bye
  if pair.home == place {
    :home(participants[position_at(pair.away)])
  } else {
    :away(participants[position_at(pair.home)])
  }
}
