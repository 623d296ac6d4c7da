// A library that takes, returns and fails with each of the package's types that doesn't borrow, for
// test/libraries.sh to release.
import round_robin { FaultyGround, Ground, GroundFault, RefusedRequests, TooManyRounds }

pub data Everything {
  ground: Ground,
  fault: GroundFault,
  faulty: FaultyGround,
  refused: RefusedRequests,
  too_many: TooManyRounds,
}

export fn pass_on(take all: Everything, choice: Int) -> Everything
    fails GroundFault | FaultyGround | RefusedRequests | TooManyRounds {
  match choice {
    0 => fail all.fault
    1 => fail all.faulty
    2 => fail all.refused
    3 => fail all.too_many
    else => all
  }
}
