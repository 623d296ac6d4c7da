// A library that passes on the package's failures, for test/libraries.sh to release.
must not panic

import round_robin { FaultyGround, League, RefusedRequests }

export fn check_grounds(names: [Text], grounds: [(Int, Int)]) fails FaultyGround {
  _ = League(names, grounds)
}

export fn check_requests(names: [Text], requests: [Int]) fails FaultyGround | RefusedRequests {
  _ = League.opening_away(names, grounds: [], requests)
}
