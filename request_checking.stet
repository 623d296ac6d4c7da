// Checks the requests to open away that a caller gives, and finds who asked.

import ./round_robin { RefusedRequests }

// Returns whether each participant asked, by position. This keeps nothing of the order in which the
// requests were given, or of how often.
pub fn find_askers(field: Size, requests: [Int]) -> List<Bool> fails RefusedRequests {
  require field <= Size.max_items()

  claim succeeds == are_listed(field, requests)
  claim if fails RefusedRequests(error) { is_first_unlisted(field, requests, error) }

  // The size stands alone for a user's release (AGENTS.md).
  claim if succeeds { result.size == field }
  claim if succeeds { holds(result, requests) }

  var asks = List.filled(field, false)
  for position in requests {
    if not 0 <= position < field { fail :not_in_list(position) }
    asks[position] = true
  }

  asks
}

// The rest of this file is only for proofs.

pub spec fn are_listed(field: Int, requests: [Int]) -> Bool {
  every position in requests { 0 <= position < field }
}

pub spec fn is_first_unlisted(field: Int, requests: [Int], error: RefusedRequests) -> Bool {
  error is :not_in_list(named) and any index, position in requests {
    position == named and not 0 <= position < field and are_listed(field, requests[..index])
  }
}

// Whether `asks` holds these requests, and no others.
pub spec fn holds(asks: [Bool], requests: [Int]) -> Bool {
  every position, has_asked in asks { has_asked == requests.has(position) }
}
