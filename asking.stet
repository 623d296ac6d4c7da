// Checks the requests to open away that a caller gives, and finds who asked.

// `not_in_list` holds the first position given that isn't in the list.
pub type RefusedRequests = not_in_list(Int) | impossible

RefusedRequests is Shown {
  fn text(self) -> Text {
    reason = match self {
      :not_in_list(position) => "position {position} is not in the list"
      :impossible => "they can't all be granted"
    }

    "the requests to open away are refused, because {reason}"
  }
}

// Returns whether each participant asked, by position. This keeps nothing of the order in which the
// requests were given, or of how often.
pub fn find_askers(field: Size, requests: [Int]) -> List<Bool> fails RefusedRequests {
  require field <= Size.max_items()

  var asks = List.filled(field, false)
  for position in requests {
    if not 0 <= position < field { fail :not_in_list(position) }
    asks[position] = true
  }

  asks
}
