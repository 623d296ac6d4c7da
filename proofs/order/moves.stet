// Lemmas on how many change places when two sharers both ask to open away.
//
// Their ground takes three exchanges in place of one. But it's then paired already, and both of its
// requests are granted already, so the total is no higher.
part of order

proof fn one_is_paired(order: Order, sharers: [Size], paired: Size) {
  require sharing.shares_with_later(sharers, paired), order.has_paired(paired, sharers[paired])

  claim order.unpaired(sharers, sharers.size) < sharing.ground_count(sharers, sharers.size)

  count_differs_at(
    range_list(0, sharers.size),
    paired,
    position => sharing.shares_with_later(sharers, position),
    position => sharing.shares_with_later(sharers, position) and position != paired,
  )
}

proof fn two_are_granted(order: Order, asks: [Bool], a: Size, b: Size) {
  require a < b < asks.size,
    asks[a],
    asks[b],
    not order.opens_at_home_spec(a),
    not order.opens_at_home_spec(b)

  claim order.askers_at_home(asks, asks.size) <= asker_count(asks) - 2

  count_differs_at(
    range_list(0, asks.size),
    a,
    position => asks.get(position) == true,
    position => asks.get(position) == true and position != a,
  )

  count_differs_at(
    range_list(0, asks.size),
    b,
    position => asks.get(position) == true and position != a,
    position => asks.get(position) == true and position != a and position != b,
  )
}
