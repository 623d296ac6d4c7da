// Lemmas on why no reordering will do, once an asker who's at home has no stand-in.
//
// If the asker shares, its ground is closed. That needs an odd field's first and last places, and
// another closed ground needs them too. If it doesn't share, we already have at home one sharer of
// each open ground, and everyone else who didn't ask. A rival can only choose its hosts from those,
// so without our asker it's one short.
part of order

proof fn nothing_will_do(order: Order, sharers: [Size], asks: [Bool]) {
  require sharing.is_mutual(sharers), asks.size == sharers.size, order.keeps_apart(sharers)
  require order.uses_open_grounds(sharers, asks), order.rests_a_closed_ground(sharers, asks)
  require any position in 0..asks.size { order.is_stuck(sharers, asks, position) }

  claim every rival: List<Int> { not will_do(rival, sharers, asks) } by {
    prove every stuck in 0..asks.size {
      if order.is_stuck(sharers, asks, stuck) and will_do(rival, sharers, asks) { false }
    } by {
      if sharers[stuck] == stuck {
        one_host_short(order, sharers, asks, stuck, rival)
      } else {
        // Two closed grounds can't both have the two ends.
        takes_both_ends(rival, sharers, asks, stuck)
        takes_both_ends(rival, sharers, asks, order.positions[0])
      }
    }
  }
}

proof fn takes_both_ends(rival: [Int], sharers: [Size], asks: [Bool], position: Int) {
  require sharing.is_mutual(sharers),
    will_do(rival, sharers, asks),
    is_closed(sharers, asks, position)

  claim rival.size % 2 == 1 and (rival[0] == position or rival[0] == sharers[position])

  sharer = sharers[position]
  prove sharer < sharers.size and sharer != position and asks[position] and asks[sharer]
}

// The first round has `field / 2` places at home, and these two number them from 0.

spec fn home_place(field: Int, number: Int) -> Int {
  if 2 * number + 2 == field { 0 } else { 2 * number + 1 }
}

spec fn Order.host_number(self, position: Int) -> Int {
  if @places.get(position) is some(place) and place > 0 { place / 2 } else { @places.size / 2 - 1 }
}

// Who we have at home at the ground of one of a rival's hosts.
spec fn Order.host_for(self, sharers: [Size], rival: [Int], number: Int) -> Int {
  position = rival.get(home_place(rival.size, number)) else return -1
  if not @opens_at_home_spec(position) and sharers.get(position) is some(sharer) {
    sharer
  } else {
    position
  }
}

proof fn one_host_short(order: Order, sharers: [Size], asks: [Bool], stuck: Size, rival: [Int]) {
  require sharing.is_mutual(sharers), asks.size == sharers.size, order.keeps_apart(sharers)
  require order.uses_open_grounds(sharers, asks),
    order.is_stuck(sharers, asks, stuck),
    sharers.get(stuck) == stuck

  claim not will_do(rival, sharers, asks)

  if will_do(rival, sharers, asks) {
    count = sharers.size / 2

    // Each of the rival's hosts gives us one who isn't the asker.
    prove every number in 0..count {
      host = order.host_for(sharers, rival, number)
      order.opens_at_home_spec(host) and host != stuck
    }

    // No two give us the same one, so with the asker we'd have a host too many.
    prove every b in 0..count {
      every a in 0..b {
        order.host_for(sharers, rival, a) != order.host_for(sharers, rival, b)
      }
    }

    hosts = range_list(0, count).map(number => order.host_for(sharers, rival, number)) + [stuck]
    at_most_half_are_hosts(order, hosts)
  }
}

proof fn at_most_half_are_hosts(order: Order, hosts: [Int]) {
  require hosts.all_distinct(host => host), every host in hosts { order.opens_at_home_spec(host) }

  claim hosts.size <= order.places.size / 2

  pigeonhole_in_range(hosts, host => order.host_number(host), 0, order.places.size / 2)
}
