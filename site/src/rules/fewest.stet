part of remainder

// No list of prefixes that covers the same addresses is shorter.
proof fn no_list_is_shorter(held: [Prefix], withheld: [Prefix], ours: [Prefix], rival: [Prefix]) {
  require is_exact(held, withheld, ours), are_apart(ours), is_unbroken(held, withheld, ours)
  require is_exact(held, withheld, rival)
  claim ours.size <= rival.size

  // The rival needs a prefix for the first address of each of ours.
  prove every piece in ours { covers(rival, piece.first()) }

  // Each of the rival's prefixes lies inside one of ours, so it can't serve for two of them.
  prove every piece in rival { covers(ours, piece) }

  prove every later in 0..ours.size {
    every earlier in 0..later {
      place_of(rival, ours[earlier].first()) != place_of(rival, ours[later].first())
    }
  } by {
    spans_only_one(ours, rival[place_of(rival, ours[later].first())], earlier, later)
  }

  pigeonhole_in_range(ours, piece => place_of(rival, piece.first()), 0, rival.size)
}

// The position of the first prefix that has this address.
spec fn place_of(prefixes: [Prefix], address: Address) -> Int {
  claim if covers(prefixes, address) {
    0 <= result < prefixes.size and prefixes[result].contains(address)
  }

  prefixes.find_where(prefix => prefix.contains(address)) else -1
}

proof fn spans_only_one(ours: [Prefix], piece: Prefix, earlier: Int, later: Int) {
  require are_apart(ours), covers(ours, piece), 0 <= earlier < later < ours.size
  claim not (piece.contains(ours[earlier].first()) and piece.contains(ours[later].first()))
}
