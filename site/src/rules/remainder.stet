// Subtracts one list of prefixes from another, which is the sum that the whole letter rests on.
import ./prefix { Address, Prefix, covers, everything, touches }

part fewest

pub spec fn is_left(held: [Prefix], withheld: [Prefix], address: Address) -> Bool {
  covers(held, address) and not covers(withheld, address)
}

pub spec fn is_all_left(held: [Prefix], withheld: [Prefix], piece: Prefix) -> Bool {
  every address: Address {
    if piece.contains(address) { is_left(held, withheld, address) }
  }
}

pub spec fn is_exact(held: [Prefix], withheld: [Prefix], prefixes: [Prefix]) -> Bool {
  every address: Address {
    covers(prefixes, address) == is_left(held, withheld, address)
  }
}

pub spec fn are_apart(prefixes: [Prefix]) -> Bool {
  every later in 0..prefixes.size {
    every earlier in 0..later { not prefixes[earlier].overlaps(prefixes[later]) }
  }
}

// Whatever is left in one piece is listed in one piece.
pub spec fn is_unbroken(held: [Prefix], withheld: [Prefix], prefixes: [Prefix]) -> Bool {
  every piece: Prefix {
    if is_all_left(held, withheld, piece) { covers(prefixes, piece) }
  }
}

// What's held and not withheld, in order of address, with IPv4 first. Either list may be in any
// order, and may have overlaps or repeats.
pub fn remainder(held: [Prefix], withheld: [Prefix]) -> List<Prefix> {
  claim is_exact(held, withheld, result)
  claim are_apart(result)
  claim is_unbroken(held, withheld, result)
  claim every rival: List<Prefix> {
    if is_exact(held, withheld, rival) { result.size <= rival.size }
  } by {
    no_list_is_shorter(held, withheld, result, rival)
  }

  remainder_in(everything(:ipv4), held, withheld) + remainder_in(everything(:ipv6), held, withheld)
}

// Halves `area` until each part is all left or all gone, and joins the halves that are both whole.
pub fn remainder_in(area: Prefix, held: [Prefix], withheld: [Prefix]) -> List<Prefix> {
  claim every piece in result { area.contains(piece) }
  claim every address: Address {
    if area.contains(address) { covers(result, address) == is_left(held, withheld, address) }
  }

  claim are_apart(result)
  claim every piece: Prefix {
    if area.contains(piece) and is_all_left(held, withheld, piece) { covers(result, piece) }
  }

  decreases area.family.width - area.bits.size

  if not touches(held, area) or covers(withheld, area) {
    prove every piece: Prefix {
      if area.contains(piece) { not is_all_left(held, withheld, piece) }
    } by {
      prove not is_left(held, withheld, piece.first())
    }

    return []
  }

  if covers(held, area) and not touches(withheld, area) { return [area] }

  (held_here, withheld_here) = (touching(held, area), touching(withheld, area))
  (lower, upper) = (area.half(false), area.half(true))
  in_lower = remainder_in(lower, held_here, withheld_here)
  in_upper = remainder_in(upper, held_here, withheld_here)
  prove every address: Address {
    area.contains(address) == (lower.contains(address) or upper.contains(address))
  }

  if covers(in_lower, lower) and covers(in_upper, upper) { [area] } else { in_lower + in_upper }
}

// Drops the prefixes that have no bearing on `area`, so that each level of the search has fewer.
fn touching(prefixes: [Prefix], area: Prefix) -> List<Prefix> {
  claim every address: Address {
    if area.contains(address) { covers(result, address) == covers(prefixes, address) }
  }

  prefixes.filter(prefix => prefix.overlaps(area))
}
