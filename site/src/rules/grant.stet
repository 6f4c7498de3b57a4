// What the letter allows. Its schedule, its rulers and its trial answers all ask one Grant, which
// is why they agree.
import ./prefix { Address, Family, Prefix, covers, touches }
import ./range { Range }
import ./remainder { are_apart, remainder }

pub type Ipv4Length = Int where 0 <= it <= 32
pub type Ipv6Length = Int where 0 <= it <= 128

// The smallest pieces that may be announced, as the longest prefix lengths.
pub data Limits { ipv4: Ipv4Length = 24, ipv6: Ipv6Length = 48 }

pub fn Limits.longest(self, family: Family) -> Int {
  claim if family.width == 32 { result == @ipv4 } else { result == @ipv6 }

  match family {
    :ipv4 => @ipv4
    :ipv6 => @ipv6
  }
}

// An `entry` is a position in the grant's `prefixes`, and a `range` is one in its `withheld`.
pub type Ruling = permitted(entry: Size) | too_small(entry: Size) | withheld(range: Size) | not_held

pub type Grant {
  pub readonly held: List<Prefix>,
  pub readonly withheld: List<Range>,
  pub readonly limits: Limits,
  pub readonly withheld_pieces: List<List<Prefix>>,
  pub readonly prefixes: List<Prefix>,
}
  // The prefixes cover exactly what's held and not withheld, with no overlaps, in the fewest
  // entries.
  claim lists_exactly(@held, @withheld, @prefixes)
  claim are_apart(@prefixes)
  claim every rival: List<Prefix> {
    if lists_exactly(@held, @withheld, rival) { @prefixes.size <= rival.size }
  }
  claim every piece: Prefix {
    if is_all_granted(@held, @withheld, piece) { covers(@prefixes, piece) }
  }
  claim @withheld_pieces.size == @withheld.size
  claim every at, range in @withheld {
    every address: Address { covers(@withheld_pieces[at], address) == range.has(address) }
  }

pub spec fn is_granted(held: [Prefix], withheld: [Range], address: Address) -> Bool {
  covers(held, address) and not any range in withheld { range.has(address) }
}

pub spec fn is_all_granted(held: [Prefix], withheld: [Range], piece: Prefix) -> Bool {
  every address: Address {
    if piece.contains(address) { is_granted(held, withheld, address) }
  }
}

pub spec fn lists_exactly(held: [Prefix], withheld: [Range], prefixes: [Prefix]) -> Bool {
  every address: Address {
    covers(prefixes, address) == is_granted(held, withheld, address)
  }
}

pub spec fn Grant.allows(self, route: Prefix) -> Bool {
  is_all_granted(@held, @withheld, route) and route.length() <= @limits.longest(route.family)
}

pub spec fn is_usable(grant: Grant, address: Address) -> Bool {
  any entry in grant.prefixes {
    entry.contains(address) and entry.length() <= grant.limits.longest(entry.family)
  }
}

pub fn Grant.new(held: [Prefix], withheld: [Range], limits: Limits) -> Grant {
  claim result.held == held and result.withheld == withheld and result.limits == limits

  withheld_pieces = withheld.map(range => range.pieces())
  gone = joined(withheld_pieces)
  prove every address: Address {
    covers(gone, address) == any range in withheld { range.has(address) }
  }

  Grant { held, withheld, limits, withheld_pieces, prefixes: remainder(held, gone) }
}

fn joined(lists: [List<Prefix>]) -> List<Prefix> {
  claim every address: Address {
    covers(result, address) == any list in lists { covers(list, address) }
  }

  lists.flat_map(list => list)
}

// Says whether the route may be announced, and which line of the letter settles that.
pub fn Grant.rule(self, route: Prefix) -> Ruling {
  claim (result is :permitted(_)) == @allows(route)

  // The reason that's given is always a true one.
  claim match result {
    :permitted(entry) => entry < @prefixes.size and @prefixes[entry].contains(route)
    :too_small(entry) => entry < @prefixes.size
      and @prefixes[entry].contains(route)
      and route.length() > @limits.longest(route.family)
    :withheld(range) => range < @withheld.size
      and any address: Address { route.contains(address) and @withheld[range].has(address) }
    :not_held => any address: Address { route.contains(address) and not covers(@held, address) }
  }

  // The harm to rule out is a customer's traffic going to the new carrier.
  claim every range in @withheld {
    every address: Address {
      if range.has(address) and route.contains(address) { result is not :permitted(_) }
    }
  }

  if @prefixes.find_where(listed => listed.contains(route)) is some(entry) {
    is_too_small = route.length() > @limits.longest(route.family)
    return if is_too_small { :too_small(entry) } else { :permitted(entry) }
  }

  range = @withheld_pieces.find_where(pieces => touches(pieces, route)) else return :not_held
  proof prefix.touching_is_sharing_an_address(@withheld_pieces[range], route)
  :withheld(range)
}

// The entries that aren't too small for the carrier to announce.
pub fn Grant.usable(self) -> List<Prefix> {
  claim every address: Address { covers(result, address) == is_usable(self, address) }
  claim every entry in result { entry.length() <= @limits.longest(entry.family) }
  claim every route: Prefix {
    (covers(result, route) and route.length() <= @limits.longest(route.family)) == @allows(route)
  }

  claim are_apart(result)

  prove every route: Prefix {
    if covers(@prefixes, route) { is_all_granted(@held, @withheld, route) }
  }

  @prefixes.filter(entry => entry.length() <= @limits.longest(entry.family))
}

// The longest that a piece of the entry may be, or none if the entry can't be split.
pub fn Grant.longest_piece(self, entry: Prefix) -> Int? {
  longest = @limits.longest(entry.family)
  if entry.length() < longest { longest } else { none }
}

// The prefixes that the letter covers, but that are too small for the carrier to announce.
pub fn Grant.stranded(self) -> List<Prefix> {
  @prefixes.filter(entry => @rule(entry) is :too_small(_))
}
