// What a replacement changes for the carrier.
import ./grant { Grant, is_usable }
import ./prefix { Address, Prefix, covers, touches }
import ./remainder { are_apart, remainder }

// Each list is in order of address, with IPv4 first.
pub data Difference { withdrawn: List<Prefix>, added: List<Prefix>, no_longer_whole: List<Prefix> }

pub spec fn is_lost(from: Grant, to: Grant, address: Address) -> Bool {
  is_usable(from, address) and not is_usable(to, address)
}

pub spec fn lists_losses(from: Grant, to: Grant, prefixes: [Prefix]) -> Bool {
  every address: Address { covers(prefixes, address) == is_lost(from, to, address) }
}

// The list is exact and has no overlaps, and no other that's exact is shorter.
pub spec fn is_best_list_of_losses(from: Grant, to: Grant, prefixes: [Prefix]) -> Bool {
  lists_losses(from, to, prefixes) and are_apart(prefixes) and every rival: List<Prefix> {
    if lists_losses(from, to, rival) { prefixes.size <= rival.size }
  }
}

pub spec fn has_lost_address(from: Grant, to: Grant, piece: Prefix) -> Bool {
  any address: Address { piece.contains(address) and is_lost(from, to, address) }
}

pub spec fn is_partly_lost(from: Grant, to: Grant, entry: Prefix) -> Bool {
  has_lost_address(from, to, entry)
    and any address: Address { entry.contains(address) and not is_lost(from, to, address) }
}

pub fn difference(before: Grant, after: Grant) -> Difference {
  claim is_best_list_of_losses(before, after, result.withdrawn)
  claim is_best_list_of_losses(after, before, result.added)
  claim every entry: Prefix {
    result.no_longer_whole.has(entry)
      == (before.prefixes.has(entry) and is_partly_lost(before, after, entry))
  }

  // The harm to rule out is a carrier that heeds clause 9, and still announces what it may not, or
  // that drops a route which is still permitted.
  claim every route: Prefix {
    if before.allows(route) {
      after.allows(route)
        == (not touches(result.withdrawn, route)
          and route.length() <= after.limits.longest(route.family))
    }
  }

  (was_usable, now_usable) = (before.usable(), after.usable())
  withdrawn = remainder(was_usable, now_usable)
  prove every piece: Prefix {
    touches(withdrawn, piece) == has_lost_address(before, after, piece)
  } by {
    touching_is_losing(before, after, withdrawn, piece)
  }

  prove every route: Prefix {
    if before.allows(route) {
      after.allows(route)
        == (not has_lost_address(before, after, route)
          and route.length() <= after.limits.longest(route.family))
    }
  } by {
    allowed_is_usable(before, route)
    allowed_is_usable(after, route)  // The same holds of both letters.
  }

  prove every piece: Prefix {
    covers(withdrawn, piece) == every address: Address {
      if piece.contains(address) { is_lost(before, after, address) }
    }
  }

  Difference {
    withdrawn,
    added: remainder(now_usable, was_usable),
    no_longer_whole: before.prefixes.filter(
      entry => touches(withdrawn, entry) and not covers(withdrawn, entry)
    ),
  }
}

proof fn touching_is_losing(from: Grant, to: Grant, lost: [Prefix], piece: Prefix) {
  require lists_losses(from, to, lost)
  claim touches(lost, piece) == has_lost_address(from, to, piece)

  if touches(lost, piece) { prefix.touching_is_sharing_an_address(lost, piece) }
}

// A route that's short enough lies in an entry that is too, so no entry's size adds a condition.
proof fn allowed_is_usable(grant: Grant, route: Prefix) {
  claim grant.allows(route)
    == (route.length() <= grant.limits.longest(route.family) and every address: Address {
      if route.contains(address) { is_usable(grant, address) }
    })
}
