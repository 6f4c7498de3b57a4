// A run of addresses, which needn't begin or end where a prefix does.
import ./prefix { Address, Prefix, covers, everything }
import ./remainder { remainder }

// Both ends are included.
pub data Range { first: Address, last: Address } where first.family == last.family

// Addresses are in the order of their first differing bit, as binary numbers are.
pub spec fn is_before(a: Address, b: Address) -> Bool {
  a.family == b.family and any i in 0..a.bits.size { parts_at(a, b, i) and b.bits[i] }
}

pub spec fn parts_at(a: Address, b: Address, i: Int) -> Bool {
  a.family == b.family
    and 0 <= i < a.bits.size
    and a.bits[i] != b.bits[i]
    and every j in 0..i { a.bits[j] == b.bits[j] }
}

pub spec fn Range.has(self, address: Address) -> Bool {
  address.family == @first.family
    and not is_before(address, @first)
    and not is_before(@last, address)
}

pub fn Range.overlaps(self, prefix: Prefix) -> Bool {
  claim result == any address: Address { @has(address) and prefix.contains(address) }

  // If they share any address, one of them starts inside the other.
  if prefix.contains(@first) { return @first.bits <= @last.bits }
  has_start =
    @first.family == prefix.family and @first.bits < prefix.bits and prefix.bits <= @last.bits
  prove if has_start { @has(prefix.first()) and prefix.contains(prefix.first()) }
  has_start
}

// The prefix that has the same two ends, if there is one.
pub fn Range.as_prefix(self) -> Prefix? {
  claim every whole: Prefix {
    (result == whole) == (whole.first() == @first and whole.last() == @last)
  }

  around = @first.shared_with(@last)
  if around.first() == @first and around.last() == @last { around } else { none }
}

// A prefix has just the addresses between its ends, and no other prefix has the same ends.
pub proof fn ends_bound_a_prefix(whole: Prefix) {
  claim every address: Address {
    whole.contains(address) == Range { first: whole.first(), last: whole.last() }.has(address)
  }

  claim every other: Prefix {
    if other.first() == whole.first() and other.last() == whole.last() { other == whole }
  }

  prove Range { first: whole.first(), last: whole.last() }.as_prefix() == whole
}

// The prefixes that the range is made of.
pub fn Range.pieces(self) -> List<Prefix> {
  claim every address: Address { covers(result, address) == @has(address) }

  // Most ranges are one prefix, and need no search.
  if @as_prefix() is some(whole) { return [whole] }
  remainder([everything(@first.family)], beyond(@first, false) + beyond(@last, true))
}

// All that's above the address if `is_upward`, and otherwise all that's below it.
fn beyond(edge: Address, is_upward: Bool) -> List<Prefix> {
  claim every address: Address {
    covers(result, address)
      == any i in 0..edge.bits.size { parts_at(edge, address, i) and edge.bits[i] != is_upward }
  }

  var found = List<Prefix>()
  for at, bit in edge.bits {
    if bit != is_upward { found.push(branch(edge, at)) }
  }

  found
}

// The addresses that first differ from `edge` at this bit.
fn branch(edge: Address, at: Size) -> Prefix {
  require at < edge.bits.size
  claim every address: Address { result.contains(address) == parts_at(edge, address, at) }

  edge.widened(at).half(not edge.bits[at])
}
