part of notation

// Comparing addresses bit by bit is the same as comparing their numbers. Only one way of turning
// addresses into bits does that, so this also shows that `from_addr` is right.
pub proof fn bits_are_in_numeric_order(a: Addr, b: Addr) {
  require is_same_family(a, b)

  about number_of(a), number_of(b)
  claim is_before(from_addr(a), from_addr(b)) == (number_of(a) < number_of(b))

  big_endian_order(addr.bytes_of(a), addr.bytes_of(b))

  // Equal numbers have the same bits, and otherwise one of the two is lower.
  if number_of(a) < number_of(b) { lower_comes_first(a, b) }
  if number_of(b) < number_of(a) { lower_comes_first(b, a) }
}

// The first bit that differs is in the first byte that differs.
proof fn lower_comes_first(a: Addr, b: Addr) {
  require is_same_family(a, b), number_of(a) < number_of(b)
  claim is_before(from_addr(a), from_addr(b))

  (low, high) = (addr.bytes_of(a), addr.bytes_of(b))
  big_endian_order(low, high)
  at = first_lower_byte(low, high)
  bit = first_differing_bit(low[at], high[at])
  prove parts_at(from_addr(a), from_addr(b), at * 8 + bit)
}

spec fn first_lower_byte(low: [u8], high: [u8]) -> Int {
  require low.size == high.size, low < high
  claim 0 <= result < low.size and low[result] < high[result]
  claim every i in 0..result { low[i] == high[i] }

  if low[0] != high[0] { 0 } else { 1 + first_lower_byte(low[1..], high[1..]) }
}

spec fn first_differing_bit(low: u8, high: u8) -> Int {
  require low < high
  claim 0 <= result < 8 and not bit_of(low, result) and bit_of(high, result)
  claim every i in 0..8 { i >= result or bit_of(low, i) == bit_of(high, i) }

  (low ^ high).leading_zeros()
}
