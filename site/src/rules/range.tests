fn address_ending(byte: u8) -> Address {
  Prefix { family: :ipv4, bits: List.filled_by(32, i => ((Int(byte) >> (31 - i)) & 1) == 1) }
}

test "a range has the numbers between its ends" (first: u8, last: u8, other: u8) {
  range = Range { first: address_ending(first), last: address_ending(last) }.pieces()
  for byte in [first -% 1, first, other, last, last +% 1] {
    expect covers(range, address_ending(byte)) == (first <= byte <= last)
  }
}

test "a range can reach both ends of its family" {
  all = everything(each(:ipv4, :ipv6))
  expect Range { first: all.first(), last: all.last() }.pieces() == [all]
}
