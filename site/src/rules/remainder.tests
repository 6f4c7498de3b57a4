// Makes IPv4 prefixes from their bits, so that "0 11" is 0.0.0.0/1 and 192.0.0.0/2.
fn paths(text: Str) -> List<Prefix> {
  text.words().list().map(word => Prefix { family: :ipv4, bits: word.bytes.map(bit => bit == '1') })
}

expect remainder([], paths("1")) == []
expect remainder(paths("1"), paths("1010")) == paths("100 1011 11")
expect remainder(paths("10"), paths("1")) == []

test "neighbors are joined only if they're the halves of one prefix" {
  expect remainder(paths("011 00 010"), []) == paths("0")
  expect remainder(paths("10 01"), []) == paths("01 10")
}

test "repeats and overlaps count once" {
  expect remainder(paths("1 10 1"), paths("111 11 11")) == paths("10")
}

test "withholding one family leaves the other alone" {
  both = [everything(:ipv6), everything(:ipv4)]
  expect remainder(both, [everything(:ipv4)]) == [everything(:ipv6)]
}

type Path = List<Bool> where it.size <= 5

test "the prefixes are in order of address" (held: List<Path>, withheld: List<Path>) {
  left = remainder(
    held.map(bits => Prefix { family: :ipv4, bits }),
    withheld.map(bits => Prefix { family: :ipv4, bits: bits + [true, false] }),
  )

  expect left == left.sorted_by(prefix => prefix.bits)
}
